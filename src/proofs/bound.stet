// Why a bound never overestimates: it's 0 once the game is won, and no beat saves more than one.
part of bound

proof fn note_closes_in_slowly(cave: Cave, eel: Eel, moved: Eel, before: Place, after: Place) {
  require rules.goes_on(cave, moved, before, after) and eel.mouth().distance_to(moved.mouth()) <= 1
  claim beats_to_arrive(cave, eel, before) <= beats_to_arrive(cave, moved, after) + 1
}

// A beat brings the rough bound down by at most one.
proof fn rough_bound_falls_slowly(cave: Cave, game: Game, move: Move, next: Game) {
  require game.after(cave, move) == next
  claim rough_bound(cave, game) <= rough_bound(cave, next) + 1 or next.mood() == :startled

  note_closes_in_slowly(cave, game.eel, next.eel, game.notes[0], next.notes[0])
  note_closes_in_slowly(cave, game.eel, next.eel, game.notes[1], next.notes[1])
  note_closes_in_slowly(cave, game.eel, next.eel, game.notes[2], next.notes[2])
}

proof fn rough_bound_is_safe(cave: Cave, game: Game, moves: [Move]) {
  require game.is_won_by(cave, moves)
  claim rough_bound(cave, game) <= moves.size and game.mood() != :startled
  decreases moves.size

  if moves.size > 0 and game.after(cave, moves[0]) is some(next) {
    rough_bound_is_safe(cave, next, moves[1..])
    rough_bound_falls_slowly(cave, game, moves[0], next)
  }
}

pub proof fn never_overestimates(bound: Bound, cave: Cave, game: Game, moves: [Move]) {
  require bound.is_for(cave) and game.is_won_by(cave, moves)
  claim bound.beats_needed(cave, game) <= moves.size

  rough_bound_is_safe(cave, game, moves)
  if bound is :tight(times) { timetable.never_overestimates(times, game, moves) }
}
