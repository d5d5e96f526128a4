// Why the search misses no ending: every move from a finished visit either leads to another visit
// that's no deeper than it should be, or was dropped by a bound that never overestimates.
part of solver

// Each visit but the first is one move on from its parent.
spec fn is_tree(cave: Cave, visits: [Visit]) -> Bool {
  visits.size > 0 and visits[0].depth == 0 and every at in 1..visits.size {
    visits[at].parent < at
      and visits[visits[at].parent].game.after(cave, visits[at].move) == visits[at].game
      and visits[at].depth == visits[visits[at].parent].depth + 1
  }
}

// Visits are in order of depth, and those that are waiting are within a move of each other.
spec fn is_queue(visits: [Visit], done: Int, budget: Int) -> Bool {
  (every later in 0..visits.size {
    visits[later].depth <= budget
      and every at in 0..later { visits[at].depth <= visits[later].depth }
  })
    and (if 0 <= done < visits.size {
      every visit in visits { visit.depth <= visits[done].depth + 1 }
    })
}

spec fn is_index(index_of: Map<Game, Size>, visits: [Visit]) -> Bool {
  every game, at in index_of { at < visits.size and visits[at].game == game }
}

spec fn is_followed(
  cave: Cave,
  times: Timetable?,
  visits: [Visit],
  index_of: Map<Game, Size>,
  from: Int,
  move: Move,
  budget: Int,
  dropped_any: Bool,
) -> Bool {
  visit = visits.get(from) else return false
  next = visit.game.after(cave, move) else return true
  (dropped_any and visit.depth + 1 + lower_bound(cave, times, next) > budget)
    or (index_of.get(next) is some(at)
      and at < visits.size
      and visits[at].depth <= visit.depth + 1
      and (at == 0 or is_found_before(visits[at], from, rank(move) + 1)))
}

spec fn is_expanded(
  cave: Cave,
  times: Timetable?,
  visits: [Visit],
  index_of: Map<Game, Size>,
  at: Int,
  budget: Int,
  dropped_any: Bool,
) -> Bool {
  0 <= at < visits.size and visits[at].game.mood() != :asleep and every move: Move {
    is_followed(cave, times, visits, index_of, at, move, budget, dropped_any)
  }
}

proof fn note_closes_in_slowly(cave: Cave, eel: Eel, moved: Eel, before: Place, after: Place) {
  require rules.goes_on(cave, moved, before, after) and eel.mouth().distance_to(moved.mouth()) <= 1
  claim beats_to_arrive(cave, eel, before) <= beats_to_arrive(cave, moved, after) + 1
}

// A beat brings the bound down by at most one.
proof fn bound_falls_slowly(cave: Cave, game: Game, move: Move, next: Game) {
  require game.after(cave, move) == next
  claim beats_needed(cave, game) <= beats_needed(cave, next) + 1 or next.mood() == :startled

  note_closes_in_slowly(cave, game.eel, next.eel, game.notes[0], next.notes[0])
  note_closes_in_slowly(cave, game.eel, next.eel, game.notes[1], next.notes[1])
  note_closes_in_slowly(cave, game.eel, next.eel, game.notes[2], next.notes[2])
}

proof fn rough_bound_is_safe(cave: Cave, game: Game, moves: [Move]) {
  require game.is_won_by(cave, moves)
  claim beats_needed(cave, game) <= moves.size and game.mood() != :startled
  decreases moves.size

  if moves.size > 0 and game.after(cave, moves[0]) is some(next) {
    rough_bound_is_safe(cave, next, moves[1..])
    bound_falls_slowly(cave, game, moves[0], next)
  }
}

proof fn bound_is_safe(cave: Cave, times: Timetable?, game: Game, moves: [Move]) {
  require is_for(times, cave) and game.is_won_by(cave, moves)
  claim lower_bound(cave, times, game) <= moves.size

  rough_bound_is_safe(cave, game, moves)
  if times is some(known) { timetable.never_overestimates(known, game, moves) }
}

// An ending from any visit has to get as deep as the first unfinished visit, or go over the budget.
proof fn no_shortcut(
  cave: Cave,
  times: Timetable?,
  visits: [Visit],
  index_of: Map<Game, Size>,
  done: Int,
  budget: Int,
  dropped_any: Bool,
  from: Int,
  moves: [Move],
) {
  require 0 <= done <= visits.size and 0 <= from < visits.size
  require is_queue(visits, done, budget) and is_index(index_of, visits)
  require every at in 0..done {
    is_expanded(cave, times, visits, index_of, at, budget, dropped_any)
  }

  require is_for(times, cave) and visits[from].game.is_won_by(cave, moves)
  claim (done < visits.size and visits[from].depth + moves.size >= visits[done].depth)
    or (dropped_any and visits[from].depth + moves.size > budget)
  decreases moves.size

  if from < done and moves.size > 0 and visits[from].game.after(cave, moves[0]) is some(next) {
    bound_is_safe(cave, times, next, moves[1..])
    if index_of.get(next) is some(at) {
      no_shortcut(cave, times, visits, index_of, done, budget, dropped_any, at, moves[1..])
    }
  }
}
