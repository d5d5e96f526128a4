// Why a timetable never overestimates: it's 0 once the game is won, and each beat of a real game is
// one of those that `is_sound` tried, for each pair of notes.
part of timetable

proof fn eel_moves_as_listed(room: Cave, game: Game, move: Move, next: Game) {
  require game.after(room, move) == next
  claim next_positions(room, game.eel).has(next.eel)
}

proof fn note_moves_as_listed(room: Cave, moved: Eel, before: Place, after: Place) {
  require rules.goes_on(room, moved, before, after) and after != :jarring
  claim next_slots(room, moved)[slot_of(before)].has(slot_of(after))
}

proof fn next_sheet_was_checked(times: Timetable, swimmer: Eel, moved: Eel) {
  require next_positions(times.cave, swimmer).has(moved)
  claim if times.sheets.get(swimmer) is some(sheet) {
    times.sheets.get(moved) is some(next_sheet)
      and falls_slowly(sheet, next_sheet, next_slots(times.cave, moved))
  }
}

proof fn pair_falls_slowly(
  sheet: Sheet,
  next_sheet: Sheet,
  onward: [List<Int>],
  before: (Slot, Slot),
  after: (Slot, Slot),
) {
  require onward.size == slots and falls_slowly(sheet, next_sheet, onward)
  require onward[before.0].has(after.0) and onward[before.1].has(after.1)
  require not jars(before.0, before.1, after.1)
  claim sheet[before.0][before.1] <= next_sheet[after.0][after.1] + 1
}

proof fn slowest_pair_falls_slowly(
  room: Cave,
  game: Game,
  move: Move,
  next: Game,
  sheet: Sheet,
  next_sheet: Sheet,
) {
  require game.after(room, move) == next and next.mood() != :startled
  require falls_slowly(sheet, next_sheet, next_slots(room, next.eel))
  claim slowest_pair(sheet, game) <= slowest_pair(next_sheet, next) + 1

  // Each note goes to a slot that the check tried, so each pair does too.
  note_moves_as_listed(room, next.eel, game.notes[0], next.notes[0])
  note_moves_as_listed(room, next.eel, game.notes[1], next.notes[1])
  note_moves_as_listed(room, next.eel, game.notes[2], next.notes[2])

  onward = next_slots(room, next.eel)
  (a, b, c) = (slot_of(game.notes[0]), slot_of(game.notes[1]), slot_of(game.notes[2]))
  (x, y, z) = (slot_of(next.notes[0]), slot_of(next.notes[1]), slot_of(next.notes[2]))
  pair_falls_slowly(sheet, next_sheet, onward, (a, b), (x, y))
  pair_falls_slowly(sheet, next_sheet, onward, (a, c), (x, z))
  pair_falls_slowly(sheet, next_sheet, onward, (b, c), (y, z))
}

pub proof fn never_overestimates(times: Timetable, game: Game, moves: [Move]) {
  require game.is_won_by(times.cave, moves)
  claim times.pair_bound(game) <= moves.size and game.mood() != :startled
  decreases moves.size

  if moves.size > 0 and game.after(times.cave, moves[0]) is some(next) {
    never_overestimates(times, next, moves[1..])
    eel_moves_as_listed(times.cave, game, moves[0], next)
    next_sheet_was_checked(times, game.eel, next.eel)
    if (times.sheets.get(game.eel), times.sheets.get(next.eel)) is (some(sheet), some(next_sheet)) {
      slowest_pair_falls_slowly(times.cave, game, moves[0], next, sheet, next_sheet)
    }
  }
}
