import ./players { letters_with_waits, wander }

test "moves read back as they were written" (seed: u8, moves: List<Move>) {
  story = wander(puzzle.from_seed(seed), moves)
  expect replay(story.puzzle, letters_of(story.beats)).beats == story.beats
}

expect letters_of(replay(puzzle.from_seed(1), " D r\n.").beats) == "dr."

test "any number of beats are written as they were typed, and read back" (seed: u8, luck: u64) {
  level = puzzle.from_seed(seed)
  typed = letters_with_waits(level, luck)
  story = replay(level, typed)
  ends = List.filled_by(typed.size + 1, letters => replay(level, typed[..letters]).beats.size)
  for count in 0..story.beats.size + 1 {
    whole = ends.find_last_where(end => end <= count) else panic("no letters take no beats")
    written = letters_up_to(story, count)
    expect written == "{typed[..whole]}{".".repeat(count - ends[whole])}"
    expect replay(level, written).beats == story.beats[..count]

    // Beats that take the place of a wait aren't taken for it.
    var shortened = copy story
    shortened.go_back_to(count)
    for beat in story.beats[count..] { shortened.play(:player, beat.move) }
    expect letters_up_to(shortened, story.beats.size) == written + letters_of(story.beats[count..])
  }
}
