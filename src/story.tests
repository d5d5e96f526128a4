// Plays each move that's allowed, and leaves out the rest.
fn wander(seed: Int, moves: [Move]) -> Story {
  var story = Story { puzzle: puzzle.from_seed(seed) }
  for move in moves {
    if story.latest().after(story.puzzle.cave, move) is not none { story.play(:player, move) }
  }

  story
}

test "moves read back as they were written" (seed: u8, moves: List<Move>) {
  story = wander(seed, moves)
  expect replay(story.puzzle, letters_of(story.beats)).beats == story.beats
}

test "the solver finishes a game, or else says just how far back to go" (
  seed: u8,
  moves: List<Move>,
) {
  set_time_limit(120s)
  before = wander(seed, moves)
  var story = copy before
  if story.finish() {
    expect story.latest().mood() == :asleep and story.beats.size >= story.puzzle.solution.size
    expect story.beats[..before.beats.size] == before.beats
    expect story.beats[before.beats.size..].all(beat => beat.hand == :solver)
    return
  }

  expect story.beats == before.beats
  kept = story.moves_worth_keeping()
  var saved = replay(story.puzzle, letters_of(story.beats[..kept]))
  var doomed = replay(story.puzzle, letters_of(story.beats[..kept + 1]))
  expect saved.finish() and not doomed.finish()
}

expect letters_of(replay(puzzle.from_seed(1), " D r\n.").beats) == "dr."
