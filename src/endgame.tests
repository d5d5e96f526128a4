import ./notation { letters_of, replay }
import ./players { wander }
import ./puzzle

test "the solver finishes a game, or else says just how far back to go" (
  seed: u8,
  moves: List<Move>,
) {
  set_time_limit(120s)
  before = wander(puzzle.from_seed(seed), moves)
  var story = copy before
  if finish(edit story) {
    expect story.latest().mood() == :asleep and story.beats.size >= story.puzzle.solution.size
    expect story.beats[..before.beats.size] == before.beats
    expect story.beats[before.beats.size..].all(beat => beat.hand == :solver)
    return
  }

  expect story.beats == before.beats
  kept = beats_worth_keeping(story)
  var saved = replay(story.puzzle, letters_of(story.beats[..kept]))
  var doomed = replay(story.puzzle, letters_of(story.beats[..kept + 1]))
  expect finish(edit saved) and not finish(edit doomed)
}
