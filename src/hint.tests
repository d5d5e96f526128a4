import random
import ./puzzle { Puzzle }
import ./rules { Game, Move }

// Follows the cave's solution for a while, and then strays from it at random.
pub fn stray(seed: Int, luck: u64) -> Story {
  var rng = random.new(luck)
  level = puzzle.from_seed(seed)
  opening = level.solution[..rng.below(level.solution.size + 1)]
  var game = level.start, letters = ""
  for move in opening + List.filled_by(rng.below(12), _ => Move.all[rng.below(Move.all.size)]) {
    game = game.after(level.cave, move) else continue
    letters.push_char(move.letter)
  }

  story.replay(level, letters)
}

// Goes by the ticket's words, and solves the game afresh after every beat.
fn plain_lines(played: Story) -> List<Text> {
  level = played.puzzle
  games = [level.start] + played.beats.map(beat => beat.game)
  endings = games.map(game => solver.shortest_ending(level.cave, game))
  var lines = List<Text>(), moves = story.letters_of(played.beats)
  if endings.find(none) is some(lost) {
    moves.truncate(lost - 1)
    advice = if lost == 1 { "Start again." } else { "Go back to '{moves}'." }
    lines.push("Lost on beat {lost}. {advice}")
  }

  kept = moves.size
  possible = endings.filter_map(ending => ending)
  expect possible.size == kept + 1

  totals = List.filled_by(kept + 1, beat => beat + possible[beat].size)
  ending = possible[kept]
  if totals.find_where(total => total > totals[0]) is some(beat) {
    wasted = totals[kept] - totals[0]
    lines.push("Off course since beat {beat}. Beats to go: {ending.size}. Beats wasted: {wasted}.")
  } else {
    lines.push("On course. Beats to go: {ending.size}.")
  }

  lines
}

test "a hint says what a plain version does" (seed: u8, luck: u64) {
  set_time_limit(120s)
  played = stray(seed, luck)
  expect Hint(played).lines() == plain_lines(played)
}
