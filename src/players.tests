// Helpers that play a game in a seed's cave, as different players might.
import random
import ./notation
import ./puzzle { Puzzle }
import ./rules { Move }
import ./story { Story }

// Plays each move that's allowed, and leaves out the rest.
pub fn wander(level: Puzzle, moves: [Move]) -> Story {
  var game = Story(level)
  for move in moves {
    if game.latest().after(level.cave, move) is not none { game.play(:player, move) }
  }

  game
}

// Follows the cave's solution for a while, and then strays from it at random.
pub fn stray(seed: Int, luck: u64) -> Story {
  var rng = random.new(luck)
  level = puzzle.from_seed(seed)
  opening = level.solution[..rng.below(level.solution.size + 1)]
  wander(level, opening + List.filled_by(rng.below(12), _ => Move.all[rng.below(Move.all.size)]))
}

// Types letters at random, about half of them w, and leaves out those that are refused.
pub fn letters_with_waits(level: Puzzle, luck: u64) -> Text {
  var rng = random.new(luck), typed = ""
  for _ in 0..rng.below(30) {
    longer = "{typed}{Char("wwww.udlr"[rng.below(9)])}"
    _ = notation.replay(level, longer) catch _ { continue }
    typed = longer
  }

  typed
}

// Passes the moves in a hint's Play line back, as a new game. Returns none if there's no such line.
pub fn follow_play_line(level: Puzzle, lines: [Text]) -> Story? {
  moves = try lines[lines.size - 1].strip_prefix("Play: '")
  notation.replay(level, moves.trim_suffix("'"))
}
