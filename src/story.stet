// A game from its start, beat by beat, with who chose each move.
part proofs/story

import ./cave { Cave }
import ./puzzle { Puzzle }
import ./rules { Game, GameOver, Move }
import ./waiting

pub type Hand = player | solver

// A move, and the position after it.
pub data Beat { hand: Hand, move: Move, game: Game }

// A `w` that the player typed, which stands for the beats at indexes `start..end`.
pub data Wait { start: Size, end: Size }

// The waits only affect how the moves are written, so they're kept apart from the beats.
pub type Story {
  pub readonly puzzle: Puzzle,
  pub readonly beats: List<Beat> = [],
  pub readonly waits: List<Wait> = [],
}
  // Whoever chose it, each beat follows from the one before by the rules.
  claim every at, beat in @beats {
    game_after(@puzzle, @beats, at).after(@puzzle.cave, beat.move) == beat.game
  }

  claim every wait in @waits { is_wait(@puzzle, @beats, wait) }

// What the player asks for with one letter.
pub type Step = beat(Move) | wait

pub data NothingHappens {}

pub fn Story.new(take puzzle: Puzzle) -> Story { Story { puzzle } }

fn game_after(puzzle: Puzzle, beats: [Beat], count: Int) -> Game {
  if count == 0 { puzzle.start } else { beats[count - 1].game }
}

// Returns the position after so many beats.
pub fn Story.position(self, count: Size) -> Game { game_after(@puzzle, @beats, count) }

pub fn Story.latest(self) -> Game { game_after(@puzzle, @beats, @beats.size) }

pub fn Story.player_beats(self) -> Size { @beats.count(beat => beat.hand == :player) }

pub fn Story.play(edit self, hand: Hand, move: Move) {
  game = @latest().play(@puzzle.cave, move)
  @beats.push(Beat { hand, move, game })
}

pub fn Story.play_step(edit self, step: Step) {
  match step {
    :beat(move) => @play(:player, move)
    :wait => @wait()
  }
}

// Has the player lie still until something happens.
fn Story.wait(edit self) {
  claim terminates
  claim @puzzle == old @puzzle and (old @beats).is_prefix_of(@beats)
  claim if succeeds {
    @waits == old @waits + [Wait { start: (old @beats).size, end: @beats.size }]
  }

  // It's only refused if the game is over, or if nothing would ever happen.
  claim if (old self).latest().mood() != :wakeful { fails GameOver }
  claim if fails and (old self).latest().mood() == :wakeful {
    fails NothingHappens and every beats: Size {
      waiting.is_quiet_for(@puzzle.cave, (old self).latest(), beats)
    }
  }

  length = waiting.length(@puzzle.cave, @latest()) else fail NothingHappens {}
  start = @beats.size
  for done in 0..length {
    invariant @puzzle == old @puzzle and @waits == old @waits
    invariant (old @beats).is_prefix_of(@beats) and @beats.size == start + done
    invariant done == length
      or (@latest().mood() == :wakeful
        and waiting.is_quiet_for(@puzzle.cave, @latest(), length - done - 1)
        and not waiting.is_quiet_for(@puzzle.cave, @latest(), length - done))
    invariant every at in start..@beats.size {
      is_beat_of_wait(@puzzle, @beats, at, start + length)
    }

    @play(:player, :still)
  }

  @waits.push(Wait { start, end: @beats.size })
}

// A wait is one beat or more of lying still, and something happens on just the last of them.
spec fn is_wait(puzzle: Puzzle, beats: [Beat], wait: Wait) -> Bool {
  wait.start < wait.end <= beats.size
    and every at in wait.start..wait.end { is_beat_of_wait(puzzle, beats, at, wait.end) }
}

spec fn is_beat_of_wait(puzzle: Puzzle, beats: [Beat], at: Int, end: Int) -> Bool {
  beats.get(at) is some(beat)
    and beat.hand == :player
    and beat.move == :still
    and waiting.something_happens(game_after(puzzle, beats, at), beat.game) == (at == end - 1)
}

// Takes back all but the first `count` beats.
pub fn Story.go_back_to(edit self, count: Size) {
  claim @puzzle == old @puzzle and @beats == (old @beats).first_items(count)

  @beats.truncate(count)
  @waits.retain(wait => wait.end <= count)
}
