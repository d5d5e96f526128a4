// A game from its start, beat by beat, with who chose each move.
part proofs/story

import ./cave { Cave }
import ./puzzle { Puzzle }
import ./rules { Game, GameOver, Move }
import ./solver
import ./waiting

pub type Hand = player | solver

// A move, and the position after it.
pub data Beat { hand: Hand, move: Move, game: Game }

// A `w` that the player typed, which stands for the beats at indexes `start..end`.
pub data Wait { start: Size, end: Size }

// The waits only affect how the moves are written, so they're kept apart from the beats.
pub type Story {
  pub readonly puzzle: Puzzle,
  pub readonly beats: List<Beat> = [],
  pub readonly waits: List<Wait> = [],
}
  // Whoever chose it, each beat follows from the one before by the rules.
  claim every at, beat in @beats {
    game_after(@puzzle, @beats, at).after(@puzzle.cave, beat.move) == beat.game
  }

  claim every wait in @waits { is_wait(@puzzle, @beats, wait) }

// What the player asks for with one letter.
pub type Step = beat(Move) | wait

pub data NothingHappens {}

pub fn Story.new(take puzzle: Puzzle) -> Story { Story { puzzle } }

fn game_after(puzzle: Puzzle, beats: [Beat], count: Int) -> Game {
  if count == 0 { puzzle.start } else { beats[count - 1].game }
}

// Returns the position after so many beats.
pub fn Story.position(self, count: Size) -> Game { game_after(@puzzle, @beats, count) }

pub fn Story.latest(self) -> Game { game_after(@puzzle, @beats, @beats.size) }

pub fn Story.player_beats(self) -> Size { @beats.count(beat => beat.hand == :player) }

pub fn Story.play(edit self, hand: Hand, move: Move) {
  game = @latest().play(@puzzle.cave, move)
  @beats.push(Beat { hand, move, game })
}

pub fn Story.play_step(edit self, step: Step) {
  match step {
    :beat(move) => @play(:player, move)
    :wait => @wait()
  }
}

// Has the player lie still until something happens.
fn Story.wait(edit self) {
  claim terminates
  claim @puzzle == old @puzzle and (old @beats).is_prefix_of(@beats)
  claim if succeeds {
    @waits == old @waits + [Wait { start: (old @beats).size, end: @beats.size }]
  }

  // It's only refused if the game is over, or if nothing would ever happen.
  claim if (old self).latest().mood() != :wakeful { fails GameOver }
  claim if fails and (old self).latest().mood() == :wakeful {
    fails NothingHappens and every beats: Size {
      waiting.is_quiet_for(@puzzle.cave, (old self).latest(), beats)
    }
  }

  length = waiting.length(@puzzle.cave, @latest()) else fail NothingHappens {}
  start = @beats.size
  for done in 0..length {
    invariant @puzzle == old @puzzle and @waits == old @waits
    invariant (old @beats).is_prefix_of(@beats) and @beats.size == start + done
    invariant done == length
      or (@latest().mood() == :wakeful
        and waiting.is_quiet_for(@puzzle.cave, @latest(), length - done - 1)
        and not waiting.is_quiet_for(@puzzle.cave, @latest(), length - done))
    invariant every at in start..@beats.size {
      is_beat_of_wait(@puzzle, @beats, at, start + length)
    }

    @play(:player, :still)
  }

  @waits.push(Wait { start, end: @beats.size })
}

// A wait is one beat or more of lying still, and something happens on just the last of them.
spec fn is_wait(puzzle: Puzzle, beats: [Beat], wait: Wait) -> Bool {
  wait.start < wait.end <= beats.size
    and every at in wait.start..wait.end { is_beat_of_wait(puzzle, beats, at, wait.end) }
}

spec fn is_beat_of_wait(puzzle: Puzzle, beats: [Beat], at: Int, end: Int) -> Bool {
  beats.get(at) is some(beat)
    and beat.hand == :player
    and beat.move == :still
    and waiting.something_happens(game_after(puzzle, beats, at), beat.game) == (at == end - 1)
}

// Takes back all but the first `count` beats.
pub fn Story.go_back_to(edit self, count: Size) {
  claim @puzzle == old @puzzle and @beats == (old @beats).first_items(count)

  @beats.truncate(count)
  @waits.retain(wait => wait.end <= count)
}

// Has the solver play to the end. Returns false if the game can't be won any more.
pub fn Story.finish(edit self) -> Bool {
  claim if result {
    @latest().mood() == :asleep and (old @beats).is_prefix_of(@beats)
  }

  claim every moves: List<Move> {
    if (old self).latest().is_won_by(@puzzle.cave, moves) {
      result and @beats.size <= (old @beats).size + moves.size
    }
  }

  // The beats that it adds are marked as the solver's, and are just the ending that it chose.
  claim @puzzle == old @puzzle and (result or @beats == old @beats)
  claim if solver.shortest_ending(old @puzzle.cave, (old self).latest()) is some(chosen) {
    is_played_by_solver(@beats, (old @beats).size, chosen)
  }

  ending = solver.shortest_ending(@puzzle.cave, @latest()) else return false
  for done, move in ending {
    invariant @puzzle == old @puzzle and @latest().is_won_by(@puzzle.cave, ending[done..])

    @play(:solver, move) catch _ { panic("the solver's moves are allowed") }
  }

  true
}

// Whether the beats from this index on are the solver's, and have these moves.
pub spec fn is_played_by_solver(beats: [Beat], from: Size, moves: [Move]) -> Bool {
  beats.size == from + moves.size and every at, move in moves {
    beats[from + at].hand == :solver and beats[from + at].move == move
  }
}

// Returns the most beats, from the start, after which the game could still be won.
pub fn Story.beats_worth_keeping(self) -> Size {
  claim result <= @beats.size
  claim every later in result + 1..@beats.size + 1 { @is_lost_after(later) }

  // A game that's lost stays lost, so this is a binary search. It strides back from the end first,
  // since a lost game soon ends, and it's the positions that can be won that are slow to search.
  var kept = 0, lost = @beats.size + 1, stride = 1
  while kept + 1 < lost {
    // The answer is at least `kept`, and less than `lost`.
    invariant 0 <= kept < lost <= @beats.size + 1 and @is_lost_after(lost)

    middle = max((kept + lost) / 2, lost - stride)
    stride *= 2
    if can_be_won(@puzzle.cave, @position(middle)) { kept = middle } else { lost = middle }
  }

  prove every later in lost..@beats.size + 1 { @is_lost_after(later) } by {
    chances_never_return(self, lost, later, Size.max_items())
  }

  kept
}

fn can_be_won(cave: Cave, game: Game) -> Bool {
  claim result == any moves: List<Move> { game.is_won_by(cave, moves) }

  solver.shortest_ending(cave, game) is not none
}

// Says how the game stands, in a sentence or two. For an unfinished game, that takes a search.
pub fn Story.verdict(self) -> Text {
  game = @latest()
  beats = @beats.size.with_noun("beat", "beats")
  best = @puzzle.solution.size
  match game.mood() {
    :asleep if @beats.size == best => "The turtle is asleep after {beats}, the fewest possible."
    :asleep => "The turtle is asleep after {beats}. It can be done in {best}."
    :startled => {
      note = game.notes.find(:jarring) else panic("only a jarring note startles the turtle")
      "Note {note + 1} came out of turn on beat {@beats.size}, and startled the turtle."
    }
    :wakeful => {
      heard = game.notes.count(place => place is :heard)
      outlook = if can_be_won(@puzzle.cave, game) {
        "From its start, the cave can be won in {best}."
      } else {
        "The game can't be won any more."
      }

      "After {beats} the turtle has heard {heard} of {rules.tune_size} notes. {outlook}"
    }
  }
}
