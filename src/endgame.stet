// Has the solver finish a story, or find how many of its beats are worth keeping.
import ./cave { Cave }
import ./rules { Game, Move }
import ./solver
import ./story { Beat, Story, chances_never_return }

// Has the solver play to the end. Returns false if the game can't be won any more.
pub fn finish(edit story: Story) -> Bool {
  claim if result {
    story.latest().mood() == :asleep and (old story.beats).is_prefix_of(story.beats)
  }

  claim every moves: List<Move> {
    if (old story).latest().is_won_by(story.puzzle.cave, moves) {
      result and story.beats.size <= (old story.beats).size + moves.size
    }
  }

  // The beats that it adds are marked as the solver's, and are just the ending that it chose.
  claim story.puzzle == old story.puzzle and (result or story.beats == old story.beats)
  claim if solver.shortest_ending(old story.puzzle.cave, (old story).latest()) is some(chosen) {
    is_played_by_solver(story.beats, (old story.beats).size, chosen)
  }

  ending = solver.shortest_ending(story.puzzle.cave, story.latest()) else return false
  for done, move in ending {
    invariant story.puzzle == old story.puzzle
      and story.latest().is_won_by(story.puzzle.cave, ending[done..])

    story.play(:solver, move) catch _ { panic("the solver's moves are allowed") }
  }

  true
}

// Whether the beats from this index on are the solver's, and have these moves.
pub spec fn is_played_by_solver(beats: [Beat], from: Size, moves: [Move]) -> Bool {
  beats.size == from + moves.size and every at, move in moves {
    beats[from + at].hand == :solver and beats[from + at].move == move
  }
}

// Returns the most beats, from the start, after which the game could still be won.
pub fn beats_worth_keeping(story: Story) -> Size {
  claim result <= story.beats.size
  claim every later in result + 1..story.beats.size + 1 { story.is_lost_after(later) }

  // A game that's lost stays lost, so this is a binary search. It strides back from the end first,
  // since a lost game soon ends, and it's the positions that can be won that are slow to search.
  var kept = 0, lost = story.beats.size + 1, stride = 1
  while kept + 1 < lost {
    // The answer is at least `kept`, and less than `lost`.
    invariant 0 <= kept < lost <= story.beats.size + 1 and story.is_lost_after(lost)

    middle = max((kept + lost) / 2, lost - stride)
    stride *= 2
    if can_be_won(story.puzzle.cave, story.position(middle)) {
      kept = middle
    } else {
      lost = middle
    }
  }

  prove every later in lost..story.beats.size + 1 { story.is_lost_after(later) } by {
    chances_never_return(story, lost, later, Size.max_items())
  }

  kept
}

pub fn can_be_won(cave: Cave, game: Game) -> Bool {
  claim result == any moves: List<Move> { game.is_won_by(cave, moves) }

  solver.shortest_ending(cave, game) is not none
}
