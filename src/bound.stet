// A number of beats that no ending is shorter than, which lets the solver drop a position early.
part proofs/bound

import ./cave { Cave }
import ./eel { Eel }
import ./rules { Game, Move, Place }
import ./timetable { Timetable }

// Neither kind ever overestimates, so a search finds the same ending with either.
pub type Bound =
  | rough             // it's ready at once
  | tight(Timetable)  // it drops far more in a winding cave, but takes time to work out

pub fn tight_for(cave: Cave, eel: Eel) -> Bound {
  claim result.is_for(cave)

  :tight(Timetable(cave, eel))
}

pub spec fn Bound.is_for(self, cave: Cave) -> Bool {
  if self is :tight(times) { times.cave == cave }
}

pub fn Bound.beats_needed(self, cave: Cave, game: Game) -> Int {
  match self {
    :rough => rough_bound(cave, game)
    :tight(times) => times.pair_bound(game)
  }
}

// Each note needs time of its own, and also has to arrive at least a beat after the one before it.
fn rough_bound(cave: Cave, game: Game) -> Int {
  claim result >= 0

  var beats = 0
  for place in game.notes {
    if place is not :heard {
      beats = max(beats + 1, beats_to_arrive(cave, game.eel, place))
    }
  }

  beats
}

// An echo that isn't in line with the turtle has to go through the eel. Until they meet, the two
// close in by at most two squares a beat.
fn beats_to_arrive(cave: Cave, eel: Eel, place: Place) -> Int {
  match place {
    :echo(square, direction) if cave.is_in_line(square, direction) => 1
    :echo(square, _) => (square.distance_to(eel.mouth()) + 1) / 2 + rules.passage_beats
    :bead(countdown) => countdown
    :heard | :jarring => 0
  }
}
