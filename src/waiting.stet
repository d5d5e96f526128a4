// How long the eel has to lie still until something happens.
part proofs/waiting

import ./cave { Cave, Direction, Square }
import ./eel { Eel }
import ./rules { Game, GameOver, Place }

// By then each bead has been hummed, and each echo has flown the whole of its line, there and back.
const longest = 2 * max(cave.width, cave.height)

// Counts the beats up to and including the first on which a note is swallowed, is hummed or reaches
// the turtle. Returns none if that would never happen.
pub fn length(cave: Cave, start: Game) -> Size? {
  claim terminates
  claim never panics
  claim if start.mood() == :wakeful { succeeds } else { fails GameOver }
  claim if succeeds and result is some(beats) {
    is_quiet_for(cave, start, beats - 1) and not is_quiet_for(cave, start, beats)
  }

  claim if succeeds and result is none {
    every beats: Size { is_quiet_for(cave, start, beats) }
  }

  var game = start
  for beat in 1..longest + 1 {
    invariant game.mood() == start.mood() and is_quiet_for(cave, start, beat - 1)
    invariant beat == 1 or start.mood() == :wakeful
    invariant all_rest_for(cave, start, longest) == all_rest_for(cave, game, longest - beat + 1)
    invariant every total: Size {
      is_quiet_for(cave, start, total) == is_quiet_for(cave, game, total - beat + 1)
    }

    next = game.play(cave, :still)
    prove game.after(cave, :still) == next
    prove is_eventful(game, next) == something_happens(game, next)
    if is_eventful(game, next) { return beat }
    proof all_rest_on(cave, game, next, longest - beat + 1)
    game = next
  }

  prove every beats: Size { is_quiet_for(cave, start, beats) } by {
    quiet_lasts(cave, start, beats)
  }

  none
}

fn is_eventful(before: Game, after: Game) -> Bool {
  any note in 0..rules.tune_size {
    match before.notes[note] {
      :echo(_, _) => after.notes[note] is not :echo(_, _)
      :bead(countdown) => countdown == 1
      :heard | :jarring => false
    }
  }
}

// Whether a note is swallowed, is hummed or reaches the turtle between these positions. It doesn't
// use `is_eventful`, so that a slip in that is caught.
pub spec fn something_happens(before: Game, after: Game) -> Bool {
  any note in 0..rules.tune_size { happens_to(before.notes[note], after.notes[note]) }
}

spec fn happens_to(before: Place, after: Place) -> Bool {
  (before is :echo(_, _) and after is :bead(_))
    or (before is :bead(_) and after is not :bead(_))
    or (before is not :heard | :jarring and after is :heard | :jarring)
}

// Whether nothing would happen if the eel lay still for so many beats.
pub spec fn is_quiet_for(cave: Cave, game: Game, beats: Int) -> Bool {
  decreases beats

  if beats <= 0 { return true }
  next = game.after(cave, :still) else return true
  not something_happens(game, next) and is_quiet_for(cave, next, beats - 1)
}
