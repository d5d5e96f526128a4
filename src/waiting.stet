// How long the eel has to lie still until something happens.
import ./cave { Cave }
import ./rules { Game }

// By then each bead has been hummed, and each echo has flown the whole of its line, there and back.
const longest = 2 * max(cave.width, cave.height)

// Counts the beats up to and including the first on which a note is swallowed, is hummed or reaches
// the turtle. Returns none if that would never happen.
pub fn length(cave: Cave, start: Game) -> Size? {
  var game = start
  for beat in 1..longest + 1 {
    next = game.play(cave, :still)
    if is_eventful(game, next) { return beat }
    game = next
  }

  none
}

fn is_eventful(before: Game, after: Game) -> Bool {
  any note in 0..rules.tune_size {
    match before.notes[note] {
      :echo(_, _) => after.notes[note] is not :echo(_, _)
      :bead(wait) => wait == 1
      :heard | :jarring => false
    }
  }
}
