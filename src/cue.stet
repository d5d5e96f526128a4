// The next thing for the eel to do with a note, which a hint gives in place of the moves.
import ./cave { Direction, Square }
import ./rules { Game, Note }
import ./story { Beat }

pub type Act = swallow | hum(Direction)

// The square is the mouth's for a swallow, and the tail's for a hum.
pub data Cue { act: Act, note: Note, beat: Size, square: Square }

// Returns the first swallow or hum in the beats that follow `start`, the position after beat
// number `from`.
pub fn first_in(start: Game, from: Size, beats: [Beat]) -> Cue? {
  for at, beat in beats {
    before = if at == 0 { start } else { beats[at - 1].game }
    if on_beat(from + at + 1, before, beat.game) is some(found) { return found }
  }

  none
}

fn on_beat(beat: Size, before: Game, after: Game) -> Cue? {
  for note in 0..rules.tune_size {
    if before.notes[note] is :echo(_, _) and after.notes[note] is :bead(_) {
      return Cue { act: :swallow, note, beat, square: after.eel.mouth() }
    }
  }

  // The way is the tail's and not the echo's, which may have bounced or been heard already.
  note = try before.notes.find(:bead(1))
  Cue { act: :hum(after.eel.tail_direction()), note, beat, square: after.eel.tail() }
}

pub fn Cue.phrase(self) -> Text {
  match @act {
    :swallow => "swallow note {@note + 1} on beat {@beat}"
    :hum(way) => "hum note {@note + 1} {way.name} on beat {@beat}"
  }
}
