// One beat of a game, as a panel of the slate.
import markup
import random { Rng }
import ./cave { Cave, Square }
import ./chalk { Point }
import ./figures
import ./lettering
import ./rules { Game, Note, Place }
import ./spacing

pub const width = 325
pub const height = 275

// What a hint adds to a panel, in orange chalk.
pub data Remarks { is_struck: Bool = false, is_underlined: Bool = false, cross: Square? = none }

// Each panel refers to one drawing of the walls, which has to be among the file's definitions.
pub fn shared_walls(edit rng: Rng, room: Cave) -> Html {
  walls = figures.walls(edit rng, room)
  "<g id='walls'>{walls}</g>"
}

// Above the cave are the caption, and a stave with the notes that have reached the turtle.
pub fn draw(
  edit rng: Rng,
  room: Cave,
  game: Game,
  caption: Str,
  remarks: Remarks = Remarks {},
) -> Html {
  var parts: List<Html> = [
    "<use href='#walls'/>",
    lettering.write(edit rng, caption, 0.0, -22.0, 1.0),
    figures.stave,
    figures.turtle(room.turtle, game.mood()),
    figures.eel_figure(game.eel),
  ]

  // Remarks go over the eel, which is opaque, and under the notes, so that they hide none.
  if remarks.is_struck { parts.push(figures.strike(edit rng, room.turtle)) }
  if remarks.is_underlined {
    parts.push(figures.underline(edit rng, lettering.width_of(caption)))
  }

  if remarks.cross is some(square) { parts.push(figures.cross(edit rng, square)) }

  middles = spacing.middles(game.eel, game.notes)
  for note, place in game.notes { parts.push(draw_note(edit rng, note, place, middles[note])) }
  "<g transform='translate(22 52)'>{parts}</g>"
}

fn draw_note(edit rng: Rng, note: Note, place: Place, middle: Point) -> Html {
  match place {
    :echo(_, direction) => figures.echo(edit rng, note, middle, direction)
    :bead(_) => figures.bead(edit rng, note, middle)
    :heard => figures.quaver(note, middle, is_in_turn: true)
    :jarring => figures.quaver(note, middle, is_in_turn: false)
  }
}
