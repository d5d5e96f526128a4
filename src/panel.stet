// One beat of a game, as a panel of the slate.
import markup
import random { Rng }
import ./cave { Cave }
import ./chalk { Point }
import ./figures
import ./lettering
import ./rules { Game, Note }

pub const width = 325
pub const height = 275

// Each panel refers to one drawing of the walls, which has to be among the file's definitions.
pub fn shared_walls(edit rng: Rng, room: Cave) -> Html {
  walls = figures.walls(edit rng, room)
  "<g id='walls'>{walls}</g>"
}

// Above the cave are the caption, and a stave with the notes that have reached the turtle.
pub fn draw(edit rng: Rng, room: Cave, game: Game, caption: Str) -> Html {
  var parts: List<Html> = [
    "<use href='#walls'/>",
    lettering.write(edit rng, caption, 0.0, -22.0, 1.0),
    "<path d='M154 -36h84M154 -29h84M154 -22h84' stroke-width='1' opacity='.45'/>",
    figures.turtle(room.turtle, game.mood()),
    figures.eel_figure(game.eel),
  ]
  for note in 0..rules.tune_size { parts.push(draw_note(edit rng, game, note)) }
  "<g transform='translate(22 52)'>{parts}</g>"
}

fn draw_note(edit rng: Rng, game: Game, note: Note) -> Html {
  on_stave = Point { x: 169.0 + 25.0 * F64(note), y: -32.0 + 5.0 * F64(note) }
  match game.notes[note] {
    :echo(square, direction) => {
      // Echoes that share a square are spread across it, so that none hides another.
      before = game.notes[..note].count(place => place is :echo(other, _) and other == square)
      after = game.notes[note + 1..].count(place => place is :echo(other, _) and other == square)
      shift = 7.0 * F64(before - after)
      middle = figures.middle_of(square)
      figures.echo(edit rng, note, Point { x: middle.x + shift, y: middle.y + shift }, direction)
    }
    :bead(wait) => figures.bead(edit rng, note, game.eel, wait)
    :heard => figures.quaver(note, on_stave, is_in_turn: true)
    :jarring => figures.quaver(note, on_stave, is_in_turn: false)
  }
}
