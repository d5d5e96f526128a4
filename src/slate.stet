// Lays a game out on a slate, as an SVG file.
import markup
import random { Rng }
import ./chalk { Point }
import ./hint { Hint }
import ./lettering
import ./panel { Remarks }
import ./puzzle { Puzzle }
import ./rules
import ./story { Beat, Story }

// A slate has a panel for every beat, so a game in which the player took more than this gets none.
pub const most_player_beats = 1000

const most_columns = 4
const margin = 50
const width = most_columns * panel.width + 2 * margin
const heading_height = 190

// What one panel shows. Number 0 is the start, which has no beat.
data Scene { number: Size, beat: Beat?, remarks: Remarks = Remarks {} }

pub fn draw<E>(seed: Int, story: Story, verdict: Str, add: fn([u8]) fails E) {
  proved require story.player_beats() <= most_player_beats

  lay_out(seed, story.puzzle, verdict, scenes_of(story), add)
}

pub fn draw_hint<E>(seed: Int, hint: Hint, add: fn([u8]) fails E) {
  proved require hint.played.player_beats() <= most_player_beats

  var scenes = scenes_of(hint.played)
  for edit scene in scenes[hint.kept + 1..] { scene.remarks.is_struck = true }
  if hint.off_course_since is some(beat) { scenes[beat].remarks.is_underlined = true }
  scenes[hint.kept].remarks.cross = hint.next?.square
  for at, beat in hint.shown { scenes.push(Scene { number: hint.kept + at + 1, beat }) }
  lay_out(seed, hint.played.puzzle, hint.verdict(), scenes, add)
}

fn scenes_of(story: Story) -> List<Scene> {
  List.filled_by(story.beats.size + 1, number => Scene {
    number,
    beat: story.beats.get(number - 1),
  })
}

// Passes the file to `add` a piece at a time, since a long game makes a large one.
fn lay_out<E>(seed: Int, puzzle: Puzzle, verdict: Str, scenes: [Scene], add: fn([u8]) fails E) {
  // When there are only a few panels, they're drawn larger.
  count = scenes.size
  columns = if count <= 4 { min(count, 2) } else if count <= 9 { 3 } else { most_columns }
  zoom = F64(most_columns) / F64(max(columns, 2))
  height =
    heading_height + count.ceil_div(columns) * panel.height * most_columns / max(columns, 2) + 35
  left = F64(width) / 2.0 - zoom * F64(columns * panel.width) / 2.0

  var rng = random.stream(seed, 1)
  walls = panel.shared_walls(edit rng, puzzle.cave)
  add(blank(height, "The Eel's Lullaby, cave {seed}", walls).xml())
  add(heading(edit rng, seed, verdict).xml())
  for at, scene in scenes {
    corner = Point { x: F64(at % columns * panel.width), y: F64(at / columns * panel.height) }

    drawing = draw_scene(edit rng, puzzle, scene, corner)
    placed: Html = "<g class='panel' transform='translate({left} {heading_height}) scale({zoom})'>{drawing}</g>\n"
    add(placed.xml())
  }

  add("</svg>\n")
}

fn draw_scene(edit rng: Rng, puzzle: Puzzle, scene: Scene, corner: Point) -> Html {
  Scene { number, beat, remarks } = scene
  caption = if beat is some(played) { "{number}. {played.move.name}" } else { "start" }
  drawing = panel.draw(edit rng, puzzle.cave, beat?.game else puzzle.start, caption, remarks)

  // It's moved before it's chalked, so that each panel gets a different part of the grain.
  moved: Html = "<g transform='translate({corner})'>{drawing}</g>"
  dust = chalk.smudge(edit rng, Point { x: corner.x + 160.0, y: corner.y + 130.0 })
  Html.join([
    dust,
    chalk.drawn_in(if beat?.hand == :solver { chalk.yellow } else { chalk.white }, moved),
  ])
}

// Opens the file, and draws an empty slate in a wooden frame.
fn blank(height: Int, title: Str, definitions: Html) -> Html {
  """
    <svg xmlns='http://www.w3.org/2000/svg' width='{width}' height='{height}' viewBox='0 0 {width} {height}' fill='none' stroke-width='2' stroke-linecap='round' stroke-linejoin='round'>
    <title>{title}</title>
    <defs>{chalk.filters}{definitions}</defs>
    <rect width='{width}' height='{height}' rx='18' fill='#96693f'/>
    <rect x='7' y='7' width='{width - 14}' height='{height - 14}' rx='13' stroke='#b48656'/>
    <rect x='13' y='13' width='{width - 26}' height='{height - 26}' rx='10' stroke='#825832' stroke-width='1' stroke-dasharray='310 40 120 25'/>
    <rect x='21' y='21' width='{width - 42}' height='{height - 42}' rx='6' fill='{chalk.slate}' stroke='#54371e' stroke-width='4'/>

    """
}

const reminders: List<Text> = [
  "the turtle must hear 1, 2, then 3",
  "a note spends {rules.passage_beats} beats in the eel",
  "and leaves the way the tail points",
]

fn heading(edit rng: Rng, seed: Int, verdict: Str) -> Html {
  dust = chalk.smudge(edit rng, Point { x: 760.0, y: 110.0 })
  var lines: List<Html> = [
    lettering.write(edit rng, "The Eel's Lullaby", 70.0, 98.0, 2.4),
    lettering.write(edit rng, "cave {seed}", 500.0, 98.0, 1.3),
    lettering.write(edit rng, verdict, 72.0, 150.0, 1.1),
  ]
  for row, reminder in reminders {
    lines.push(lettering.write(edit rng, reminder, 1040.0, 76.0 + 24.0 * F64(row), 0.85))
  }

  words = chalk.drawn_in(chalk.white, Html.join(lines))
  "{dust}{words}\n"
}
