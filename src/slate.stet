// Lays a game out on a slate, as an SVG file.
import markup
import random { Rng }
import ./chalk { Point }
import ./lettering
import ./story { Story }

const width = 1400
const heading_height = 200

// Passes the file to `add` a piece at a time, since a long game makes a large one.
pub fn draw<E>(seed: Int, story: Story, add: fn([u8]) fails E) {
  var rng = random.stream(seed, 1)
  add(blank(heading_height + 40, "The Eel's Lullaby, cave {seed}").xml())
  add(heading(edit rng, seed, story).xml())
  add("</svg>\n")
}

// Opens the file, and draws an empty slate in a wooden frame.
fn blank(height: Int, title: Str) -> Html {
  """
    <svg xmlns='http://www.w3.org/2000/svg' width='{width}' height='{height}' viewBox='0 0 {width} {height}' fill='none' stroke-width='2' stroke-linecap='round' stroke-linejoin='round'>
    <title>{title}</title>
    <defs>{chalk.filters}</defs>
    <rect width='{width}' height='{height}' rx='18' fill='#96693f'/>
    <rect x='7' y='7' width='{width - 14}' height='{height - 14}' rx='13' stroke='#b48656'/>
    <rect x='13' y='13' width='{width - 26}' height='{height - 26}' rx='10' stroke='#825832' stroke-width='1' stroke-dasharray='310 40 120 25'/>
    <rect x='21' y='21' width='{width - 42}' height='{height - 42}' rx='6' fill='{chalk.slate}' stroke='#54371e' stroke-width='4'/>

    """
}

fn heading(edit rng: Rng, seed: Int, story: Story) -> Html {
  dust = chalk.smudge(edit rng, Point { x: 760.0, y: 110.0 })
  title = lettering.write(edit rng, "The Eel's Lullaby", 62.0, 98.0, 2.4)
  number = lettering.write(edit rng, "cave {seed}", 530.0, 98.0, 1.3)
  verdict = lettering.write(edit rng, story.verdict(), 64.0, 150.0, 1.1)
  words = chalk.drawn_in(chalk.white, Html.join([title, number, verdict]))
  "{dust}{words}\n"
}
