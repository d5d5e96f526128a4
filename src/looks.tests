// Helpers that look at a panel as a player would, by where its chalk lands. They use none of the
// drawing's own geometry, nor its colors for the notes.
import ./cave { Cave, Direction, Square }
import ./chalk
import ./eel { Eel }
import ./rules { Game, Mood }
import ./svg { Element, Frame, Spot }

// In squares, this is less than the tenth of a pixel that the file gives places to.
pub const hair = 0.001

// Where a panel's cave is on the page.
pub data Grid { frame: Frame }

pub fn grid_of(drawing: Element) -> Grid { Grid { frame: walls_in(drawing).frame } }

// Both numbers count squares from the middle of the top left one.
pub fn Grid.spot(self, x: F64, y: F64) -> Spot { @frame.spot(40.0 * x + 20.0, 40.0 * y + 20.0) }

fn Grid.middle(self, square: Square) -> Spot { @spot(F64(square.x), F64(square.y)) }

// The spot that's this share of the way from the middle of one square to that of another.
fn Grid.between(self, from: Square, to: Square, share: F64) -> Spot {
  rest = 1.0 - share
  @spot(rest * F64(from.x) + share * F64(to.x), rest * F64(from.y) + share * F64(to.y))
}

// The distance between two spots, in squares.
pub fn Grid.gap(self, from: Spot, to: Spot) -> F64 {
  from.distance_to(to) / (40.0 * @frame.across.x)
}

pub fn Grid.square_under(self, spot: Spot) -> Square? {
  x = (spot.x - @frame.origin.x) / (40.0 * @frame.across.x)
  y = (spot.y - @frame.origin.y) / (40.0 * @frame.down.y)
  cave.square_at(try x.floor().to_int(), try y.floor().to_int())
}

pub fn walls_in(drawing: Element) -> Element { drawing.only(each => each.get("id") == "walls") }

// Checks that a wall runs along each edge between rock and the open, and along no other.
pub fn expect_walls(drawing: Element, room: Cave) {
  walls = walls_in(drawing)
  grid = grid_of(drawing)
  [outline, hatching, dots] = walls.children else panic("the walls have three parts")
  open = room.water_squares() + [room.turtle]

  var strokes = outline.strokes()
  for square in open {
    for side in Direction.all {
      if square.toward(side) is some(next) and open.has(next) { continue }
      wall = strokes.find_where(stroke => grid.is_along(stroke, square, side))
      _ = strokes.remove(wall else panic("a wall is missing"))
    }
  }

  expect strokes.is_empty()
  expect dots.strokes().filter_map(dot => grid.square_under(dot[0])) == room.water_squares()
  expect not hatching.spots()
    .any(spot => grid.square_under(spot) is some(under) and open.has(under))
}

// Whether a stroke goes from one corner of this side of a square to the other, and stays near it.
fn Grid.is_along(self, stroke: [Spot], square: Square, side: Direction) -> Bool {
  (dx, dy) = (F64(side.dx) / 2.0, F64(side.dy) / 2.0)
  (x, y) = (F64(square.x) + dx, F64(square.y) + dy)
  (from, to) = (@spot(x - dy, y - dx), @spot(x + dy, y + dx))
  [from, to].all(corner => stroke.any(spot => @gap(spot, corner) < 0.01))
    and stroke.all(spot => @gap(from, spot) + @gap(spot, to) < 1.03)
}

// Checks all that changes from one beat to the next.
pub fn expect_position(drawing: Element, room: Cave, game: Game) {
  grid = grid_of(drawing)
  expect_turtle(drawing, grid, room.turtle, game.mood())
  expect_snore(drawing, grid, room.turtle, game.mood())
  expect_eel(drawing, grid, game.eel)
  expect_notes(drawing, grid, game)
}

fn expect_turtle(drawing: Element, grid: Grid, square: Square, mood: Mood) {
  turtle = drawing.only(each => each.get("class").starts_with("turtle"))
  expect turtle.get("class") == "turtle {mood.name}"
  shell = turtle.children[0].spots()
  expect shell.size > 1 and shell.all(spot => grid.square_under(spot) == square)

  // It faces away from its wall, lays its head down to sleep, and stares when it's startled.
  face = turtle.only(each => each.name == "ellipse")
  head = face.center()
  middle = grid.middle(square)
  expect grid.square_under(head) == square and (head.x > middle.x) == (square.x == 0)
  expect (head.y > middle.y) == (mood == :asleep)
  expect turtle.children.any(each => each.name == "circle") == (mood == :startled)
}

// The "zz" is whatever is drawn between the turtle and the eel.
pub fn snore_in(drawing: Element) -> Element? {
  layers = drawing.select(each => each.name == "path" or each.get("class").starts_with("turtle"))
  turtle = layers.find_where(each => each.name == "g") else panic("no turtle")
  if layers[turtle + 1].get("class") == "eel" { none } else { layers[turtle + 1] }
}

// A sleeping turtle has two z's near it, which read the right way round and touch no other chalk.
fn expect_snore(drawing: Element, grid: Grid, turtle: Square, mood: Mood) {
  expect (snore_in(drawing) is not none) == (mood == :asleep)
  snore = snore_in(drawing) else return
  letters = snore.strokes()
  expect letters.size == 2

  others =
    drawing.select(each => each.name == "path" and each != snore).flat_map(path => path.strokes())
  for at, letter in letters {
    [a, b, c, d] = letter else panic("a z has four corners")
    expect a.x == c.x and b.x == d.x and a.y == b.y and c.y == d.y and a.x < b.x and a.y < c.y
    expect grid.gap(a, b) > 0.12 and grid.gap(a, c) > 0.12
    expect letter.all(corner => grid.gap(corner, grid.middle(turtle)) < 1.25)

    // Lines of chalk are 0.05 of a square wide.
    ink = spots_along(letter)
    for stroke in others + [letters[1 - at]] {
      expect spots_along(stroke).all(spot => ink.all(own => grid.gap(own, spot) > 0.06))
    }
  }
}

// Fills in the straight lines between a stroke's corners, with a spot for every pixel or so.
fn spots_along(stroke: [Spot]) -> List<Spot> {
  var spots: List<Spot> = [stroke[0]]
  for at in 1..stroke.size {
    (from, to) = (stroke[at - 1], stroke[at])
    steps = from.distance_to(to).ceil().to_int() else panic("not a distance")
    for step in 1..=steps {
      share = F64(step) / F64(steps)
      spots.push(Spot { x: from.x + share * (to.x - from.x), y: from.y + share * (to.y - from.y) })
    }
  }

  spots
}

fn expect_eel(drawing: Element, grid: Grid, swimmer: Eel) {
  body = swimmer.body
  [mouth, neck, belly, tail] = body
  outline = drawing.only(each => each.get("class") == "eel").spots()
  expect outline.all(spot => grid.square_under(spot) is some(under) and body.has(under))
  expect body.all(square => svg.encloses(outline, grid.middle(square)))
  for index in 1..body.size {
    expect svg.encloses(outline, grid.between(body[index - 1], body[index], 0.5))
  }

  // The mouth's end has two eyes and open jaws.
  eyes = drawing.only(each => each.get("stroke-width") == "5").strokes()
  expect eyes.size == 2 and eyes.all(eye => grid.square_under(eye[0]) == mouth)
  expect not svg.encloses(outline, grid.between(neck, mouth, 1.25))

  // The tail comes to a point, on the side that a note would leave by.
  expect outline.any(spot => grid.gap(spot, grid.between(belly, tail, 1.5)) < 0.05)
}

const eel_and_notes: List<Text> = ["eel", "echo", "bead", "heard", "jarring"]

const note_colors: List<Text> = ["#ff9fbd", "#8ad4ff", "#a4eb9b"]

// Checks that each note is drawn once, in its own color and as what it now is.
fn expect_notes(drawing: Element, grid: Grid, game: Game) {
  // The eel is opaque, so it would hide any note that was drawn before it.
  layers = drawing.select(each => eel_and_notes.has(each.get("class")))
  expect layers.size == 4 and layers[0].get("class") == "eel"

  // Nothing else is in a note's color.
  expect drawing.select(each => note_colors.any(color => each.mentions(color))).size == 3

  marks = layers[1..]
  for note, place in game.notes {
    mark = marks[note]
    expect_color(mark, note_colors[note])
    match place {
      :echo(square, direction) => {
        is_alone = marks.count(other => grid.square_under(other.frame.origin) == square) == 1
        expect_echo(mark, grid, square, direction, is_alone)
      }
      :bead(countdown) => expect_bead(mark, grid, game.eel, countdown)
      :heard | :jarring => expect_quaver(mark, grid, is_crossed_out: place is :jarring)
    }

    if place is :bead(_) { expect_swallowed(mark, layers[0], grid, game.eel) }
    if place is :echo(_, _) | :bead(_) { expect_number(mark, grid, note) }

    for other in marks[..note] {
      expect grid.gap(mark.frame.origin, other.frame.origin) > 0.15
    }
  }

  expect_readable(marks.filter(mark => mark.get("class") is "echo" | "bead"))
}

// A bead is filled with its color. Any other note is drawn in it.
fn expect_color(mark: Element, color: Str) {
  if mark.get("class") == "bead" {
    expect disc_of(mark).get("fill") == color
  } else {
    expect mark.children[..2].all(line => line.get("stroke") == color)
  }
}

// Rims may overlap, but no note's disc is over another's numeral or ripples, whichever is on top.
// Nor do an echo's ripples cross a numeral, since they're off the disc that it's written on.
fn expect_readable(marks: [Element]) {
  for at, mark in marks {
    var ink = numeral_corners(mark)
    if mark.get("class") == "echo" { ink.append(mark.children[1].spots()) }
    for other_at, other in marks {
      if other_at != at { expect not ink.any(spot => covers(other, spot)) }
    }
  }
}

// The corners of the box that a note's numeral is written in.
pub fn numeral_corners(mark: Element) -> List<Spot> {
  frame = mark.only(each => each.get("aria-label") != "").children[0].frame
  [frame.spot(0.0, -15.0), frame.spot(9.0, -15.0), frame.spot(9.0, 0.0), frame.spot(0.0, 0.0)]
}

// Whether a spot is on this note's disc, or on the chalk of its rim.
pub fn covers(mark: Element, spot: Spot) -> Bool {
  disc = disc_of(mark)
  rim = if disc.get("stroke-width") == "" { 2.0 } else { disc.number("stroke-width") }
  disc.center().distance_to(spot) < (disc.number("r") + rim / 2.0) * disc.frame.across.x
}

pub fn disc_of(mark: Element) -> Element { mark.only(each => each.name == "circle") }

// A ring on its square, with ripples on the side that it's flying toward. It's right in the middle
// if it has the square to itself.
fn expect_echo(mark: Element, grid: Grid, square: Square, direction: Direction, is_alone: Bool) {
  expect mark.get("class") == "echo"
  ring = disc_of(mark)
  center = ring.center()
  expect grid.square_under(center) == square and ring.get("fill") == chalk.slate
  if is_alone { expect grid.gap(center, grid.middle(square)) < hair }

  // The ripples are turned to point straight ahead.
  way = ring.frame.spot(40.0 * F64(direction.dx), 40.0 * F64(direction.dy))
  expect grid.gap(mark.children[1].frame.spot(40.0, 0.0), way) < hair

  ripples = mark.children[1].spots()
  expect not ripples.is_empty()
  for spot in ripples {
    ahead = (spot.x - center.x) * F64(direction.dx) + (spot.y - center.y) * F64(direction.dy)
    expect ahead > 0.8 * spot.distance_to(center)
  }
}

// A bead spends a beat in the front half of each square of the eel, and a beat in the back half.
fn expect_bead(mark: Element, grid: Grid, swimmer: Eel, countdown: Int) {
  expect mark.get("class") == "bead"
  [mouth, neck, belly, tail] = swimmer.body
  (x, y) = (F64(mouth.x), F64(mouth.y))
  (left_x, left_y) = (y - F64(neck.y), F64(neck.x) - x)
  expected = match countdown {
    10 => grid.spot(x - 0.3 * left_x, y - 0.3 * left_y)  // These two are queuing in the cheeks.
    9 => grid.spot(x + 0.3 * left_x, y + 0.3 * left_y)
    8 => grid.between(neck, mouth, 1.25)
    7 => grid.between(mouth, neck, 0.25)
    6 => grid.between(mouth, neck, 0.75)
    5 => grid.between(neck, belly, 0.25)
    4 => grid.between(neck, belly, 0.75)
    3 => grid.between(belly, tail, 0.25)
    2 => grid.between(belly, tail, 0.75)
    1 => grid.between(belly, tail, 1.25)
    else => panic("no note waits so long")
  }

  disc = disc_of(mark)
  expect grid.gap(disc.center(), expected) < 0.05 and disc.get("fill") != chalk.slate
}

// However long it has to wait, a bead is on one of the eel's squares, and is in its body or held
// between its jaws.
fn expect_swallowed(mark: Element, figure: Element, grid: Grid, swimmer: Eel) {
  center = disc_of(mark).center()
  expect grid.square_under(center) is some(under) and swimmer.body.has(under)

  outline = figure.spots()
  expect svg.encloses(outline, center) or grid.gap(outline[0], center) < 0.15
}

// A note that has reached the turtle is written above the cave, and not in it.
fn expect_quaver(mark: Element, grid: Grid, is_crossed_out: Bool) {
  expect mark.get("class") == if is_crossed_out { "jarring" } else { "heard" }
  expect mark.spots().all(spot => spot.y < grid.frame.origin.y)
  expect mark.children.any(each => each.strokes().size == 2) == is_crossed_out
}

// The strokes of 1, 2 and 3. A player sees these, and not the label that goes with them.
const numerals: List<Text> = [
  "M1 -11L5 -15V0",
  "M0 -12C3 -18 12 -14 6 -7L0 0H9",
  "M1 -13C7 -18 12 -10 4 -8C13 -7 7 4 0 -2",
]

fn expect_number(mark: Element, grid: Grid, note: Int) {
  number = mark.only(each => each.get("aria-label") != "")
  numeral = number.only(each => each.name == "path")
  expect number.get("aria-label") == "{note + 1}" and numeral.get("d") == numerals[note]

  disc = disc_of(mark)
  expect numeral.spots().all(spot => grid.gap(spot, disc.center()) < disc.number("r") / 40.0)
  expect numeral.get("stroke") != disc.get("fill")
}

// Returns the panel's remarks, once it has checked that they're over the eel and under each note.
pub fn remarks_in(drawing: Element) -> List<Element> {
  layers = drawing.select(each => is_orange(each) or eel_and_notes.has(each.get("class")))
  remarks = layers[1..layers.size - 3]
  expect layers[0].get("class") == "eel" and layers.count(is_orange) == remarks.size
  expect remarks.all(remark => is_orange(remark) and remark.get("fill") is "" | "none")
  remarks
}

fn is_orange(element: Element) -> Bool { element.get("stroke") == "#ff8a2b" }

// One thin line from corner to corner of the cave, which misses the turtle's square.
pub fn expect_strike(drawing: Element, strike: Element, room: Cave) {
  grid = grid_of(drawing)
  [from, to] = strike.spots() else panic("a strike is one line")
  expect grid.gap(from, to) > 8.0 and strike.number("stroke-width") <= 3.0
  for step in 1..50 {
    share = F64(step) / 50.0
    spot = Spot { x: from.x + share * (to.x - from.x), y: from.y + share * (to.y - from.y) }
    expect grid.square_under(spot) is some(under) and under != room.turtle
  }
}

// A line as long as the caption, between that and the cave.
pub fn expect_underline(drawing: Element, line: Element, caption: Element) {
  grid = grid_of(drawing)
  [from, to] = line.spots() else panic("an underline is one line")
  ink = caption.spots()
  expect from.y == to.y and from.y < grid.frame.origin.y
  expect ink.all(spot => from.x < spot.x < to.x and spot.y < from.y)
  expect [from, to].all(end => ink.any(spot => grid.gap(spot, end) < 0.5))
}

// Two lines that cross in the middle of the square and stay on it. The notes leave some of its tips
// showing.
pub fn expect_cross(drawing: Element, cross: Element, square: Square) {
  grid = grid_of(drawing)
  tips = cross.spots()
  expect cross.strokes().size == 2 and tips.all(tip => grid.square_under(tip) == square)
  for line in cross.strokes() {
    middle = Spot { x: (line[0].x + line[1].x) / 2.0, y: (line[0].y + line[1].y) / 2.0 }
    expect grid.gap(middle, grid.middle(square)) < 0.01
  }

  for at, tip in tips { expect tips[..at].all(other => grid.gap(tip, other) > 0.5) }

  notes = drawing.select(mark => mark.get("class") is "echo" | "bead")
  expect tips.count(tip => not notes.any(mark => covers(mark, tip))) >= 2
}
