// Looks at a panel as a player would, by where its chalk lands. It uses none of the drawing's own
// geometry.
import random
import ./cave { Direction, Square }
import ./eel { Eel }
import ./puzzle
import ./rules { Mood, Move }
import ./sketches { at, cave_in, each_eel, game_in, moves_in, played, random_game }
import ./svg { Element, Frame, Spot }

// Where a panel's cave is on the page.
data Grid { frame: Frame }

// Both numbers count squares from the middle of the top left one.
fn Grid.spot(self, x: F64, y: F64) -> Spot { @frame.spot(40.0 * x + 20.0, 40.0 * y + 20.0) }

fn Grid.middle(self, square: Square) -> Spot { @spot(F64(square.x), F64(square.y)) }

// The spot that's this share of the way from the middle of one square to that of another.
fn Grid.between(self, from: Square, to: Square, share: F64) -> Spot {
  rest = 1.0 - share
  @spot(rest * F64(from.x) + share * F64(to.x), rest * F64(from.y) + share * F64(to.y))
}

// The distance between two spots, in squares.
fn Grid.gap(self, from: Spot, to: Spot) -> F64 { from.distance_to(to) / (40.0 * @frame.across.x) }

fn Grid.square_under(self, spot: Spot) -> Square? {
  x = (spot.x - @frame.origin.x) / (40.0 * @frame.across.x)
  y = (spot.y - @frame.origin.y) / (40.0 * @frame.down.y)
  cave.square_at(try x.floor().to_int(), try y.floor().to_int())
}

pub fn walls_in(drawing: Element) -> Element { drawing.only(each => each.get("id") == "walls") }

// Checks that a wall runs along each edge between rock and the open, and along no other.
pub fn expect_walls(drawing: Element, room: Cave) {
  walls = walls_in(drawing)
  grid = Grid { frame: walls.frame }
  [outline, hatching, dots] = walls.children else panic("the walls have three parts")
  open = room.water_squares() + [room.turtle]

  var strokes = outline.strokes()
  for square in open {
    for side in Direction.all {
      if square.toward(side) is some(next) and open.has(next) { continue }
      wall = strokes.find_where(stroke => grid.is_along(stroke, square, side))
      _ = strokes.remove(wall else panic("a wall is missing"))
    }
  }

  expect strokes.is_empty()
  expect dots.strokes().filter_map(dot => grid.square_under(dot[0])) == room.water_squares()
  expect not hatching.spots()
    .any(spot => grid.square_under(spot) is some(under) and open.has(under))
}

// Whether a stroke goes from one corner of this side of a square to the other, and stays near it.
fn Grid.is_along(self, stroke: [Spot], square: Square, side: Direction) -> Bool {
  (dx, dy) = (F64(side.dx) / 2.0, F64(side.dy) / 2.0)
  (x, y) = (F64(square.x) + dx, F64(square.y) + dy)
  (from, to) = (@spot(x - dy, y - dx), @spot(x + dy, y + dx))
  [from, to].all(corner => stroke.any(spot => @gap(spot, corner) < 0.01))
    and stroke.all(spot => @gap(from, spot) + @gap(spot, to) < 1.03)
}

// Checks all that changes from one beat to the next.
pub fn expect_position(drawing: Element, room: Cave, game: Game) {
  grid = Grid { frame: walls_in(drawing).frame }
  expect_turtle(drawing, grid, room.turtle, game.mood())
  expect_snore(drawing, grid, room.turtle, game.mood())
  expect_eel(drawing, grid, game.eel)
  expect_notes(drawing, grid, game)
}

fn expect_turtle(drawing: Element, grid: Grid, square: Square, mood: Mood) {
  turtle = drawing.only(each => each.get("class").starts_with("turtle"))
  shell = turtle.children[0].spots()
  expect shell.size > 1 and shell.all(spot => grid.square_under(spot) == square)

  // It faces away from its wall, lays its head down to sleep, and stares when it's startled.
  face = turtle.only(each => each.name == "ellipse")
  head = face.center()
  middle = grid.middle(square)
  expect grid.square_under(head) == square and (head.x > middle.x) == (square.x == 0)
  expect (head.y > middle.y) == (mood == :asleep)
  expect turtle.children.any(each => each.name == "circle") == (mood == :startled)
}

// The "zz" is whatever is drawn between the turtle and the eel.
pub fn snore_in(drawing: Element) -> Element? {
  layers = drawing.select(each => each.name == "path" or each.get("class").starts_with("turtle"))
  turtle = layers.find_where(each => each.name == "g") else panic("no turtle")
  if layers[turtle + 1].get("class") == "eel" { none } else { layers[turtle + 1] }
}

// A sleeping turtle has two z's near it, which read the right way round and touch no other chalk.
fn expect_snore(drawing: Element, grid: Grid, turtle: Square, mood: Mood) {
  expect (snore_in(drawing) is not none) == (mood == :asleep)
  snore = snore_in(drawing) else return
  letters = snore.strokes()
  expect letters.size == 2

  others =
    drawing.select(each => each.name == "path" and each != snore).flat_map(path => path.strokes())
  for at, letter in letters {
    [a, b, c, d] = letter else panic("a z has four corners")
    expect a.x == c.x and b.x == d.x and a.y == b.y and c.y == d.y and a.x < b.x and a.y < c.y
    expect grid.gap(a, b) > 0.12 and grid.gap(a, c) > 0.12
    expect letter.all(corner => grid.gap(corner, grid.middle(turtle)) < 1.25)

    // Lines of chalk are 0.05 of a square wide.
    ink = spots_along(letter)
    for stroke in others + [letters[1 - at]] {
      expect spots_along(stroke).all(spot => ink.all(own => grid.gap(own, spot) > 0.06))
    }
  }
}

// Fills in the straight lines between a stroke's corners, with a spot for every pixel or so.
fn spots_along(stroke: [Spot]) -> List<Spot> {
  var spots: List<Spot> = [stroke[0]]
  for at in 1..stroke.size {
    (from, to) = (stroke[at - 1], stroke[at])
    steps = from.distance_to(to).ceil().to_int() else panic("not a distance")
    for step in 1..=steps {
      share = F64(step) / F64(steps)
      spots.push(Spot { x: from.x + share * (to.x - from.x), y: from.y + share * (to.y - from.y) })
    }
  }

  spots
}

fn expect_eel(drawing: Element, grid: Grid, swimmer: Eel) {
  body = swimmer.body
  [mouth, neck, belly, tail] = body
  outline = drawing.only(each => each.get("class") == "eel").spots()
  expect outline.all(spot => grid.square_under(spot) is some(under) and body.has(under))
  expect body.all(square => svg.encloses(outline, grid.middle(square)))
  for index in 1..body.size {
    expect svg.encloses(outline, grid.between(body[index - 1], body[index], 0.5))
  }

  // The mouth's end has two eyes and open jaws.
  eyes = drawing.only(each => each.get("stroke-width") == "5").strokes()
  expect eyes.size == 2 and eyes.all(eye => grid.square_under(eye[0]) == mouth)
  expect not svg.encloses(outline, grid.between(neck, mouth, 1.25))

  // The tail comes to a point, on the side that a note would leave by.
  expect outline.any(spot => grid.gap(spot, grid.between(belly, tail, 1.5)) < 0.05)
}

const eel_and_notes: List<Text> = ["eel", "echo", "bead", "heard", "jarring"]

fn expect_notes(drawing: Element, grid: Grid, game: Game) {
  // The eel is opaque, so it would hide any note that was drawn before it.
  layers = drawing.select(each => eel_and_notes.has(each.get("class")))
  expect layers.size == 4 and layers[0].get("class") == "eel"

  marks = layers[1..]
  for note, place in game.notes {
    mark = marks[note]
    match place {
      :echo(square, direction) => expect_echo(mark, grid, square, direction)
      :bead(countdown) => expect_bead(mark, grid, game.eel, countdown)
      :heard | :jarring => expect_quaver(mark, grid, is_crossed_out: place is :jarring)
    }

    if place is :bead(_) { expect_swallowed(mark, layers[0], grid, game.eel) }
    if place is :echo(_, _) | :bead(_) { expect_number(mark, grid, note) }

    for other in marks[..note] {
      expect grid.gap(mark.frame.origin, other.frame.origin) > 0.15
    }
  }

  expect_readable(marks.filter(mark => mark.get("class") is "echo" | "bead"))
}

// Rims may overlap, but no note's disc is over another's numeral or ripples, whichever is on top.
// Nor do an echo's ripples cross a numeral, since they're off the disc that it's written on.
fn expect_readable(marks: [Element]) {
  for at, mark in marks {
    var ink = numeral_corners(mark)
    if mark.get("class") == "echo" { ink.append(mark.children[1].spots()) }
    for other_at, other in marks {
      if other_at != at { expect not ink.any(spot => covers(other, spot)) }
    }
  }
}

// The corners of the box that a note's numeral is written in.
fn numeral_corners(mark: Element) -> List<Spot> {
  frame = mark.only(each => each.get("aria-label") != "").children[0].frame
  [frame.spot(0.0, -15.0), frame.spot(9.0, -15.0), frame.spot(9.0, 0.0), frame.spot(0.0, 0.0)]
}

// Whether a spot is on this note's disc, or on the chalk of its rim.
fn covers(mark: Element, spot: Spot) -> Bool {
  disc = disc_of(mark)
  rim = if disc.get("stroke-width") == "" { 2.0 } else { disc.number("stroke-width") }
  disc.center().distance_to(spot) < (disc.number("r") + rim / 2.0) * disc.frame.across.x
}

fn disc_of(mark: Element) -> Element { mark.only(each => each.name == "circle") }

// A ring on its square, with ripples on the side that it's flying toward.
fn expect_echo(mark: Element, grid: Grid, square: Square, direction: Direction) {
  ring = disc_of(mark)
  center = ring.center()
  expect grid.square_under(center) == square and ring.get("fill") == chalk.slate

  ripples = mark.children[1].spots()
  expect not ripples.is_empty()
  for spot in ripples {
    ahead = (spot.x - center.x) * F64(direction.dx) + (spot.y - center.y) * F64(direction.dy)
    expect ahead > 0.8 * spot.distance_to(center)
  }
}

// A bead spends a beat in the front half of each square of the eel, and a beat in the back half.
fn expect_bead(mark: Element, grid: Grid, swimmer: Eel, countdown: Int) {
  [mouth, neck, belly, tail] = swimmer.body
  (x, y) = (F64(mouth.x), F64(mouth.y))
  (left_x, left_y) = (y - F64(neck.y), F64(neck.x) - x)
  expected = match countdown {
    10 => grid.spot(x - 0.3 * left_x, y - 0.3 * left_y)  // These two are queuing in the cheeks.
    9 => grid.spot(x + 0.3 * left_x, y + 0.3 * left_y)
    8 => grid.between(neck, mouth, 1.25)
    7 => grid.between(mouth, neck, 0.25)
    6 => grid.between(mouth, neck, 0.75)
    5 => grid.between(neck, belly, 0.25)
    4 => grid.between(neck, belly, 0.75)
    3 => grid.between(belly, tail, 0.25)
    2 => grid.between(belly, tail, 0.75)
    1 => grid.between(belly, tail, 1.25)
    else => panic("no note waits so long")
  }

  disc = disc_of(mark)
  expect grid.gap(disc.center(), expected) < 0.05 and disc.get("fill") != chalk.slate
}

// However long it has to wait, a bead is on one of the eel's squares, and is in its body or held
// between its jaws.
fn expect_swallowed(mark: Element, figure: Element, grid: Grid, swimmer: Eel) {
  center = disc_of(mark).center()
  expect grid.square_under(center) is some(under) and swimmer.body.has(under)

  outline = figure.spots()
  expect svg.encloses(outline, center) or grid.gap(outline[0], center) < 0.15
}

// A note that has reached the turtle is written above the cave, and not in it.
fn expect_quaver(mark: Element, grid: Grid, is_crossed_out: Bool) {
  expect mark.spots().all(spot => spot.y < grid.frame.origin.y)
  expect mark.children.any(each => each.strokes().size == 2) == is_crossed_out
}

// The strokes of 1, 2 and 3. A player sees these, and not the label that goes with them.
const numerals: List<Text> = [
  "M1 -11L5 -15V0",
  "M0 -12C3 -18 12 -14 6 -7L0 0H9",
  "M1 -13C7 -18 12 -10 4 -8C13 -7 7 4 0 -2",
]

fn expect_number(mark: Element, grid: Grid, note: Int) {
  number = mark.only(each => each.get("aria-label") != "")
  numeral = number.only(each => each.name == "path")
  expect number.get("aria-label") == "{note + 1}" and numeral.get("d") == numerals[note]

  disc = disc_of(mark)
  expect numeral.spots().all(spot => grid.gap(spot, disc.center()) < disc.number("r") / 40.0)
  expect numeral.get("stroke") != disc.get("fill")
}

// Returns the panel's remarks, once it has checked that they're over the eel and under each note.
pub fn remarks_in(drawing: Element) -> List<Element> {
  layers = drawing.select(each => is_orange(each) or eel_and_notes.has(each.get("class")))
  remarks = layers[1..layers.size - 3]
  expect layers[0].get("class") == "eel" and layers.count(is_orange) == remarks.size
  expect remarks.all(remark => is_orange(remark) and remark.get("fill") is "" | "none")
  remarks
}

fn is_orange(element: Element) -> Bool { element.get("stroke") == "#ff8a2b" }

// One thin line from corner to corner of the cave, which misses the turtle's square.
pub fn expect_strike(drawing: Element, strike: Element, room: Cave) {
  grid = Grid { frame: walls_in(drawing).frame }
  [from, to] = strike.spots() else panic("a strike is one line")
  expect grid.gap(from, to) > 8.0 and strike.number("stroke-width") <= 3.0
  for step in 1..50 {
    share = F64(step) / 50.0
    spot = Spot { x: from.x + share * (to.x - from.x), y: from.y + share * (to.y - from.y) }
    expect grid.square_under(spot) is some(under) and under != room.turtle
  }
}

// A line as long as the caption, between that and the cave.
pub fn expect_underline(drawing: Element, line: Element, caption: Element) {
  grid = Grid { frame: walls_in(drawing).frame }
  [from, to] = line.spots() else panic("an underline is one line")
  ink = caption.spots()
  expect from.y == to.y and from.y < grid.frame.origin.y
  expect ink.all(spot => from.x < spot.x < to.x and spot.y < from.y)
  expect [from, to].all(end => ink.any(spot => grid.gap(spot, end) < 0.5))
}

// Two lines that cross in the middle of the square and stay on it. The notes leave some of its tips
// showing.
pub fn expect_cross(drawing: Element, cross: Element, square: Square) {
  grid = Grid { frame: walls_in(drawing).frame }
  tips = cross.spots()
  expect cross.strokes().size == 2 and tips.all(tip => grid.square_under(tip) == square)
  for line in cross.strokes() {
    middle = Spot { x: (line[0].x + line[1].x) / 2.0, y: (line[0].y + line[1].y) / 2.0 }
    expect grid.gap(middle, grid.middle(square)) < 0.01
  }

  for at, tip in tips { expect tips[..at].all(other => grid.gap(tip, other) > 0.5) }

  notes = drawing.select(mark => mark.get("class") is "echo" | "bead")
  expect tips.count(tip => not notes.any(mark => covers(mark, tip))) >= 2
}

test "a cross hides no note, and still shows, on a crowded square" {
  sketch = "T......\n..abcd."
  room = cave_in(sketch)
  var rng = random.new(0)
  crowd = each(1, 2, 3)
  echoes = [
    (at(1, 1), each(Direction.all)),
    (at(if crowd > 1 { 1 } else { 4 }, 1), Direction.up),
    (at(if crowd > 2 { 1 } else { 5 }, 1), Direction.left),
  ]
  game = Game.new(sketches.eel_in(sketch), echoes)
  drawing = panel_of(edit rng, room, game, Remarks { cross: at(1, 1) })
  expect_position(drawing, room, game)
  expect_cross(drawing, remarks_in(drawing)[0], at(1, 1))
}

fn panel_of(
  edit rng: Rng,
  room: Cave,
  game: Game,
  remarks: Remarks = Remarks {},
  caption: Str = "",
) -> Element {
  walls = shared_walls(edit rng, room)
  drawing = draw(edit rng, room, game, caption, remarks)
  svg.parse("<svg><defs>{walls.xml()}</defs>{drawing.xml()}</svg>").children[1]
}

fn expect_drawn_truly(edit rng: Rng, room: Cave, game: Game) {
  drawing = panel_of(edit rng, room, game)
  expect_walls(drawing, room)
  expect_position(drawing, room, game)
}

test "an eel of any shape is drawn truly, from swallowing three notes to humming them out" {
  swimmer = each_eel() else return
  room = cave_in("T......\n.......\n.......\n.......\n.......")
  var game = Game.new(swimmer, [(swimmer.body[0], Direction.up); 3]), rng = random.new(0)
  for _ in 0..12 {
    expect_drawn_truly(edit rng, room, game)
    game = game.after(room, :still) else return
  }
}

test "the positions of random games are drawn truly" (seed: u64) {
  var rng = random.new(seed)
  (room, start) = random_game(edit rng)
  var game = start
  for _ in 0..20 {
    game = game.after(room, Move.all[rng.below(Move.all.size)]) else continue
    expect_drawn_truly(edit rng, room, game)
  }
}

test "notes that crowd a small pool are drawn truly" (seed: u64) {
  // The turtle is walled off, so the notes keep passing over the eel and each other.
  sketch = "T#1.2##\n##abc##\n##.3d##\n#######\n#######"
  var rng = random.new(seed)
  room = cave_in(sketch)
  var game = game_in(sketch, [:down, :left, :up])
  for _ in 0..60 {
    game = game.after(room, Move.all[rng.below(Move.all.size)]) else continue
    expect_drawn_truly(edit rng, room, game)
  }
}

fn panel_after(seed: Int, letters: Str) -> (Element, Game) {
  level = puzzle.from_seed(seed)
  game = played(level.cave, level.start, moves_in(letters))
  var rng = random.new(0)
  (panel_of(edit rng, level.cave, game), game)
}

test "the snore is easy to read in each nook, under the longest caption with its underline" {
  seeds = [2, 1, 9, 13, 4, 15, 3, 0, 11, 6]
  nook = each(0..seeds.size)
  level = puzzle.from_seed(seeds[nook])
  expect level.cave.turtle == at(nook / cave.height * (cave.width - 1), nook % cave.height)

  game = played(level.cave, level.start, level.solution)
  var rng = random.new(nook)
  drawing = panel_of(edit rng, level.cave, game, Remarks { is_underlined: true }, "1040. right")
  expect_position(drawing, level.cave, game)
}

test "notes that are swallowed together stay in the mouth, when it faces the turtle or a wall" {
  (seed, letters, count) = each((111, "r.", 2), (6, ".dlu", 2), (2935, ".ll", 3))
  (drawing, game) = panel_after(seed, letters)
  grid = Grid { frame: walls_in(drawing).frame }
  beads = drawing.select(mark => mark.get("class") == "bead")
  expect beads.count(bead => grid.square_under(disc_of(bead).center()) == game.eel.mouth()) == count
}

test "an echo that flies along the eel toward a bead still shows its ripples" {
  (seed, letters) = each((42, ".ldl"), (9, "l.ddllldlu..rru.."), (34, "ldd...ruu"))
  (drawing, _) = panel_after(seed, letters)
  ripples = drawing.select(mark => mark.get("class") == "echo")[0].children[1].spots()
  for bead in drawing.select(mark => mark.get("class") == "bead") {
    expect not ripples.any(spot => covers(bead, spot))
  }
}

test "a bead shows its numeral under a passing echo, and beside another bead in a bend" {
  (seed, letters) = each((0, ".urrrrdlu"), (14, "lul"), (1, ".drd"))
  (drawing, _) = panel_after(seed, letters)
  marks = drawing.select(mark => mark.get("class") is "echo" | "bead")
  for later in marks[1..] {
    expect not numeral_corners(marks[0]).any(spot => covers(later, spot))
  }
}
