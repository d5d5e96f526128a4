// Chalk drawings of the cave and what's in it. The cave's top left corner is at (0, 0).
import markup
import random { Rng }
import ./cave { Cave, Direction, Square }
import ./chalk { Point }
import ./eel { Eel }
import ./lettering
import ./rules { Mood, Note }

pub const square_size = 40.0

pub table note_color(note: Note) -> Literal {
  0 => "#ff9fbd"
  1 => "#8ad4ff"
  2 => "#a4eb9b"
}

pub fn middle_of(square: Square) -> Point {
  Point { x: (F64(square.x) + 0.5) * square_size, y: (F64(square.y) + 0.5) * square_size }
}

// Returns the point that's so far ahead of this one, and so far to one side.
pub fn offset(from: Point, direction: Direction, ahead: F64, aside: F64 = 0.0) -> Point {
  (dx, dy) = (F64(direction.dx), F64(direction.dy))
  Point { x: from.x + dx * ahead - dy * aside, y: from.y + dy * ahead + dx * aside }
}

// Draws craggy walls with hatching behind them, and a dot on each square of water.
pub fn walls(edit rng: Rng, room: Cave) -> Html {
  var outline = "", hatching = "", dots = ""
  half = square_size / 2.0
  for square in room.water_squares() + [room.turtle] {
    middle = middle_of(square)
    if square != room.turtle { dots.add("M{middle}h.3") }
    for side in Direction.all {
      if room.water_toward(square, side) is not none or square.toward(side) == room.turtle {
        continue
      }

      outline.add("M{offset(middle, side, half, -half)}")
      for along in [-10.0, 0.0, 10.0] {
        outline.add("L{offset(middle, side, half + 1.0, along).shaken(edit rng, 2.0)}")
      }

      outline.add("L{offset(middle, side, half, half)}")
      for along in [-15.0, -5.0, 5.0, 15.0] {
        hatching.add("M{offset(middle, side, half + 8.0, along).shaken(edit rng, 1.2)}m-3 3l6 -6")
      }
    }
  }

  """
    <path d='{outline}'/><path d='{hatching}' stroke-width='1.3' opacity='.5'/><path d='{dots}' stroke-width='3' opacity='.5'/>
    """
}

// The turtle faces into the cave.
pub fn turtle(square: Square, mood: Mood) -> Html {
  face: Html = match mood {
    :wakeful => "<ellipse cx='13' cy='-4' rx='6' ry='5.5'/><path d='M14 -5v.3' stroke-width='3.6'/>"
    :startled => "<ellipse cx='13' cy='-6' rx='6' ry='6'/><circle cx='14' cy='-7' r='2.4'/><path d='M22 -15l4 -6M26 -9l7 -3M16 -17l1 -7'/>"
    :asleep =>
      "<ellipse cx='14' cy='6' rx='6' ry='4.5'/><path d='M12 5q2.5 2.5 5 0' stroke-width='1.3'/>"
  }

  middle = middle_of(square)
  facing = if square.x == 0 { 1 } else { -1 }
  zz: Html = if mood == :asleep { snore(middle, F64(facing)) } else { "" }

  """
    <g class='turtle {mood}' transform='translate({middle}) scale({facing} 1)' stroke-width='1.7'><path d='M-16 6C-16 -14 8 -14 8 6Z' fill='currentColor' fill-opacity='.25'/><path d='M-14 -1L-8 1L-4 -3L0 1L6 -1M-8 1V6M0 1V6M-4 -3V-9' stroke-width='1.1'/><path d='M-12 7v4h4v-4M0 7v4h4v-4M-16 5l-2 2'/>{face}</g>{zz}
    """
}

// Two z's that rise from the turtle's head and drift back over its shell. They stay on its square,
// where nothing else is drawn, and they aren't mirrored with it.
fn snore(middle: Point, facing: F64) -> Html {
  small = Point { x: middle.x + 16.0 * facing - 2.5, y: middle.y - 7.0 }
  large = Point { x: middle.x + 8.0 * facing - 3.5, y: middle.y - 16.0 }
  "<path d='M{small}h5l-5 5h5M{large}h7l-7 7h7' stroke-width='1.6'/>"
}

// Returns a point on a smooth curve through the eel. The middle of the mouth's square is at 0, and
// each square further back adds 1.
fn spine(swimmer: Eel, along: F64) -> Point {
  at = along.round().to_int_clamped(0, eel.length - 1)
  middle = middle_of(swimmer.body[at])
  forward = if at == 0 {
    swimmer.mouth_direction()
  } else {
    swimmer.body[at].direction_to(swimmer.body[at - 1])
  }

  back = if at == eel.length - 1 {
    swimmer.tail_direction()
  } else {
    swimmer.body[at].direction_to(swimmer.body[at + 1])
  }

  // It's a parabola from the edge where the body enters this square to the one where it leaves.
  t = along - F64(at) + 0.5
  half = square_size / 2.0
  offset(offset(middle, forward, half * (1.0 - t) * (1.0 - t)), back, half * t * t)
}

// Returns a point beside the spine, on one side or the other by the sign of `aside`.
fn flank(swimmer: Eel, along: F64, aside: F64) -> Point {
  (here, next) = (spine(swimmer, along), spine(swimmer, along + 0.01))
  (dx, dy) = (next.x - here.x, next.y - here.y)
  scale = aside / (dx * dx + dy * dy).sqrt()
  Point { x: here.x - dy * scale, y: here.y + dx * scale }
}

// The eel's half width at each point of its spine, from its open jaws to the tip of its tail.
const girth: List<(F64, F64)> = [
  (-0.42, 7.0),
  (-0.32, 11.0),
  (-0.15, 13.5),
  (0.1, 14.0),
  (0.35, 12.5),
  (0.6, 11.5),
  (0.8, 11.5),
  (1.0, 11.5),
  (1.2, 11.5),
  (1.4, 11.5),
  (1.6, 11.5),
  (1.8, 11.0),
  (2.0, 11.0),
  (2.2, 11.0),
  (2.4, 10.5),
  (2.6, 10.0),
  (2.8, 9.0),
  (3.0, 7.0),
  (3.2, 4.5),
  (3.47, 0.0),
]

pub fn eel_figure(swimmer: Eel) -> Html {
  var outline = "M{spine(swimmer, -0.14)}"
  for (along, half_width) in girth { outline.add("L{flank(swimmer, along, half_width)}") }
  for (along, half_width) in girth.reversed() {
    outline.add("L{flank(swimmer, along, -half_width)}")
  }

  var ribs = ""
  for rib in 2..12 {
    along = F64(rib) / 4.0
    ribs.add(
      "M{flank(swimmer, along, 6.0)}Q{spine(swimmer, along + 0.12)} {flank(swimmer, along, -6.0)}"
    )
  }

  eyes = "M{flank(swimmer, 0.08, 7.0)}h.1M{flank(swimmer, 0.08, -7.0)}h.1"
  """
    <path class='eel' d='{outline}Z' fill='{chalk.slate}'/><path d='{outline}Z' fill='currentColor' fill-opacity='.16' stroke='none'/><path d='{ribs}' stroke-width='1' opacity='.45'/><path d='{eyes}' stroke-width='5'/>
    """
}

// How far a note's chalk goes from its middle, rim included. A bead is small enough to leave the
// next one's numeral clear, even in a bend of the eel.
pub const echo_reach = 10.5
pub const bead_reach = 8.0
pub const numeral_reach = 7.5

// A curve in front of an echo. Its tips are so far ahead of the echo's middle and so far to each
// side, and it bends toward a point that's further ahead.
data Ripple { ahead: F64, aside: F64, bend: F64 }

const ripples = [
  Ripple { ahead: 12.0, aside: 6.0, bend: 16.0 },
  Ripple { ahead: 17.0, aside: 3.5, bend: 19.5 },
]

// The ends of the ripples, by how far ahead of an echo's middle they are and how far aside.
pub const ripple_tips: List<(F64, F64)> =
  ripples.flat_map(ripple => [(ripple.ahead, -ripple.aside), (ripple.ahead, ripple.aside)])

const ripples_path: Text = path_of_ripples()

// One number has three decimals. They change nothing that's drawn, but keep each slate's bytes.
fn path_of_ripples() -> Text {
  [near, far] = ripples
  "M{near.ahead} -{near.aside}Q{near.bend} 0 {near.ahead} {near.aside}"
    + "M{far.ahead} -{far.aside.to_fixed(3)}Q{far.bend} 0 {far.ahead} {far.aside}"
}

fn numeral(edit rng: Rng, note: Note, size: F64) -> Html {
  lettering.write(edit rng, "{note + 1}", -4.25 * size, 7.5 * size, size)
}

// A ring, with ripples on the side that it's flying toward.
pub fn echo(edit rng: Rng, note: Note, at: Point, direction: Direction) -> Html {
  turn = match direction {
    :right => 0
    :down => 90
    :left => 180
    :up => 270
  }

  label = numeral(edit rng, note, 0.75)
  """
    <g class='echo' transform='translate({at})' stroke='{note_color(note)}'><circle r='{echo_reach - 1.0}' fill='{chalk.slate}'/><path d='{ripples_path}' transform='rotate({turn})'/>{label}</g>
    """
}

// How many half squares a bead has crept down the eel, at one a beat. It's negative for a bead that
// has to queue.
fn half_squares_crept(countdown: Int) -> Int { rules.passage_beats - countdown }

// Any beads that have to queue are in the eel's cheeks.
pub fn bead_middle(swimmer: Eel, countdown: Int) -> Point {
  crept = half_squares_crept(countdown)
  if crept < 0 {
    return flank(swimmer, 0.0, if crept == -1 { 12.0 } else { -12.0 })
  }

  spine(swimmer, -0.25 + 0.5 * F64(crept))
}

pub fn bead_square(swimmer: Eel, countdown: Int) -> Square {
  swimmer.body[max(half_squares_crept(countdown), 0) / 2]
}

pub fn bead(edit rng: Rng, note: Note, at: Point) -> Html {
  label = numeral(edit rng, note, 0.6)
  """
    <g class='bead' transform='translate({at})' stroke='black' stroke-width='3.2'><circle r='{bead_reach - 0.25}' fill='{note_color(note)}' stroke-width='.5'/>{label}</g>
    """
}

// The stave is above the cave, to the right of the caption. This is the start of its top line.
const stave_corner = Point { x: 154.0, y: -36.0 }

pub const stave: Html = stave_lines()

fn stave_lines() -> Html {
  var lines = ""
  for line in 0..3 {
    lines.add("M{stave_corner.x} {stave_corner.y + 7.0 * F64(line)}h84")
  }

  "<path d='{lines}' stroke-width='1' opacity='.45'/>"
}

// The tune falls from left to right.
pub fn stave_spot(note: Note) -> Point {
  Point { x: stave_corner.x + 15.0 + 25.0 * F64(note), y: stave_corner.y + 4.0 + 5.0 * F64(note) }
}

// A written note, for one that has reached the turtle. It's crossed out if it came out of turn.
pub fn quaver(note: Note, at: Point, is_in_turn: Bool) -> Html {
  cross: Html = if is_in_turn {
    ""
  } else {
    "<path d='M-9 -16L12 6M12 -16L-9 6' stroke='currentColor'/>"
  }

  kind = if is_in_turn { "heard" } else { "jarring" }
  color = note_color(note)
  """
    <g class='{kind}' transform='translate({at})' stroke='{color}'><ellipse rx='4.5' ry='3.2' transform='rotate(-20)' fill='{color}'/><path d='M4.5 -1V-16q1 5 6 7'/>{cross}</g>
    """
}

// A line through the whole cave, on the diagonal that's clear of the turtle.
pub fn strike(edit rng: Rng, turtle: Square) -> Html {
  (right, bottom) = (F64(cave.width) * square_size, F64(cave.height) * square_size)
  (from_y, to_y) = if (turtle.x == 0) == (turtle.y < cave.height / 2) {
    (bottom, 0.0)
  } else {
    (0.0, bottom)
  }

  line = stroke(edit rng, Point { x: 0.0, y: from_y }, Point { x: right, y: to_y })
  "<path class='strike' d='{line}' stroke='{chalk.orange}' stroke-width='3'/>"
}

// It goes between a caption's tails and the hatching of the cave's roof.
pub fn underline(edit rng: Rng, length: F64) -> Html {
  line = stroke(edit rng, Point { x: -2.0, y: -14.0 }, Point { x: length + 2.0, y: -14.0 })
  "<path class='underline' d='{line}' stroke='{chalk.orange}' stroke-width='3'/>"
}

// It reaches nearly to the square's corners, so that it shows around a note that's on top of it.
pub fn cross(edit rng: Rng, square: Square) -> Html {
  middle = middle_of(square)
  var lines = ""
  for aside in [-16.0, 16.0] {
    lines.add(
      stroke(edit rng, offset(middle, :left, 16.0, aside), offset(middle, :right, 16.0, aside))
    )
  }

  "<path class='cross' d='{lines}' stroke='{chalk.orange}' stroke-width='3'/>"
}

// The path of a line that's drawn by hand, and so isn't quite straight.
fn stroke(edit rng: Rng, from: Point, to: Point) -> Text {
  middle = Point { x: (from.x + to.x) / 2.0, y: (from.y + to.y) / 2.0 }
  "M{from}Q{middle.shaken(edit rng, from.distance_to(to) / 40.0)} {to}"
}
