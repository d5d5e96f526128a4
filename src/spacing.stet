// Where each note goes in a panel, so that none covers another's numeral or ripples.
import ./cave { Direction, Square }
import ./chalk { Point }
import ./eel { Eel }
import ./figures
import ./rules { Note, Notes, Place }

// A note in the cave. Only an echo has a direction.
data Mark { note: Note, middle: Point, direction: Direction? }

data Echo { note: Note, square: Square, direction: Direction }

// Returns the middle of each note. Beads have fixed spots in the eel, and echoes make way for them.
pub fn middles(swimmer: Eel, notes: Notes) -> [Point; rules.tune_size] {
  var marks = List<Mark>(), echoes = List<Echo>()
  for note, place in notes {
    match place {
      :bead(countdown) =>
        marks.push(Mark { note, middle: figures.bead_middle(swimmer, countdown), direction: none })
      :echo(square, direction) => echoes.push(Echo { note, square, direction })
      :heard | :jarring => {}
    }
  }

  // The less crowded go first, so an echo that has a square to itself keeps the middle of it.
  echoes.sort_by(echo => notes.count(place => square_of(swimmer, place) == echo.square))
  if not fit(edit marks, echoes, 0) { panic("a square has room for all three notes") }

  // A note that isn't in the cave is on the stave.
  var spots = [figures.stave_spot(0), figures.stave_spot(1), figures.stave_spot(2)]
  for mark in marks { spots[mark.note] = mark.middle }
  spots
}

fn square_of(swimmer: Eel, place: Place) -> Square? {
  match place {
    :echo(square, _) => square
    :bead(countdown) => figures.bead_square(swimmer, countdown)
    :heard | :jarring => none
  }
}

// Adds a mark for each echo from this index on, as near its home as leaves room for the rest.
// Returns false, with the marks as they were, if they don't all fit.
fn fit(edit marks: List<Mark>, echoes: [Echo], at: Size) -> Bool {
  echo = echoes.get(at) else return true
  center = figures.middle_of(echo.square)
  (home_x, home_y) = home(
    echoes[..at].count(other => other.square == echo.square),
    echoes[at + 1..].count(other => other.square == echo.square),
  )
  for (dx, dy) in nudges {
    (x, y) = (home_x + dx, home_y + dy)
    if max(x.abs(), y.abs()) > leeway { continue }
    middle = Point { x: center.x + F64(x), y: center.y + F64(y) }
    mark = Mark { note: echo.note, middle, direction: echo.direction }
    if marks.any(other => other.covers(mark) or mark.covers(other)) { continue }

    marks.push(mark)
    if fit(edit marks, echoes, at + 1) { return true }
    _ = marks.pop()
  }

  false
}

// Where an echo would like to be, from the middle of its square, given how many others on that
// square come before and after it. Two go on a diagonal, and three in a triangle.
table home(before: Int, after: Int) -> (Int, Int) {
  0 | 0 => (0, 0)
  0 | 1 => (-8, -8)
  1 | 0 => (8, 8)
  0 | 2 => (-14, -11)
  1 | 1 => (14, -11)
  else  => (0, 12)
}

// An echo's middle stays this close to its square's, each way, so it's plain which square it's on.
const leeway = 15

// The steps that may take an echo from its home to a clear spot, shortest first.
const nudges: List<(Int, Int)> = all_nudges()

fn all_nudges() -> List<(Int, Int)> {
  var steps = List<(Int, Int)>()
  for dx in -2 * leeway..=2 * leeway by 3 {
    for dy in -2 * leeway..=2 * leeway by 3 { steps.push((dx, dy)) }
  }

  steps.sorted_by(((dx, dy)) => dx * dx + dy * dy)
}

// Whether this note's disc is over the other's numeral or ripples.
fn Mark.covers(self, other: Mark) -> Bool {
  reach = if @direction is none { figures.bead_reach } else { figures.echo_reach }
  if @middle.distance_to(other.middle) < reach + figures.numeral_reach { return true }
  direction = other.direction else return false
  figures.ripple_tips.any(((ahead, aside)) => {
    @middle.distance_to(figures.offset(other.middle, direction, ahead, aside)) < reach
  })
}
