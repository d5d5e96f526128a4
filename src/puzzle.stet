// Makes a cave from a seed, by drawing caves at random until the solver finishes one.
//
// Players share caves by their seeds, so any change to what's drawn here changes their caves.
import random { Rng }
import ./cave { Cave, Direction, Square }
import ./eel { Eel }
import ./rules { Game, Move, Place }
import ./solver

// A cave's best solution is long enough to need a plan, and short enough to take in at a
// glance.
const shortest_solution = 14
const longest_solution = 19

// The turtle can hear along at least this many squares, so the eel has room to aim.
const shortest_lane = 4

pub type Puzzle {
  pub readonly cave: Cave,
  pub readonly start: Game,
  pub readonly solution: List<Move>,
}
  // Every cave can be solved.
  claim solver.is_shortest_ending(@cave, @start, @solution)
  claim 14 <= @solution.size <= 19

  claim has_no_dead_end(@cave)
  claim every square in @start.eel.body { @cave.is_water(square) }

  // Left alone, note 2 or 3 would reach the turtle, and the other two notes wouldn't.
  claim is_stray(@cave, @start.notes[0])
  claim (is_on_course(@cave, @start.notes[1]) and is_stray(@cave, @start.notes[2]))
    or (is_stray(@cave, @start.notes[1]) and is_on_course(@cave, @start.notes[2]))

// Each square of water has water on two sides or more.
spec fn has_no_dead_end(room: Cave) -> Bool {
  every square: Square {
    if room.is_water(square) { has_two_exits(room, square) }
  }
}

spec fn has_two_exits(room: Cave, square: Square) -> Bool {
  [Direction.up, :down, :left, :right].count(side => room.water_toward(square, side) is not none)
    >= 2
}

// An echo that bounces along the turtle's row, at least three squares from it.
spec fn is_on_course(room: Cave, place: Place) -> Bool {
  place is :echo(square, :left | :right)
    and is_in_lane(room, square)
    and (Int(square.x) - Int(room.turtle.x)).abs() >= 3
}

// Whether this square is in the turtle's row, with only water from it to the turtle.
spec fn is_in_lane(room: Cave, square: Square) -> Bool {
  square.y == room.turtle.y and room.is_water(square) and every x in 0..cave.width {
    if square.x < x < room.turtle.x or room.turtle.x < x < square.x { room.flooded[square.y][x] }
  }
}

// An echo in the water, that bounces along a row or a column which the turtle isn't in.
spec fn is_stray(room: Cave, place: Place) -> Bool {
  match place {
    :echo(square, :left | :right) => room.is_water(square) and square.y != room.turtle.y
    :echo(square, :up | :down) => room.is_water(square) and square.x != room.turtle.x
    else => false
  }
}

pub fn from_seed(seed: Int) -> Puzzle {
  var rng = random.new(seed)
  loop {
    (room, lane) = draw_cave(edit rng) else continue
    start = draw_game(edit rng, room, lane) else continue
    if solver.search(room, start, longest_solution) is :found(solution)
        and solution.size >= shortest_solution {
      return Puzzle { cave: room, start, solution }
    }
  }
}

// Returns a cave with the turtle in a nook of one side wall, and the squares that lead to that
// nook.
fn draw_cave(edit rng: Rng) -> (Cave, List<Square>)? {
  claim if result is some((drawn, _)) { has_no_dead_end(drawn) }
  claim if result is some((drawn, squares)) { is_lane(drawn, squares) }

  is_on_left = rng.below(2) == 0
  turtle = Square { x: if is_on_left { 0 } else { cave.width - 1 }, y: u8(rng.below(cave.height)) }
  var room = Cave { flooded: [[false; cave.width]; cave.height], turtle }
  for edit row in room.flooded {
    for x in 0..cave.width { row[x] = x != turtle.x and rng.below(5) > 0 }
  }

  var lane = List<Square>(), end = turtle
  while room.water_toward(end, if is_on_left { :right } else { :left }) is some(next) {
    invariant end.y == turtle.y
      and end.x == if is_on_left { lane.size } else { turtle.x - lane.size }
    invariant end == turtle or is_in_lane(room, end)

    lane.push(next)
    end = next
  }

  if lane.size >= shortest_lane and is_roomy(room) { (room, lane) } else { none }
}

// The squares of a lane are in order, starting next to the turtle.
spec fn is_lane(room: Cave, lane: [Square]) -> Bool {
  every at, square in lane {
    is_in_lane(room, square) and (Int(square.x) - Int(room.turtle.x)).abs() == at + 1
  }
}

// The eel can't back up, so the water has to be in one piece, with no dead ends. Some rock has to
// jut into it, or all caves would look alike.
fn is_roomy(room: Cave) -> Bool {
  claim if result { has_no_dead_end(room) }

  water = room.water_squares()
  if not (22 <= water.size <= 26) { return false }

  var reached: List<Square> = [water[0]], done = 0
  while done < reached.size {
    invariant done <= reached.size and every at in 0..done { has_two_exits(room, reached[at]) }

    exits = Direction.all.filter_map(direction => room.water_toward(reached[done], direction))
    if exits.size < 2 { return false }
    for next in exits { reached.push_unique(next) }
    done += 1
  }

  water.all(square => reached.has(square))
}

// A later note starts in the turtle's lane and the first note doesn't, so the tune needs the eel.
// That note is at least three beats from the turtle, to give the player a moment.
fn draw_game(edit rng: Rng, room: Cave, lane: [Square]) -> Game? {
  swimmer = try draw_eel(edit rng, room)
  first = try draw_stray(edit rng, room)
  stray = try draw_stray(edit rng, room)
  early = (pick(edit rng, lane[2..]), pick(edit rng, [Direction.left, :right]))

  // Nothing starts on top of anything else, so that the first panel is easy to read.
  if Set.of(swimmer.body[..] + [first.0, stray.0, early.0]).size < eel.length + 3 { return none }
  Game.new(swimmer, if rng.below(2) == 0 { [first, early, stray] } else { [first, stray, early] })
}

fn draw_eel(edit rng: Rng, room: Cave) -> Eel? {
  claim if result is some(swimmer) {
    every square in swimmer.body { room.is_water(square) }
  }

  var body = [pick(edit rng, room.water_squares()); eel.length]
  for at in 1..eel.length {
    body[at] = try room.water_toward(body[at - 1], pick(edit rng, Direction.all))
  }

  eel.lying_on(body)
}

// Draws an echo that has room to fly, and won't reach the turtle by itself.
fn draw_stray(edit rng: Rng, room: Cave) -> (Square, Direction)? {
  square = pick(edit rng, room.water_squares())
  direction = pick(edit rng, Direction.all)
  if room.is_in_line(square, direction) or room.water_toward(square, direction) is none {
    return none
  }

  (square, direction)
}

// This uses `below`, whose numbers are the same in every release of the library.
fn pick<T: Copy>(edit rng: Rng, items: [T]) -> T { items[rng.below(items.size)] }
