// The flooded cave: a grid of water and rock, with a turtle on one square.

pub const width = 7
pub const height = 5

// These are bytes because the solver keeps millions of positions.
pub type Column = u8 where it < width
pub type Row = u8 where it < height

// The top left square is (0, 0).
pub data Square { x: Column, y: Row }

pub table Direction | dx: Int | dy: Int {
  up                | 0       | -1
  down              | 0       | 1
  left              | -1      | 0
  right             | 1       | 0
}

pub table Direction.reversed(self) -> Direction {
  :up    => :down
  :down  => :up
  :left  => :right
  :right => :left
}

// A step in the reversed direction leads back.
claim every from: Square {
  every direction: Direction {
    if from.toward(direction) is some(next) { next.toward(direction.reversed()) == from }
  }
}

// Returns none outside the grid.
pub fn square_at(x: Int, y: Int) -> Square? {
  if 0 <= x < width and 0 <= y < height { Square { x: u8(x), y: u8(y) } } else { none }
}

pub fn Square.toward(self, direction: Direction) -> Square? {
  claim if result is some(next) { @distance_to(next) == 1 }
  claim every next: Square { (result == next) == is_step(self, direction, next) }

  square_at(Int(@x) + direction.dx, Int(@y) + direction.dy)
}

// What each direction means. It doesn't use Direction's columns, so that a slip in them is caught.
pub spec fn is_step(from: Square, direction: Direction, to: Square) -> Bool {
  match direction {
    :up => to.x == from.x and to.y + 1 == from.y
    :down => to.x == from.x and to.y == from.y + 1
    :left => to.y == from.y and to.x + 1 == from.x
    :right => to.y == from.y and to.x == from.x + 1
  }
}

// Counts the steps between two squares, as if there were no rock.
pub fn Square.distance_to(self, other: Square) -> Int {
  (Int(@x) - Int(other.x)).abs() + (Int(@y) - Int(other.y)).abs()
}

pub fn Square.direction_to(self, neighbor: Square) -> Direction {
  require @distance_to(neighbor) == 1
  claim @toward(result) == neighbor

  if neighbor.y < @y { return :up }
  if neighbor.y > @y { return :down }
  if neighbor.x < @x { :left } else { :right }
}

// The turtle's square isn't open water, whatever `flooded` says, and all outside the grid is rock.
pub data Cave { flooded: [[Bool; width]; height], turtle: Square }

pub spec fn Cave.is_rock(self, square: Square) -> Bool {
  not @flooded[square.y][square.x] and square != @turtle
}

pub fn Cave.is_water(self, square: Square) -> Bool {
  claim result == not (@is_rock(square) or square == @turtle)

  @flooded[square.y][square.x] and square != @turtle
}

// Returns the next square in this direction, if it's open water.
pub fn Cave.water_toward(self, square: Square, direction: Direction) -> Square? {
  claim every next: Square {
    (result == next) == (is_step(square, direction, next) and @is_water(next))
  }

  next = try square.toward(direction)
  if @is_water(next) { next } else { none }
}

// Whether an echo here bounces along the turtle's own row or column. Rock may still be in the way.
pub fn Cave.is_in_line(self, square: Square, direction: Direction) -> Bool {
  if direction is :left | :right { square.y == @turtle.y } else { square.x == @turtle.x }
}

pub fn Cave.water_squares(self) -> List<Square> {
  claim every square: Square { result.has(square) == @is_water(square) }

  var squares = List<Square>()
  for y in 0..height {
    for x in 0..width {
      invariant every each: Square {
        squares.has(each) == (@is_water(each) and (each.y < y or (each.y == y and each.x < x)))
      }

      square = Square { x: u8(x), y: u8(y) }
      if @is_water(square) { squares.push(square) }
    }
  }

  squares
}
