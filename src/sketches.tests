// Helpers that let a test draw its cave as text.
import ./cave { Cave, Square }
import ./eel { Eel }

pub fn at(x: Int, y: Int) -> Square { cave.square_at(x, y) else panic("off the grid") }

fn find(sketch: Str, mark: u8) -> Square {
  for y, line in sketch.lines() {
    if line.find(mark) is some(x) { return at(x, y) }
  }

  panic("the sketch lacks a mark")
}

// A # is rock, and T is the turtle.
pub fn cave_in(sketch: Str) -> Cave {
  var flooded = [[false; cave.width]; cave.height]
  for y, line in sketch.lines() {
    for x, mark in line.bytes { flooded[y][x] = mark != '#' }
  }

  Cave { flooded, turtle: find(sketch, 'T') }
}

// The eel lies on a, b, c and d, with its mouth on a.
pub fn eel_in(sketch: Str) -> Eel {
  body = [find(sketch, 'a'), find(sketch, 'b'), find(sketch, 'c'), find(sketch, 'd')]
  eel.lying_on(body) else panic("the eel is in pieces")
}
