// Helpers that let a test draw its cave as text.
import random
import ./cave { Cave, Direction, Square }
import ./eel { Eel }
import ./rules { Game, Move }

pub fn at(x: Int, y: Int) -> Square { cave.square_at(x, y) else panic("off the grid") }

fn find(sketch: Str, mark: u8) -> Square {
  for y, line in sketch.lines() {
    if line.find(mark) is some(x) { return at(x, y) }
  }

  panic("the sketch lacks a mark")
}

// A # is rock, and T is the turtle.
pub fn cave_in(sketch: Str) -> Cave {
  var flooded = [[false; cave.width]; cave.height]
  for y, line in sketch.lines() {
    for x, mark in line.bytes { flooded[y][x] = mark != '#' }
  }

  Cave { flooded, turtle: find(sketch, 'T') }
}

// The eel lies on a, b, c and d, with its mouth on a.
pub fn eel_in(sketch: Str) -> Eel {
  body = [find(sketch, 'a'), find(sketch, 'b'), find(sketch, 'c'), find(sketch, 'd')]
  eel.lying_on(body) else panic("the eel is in pieces")
}

// Has the test run once for each way of taking three steps from the mouth, which gives an eel of
// every shape. Returns none for the steps that double back.
pub fn each_eel() -> Eel? {
  steps = [each(Direction.all), each(Direction.all), each(Direction.all)]

  // An upright eel wouldn't fit if its mouth were in the middle row, so the neck goes there.
  middle_row = cave.height / 2
  var body = [at(cave.width / 2, middle_row - steps[0].dy); eel.length]
  for index, step in steps {
    body[index + 1] = body[index].toward(step) else panic("off the grid")
  }

  eel.lying_on(body)
}

// Echoes 1, 2 and 3 start out in these directions.
pub fn game_in(sketch: Str, directions: [Direction; 3]) -> Game {
  [one, two, three] = directions
  echoes = [(find(sketch, '1'), one), (find(sketch, '2'), two), (find(sketch, '3'), three)]
  Game.new(eel_in(sketch), echoes)
}

pub fn moves_in(letters: Str) -> List<Move> {
  letters.char_list().map(letter => {
    Move.all.first_where(move => move.letter == letter) else panic("not a move")
  })
}

pub fn played(cave: Cave, start: Game, moves: [Move]) -> Game {
  var game = start
  for move in moves { game = game.play(cave, move) }
  game
}

// The cave may have any shape, and the game may be impossible. Echoes may share a square.
pub fn random_game(edit rng: random.Rng) -> (Cave, Game) {
  sketch = "T......\n.ab....\n..cd...\n.......\n......."
  var room = cave_in(sketch), water = List<Square>()
  swimmer = eel_in(sketch)
  room.turtle = at([0, 4, 5, 6][rng.below(4)], rng.below(cave.height))
  for y in 0..cave.height {
    for x in 0..cave.width {
      if rng.below(4) == 0 and not swimmer.body.has(at(x, y)) { room.flooded[y][x] = false }
      if room.is_water(at(x, y)) { water.push(at(x, y)) }
    }
  }

  var echoes = [(at(0, 0), Direction.up); 3]
  for edit echo in echoes {
    echo = (water[rng.below(water.size)], Direction.all[rng.below(4)])
  }

  (room, Game.new(swimmer, echoes))
}
