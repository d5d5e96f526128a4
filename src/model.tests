// A second, plain version of the rules, in which notes move between lists. Unlike the real rules it
// could lose or copy a note, and it calls none of their code.
import random
import ./cave { Cave, Direction }
import ./rules { Game, Move, Place }
import ./sketches { at, random_game }
import ./waiting

type Point = (Int, Int)
data Echo { note: Int, point: Point, step: Point }
data Bead { note: Int, out_on: Int }

data Model {
  water: List<Point>,
  turtle: Point,
  body: List<Point>,
  echoes: List<Echo>,
  belly: List<Bead> = [],
  heard: List<(Int, Int)> = [],  // each note that reached the turtle, with its beat
  beat: Int = 0,
}

const steps: List<(Char, Point)> = [('u', (0, -1)), ('d', (0, 1)), ('l', (-1, 0)), ('r', (1, 0))]

fn plus(a: Point, b: Point) -> Point { (a.0 + b.0, a.1 + b.1) }

fn Model.is_in_turn(self, index: Int) -> Bool {
  (note, beat) = @heard[index]
  every earlier in 0..note {
    @heard.any(((other, when)) => other == earlier and when < beat)
  }
}

// Returns false if the move isn't allowed.
fn Model.play(edit self, letter: Char) -> Bool {
  if @heard.size == 3 or (any index in 0..@heard.size { not @is_in_turn(index) }) { return false }
  if steps.first_where(each => each.0 == letter) is some((_, step)) {
    mouth = plus(@body[0], step)
    if not @water.has(mouth) or @body[..3].has(mouth) { return false }
    @body = [mouth, @body[0], @body[1], @body[2]]
  }

  @beat += 1
  var met = @echoes.filter(echo => echo.point == @body[0]).map(echo => echo.note)
  var flying = @echoes.filter(echo => echo.point != @body[0])
  if @belly.size > 0 and @belly[0].out_on == @beat {
    step = (@body[3].0 - @body[2].0, @body[3].1 - @body[2].1)
    flying.push(Echo { note: @belly.remove(0).note, point: @body[3], step })
  }

  @echoes.clear()
  for echo in flying {
    next = plus(echo.point, echo.step)
    if next == @turtle {
      @heard.push((echo.note, @beat))
    } else if next == @body[0] {
      met.push(echo.note)
    } else if @water.has(next) {
      @echoes.push(Echo { ..echo, point: next })
    } else {
      @echoes.push(Echo { ..echo, step: (-echo.step.0, -echo.step.1) })
    }
  }

  for note in met.sorted() {
    is_crowded = @belly.last() is some(last) and last.out_on >= @beat + 8
    out_on = if is_crowded { @belly[@belly.size - 1].out_on + 1 } else { @beat + 8 }
    @belly.push(Bead { note, out_on })
  }

  true
}

// Lists every place that the model has this note in.
fn Model.places_of(self, note: Int) -> List<Place> {
  var places = List<Place>()
  for echo in @echoes.filter(each => each.note == note) {
    direction =
      Direction.all.first_where(each => (each.dx, each.dy) == echo.step) else panic("bent")
    places.push(:echo(at(echo.point.0, echo.point.1), direction))
  }

  for bead in @belly.filter(each => each.note == note) {
    places.push(:bead(u8(bead.out_on - @beat)))
  }

  for index, (heard, _) in @heard {
    if heard == note {
      places.push(if @is_in_turn(index) { :heard } else { :jarring })
    }
  }

  places
}

fn body_of(game: Game) -> List<Point> { game.eel.body.map(each => (Int(each.x), Int(each.y))) }

fn model_of(cave: Cave, game: Game) -> Model {
  turtle = (Int(cave.turtle.x), Int(cave.turtle.y))
  var model = Model { water: [], turtle, body: body_of(game), echoes: [] }
  for y, row in cave.flooded {
    for x, is_flooded in row {
      if is_flooded and (x, y) != turtle { model.water.push((x, y)) }
    }
  }

  for note, place in game.notes {
    :echo(square, direction) = place else panic("a game starts with echoes")
    point = (Int(square.x), Int(square.y))
    model.echoes.push(Echo { note, point, step: (direction.dx, direction.dy) })
  }

  model
}

test "random games go as they do in the model, beat by beat" (seed: u64) {
  var rng = random.new(seed)
  for _ in 0..10 {
    (cave, start) = random_game(edit rng)
    var game = start, model = model_of(cave, start)
    for _ in 0..80 {
      move = Move.all[rng.below(Move.all.size)]
      next = game.after(cave, move)
      expect model.play(move.letter) == (next is not none)
      game = next else game
      expect body_of(game) == model.body
      for note, place in game.notes { expect model.places_of(note) == [place] }
    }
  }
}

// Lies still until a note goes from one list to another. Three echoes whose lines are at most seven
// squares long are all back where they began within 420 beats, so it gives up after that.
fn Model.beats_to_wait(self) -> Int? {
  var later = copy self
  for beat in 1..=420 {
    expect later.play('.')
    if later.belly != @belly or later.heard != @heard { return beat }
  }

  none
}

test "a wait lasts as long as it does in the model, from each position of a game" (seed: u64) {
  var rng = random.new(seed)
  (cave, start) = random_game(edit rng)
  var game = start, model = model_of(cave, start)
  for _ in 0..40 {
    if game.mood() != :wakeful { break }
    expect waiting.length(cave, game) == model.beats_to_wait()

    move = Move.all[rng.below(Move.all.size)]
    if model.play(move.letter) { game = game.play(cave, move) }
  }
}
