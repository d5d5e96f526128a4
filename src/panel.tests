import random
import ./cave { Direction }
import ./looks {
  covers, disc_of, expect_cross, expect_position, expect_walls, grid_of, numeral_corners,
  remarks_in,
}
import ./puzzle
import ./rules { Move }
import ./sketches { at, cave_in, each_eel, game_in, moves_in, played, random_game }
import ./svg { Element }

fn panel_of(
  edit rng: Rng,
  room: Cave,
  game: Game,
  remarks: Remarks = Remarks {},
  caption: Str = "",
) -> Element {
  walls = shared_walls(edit rng, room)
  drawing = draw(edit rng, room, game, caption, remarks)
  svg.parse("<svg><defs>{walls.xml()}</defs>{drawing.xml()}</svg>").children[1]
}

fn expect_drawn_truly(edit rng: Rng, room: Cave, game: Game) {
  drawing = panel_of(edit rng, room, game)
  expect_walls(drawing, room)
  expect_position(drawing, room, game)
}

test "a cross hides no note, and still shows, on a crowded square" {
  sketch = "T......\n..abcd."
  room = cave_in(sketch)
  var rng = random.new(0)
  crowd = each(1, 2, 3)
  echoes = [
    (at(1, 1), each(Direction.all)),
    (at(if crowd > 1 { 1 } else { 4 }, 1), Direction.up),
    (at(if crowd > 2 { 1 } else { 5 }, 1), Direction.left),
  ]
  game = Game.new(sketches.eel_in(sketch), echoes)
  drawing = panel_of(edit rng, room, game, Remarks { cross: at(1, 1) })
  expect_position(drawing, room, game)
  expect_cross(drawing, remarks_in(drawing)[0], at(1, 1))
}

test "an eel of any shape is drawn truly, from swallowing three notes to humming them out" {
  swimmer = each_eel() else return
  room = cave_in("T......\n.......\n.......\n.......\n.......")
  var game = Game.new(swimmer, [(swimmer.body[0], Direction.up); 3]), rng = random.new(0)
  for _ in 0..12 {
    expect_drawn_truly(edit rng, room, game)
    game = game.after(room, :still) else return
  }
}

test "the positions of random games are drawn truly" (seed: u64) {
  var rng = random.new(seed)
  (room, start) = random_game(edit rng)
  var game = start
  for _ in 0..20 {
    game = game.after(room, Move.all[rng.below(Move.all.size)]) else continue
    expect_drawn_truly(edit rng, room, game)
  }
}

test "notes that crowd a small pool are drawn truly" (seed: u64) {
  // The turtle is walled off, so the notes keep passing over the eel and each other.
  sketch = "T#1.2##\n##abc##\n##.3d##\n#######\n#######"
  var rng = random.new(seed)
  room = cave_in(sketch)
  var game = game_in(sketch, [:down, :left, :up])
  for _ in 0..60 {
    game = game.after(room, Move.all[rng.below(Move.all.size)]) else continue
    expect_drawn_truly(edit rng, room, game)
  }
}

fn panel_after(seed: Int, letters: Str) -> (Element, Game) {
  level = puzzle.from_seed(seed)
  game = played(level.cave, level.start, moves_in(letters))
  var rng = random.new(0)
  (panel_of(edit rng, level.cave, game), game)
}

test "the snore is easy to read in each nook, under the longest caption with its underline" {
  seeds = [2, 1, 9, 13, 4, 15, 3, 0, 11, 6]
  nook = each(0..seeds.size)
  level = puzzle.from_seed(seeds[nook])
  expect level.cave.turtle == at(nook / cave.height * (cave.width - 1), nook % cave.height)

  game = played(level.cave, level.start, level.solution)
  var rng = random.new(nook)
  drawing = panel_of(edit rng, level.cave, game, Remarks { is_underlined: true }, "1040. right")
  expect_position(drawing, level.cave, game)
}

test "notes that are swallowed together stay in the mouth, when it faces the turtle or a wall" {
  (seed, letters, count) = each((111, "r.", 2), (6, ".dlu", 2), (2935, ".ll", 3))
  (drawing, game) = panel_after(seed, letters)
  grid = grid_of(drawing)
  beads = drawing.select(mark => mark.get("class") == "bead")
  expect beads.count(bead => grid.square_under(disc_of(bead).center()) == game.eel.mouth()) == count
}

test "an echo that flies along the eel toward a bead still shows its ripples" {
  (seed, letters) = each((42, ".ldl"), (9, "l.ddllldlu..rru.."), (34, "ldd...ruu"))
  (drawing, _) = panel_after(seed, letters)
  ripples = drawing.select(mark => mark.get("class") == "echo")[0].children[1].spots()
  for bead in drawing.select(mark => mark.get("class") == "bead") {
    expect not ripples.any(spot => covers(bead, spot))
  }
}

test "a bead shows its numeral under a passing echo, and beside another bead in a bend" {
  (seed, letters) = each((0, ".urrrrdlu"), (14, "lul"), (1, ".drd"))
  (drawing, _) = panel_after(seed, letters)
  marks = drawing.select(mark => mark.get("class") is "echo" | "bead")
  for later in marks[1..] {
    expect not numeral_corners(marks[0]).any(spot => covers(later, spot))
  }
}
