import ./sketches { cave_in, game_in, played }

test "every seed gives a cave that its solution wins" (seed: Int) {
  puzzle = from_seed(seed)
  expect 14 <= puzzle.solution.size <= 19
  expect played(puzzle.cave, puzzle.start, puzzle.solution).mood() == :asleep
  expect played(puzzle.cave, puzzle.start, [:still, :still]).mood() == :wakeful

  // The eel and the echoes start in the water.
  expect puzzle.start.eel.body.all(square => puzzle.cave.is_water(square))
  expect puzzle.start.notes.all(place => place is :echo(square, _) and puzzle.cave.is_water(square))

  expect_free_to_roam(puzzle.cave, puzzle.start.eel)
}

// However the eel glides it's never stuck, and it can get its mouth to all of the water.
fn expect_free_to_roam(room: Cave, start: Eel) {
  var seen = Set.of([start]), waiting: List<Eel> = [start]
  while waiting.pop() is some(swimmer) {
    glides = Direction.all.filter_map(side => swimmer.glide(room, side) catch _ { none })
    expect not glides.is_empty()
    waiting.extend(glides.filter(next => not seen.has(next)))
    seen.extend(glides)
  }

  expect Set.of(seen.map(swimmer => swimmer.mouth())) == Set.of(room.water_squares())
}

test "seeds give different caves" {
  expect Set.of(List.filled_by(20, seed => from_seed(seed).cave)).size == 20
}

// If this fails, the seeds that players have shared no longer give their caves.
test "a seed always gives the same cave" {
  sketch = """
    #.ba1..
    Tdc.2#.
    #..#..3
    #..#...
    #..#...
    """
  expect from_seed(1).cave.water_squares() == cave_in(sketch).water_squares()
  expect from_seed(1).cave.turtle == cave_in(sketch).turtle
  expect from_seed(1).start == game_in(sketch, [:left, :left, :left])
}

// The rows of a seed's cave with the marks of a sketch, and then the way that each echo starts out.
fn sketch_of(seed: Int) -> Text {
  puzzle = from_seed(seed)
  var rows = [[u8('#'); cave.width]; cave.height], directions = List<Text>()
  for square in puzzle.cave.water_squares() { rows[square.y][square.x] = '.' }
  rows[puzzle.cave.turtle.y][puzzle.cave.turtle.x] = 'T'
  for at, square in puzzle.start.eel.body { rows[square.y][square.x] = "abcd"[at] }
  for note, place in puzzle.start.notes {
    :echo(square, direction) = place else panic("a game starts with echoes")
    rows[square.y][square.x] = "123"[note]
    directions.push(direction.name)
  }

  (rows.map(row => row.utf8_lossy()) + directions).join(" ")
}

test sketch_of {
  0               => "#....## #..d.2# 3abc..T ...#..# ..1...# up down right"
  2               => "Tdc.3.. #.b#... #.a...# #.2.1.. ###.... down right right"
  3               => "1abc..# .3.d..T .#.#..# .2....# #....## right left left"
  4               => "##..... #1..... #.cd..# #ab#2.# T...3.# down up right"
  5               => "..3...# .##a1.# .2.b..T .#.cd.# ...#..# right right right"
  -1              => "#.2...T #..#..# .ab..3# .#c.1.# ..d#..# down left down"
  256             => "#...ab# #.2.dc. T...3.. #..#.1# #..#..# up right right"
  1 << 32         => "...2..T .3.#..# cd1.#.# ba....# ..##..# left left down"
  Int.min_value() => "T..2... #.d.#.. #.cba3. #.#...# #..1..# up right left"
  Int.max_value() => "T..1.2# #.a3... #.bc#.. #..d... ###..## down right right"
}

// A small change to what's drawn may only show in one cave of many.
test "the first two hundred caves are as they were" {
  set_time_limit(120s)
  var checksum = 0
  for seed in 0..200 {
    for byte in sketch_of(seed).bytes { checksum = (checksum * 257 + byte) % 1_000_000_007 }
  }

  expect checksum == 814_964_325
}
