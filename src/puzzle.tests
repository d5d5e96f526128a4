import ./sketches { cave_in, game_in, played }

test "every seed gives a cave that its solution wins" (seed: Int) {
  puzzle = from_seed(seed)
  expect 14 <= puzzle.solution.size <= 19
  expect played(puzzle.cave, puzzle.start, puzzle.solution).mood() == :asleep
  expect played(puzzle.cave, puzzle.start, [:still, :still]).mood() == :wakeful

  // The eel and the echoes start in the water.
  expect puzzle.start.eel.body.all(square => puzzle.cave.is_water(square))
  expect puzzle.start.notes.all(place => place is :echo(square, _) and puzzle.cave.is_water(square))

  expect_free_to_roam(puzzle.cave, puzzle.start.eel)
}

// However the eel glides it's never stuck, and it can get its mouth to all of the water.
fn expect_free_to_roam(room: Cave, start: Eel) {
  var seen = Set.of([start]), waiting: List<Eel> = [start]
  while waiting.pop() is some(swimmer) {
    glides = Direction.all.filter_map(side => swimmer.glide(room, side) catch _ { none })
    expect not glides.is_empty()
    waiting.extend(glides.filter(next => not seen.has(next)))
    seen.extend(glides)
  }

  expect Set.of(seen.map(swimmer => swimmer.mouth())) == Set.of(room.water_squares())
}

test "seeds give different caves" {
  expect Set.of(List.filled_by(20, seed => from_seed(seed).cave)).size == 20
}

// If this fails, the seeds that players have shared no longer give their caves.
test "a seed always gives the same cave" {
  sketch = """
    #.ba1..
    Tdc.2#.
    #..#..3
    #..#...
    #..#...
    """
  expect from_seed(1).cave.water_squares() == cave_in(sketch).water_squares()
  expect from_seed(1).cave.turtle == cave_in(sketch).turtle
  expect from_seed(1).start == game_in(sketch, [:left, :left, :left])
}
