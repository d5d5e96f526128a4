import ./sketches { played }

test "every seed gives a cave that its solution wins" (seed: Int) {
  puzzle = from_seed(seed)
  expect 14 <= puzzle.solution.size <= 19
  expect played(puzzle.cave, puzzle.start, puzzle.solution).mood() == :asleep
  expect played(puzzle.cave, puzzle.start, [:still, :still]).mood() == :wakeful

  // The eel and the echoes start in the water.
  expect puzzle.start.eel.body.all(square => puzzle.cave.is_water(square))
  expect puzzle.start.notes.all(place => place is :echo(square, _) and puzzle.cave.is_water(square))
}

test "seeds give different caves" {
  expect Set.of(List.filled_by(20, seed => from_seed(seed).cave)).size == 20
}
