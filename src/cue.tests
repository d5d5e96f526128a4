import ./sketches { at, cave_in, game_in, moves_in, played }

// Plays the opening, and then looks for a cue in the rest.
fn cue_in(sketch: Str, directions: [Direction; 3], opening: Str, rest: Str) -> Cue? {
  room = cave_in(sketch)
  start = played(room, game_in(sketch, directions), moves_in(opening))
  var game = start, beats = List<Beat>()
  for move in moves_in(rest) {
    game = game.play(room, move)
    beats.push(Beat { hand: :solver, move, game })
  }

  first_in(start, opening.size, beats)
}

test "of two notes that are swallowed together, the lower is named" {
  sketch = "T#.3..1\n#.2abcd"
  expect cue_in(sketch, [:left, :right, :down], "", "..")
    == Cue { act: :swallow, note: 1, beat: 1, square: at(3, 1) }
}

// Note 1 is swallowed on beat 1, and so is hummed on beat 9. The other two are walled off.
const at_a_wall = "T#2#3##\n#######\n.1abcd#\n#######"

test "a hum goes the way that the tail points, even at a wall" {
  expect cue_in(at_a_wall, [:right, :up, :up], ".", "........")
    == Cue { act: :hum(:right), note: 0, beat: 9, square: at(5, 2) }
}

test "a hum is from where the tail is after that beat's glide" {
  sketch = "T#2#3##\n#######\n.1abc##\n####d##"
  expect cue_in(sketch, [:right, :up, :up], ".", ".......l")
    == Cue { act: :hum(:right), note: 0, beat: 9, square: at(4, 2) }
}

test "a swallow comes before a lower note's hum on the same beat" {
  // Note 2 bounces in the left column, and the mouth only meets it on beat 9.
  sketch = "##T#3##\n2######\n.1abcd#\n#######"
  expect cue_in(sketch, [:right, :down, :up], "......l.", "l")
    == Cue { act: :swallow, note: 1, beat: 9, square: at(0, 2) }
}

expect cue_in(at_a_wall, [:right, :up, :up], ".", ".......") is none
