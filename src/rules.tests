import ./sketches { at, cave_in, game_in, moves_in, played }

fn play_in(sketch: Str, directions: [Direction; 3], letters: Str) -> Game {
  played(cave_in(sketch), game_in(sketch, directions), moves_in(letters))
}

const lanes = """
  #...3.#
  T2..1..
  #......
  #dcba..
  """

test "an echo flies a square a beat, and takes a beat to bounce" {
  expect play_in(lanes, [:right, :right, :right], ".").notes[2] == :echo(at(5, 0), :right)
  expect play_in(lanes, [:right, :right, :right], "..").notes[2] == :echo(at(5, 0), :left)
  expect play_in(lanes, [:right, :right, :right], "...").notes[2] == :echo(at(4, 0), :left)
}

test "an echo passes through the eel's body" {
  expect play_in(lanes, [:up, :down, :right], "..").notes[1] == :echo(at(1, 3), :down)
}

test "an echo is swallowed when it flies into the mouth, or the mouth glides onto it" {
  expect play_in(lanes, [:down, :down, :right], "..").notes[0] == :bead(8)
  expect play_in(lanes, [:down, :down, :right], ".u").notes[0] == :bead(8)
  expect play_in(lanes, [:down, :down, :right], "u").notes[0] == :bead(8)
}

test "a note leaves eight beats later, the way that the tail points by then" {
  directions: [Direction; 3] = [:down, :down, :right]
  expect play_in(lanes, directions, "u.......").notes[0] == :bead(1)
  expect play_in(lanes, directions, "u........").notes[0] == :echo(at(1, 3), :left)
  expect play_in(lanes, directions, "u.......r").notes[0] == :echo(at(2, 3), :left)

  // Here the tail has come round to point down, at the wall.
  expect play_in(lanes, directions, "u......rr").notes[0] == :echo(at(4, 3), :up)
}

test "echoes that are swallowed together go down in single file, in the tune's order" {
  sketch = """
    T#...3.
    ##dcba2
    ##...1.
    """
  expect play_in(sketch, [:up, :left, :down], ".").notes == [:bead(8), :bead(9), :bead(10)]
  expect play_in(sketch, [:up, :left, :down], ".........").notes
    == [:echo(at(2, 1), :right), :bead(1), :bead(2)]
}

test "the turtle sleeps when it has heard the tune in order, and then the game is over" {
  sketch = "T123...\n#dcba.."
  expect play_in(sketch, [:left, :left, :left], "..").mood() == :wakeful
  expect play_in(sketch, [:left, :left, :left], "...").mood() == :asleep
  expect play_in(sketch, [:left, :left, :left], "....") fails GameOver {}
}

test "a note out of turn startles the turtle, and ends the game" {
  sketch = "T132...\n#dcba.."
  game = play_in(sketch, [:left, :left, :left], "..")
  expect game.mood() == :startled and game.notes[..] == [:heard, :echo(at(1, 0), :left), :jarring]
  expect play_in(sketch, [:left, :left, :left], "...") fails GameOver {}
}

test "two notes at once aren't in order" {
  expect play_in("1T2.3..\n#dcba..", [:right, :left, :left], ".").mood() == :startled
}
