import ./rules { GameOver }
import ./sketches { cave_in, game_in, moves_in, played }

// Notes 2 and 3 only ever bounce up and down.
fn wait_after(sketch: Str, one: cave.Direction, letters: Str = "") -> Size? {
  room = cave_in(sketch)
  length(room, played(room, game_in(sketch, [one, :up, :up]), moves_in(letters)))
}

const straight = """
  1.abcd.
  .......
  .......
  .......
  T....23
  """

test "a wait ends on the beat of a swallow or a hum, and not as a bead creeps" {
  expect wait_after(straight, :right) == 2
  expect wait_after(straight, :right, ".") == 1
  expect wait_after(straight, :right, "..") == 8
}

test "a bounce doesn't end a wait" { expect wait_after(straight, :left) == 3 }

test "a wait ends when a note reaches the turtle" { expect wait_after(straight, :down) == 4 }

test "a wait may last while an echo crosses the cave and comes back" {
  sketch = """
    a1.....
    b......
    c......
    d......
    T....23
    """
  expect wait_after(sketch, :right) == 12
}

test "there's no wait if the echoes only bounce" {
  sketch = """
    1#abcd.
    .......
    #......
    .......
    T....23
    """
  expect wait_after(sketch, each(:right, :down)) is none
}

test "there's no wait once a note out of turn has startled the turtle" {
  sketch = """
    1.abcd.
    .......
    .......
    .......
    T2....3
    """
  room = cave_in(sketch)
  start = game_in(sketch, [:right, :left, :up])
  expect length(room, start) == 1
  expect length(room, start.play(room, :still)) fails GameOver {}
}
