import ./sketches { at, cave_in, eel_in }

const curled = """
  ##.....
  Tad....
  #bc....
  """

test "the body follows the mouth, even into the square that the tail leaves" {
  before = eel_in(curled)
  expect before.mouth_direction() == :up and before.tail_direction() == :up

  after = before.glide(cave_in(curled), :right)
  expect after.body == [at(2, 1), at(1, 1), at(1, 2), at(2, 2)]
  expect after.mouth_direction() == :right and after.tail_direction() == :right
}

test "rock, the turtle and the eel's own neck are in the way" {
  expect eel_in(curled).glide(cave_in(curled), :up) fails :rock
  expect eel_in(curled).glide(cave_in(curled), :left) fails :turtle
  expect eel_in(curled).glide(cave_in(curled), :down) fails :itself
}

test "the edge of the grid is rock" {
  expect eel_in("T..dcba").glide(cave_in("T..dcba"), each(:up, :right)) fails :rock
}

test "an eel can't be in pieces, or doubled back" {
  expect lying_on([at(0, 0), at(1, 0), at(2, 0), at(4, 0)]) is none
  expect lying_on([at(0, 0), at(1, 0), at(2, 0), at(1, 0)]) is none
}
