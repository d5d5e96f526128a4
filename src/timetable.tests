import ./sketches { cave_in, game_in }

fn pair_bound_in(sketch: Str, directions: [Direction; 3]) -> Int {
  game = game_in(sketch, directions)
  Timetable(cave_in(sketch), game.eel).pair_bound(game)
}

test "a tune that's on its way in order needs as long as its last note flies" {
  expect pair_bound_in("T1.2.3.\n#dcba..", [:left, :left, :left]) == 5
}

test "a pair that can't be heard in order is out of reach, though each note is near" {
  expect pair_bound_in("T21.3..\n#..dcba", [:left, :left, :left]) == out_of_reach
}

test "the check refuses sheets that overestimate by one beat" {
  sketch = "T1.2.3.\n#dcba.."
  (room, game) = (cave_in(sketch), game_in(sketch, [:left, :left, :left]))
  var sheets = work_backward(room, game.eel)
  expect is_sound(room, sheets)

  sheets[game.eel][slot_of(game.notes[0])][slot_of(game.notes[2])] += 1
  expect not is_sound(room, sheets)
}
