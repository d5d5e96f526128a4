// Tries each way that notes can crowd an echo, since `middles` panics if it finds no room for one.
// An echo can only get in the way of notes on its own square and the eight around it.
import ./sketches { at, each_eel }

fn echoes_around(square: Square) -> List<Place> {
  var echoes = List<Place>()
  for dx in -1..=1 {
    for dy in -1..=1 {
      near = cave.square_at(Int(square.x) + dx, Int(square.y) + dy) else continue
      for direction in Direction.all { echoes.push(:echo(near, direction)) }
    }
  }

  echoes
}

// Each echo is on its own square, and right in the middle unless another note is on it too.
fn expect_room(swimmer: Eel, notes: Notes) {
  spots = middles(swimmer, notes)
  squares = spots.map(spot => ((spot.x / 40.0).floor(), (spot.y / 40.0).floor()))
  for note, place in notes {
    :echo(square, _) = place else continue
    (x, y) = (F64(square.x), F64(square.y))
    expect squares[note] == (x, y)
    if squares.count(other => other == (x, y)) == 1 {
      expect spots[note] == Point { x: 40.0 * x + 20.0, y: 40.0 * y + 20.0 }
    }
  }
}

test "there's room for any three echoes" {
  set_time_limit(120s)
  swimmer = eel.lying_on([at(0, 0), at(1, 0), at(2, 0), at(3, 0)]) else panic("not an eel")
  echoes = echoes_around(at(3, 2))
  for first in echoes {
    for second in echoes {
      for third in echoes { expect_room(swimmer, [first, second, third]) }
    }
  }
}

test "there's room for echoes beside the beads in an eel of any shape" {
  set_time_limit(120s)
  swimmer = each_eel() else return
  for countdown in 1..=rules.passage_beats {
    bead = Place.bead(u8(countdown))
    echoes = echoes_around(swimmer.body[(rules.passage_beats - countdown) / 2])
    for echo in echoes {
      for other in echoes { expect_room(swimmer, [bead, echo, other]) }
      for other_countdown in 1..=rules.passage_beats + 1 {
        if other_countdown != countdown {
          expect_room(swimmer, [bead, echo, :bead(u8(other_countdown))])
        }
      }
    }
  }
}
