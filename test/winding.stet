// Scatters the eel and the echoes at random in winding caves, where endings are long, and times the
// solver on each game.
import random { Rng }
import /src/cave { Cave, Direction }
import /src/eel
import /src/puzzle
import /src/rules { Game }
import /src/solver

// In each of these the eel has a long way to go around, or little room to turn.
const seeds = [2883, 2943, 5747, 8271, 11375, 11939, 20005, 20578, 24865, 29259, 29919, 33815]
const games_per_cave = 4

// A hint has ten seconds for several searches, but a script runs them at under half their speed.
const time_limit = 5s

fn pick<T: Copy>(edit rng: Rng, items: [T]) -> T { items[rng.below(items.size)] }

// Returns none if the eel that's drawn doesn't fit.
fn scatter(edit rng: Rng, room: Cave) -> Game? {
  water = room.water_squares()
  var body = [pick(edit rng, water); eel.length]
  for at in 1..eel.length {
    body[at] = try room.water_toward(body[at - 1], pick(edit rng, Direction.all))
  }

  var echoes = [(water[0], Direction.up); rules.tune_size]
  for edit echo in echoes {
    echo = (pick(edit rng, water), pick(edit rng, Direction.all))
  }

  Game.new(try eel.lying_on(body), echoes)
}

fn main() -> u8 {
  for seed in seeds {
    room = puzzle.from_seed(seed).cave
    var rng = random.new(seed), played = 0
    while played < games_per_cave {
      game = scatter(edit rng, room) else continue
      played += 1
      start = Clock.monotonic()
      ending = solver.shortest_ending(room, game)
      time = Clock.monotonic() - start
      Console.print("cave {seed}, game {played}: {ending?.size else 0} beats in {time}")
      if time > time_limit { return 1 }
    }
  }

  0
}
