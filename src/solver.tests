import random
import ./sketches { cave_in, game_in, moves_in, played, random_game }

const preferred: List<Move> = [:still, :up, :down, :left, :right]

// Tries every move from every position, and drops nothing. A route is a list of indexes into
// `preferred`, and routes are compared outright, so the order that they're tried in doesn't matter.
fn plain_shortest(cave: Cave, start: Game, limit: Int) -> List<Move>? {
  var routes = Map.of_pairs([(start, List<Int>())])
  for _ in 0..=limit {
    wins = routes.keys().filter(game => game.mood() == :asleep).map(game => routes[game])
    if wins.sorted().first() is some(route) { return route.map(index => preferred[index]) }

    var later = Map<Game, List<Int>>()
    for game, route in routes {
      for index, move in preferred {
        next = game.after(cave, move) else continue
        longer = route + [index]
        if not later.has(next) or longer < later[next] { later[next] = longer }
      }
    }

    routes = later
  }

  none
}

test "a tune that's on its way in order only needs time" {
  sketch = "T1.2.3.\n#dcba.."
  game = game_in(sketch, [:left, :left, :left])
  ending = shortest_ending(cave_in(sketch), game) else panic("no ending")
  expect ending.size == 5 and played(cave_in(sketch), game, ending).mood() == :asleep
  expect search(cave_in(sketch), game, 4) is :over_budget(_)
}

test "a note that's early is held back inside the eel" {
  sketch = """
    #......
    T.1.3.2
    #dcba..
    """
  game = game_in(sketch, [:left, :left, :left])
  ending = shortest_ending(cave_in(sketch), game) else panic("no ending")
  expect played(cave_in(sketch), game, ending).mood() == :asleep
  expect ending.size >= 9 and plain_shortest(cave_in(sketch), game, 12) == ending
}

test "a game that's won needs no moves" {
  sketch = "T123...\n#dcba.."
  won = played(cave_in(sketch), game_in(sketch, [:left, :left, :left]), moves_in("..."))
  expect shortest_ending(cave_in(sketch), won) == []
}

test "there's no ending if a wrong note can't be stopped" {
  sketch = "T21.3..\n#..dcba"
  expect shortest_ending(cave_in(sketch), game_in(sketch, [:left, :left, :left])) is none
}

test "the search ends even if a hopeless game could go on forever" {
  sketch = "T#123#.\n####ab.\n####dc."
  expect shortest_ending(cave_in(sketch), game_in(sketch, [:up, :up, :up])) is none
}

test "the search agrees with one that drops nothing" (seed: u64) {
  var rng = random.new(seed)
  (room, start) = random_game(edit rng)

  // A plain search is only quick near the end, so this skips ahead where it can.
  var game = start
  if search(room, start, 16) is :found(ending) {
    game = played(room, start, ending[..max(ending.size - 7, 0)])
    game = game.after(room, Move.all[rng.below(Move.all.size)]) else game
  }

  outcome = search(room, game, 7)
  expect plain_shortest(room, game, 7) == if outcome is :found(moves) { moves } else { none }
  if outcome is :found(moves) { expect played(room, game, moves).mood() == :asleep }
}

test "a timetable can be worked out for any cave, and changes no ending" (seed: u64) {
  set_time_limit(120s)
  var rng = random.new(seed)
  (room, start) = random_game(edit rng)
  tight = tight_for(room, start.eel)

  var game = start
  for _ in 0..8 {
    if search(room, game, 18) is :found(ending) {
      expect search(room, game, ending.size, tight) == :found(ending)
    } else {
      expect search(room, game, 18, tight) is not :found(_)
    }

    game = game.after(room, Move.all[rng.below(Move.all.size)]) else game
  }
}
