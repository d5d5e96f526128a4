// Finds the shortest way to finish a game.
//
// The search is breadth first, within a budget of beats. It drops each position that plainly can't
// be finished in the beats that are left, which leaves about one in a few hundred.
import ./cave { Cave, Direction, Square }
import ./eel { Eel }
import ./rules { Game, Move, Place }

pub type Outcome =
  | found(List<Move>)
  | over_budget  // there may be a longer ending
  | hopeless     // there's no ending of any length

// A position, and the move that first reached it from the visit at index `parent`.
data Visit { game: Game, move: Move, parent: Size, depth: Size }

// Returns none if the game can't be won any more.
pub fn shortest_ending(cave: Cave, game: Game) -> List<Move>? {
  // Each extra beat nearly doubles the work, so the searches that fall short cost little.
  var budget = 0
  loop {
    match search(cave, game, budget) {
      :found(moves) => return moves
      :hopeless => return none
      :over_budget => budget += 1
    }
  }
}

// Looks for the shortest ending, if that has at most `budget` moves.
pub fn search(cave: Cave, start: Game, budget: Int) -> Outcome {
  var visits: List<Visit> = [Visit { game: start, move: :still, parent: 0, depth: 0 }]
  var index_of = Map<Game, Size>(), dropped_any = false, done = 0
  index_of[start] = 0
  while done < visits.size {
    visit = visits[done]
    if visit.game.mood() == :asleep { return :found(moves_to(visits, done)) }
    for move in Move.all {
      next = visit.game.after(cave, move) else continue
      if visit.depth + 1 + beats_needed(cave, next) > budget {
        dropped_any = true
      } else if not index_of.has(next) {
        index_of[next] = visits.size
        visits.push(Visit { game: next, move, parent: done, depth: visit.depth + 1 })
      }
    }

    done += 1
  }

  if dropped_any { :over_budget } else { :hopeless }
}

fn moves_to(visits: [Visit], last: Size) -> List<Move> {
  var moves = List<Move>(), at = last
  while at > 0 {
    moves.insert(0, visits[at].move)
    at = visits[at].parent
  }

  moves
}

// No ending is shorter than this. Each note needs time of its own, and also has to arrive at least
// a beat after the one before it.
fn beats_needed(cave: Cave, game: Game) -> Int {
  var beats = 0
  for place in game.notes {
    if place is not :heard {
      beats = max(beats + 1, beats_to_arrive(cave, game.eel, place))
    }
  }

  beats
}

// An echo that isn't in line with the turtle has to go through the eel. Until they meet, the two
// close in by at most two squares a beat.
fn beats_to_arrive(cave: Cave, eel: Eel, place: Place) -> Int {
  match place {
    :echo(square, direction) if cave.is_in_line(square, direction) => 1
    :echo(square, _) => (square.distance_to(eel.mouth()) + 1) / 2 + rules.passage_beats
    :bead(wait) => wait
    :heard | :jarring => 0
  }
}
