// Finds the shortest way to finish a game.
//
// The search is breadth first, within a budget of beats. It drops each position that plainly can't
// be finished in the beats that are left, which leaves about one in a few hundred. In a winding
// cave that's still millions, so a search that grows large starts again with a tighter bound.
part proofs/solver, proofs/ties

import ./bound { Bound, never_overestimates, tight_for }
import ./cave { Cave }
import ./rules { Game, Move }

// A search of this many positions takes about as long as working out a tight bound.
const large_search = 100_000

pub type Outcome =
  | found(List<Move>)
  | over_budget(visited: Size)  // there may be a longer ending
  | hopeless                    // there's no ending of any length

// A position, and the move that first reached it from the visit at index `parent`.
data Visit { game: Game, move: Move, parent: Size, depth: Size }

// Whether these moves win the game, and no fewer do.
pub spec fn is_shortest_ending(cave: Cave, game: Game, moves: [Move]) -> Bool {
  game.is_won_by(cave, moves) and every other: List<Move> {
    if game.is_won_by(cave, other) { moves.size <= other.size }
  }
}

// Whether no ending of the same length comes before these moves.
pub spec fn wins_ties(cave: Cave, game: Game, moves: [Move]) -> Bool {
  every other: List<Move> {
    if game.is_won_by(cave, other) and other.size == moves.size { comes_no_later(moves, other) }
  }
}

// Compares lists of moves as a dictionary does words.
pub spec fn comes_no_later(moves: [Move], other: [Move]) -> Bool {
  decreases moves.size

  if moves.size == 0 or other.size == 0 { return moves.size == 0 }
  if moves[0] != other[0] { return rank(moves[0]) < rank(other[0]) }
  comes_no_later(moves[1..], other[1..])
}

// This doesn't use the order of Move's rows, so that a change to that is caught.
pub spec fn rank(move: Move) -> Int {
  match move {
    :still => 0
    :up => 1
    :down => 2
    :left => 3
    :right => 4
  }
}

// Returns none if the game can't be won any more.
pub fn shortest_ending(cave: Cave, game: Game) -> List<Move>? {
  claim if result is some(moves) { is_shortest_ending(cave, game, moves) }
  claim if result is some(moves) { wins_ties(cave, game, moves) }
  claim if result is none {
    every moves: List<Move> { not game.is_won_by(cave, moves) }
  }

  // Each extra beat nearly doubles the work, so the searches that fall short cost little.
  var budget: Size = 0, bound = Bound.rough
  loop {
    match search(cave, game, budget, bound) {
      :found(moves) => return moves
      :hopeless => return none
      :over_budget(visited) => {
        budget += 1
        if visited > large_search and bound is :rough { bound = tight_for(cave, game.eel) }
      }
    }
  }
}

// Looks for the shortest ending, if that has at most `budget` moves. It drops each position that
// needs more beats than are left, according to `bound`.
pub fn search(cave: Cave, start: Game, budget: Size, bound: Bound = :rough) -> Outcome {
  proved require bound.is_for(cave)
  claim if result is :found(moves) { is_shortest_ending(cave, start, moves) }
  claim if result is :found(moves) { moves.size <= budget and wins_ties(cave, start, moves) }
  claim if result is :hopeless {
    every moves: List<Move> { not start.is_won_by(cave, moves) }
  }

  claim if result is :over_budget(_) {
    every moves: List<Move> {
      if start.is_won_by(cave, moves) { moves.size > budget }
    }
  }

  var visits: List<Visit> = [Visit { game: start, move: :still, parent: 0, depth: 0 }]
  var index_of = Map<Game, Size>(), dropped_any = false, done = 0
  index_of[start] = 0
  while done < visits.size {
    invariant 0 <= done <= visits.size and visits.size > 0
    invariant visits[0].game == start and is_tree(cave, visits)
    invariant is_queue(visits, done, budget) and is_index(index_of, visits)
    invariant every at in 0..done {
      is_expanded(cave, bound, visits, index_of, at, budget, dropped_any)
    }

    invariant is_in_order(visits, done, 0)

    visit = visits[done]
    if visit.game.mood() == :asleep {
      prove every moves: List<Move> {
        if start.is_won_by(cave, moves) { visit.depth <= moves.size }
      } by {
        no_shortcut(cave, bound, visits, index_of, done, budget, dropped_any, 0, moves)
      }

      prove every moves: List<Move> {
        if start.is_won_by(cave, moves) and moves.size == visit.depth {
          comes_no_later(route(visits, done, []), moves)
        }
      } by {
        no_earlier_ending(cave, bound, visits, index_of, done, budget, dropped_any, 0, moves)
      }

      return :found(moves_to(cave, visits, done))
    }

    for tried, move in Move.all {
      invariant done < visits.size and visits[done] == visit
      invariant visits[0].game == start and is_tree(cave, visits)
      invariant is_queue(visits, done, budget) and is_index(index_of, visits)
      invariant every at in 0..done {
        is_expanded(cave, bound, visits, index_of, at, budget, dropped_any)
      }

      invariant is_in_order(visits, done, tried)
      invariant every each in 0..tried {
        is_followed(cave, bound, visits, index_of, done, Move.all[each], budget, dropped_any)
      }

      next = visit.game.after(cave, move) else continue
      if visit.depth + 1 + bound.beats_needed(cave, next) > budget {
        dropped_any = true
      } else if not index_of.has(next) {
        index_of[next] = visits.size
        visits.push(Visit { game: next, move, parent: done, depth: visit.depth + 1 })
      }
    }

    done += 1
  }

  prove every moves: List<Move> {
    if start.is_won_by(cave, moves) { dropped_any and moves.size > budget }
  } by {
    no_shortcut(cave, bound, visits, index_of, done, budget, dropped_any, 0, moves)
  }

  if dropped_any { :over_budget(visits.size) } else { :hopeless }
}

fn moves_to(cave: Cave, visits: [Visit], last: Size) -> List<Move> {
  proved require is_tree(cave, visits)
    and last < visits.size
    and visits[last].game.mood() == :asleep
  claim visits[0].game.is_won_by(cave, result) and result.size == visits[last].depth
  claim result == route(visits, last, [])

  var moves = List<Move>(), at = last
  while at > 0 {
    invariant at < visits.size and visits[at].game.is_won_by(cave, moves)
    invariant route(visits, at, moves) == route(visits, last, [])

    moves.insert(0, visits[at].move)
    at = visits[at].parent
  }

  moves
}
