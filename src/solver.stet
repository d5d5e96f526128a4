// Finds the shortest way to finish a game.
//
// The search is breadth first, within a budget of beats. It drops each position that plainly can't
// be finished in the beats that are left, which leaves about one in a few hundred. In a winding
// cave that's still millions, so a search that grows large starts again with a tighter bound.
part proofs/solver, proofs/ties

import ./bound { Bound, never_overestimates, tight_for }
import ./cave { Cave }
import ./rules { Game, Move }

// A search of this many positions takes about as long as working out a tight bound.
const large_search = 100_000

pub type Outcome =
  | found(List<Move>)
  | over_budget(visited: Size)  // there may be a longer ending
  | hopeless                    // there's no ending of any length

// A position, and the move that first reached it from the visit at index `parent`.
data Visit { game: Game, move: Move, parent: Size, depth: Size }

// A search that's under way.
data Search {
  cave: Cave,
  bound: read Bound,
  budget: Size,
  visits: List<Visit>,        // each position that's been reached, in the order it was
  index_of: Map<Game, Size>,  // where each of those is in `visits`
  done: Size = 0,             // how many visits have had all of their moves tried
  dropped_any: Bool = false,  // whether the budget has ruled out any position
}

// Whether these moves win the game, and no fewer do.
pub spec fn is_shortest_ending(cave: Cave, game: Game, moves: [Move]) -> Bool {
  game.is_won_by(cave, moves) and every other: List<Move> {
    if game.is_won_by(cave, other) { moves.size <= other.size }
  }
}

// Whether no ending of the same length comes before these moves.
pub spec fn wins_ties(cave: Cave, game: Game, moves: [Move]) -> Bool {
  every other: List<Move> {
    if game.is_won_by(cave, other) and other.size == moves.size { comes_no_later(moves, other) }
  }
}

// Compares lists of moves as a dictionary does words.
pub spec fn comes_no_later(moves: [Move], other: [Move]) -> Bool {
  decreases moves.size

  if moves.size == 0 or other.size == 0 { return moves.size == 0 }
  if moves[0] != other[0] { return rank(moves[0]) < rank(other[0]) }
  comes_no_later(moves[1..], other[1..])
}

// This doesn't use the order of Move's rows, so that a change to that is caught.
pub spec fn rank(move: Move) -> Int {
  match move {
    :still => 0
    :up => 1
    :down => 2
    :left => 3
    :right => 4
  }
}

// Returns none if the game can't be won any more.
pub fn shortest_ending(cave: Cave, game: Game) -> List<Move>? {
  claim if result is some(moves) { is_shortest_ending(cave, game, moves) }
  claim if result is some(moves) { wins_ties(cave, game, moves) }
  claim if result is none {
    every moves: List<Move> { not game.is_won_by(cave, moves) }
  }

  // Each extra beat nearly doubles the work, so the searches that fall short cost little.
  var budget: Size = 0, bound = Bound.rough
  loop {
    match search(cave, game, budget, bound) {
      :found(moves) => return moves
      :hopeless => return none
      :over_budget(visited) => {
        budget += 1
        if visited > large_search and bound is :rough { bound = tight_for(cave, game.eel) }
      }
    }
  }
}

// Looks for the shortest ending, if that has at most `budget` moves. It drops each position that
// needs more beats than are left, according to `bound`.
pub fn search(cave: Cave, start: Game, budget: Size, bound: Bound = :rough) -> Outcome {
  proved require bound.is_for(cave)
  claim if result is :found(moves) { is_shortest_ending(cave, start, moves) }
  claim if result is :found(moves) { moves.size <= budget and wins_ties(cave, start, moves) }
  claim if result is :hopeless {
    every moves: List<Move> { not start.is_won_by(cave, moves) }
  }

  claim if result is :over_budget(_) {
    every moves: List<Move> {
      if start.is_won_by(cave, moves) { moves.size > budget }
    }
  }

  first = Visit { game: start, move: :still, parent: 0, depth: 0 }
  var state = Search { cave, bound, budget, visits: [first], index_of: Map.of_pairs([(start, 0)]) }
  while state.done < state.visits.size {
    invariant state.is_sound(0) and state.visits[0].game == start

    visit = state.visits[state.done]
    if visit.game.mood() == :asleep {
      prove every moves: List<Move> {
        if start.is_won_by(cave, moves) { visit.depth <= moves.size }
      } by {
        no_shortcut(state, 0, moves)
      }

      prove every moves: List<Move> {
        if start.is_won_by(cave, moves) and moves.size == visit.depth {
          comes_no_later(route(state.visits, state.done, []), moves)
        }
      } by {
        no_earlier_ending(state, 0, moves)
      }

      return :found(moves_to(cave, state.visits, state.done))
    }

    state.expand()
  }

  prove every moves: List<Move> {
    if start.is_won_by(cave, moves) { state.dropped_any and moves.size > budget }
  } by {
    no_shortcut(state, 0, moves)
  }

  if state.dropped_any { :over_budget(state.visits.size) } else { :hopeless }
}

// Tries each move from the first visit that isn't done.
fn Search.expand(edit self) {
  proved require @is_sound(0) and @done < @visits.size and @visits[@done].game.mood() != :asleep
  claim @is_sound(0) and @visits[0] == old @visits[0]

  visit = @visits[@done]
  for tried, move in Move.all {
    invariant @done < @visits.size and @visits[@done] == visit and @visits[0] == old @visits[0]
    invariant @is_sound(tried)
    invariant every each in 0..tried { @is_followed(@done, Move.all[each]) }

    next = visit.game.after(@cave, move) else continue
    if visit.depth + 1 + @bound.beats_needed(@cave, next) > @budget {
      @dropped_any = true
    } else if not @index_of.has(next) {
      @index_of[next] = @visits.size
      @visits.push(Visit { game: next, move, parent: @done, depth: visit.depth + 1 })
    }
  }

  @done += 1
}

fn moves_to(cave: Cave, visits: [Visit], last: Size) -> List<Move> {
  proved require is_tree(cave, visits)
    and last < visits.size
    and visits[last].game.mood() == :asleep
  claim visits[0].game.is_won_by(cave, result) and result.size == visits[last].depth
  claim result == route(visits, last, [])

  var moves = List<Move>(), at = last
  while at > 0 {
    invariant at < visits.size and visits[at].game.is_won_by(cave, moves)
    invariant route(visits, at, moves) == route(visits, last, [])

    moves.insert(0, visits[at].move)
    at = visits[at].parent
  }

  moves
}
