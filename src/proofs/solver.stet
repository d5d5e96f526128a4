// Why the search misses no ending: every move from a finished visit either leads to another visit
// that's no deeper than it should be, or was dropped by a bound that never overestimates.
part of solver

// Each visit but the first is one move on from its parent.
spec fn is_tree(cave: Cave, visits: [Visit]) -> Bool {
  visits.size > 0 and visits[0].depth == 0 and every at in 1..visits.size {
    visits[at].parent < at
      and visits[visits[at].parent].game.after(cave, visits[at].move) == visits[at].game
      and visits[at].depth == visits[visits[at].parent].depth + 1
  }
}

// Visits are in order of depth, and those that are waiting are within a move of each other.
spec fn is_queue(visits: [Visit], done: Int, budget: Int) -> Bool {
  (every later in 0..visits.size {
    visits[later].depth <= budget
      and every at in 0..later { visits[at].depth <= visits[later].depth }
  })
    and (if 0 <= done < visits.size {
      every visit in visits { visit.depth <= visits[done].depth + 1 }
    })
}

spec fn is_index(index_of: Map<Game, Size>, visits: [Visit]) -> Bool {
  every game, at in index_of { at < visits.size and visits[at].game == game }
}

spec fn is_followed(
  cave: Cave,
  bound: Bound,
  visits: [Visit],
  index_of: Map<Game, Size>,
  from: Int,
  move: Move,
  budget: Int,
  dropped_any: Bool,
) -> Bool {
  visit = visits.get(from) else return false
  next = visit.game.after(cave, move) else return true
  (dropped_any and visit.depth + 1 + bound.beats_needed(cave, next) > budget)
    or (index_of.get(next) is some(at)
      and at < visits.size
      and visits[at].depth <= visit.depth + 1
      and (at == 0 or is_found_before(visits[at], from, rank(move) + 1)))
}

spec fn is_expanded(
  cave: Cave,
  bound: Bound,
  visits: [Visit],
  index_of: Map<Game, Size>,
  at: Int,
  budget: Int,
  dropped_any: Bool,
) -> Bool {
  0 <= at < visits.size and visits[at].game.mood() != :asleep and every move: Move {
    is_followed(cave, bound, visits, index_of, at, move, budget, dropped_any)
  }
}

// An ending from any visit has to get as deep as the first unfinished visit, or go over the budget.
proof fn no_shortcut(
  cave: Cave,
  bound: Bound,
  visits: [Visit],
  index_of: Map<Game, Size>,
  done: Int,
  budget: Int,
  dropped_any: Bool,
  from: Int,
  moves: [Move],
) {
  require 0 <= done <= visits.size and 0 <= from < visits.size
  require is_queue(visits, done, budget) and is_index(index_of, visits)
  require every at in 0..done {
    is_expanded(cave, bound, visits, index_of, at, budget, dropped_any)
  }

  require bound.is_for(cave) and visits[from].game.is_won_by(cave, moves)
  claim (done < visits.size and visits[from].depth + moves.size >= visits[done].depth)
    or (dropped_any and visits[from].depth + moves.size > budget)
  decreases moves.size

  if from < done and moves.size > 0 and visits[from].game.after(cave, moves[0]) is some(next) {
    never_overestimates(bound, cave, next, moves[1..])
    if index_of.get(next) is some(at) {
      no_shortcut(cave, bound, visits, index_of, done, budget, dropped_any, at, moves[1..])
    }
  }
}
