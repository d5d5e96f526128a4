// Why the search misses no ending: every move from a finished visit either leads to another visit
// that's no deeper than it should be, or was dropped by a bound that never overestimates.
part of solver

// What holds of a search that has tried so many moves from the first visit that isn't done.
spec fn Search.is_sound(self, tried: Int) -> Bool {
  @bound.is_for(@cave)
    and @done <= @visits.size
    and is_tree(@cave, @visits)
    and is_queue(@visits, @done, @budget)
    and is_index(@index_of, @visits)
    and is_in_order(@visits, @done, tried)
    and every at in 0..@done { @is_expanded(at) }
}

// Each visit but the first is one move on from its parent.
spec fn is_tree(cave: Cave, visits: [Visit]) -> Bool {
  visits.size > 0 and visits[0].depth == 0 and every at in 1..visits.size {
    visits[at].parent < at
      and visits[visits[at].parent].game.after(cave, visits[at].move) == visits[at].game
      and visits[at].depth == visits[visits[at].parent].depth + 1
  }
}

// Visits are in order of depth, and those that are waiting are within a move of each other.
spec fn is_queue(visits: [Visit], done: Int, budget: Int) -> Bool {
  (every later in 0..visits.size {
    visits[later].depth <= budget
      and every at in 0..later { visits[at].depth <= visits[later].depth }
  })
    and (if 0 <= done < visits.size {
      every visit in visits { visit.depth <= visits[done].depth + 1 }
    })
}

spec fn is_index(index_of: Map<Game, Size>, visits: [Visit]) -> Bool {
  every game, at in index_of { at < visits.size and visits[at].game == game }
}

spec fn Search.is_followed(self, from: Int, move: Move) -> Bool {
  visit = @visits.get(from) else return false
  next = visit.game.after(@cave, move) else return true
  (@dropped_any and visit.depth + 1 + @bound.beats_needed(@cave, next) > @budget)
    or (@index_of.get(next) is some(at)
      and at < @visits.size
      and @visits[at].depth <= visit.depth + 1
      and (at == 0 or is_found_before(@visits[at], from, rank(move) + 1)))
}

spec fn Search.is_expanded(self, at: Int) -> Bool {
  0 <= at < @visits.size
    and @visits[at].game.mood() != :asleep
    and every move: Move { @is_followed(at, move) }
}

// An ending from any visit has to get as deep as the first unfinished visit, or go over the budget.
proof fn no_shortcut(state: Search, from: Int, moves: [Move]) {
  require state.is_sound(0) and 0 <= from < state.visits.size
  require state.visits[from].game.is_won_by(state.cave, moves)
  claim (state.done < state.visits.size
      and state.visits[from].depth + moves.size >= state.visits[state.done].depth)
    or (state.dropped_any and state.visits[from].depth + moves.size > state.budget)
  decreases moves.size

  (cave, game) = (state.cave, state.visits[from].game)
  if from < state.done and moves.size > 0 and game.after(cave, moves[0]) is some(next) {
    never_overestimates(state.bound, cave, next, moves[1..])
    if state.index_of.get(next) is some(at) { no_shortcut(state, at, moves[1..]) }
  }
}
