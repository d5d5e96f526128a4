// Why the search finds the first of the shortest endings: the visits of each depth are in the
// order of the moves that lead to them, and each position keeps the first route that reached it.
part of solver

// The moves that lead to this visit, and then the rest.
spec fn route(visits: [Visit], at: Int, rest: [Move]) -> [Move] {
  decreases at

  if not (0 < at < visits.size and visits[at].parent < at) { return rest }
  route(visits, visits[at].parent, [visits[at].move] + rest)
}

// Whether the search had made this visit once it had tried so many moves from the one at `from`.
spec fn is_found_before(visit: Visit, from: Int, tried: Int) -> Bool {
  visit.parent < from or (visit.parent == from and rank(visit.move) < tried)
}

spec fn is_in_order(visits: [Visit], done: Int, tried: Int) -> Bool {
  every later in 1..visits.size {
    is_found_before(visits[later], done, tried) and every at in 1..later {
      is_found_before(visits[at], visits[later].parent, rank(visits[later].move))
    }
  }
}

proof fn order_is_reflexive(moves: [Move]) {
  claim comes_no_later(moves, moves)
  decreases moves.size

  if moves.size > 0 { order_is_reflexive(moves[1..]) }
}

proof fn order_is_transitive(first: [Move], second: [Move], third: [Move]) {
  require comes_no_later(first, second) and comes_no_later(second, third)
  claim comes_no_later(first, third)
  decreases first.size

  if first.size > 0 and first[0] == second[0] and second[0] == third[0] {
    order_is_transitive(first[1..], second[1..], third[1..])
  }
}

// Of two visits of one depth, the earlier has the earlier route, whatever follows each.
proof fn routes_are_in_order(
  cave: Cave,
  visits: [Visit],
  done: Int,
  at: Int,
  rest: [Move],
  later: Int,
  later_rest: [Move],
) {
  require is_tree(cave, visits) and is_in_order(visits, done, 0)
  require 0 <= at <= later < visits.size and visits[at].depth == visits[later].depth
  require at < later or comes_no_later(rest, later_rest)
  claim comes_no_later(route(visits, at, rest), route(visits, later, later_rest))
  decreases at

  if at > 0 {
    (one, other) = (visits[at], visits[later])
    routes_are_in_order(
      cave,
      visits,
      done,
      one.parent,
      [one.move] + rest,
      other.parent,
      [other.move] + later_rest,
    )
  }
}

// No ending that's as long as the route to the first unfinished visit comes before that route.
proof fn no_earlier_ending(state: Search, from: Int, moves: [Move]) {
  require state.is_sound(0) and state.done < state.visits.size and 0 <= from < state.visits.size
  require state.visits[from].game.is_won_by(state.cave, moves)
  require state.visits[from].depth + moves.size == state.visits[state.done].depth
  claim comes_no_later(route(state.visits, state.done, []), route(state.visits, from, moves))
  decreases moves.size

  (cave, visits, done) = (state.cave, state.visits, state.done)
  if moves.size == 0 {
    routes_are_in_order(cave, visits, done, done, [], from, moves)
  } else if visits[from].game.after(cave, moves[0]) is some(next) {
    rest = moves[1..]
    never_overestimates(state.bound, cave, next, rest)
    prove state.is_followed(from, moves[0])
    if state.index_of.get(next) is some(at) {
      // The search reached `next` no sooner than these moves do, or there'd be a shorter ending.
      no_shortcut(state, at, rest)

      // Nor did it reach it later, since it followed this move.
      prove visits[at].depth == visits[from].depth + 1

      // So its route there, and then the rest, is an ending as long as this one and no later.
      no_earlier_ending(state, at, rest)
      order_is_reflexive(rest)
      routes_are_in_order(
        cave,
        visits,
        done,
        visits[at].parent,
        [visits[at].move] + rest,
        from,
        moves,
      )
      order_is_transitive(
        route(visits, done, []),
        route(visits, at, rest),
        route(visits, from, moves),
      )
    }
  }
}
