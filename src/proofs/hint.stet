// Why a hint never misleads: what's left of a shortest ending is a shortest ending too.
part of hint

// Whether the game can be won in this many beats, and no fewer.
pub spec fn takes_exactly(cave: Cave, game: Game, beats: Int) -> Bool {
  story.wins_within(cave, game, beats) and not story.wins_within(cave, game, beats - 1)
}

// Whether these beats follow from `start` by the rules, and each leaves one fewer to go.
pub spec fn counts_down(cave: Cave, start: Game, beats: [Beat], to_go: Int) -> Bool {
  every at, beat in beats {
    (if at == 0 { start } else { beats[at - 1].game }).after(cave, beat.move) == beat.game
      and takes_exactly(cave, beat.game, to_go - at - 1)
  }
}

proof fn ending_counts_down(solved: Story, kept: Size) {
  require kept <= solved.beats.size and solved.latest().mood() == :asleep
  require not solved.can_win_by(kept, solved.beats.size - 1)
  claim every beat in kept..solved.beats.size + 1 {
    solved.can_win_by(beat, solved.beats.size)
      and not solved.can_win_by(beat, solved.beats.size - 1)
  }

  last = solved.beats.size
  prove solved.latest().is_won_by(solved.puzzle.cave, [])
  prove every beat in kept..last + 1 {
    solved.can_win_by(beat, last) and not solved.can_win_by(beat, last - 1)
  } by {
    story.chances_never_return(solved, beat, last, last)

    // A quicker win from this beat would have been one from the kept beats too.
    story.chances_never_return(solved, kept, beat, last - 1)
  }
}

// Once the player has played what a hint showed, the next hint takes nothing back, and has just so
// many fewer beats to go. The turtle is asleep just when none are left.
pub proof fn hints_keep_their_word(first: Hint, second: Hint) {
  require second.played.puzzle == first.played.puzzle
  require second.played.beats.size == first.kept + first.shown.size
  require first.shown.size > 0 and second.played.latest() == first.shown[first.shown.size - 1].game
  claim second.kept == second.played.beats.size
  claim second.to_go == first.to_go - first.shown.size
  claim (second.to_go == 0) == (second.played.latest().mood() == :asleep)

  (cave, game) = (first.played.puzzle.cave, second.played.latest())
  prove takes_exactly(cave, game, first.to_go - first.shown.size)
  prove game.is_won_by(cave, []) == (game.mood() == :asleep)
}
