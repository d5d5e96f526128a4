// What one position of a story says about another: a win that's in reach after some beat was in
// reach after each beat before it.
part of story

pub spec fn wins_within(cave: Cave, game: Game, beats: Int) -> Bool {
  any moves: List<Move> { game.is_won_by(cave, moves) and moves.size <= beats }
}

// Whether some moves from the position after `beat` win by beat number `deadline`.
pub spec fn Story.can_win_by(self, beat: Int, deadline: Int) -> Bool {
  0 <= beat <= @beats.size
    and wins_within(@puzzle.cave, game_after(@puzzle, @beats, beat), deadline - beat)
}

// Whether there's no ending after this beat, in a game of any length that a list can hold.
pub spec fn Story.is_lost_after(self, beat: Int) -> Bool { not @can_win_by(beat, Size.max_items()) }

proof fn win_reaches_back(cave: Cave, game: Game, move: Move, next: Game, beats: Int) {
  require game.after(cave, move) == next and beats < Size.max_items()
  claim if wins_within(cave, next, beats) { wins_within(cave, game, beats + 1) }

  prove every moves: List<Move> {
    if next.is_won_by(cave, moves) and moves.size <= beats { wins_within(cave, game, beats + 1) }
  } by {
    prove game.is_won_by(cave, [move] + moves)
  }
}

pub proof fn chances_never_return(story: Story, from: Int, to: Int, deadline: Int) {
  require 0 <= from <= to <= story.beats.size and deadline <= Size.max_items()
  claim if story.can_win_by(to, deadline) { story.can_win_by(from, deadline) }
  decreases to - from

  if from < to {
    chances_never_return(story, from + 1, to, deadline)
    beat = story.beats[from]
    win_reaches_back(
      story.puzzle.cave,
      game_after(story.puzzle, story.beats, from),
      beat.move,
      beat.game,
      deadline - from - 1,
    )
  }
}
