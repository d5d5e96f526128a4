// Advice for a player who's stuck: where the game went wrong, and what to do next.
part proofs/hint

import ./cave { Cave }
import ./cue { Cue }
import ./endgame
import ./notation
import ./rules { Game }
import ./solver
import ./story { Beat, Story }
import ./verdict { verdict_of }

// It holds no more of the solver's ending than was asked for, so nothing that's made from it can
// give the rest away.
pub type Hint {
  pub readonly played: Story,
  pub readonly kept: Size,               // how many of the played beats are worth keeping
  pub readonly to_go: Size,              // the length of the solver's ending, after those
  pub readonly off_course_since: Size?,  // the first kept beat that ruled out the fewest beats
  pub readonly next: Cue?,               // the ending's first swallow or hum
  pub readonly shown: List<Beat>,        // the ending's first beats
}
  // It takes back just the moves after which the game can't be won.
  claim @kept <= @played.beats.size and @kept + @to_go <= Size.max_items()
  claim every beat in 0..@played.beats.size + 1 { @played.is_lost_after(beat) == (beat > @kept) }

  // The beats to go are the fewest that win, and each move that's shown takes one off them.
  claim takes_exactly(@played.puzzle.cave, @played.position(@kept), @to_go)
  claim counts_down(@played.puzzle.cave, @played.position(@kept), @shown, @to_go)

  // It's on course just if no beat is wasted, and otherwise names the beat that wasted the first.
  claim (@off_course_since is none) == (@kept + @to_go == @played.puzzle.solution.size)
  claim if @off_course_since is some(since) {
    since <= @kept and every beat in 0..@kept + 1 {
      @played.can_win_by(beat, @played.puzzle.solution.size) == (beat < since)
    }
  }

pub fn Hint.new(take played: Story, most_shown: Size) -> Hint {
  claim result.played == old played
  claim result.shown.size == min(most_shown, result.to_go)

  var solved = copy played, kept = played.beats.size
  if not endgame.finish(edit solved) {
    kept = endgame.beats_worth_keeping(played)
    solved.go_back_to(kept)
    if not endgame.finish(edit solved) {
      panic("the game can be won after the moves that are kept")
    }
  }

  proof ending_counts_down(solved, kept)
  prove every beat in 0..kept + 1 { not played.is_lost_after(beat) } by {
    prove played.can_win_by(kept, Size.max_items())
    story.chances_never_return(played, beat, kept, Size.max_items())
  }

  off_course_since = first_off_course(played, kept)
  spec fewest = played.puzzle.solution.size
  proof story.chances_never_return(played, 0, kept, solved.beats.size)
  prove solved.beats.size >= fewest
  prove if off_course_since is some(since) {
    every beat in since..kept + 1 { not played.can_win_by(beat, fewest) }
  } by {
    if off_course_since is some(since) {
      prove every beat in since..kept + 1 { not played.can_win_by(beat, fewest) } by {
        story.chances_never_return(played, since, beat, fewest)
      }
    }
  }

  ending = solved.beats[kept..]
  next = cue.first_in(played.position(kept), kept, ending)
  Hint {
    played,
    kept,
    to_go: ending.size,
    off_course_since,
    next,
    shown: ending.first_items(most_shown),
  }
}

// Returns the first of the kept beats after which the cave couldn't be won in its fewest. However
// long the game is, that comes by the beat after the fewest.
fn first_off_course(played: Story, kept: Size) -> Size? {
  require kept <= played.beats.size
  claim if result is some(beat) {
    1 <= beat <= kept and not played.can_win_by(beat, played.puzzle.solution.size)
  }

  claim every earlier in 0..(result else kept + 1) {
    played.can_win_by(earlier, played.puzzle.solution.size)
  }

  for beat in 1..kept + 1 {
    left = Size.of(played.puzzle.solution.size - beat) else return beat
    if solver.search(played.puzzle.cave, played.position(beat), left) is not :found(_) {
      return beat
    }
  }

  none
}

pub fn Hint.lines(self) -> List<Text> {
  var lines = List<Text>()
  kept_moves = notation.letters_up_to(@played, @kept)
  if @loss("'{kept_moves}'") is some(line) { lines.push(line) }
  lines.push(@course())
  lines.push(@next_step())
  if not @shown.is_empty() {
    gap = if @kept == 0 { "" } else { " " }
    lines.push("Play: '{kept_moves}{gap}{notation.letters_of(@shown)}'")
  }

  lines
}

// Says how the game stands. It has no moves in it, so it fits on a slate however long the game is.
pub fn Hint.verdict(self) -> Text {
  if @loss("beat {@kept}") is some(loss) { return "{loss} {@course()}" }
  if @to_go == 0 { verdict_of(@played) } else { @course() }
}

// Returns none unless the game is lost. `place` is what to call the last kept position.
fn Hint.loss(self, place: Str) -> Text? {
  if @kept == @played.beats.size { return none }
  advice = if @kept == 0 { "Start again." } else { "Go back to {place}." }
  "Lost on beat {@kept + 1}. {advice}"
}

fn Hint.course(self) -> Text {
  beat = @off_course_since else return "On course. Beats to go: {@to_go}."
  wasted = @kept + @to_go - @played.puzzle.solution.size
  "Off course since beat {beat}. Beats to go: {@to_go}. Beats wasted: {wasted}."
}

fn Hint.next_step(self) -> Text {
  if @to_go == 0 { return "The turtle is asleep." }
  next = @next else return "Next: let the notes fly."
  "Next: {next.phrase()}."
}
