import random
import ./players { follow_play_line, letters_with_waits, stray }
import ./puzzle { Puzzle }
import ./rules { Move }

// Goes by what README.md says of a hint's lines, and solves the game afresh after every beat.
fn plain_lines(played: Story, show: Int) -> List<Text> {
  level = played.puzzle
  games = [level.start] + played.beats.map(beat => beat.game)
  endings = games.map(game => solver.shortest_ending(level.cave, game))
  var lines = List<Text>(), moves = notation.letters_of(played.beats)
  if endings.find(none) is some(lost) {
    moves.truncate(lost - 1)
    advice = if lost == 1 { "Start again." } else { "Go back to '{moves}'." }
    lines.push("Lost on beat {lost}. {advice}")
  }

  kept = moves.size
  possible = endings.filter_map(ending => ending)
  expect possible.size == kept + 1

  totals = List.filled_by(kept + 1, beat => beat + possible[beat].size)
  ending = possible[kept]
  if totals.find_where(total => total > totals[0]) is some(beat) {
    wasted = totals[kept] - totals[0]
    lines.push("Off course since beat {beat}. Beats to go: {ending.size}. Beats wasted: {wasted}.")
  } else {
    lines.push("On course. Beats to go: {ending.size}.")
  }

  lines.push(plain_next(level, games[kept], kept, ending))
  if show > 0 and games[kept].mood() != :asleep {
    for at, move in ending {
      if at == 0 and kept > 0 { moves.add(" ") }
      if at < show { moves.push_char(move.letter) }
    }

    lines.push("Play: '{moves}'")
  }

  lines
}

// Lists each time that a note goes into or out of the eel, and sorts the list.
fn plain_next(level: Puzzle, start: Game, kept: Int, ending: [Move]) -> Text {
  if start.mood() == :asleep { return "The turtle is asleep." }
  var game = start, events = List<(Int, Int, Text)>()
  for at, move in ending {
    after = game.play(level.cave, move)
    beat = kept + at + 1
    [_, _, belly, tail] = after.eel.body
    way = if tail.x == belly.x {
      if tail.y < belly.y { "up" } else { "down" }
    } else {
      if tail.x < belly.x { "left" } else { "right" }
    }

    for note in 1..=3 {
      match (game.notes[note - 1] is :bead(_), after.notes[note - 1] is :bead(_)) {
        (false, true) => events.push((beat, 0, "Next: swallow note {note} on beat {beat}."))
        (true, false) => events.push((beat, 1, "Next: hum note {note} {way} on beat {beat}."))
        else => {}
      }
    }

    game = after
  }

  events.sorted().first()?.2 else "Next: let the notes fly."
}

test "a hint says what a plain version does" (seed: u8, luck: u64, show: u8) {
  set_time_limit(120s)
  played = stray(seed, luck)
  expect Hint(played, show).lines() == plain_lines(played, show)
}

// Plays each hint's Play line, which has a few more moves each time, until the game is won.
fn expect_promise_kept(start: Story, luck: u64) {
  var game = copy start, rng = random.new(luck)
  first = Hint(game, 0)
  promised = first.kept + first.to_go
  while game.latest().mood() != :asleep {
    show = rng.between(1, 4)
    hint = Hint(game, show)
    expect hint.kept + hint.to_go == promised

    // What it said would come next stays so, until it has happened.
    if first.next is some(next) and hint.kept < next.beat { expect hint.next == next }

    game = follow_play_line(game.puzzle, hint.lines()) else panic("no Play line")
    expect game.beats.size == min(hint.kept + show, promised)
  }

  expect game.beats.size == promised
}

test "playing each Play line wins in just the beats that the first hint said" (
  seed: u8,
  luck: u64,
) {
  set_time_limit(120s)
  expect_promise_kept(stray(seed, luck), luck)
}

test "a hint keeps its word in a game with waits" (seed: u8, luck: u64) {
  set_time_limit(120s)
  level = puzzle.from_seed(seed)
  expect_promise_kept(notation.replay(level, letters_with_waits(level, luck)), luck)
}
