import cli
import io
import system
import ./endgame
import ./hint { Hint }
import ./notation
import ./puzzle
import ./slate
import ./story { Story }
import ./verdict { verdict_of }

// The Eel's Lullaby. Swallow the echoes and hum them out, so that the turtle hears 1, 2 and then 3.
// MOVES has a letter for each beat: u, d, l or r to glide, or a period to lie still.
// A w waits for as many beats as it takes a note to be swallowed, be hummed or reach the turtle.
type Command =
  | play(seed: Int, moves: Text?, Output)  // draw your moves on a slate
  | solve(seed: Int, moves: Text?, Output)  // draw your moves, and the shortest ending in yellow
  | hint(seed: Int, moves: Text?, HintOptions)  // say where you went wrong, and what to do next

data Output {
  out: cli.File?,  // save the SVG slate here instead of printing it
}

data HintOptions {
  show: MoveCount?,  // also show the next N moves of the shortest ending
  out: cli.File?,    // also save an SVG slate of the hint here
}

// A number that's too large for a Size asks for the whole ending, as any large one does.
data MoveCount { count: Size }

MoveCount is Shown {
  fn text(self) -> Text { "{@count}" }
}

MoveCount is FromText {
  misfit = "must be a whole number from 1 up"

  fn read(text: Str) -> MoveCount? {
    count = try text.trim_prefix("+").parse_size_clamped()
    if count >= 1 { MoveCount { count } } else { none }
  }
}

Command is cli.Cli
HintOptions is cli.Cli { show as "--show N", out as "-o --out" }
Output is cli.Cli { out as "-o --out" }

type Failure = bad_move(Text) | no_ending(Text) | too_long(Text) | write_failed(Text)

fn story_of(seed: Int, moves: Text?) -> Story {
  notation.replay(puzzle.from_seed(seed), moves else "") catch bad {
    fail Failure.bad_move(bad.message())
  }
}

fn check_drawable(game: Story) {
  claim succeeds == (game.player_beats() <= 1000)

  beats = game.player_beats()
  if beats > slate.most_player_beats {
    limit = slate.most_player_beats.with_commas()
    fail Failure.too_long(
      "a game of {beats.with_commas()} beats is too long to draw, since the limit is {limit}"
    )
  }
}

fn write_slate(out: Path?, fill: fn(fn([u8]) fails io.Error) fails io.Error) {
  io.save_or_print(out, fill) catch e {
    fail Failure.write_failed("couldn't write the slate: {e.text()}")
  }
}

fn draw(seed: Int, game: Story, output: Output) {
  proved require game.player_beats() <= slate.most_player_beats

  verdict = verdict_of(game)
  write_slate(output.out?.path(), add => slate.draw(seed, game, verdict, add))
  io.print_error(verdict)
}

fn play(seed: Int, game: Story, output: Output) {
  check_drawable(game)
  draw(seed, game, output)
}

fn solve(seed: Int, take game: Story, output: Output) {
  ending_start = game.beats.size
  if not endgame.finish(edit game) { fail Failure.no_ending(way_back(game)) }

  // A game with no ending is told how far to go back, however long it is. One that's too long to
  // draw is refused before its ending is printed, so that the refusal is all that's said.
  check_drawable(game)
  ending = game.beats[ending_start..]
  if not ending.is_empty() {
    io.print_error("The solver's ending: {notation.letters_of(ending)}")
  }

  draw(seed, game, output)
}

fn way_back(lost: Story) -> Text {
  kept = notation.letters_up_to(lost, endgame.beats_worth_keeping(lost))
  advice = if kept.is_empty() { "start again" } else { "go back to '{kept}'" }
  "no ending can follow these moves, so {advice}"
}

fn give_hint(seed: Int, game: Story, options: HintOptions) {
  most_shown = options.show?.count else 0
  file = options.out else return print_hint(Hint(game, most_shown))

  // A game that's too long to draw is refused before the hint's search, which may take seconds.
  check_drawable(game)
  advice = Hint(game, most_shown)

  // The slate goes first, so that no lines are printed if it can't be written.
  write_slate(file.path(), add => slate.draw_hint(seed, advice, add))
  print_hint(advice)
}

fn print_hint(advice: Hint) {
  io.write_stdout(advice.lines().join("\n") + "\n") catch e {
    fail Failure.write_failed("couldn't print the hint: {e.text()}")
  }
}

fn run(command: Command) {
  match command {
    :play(seed, moves, output) => play(seed, story_of(seed, moves), output)
    :solve(seed, moves, output) => solve(seed, story_of(seed, moves), output)
    :hint(seed, moves, options) => give_hint(seed, story_of(seed, moves), options)
  }
}

fn report(exit_code: u8, message: Str) -> u8 {
  io.report(exit_code, "lullaby: {system.unquoted_line(message)}")
}

fn main() -> u8 {
  command = cli.read<Command>("lullaby") catch e { return cli.report(e) }
  run(command) catch failure {
    return match failure {
      :no_ending(message) => report(1, message)
      :bad_move(message) | :too_long(message) => report(2, message)
      :write_failed(message) => report(3, message)
    }
  }

  0
}
