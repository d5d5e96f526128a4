import ./cave { Square }
import ./endgame
import ./looks
import ./notation
import ./players { follow_play_line, stray }
import ./puzzle
import ./rules { Game, Place }
import ./solver
import ./svg { Element }
import ./verdict { verdict_of }

fn file_of(seed: Int, story: Story) -> Text {
  var file = List<u8>()
  draw(seed, story, verdict_of(story), piece => file.extend(piece))
  file.into_text() else panic("not UTF-8")
}

fn panels_in(slate: Element) -> List<Element> { slate.select(each => each.get("class") == "panel") }

// Returns the source of each panel, once it has checked that each shows its beat's position.
fn panels_of(seed: Int, story: Story) -> List<Text> {
  file = file_of(seed, story)
  expect not file.contains("NaN")

  drawings = panels_in(svg.parse(file))
  games = [story.puzzle.start] + story.beats.map(beat => beat.game)
  looks.expect_walls(drawings[0], story.puzzle.cave)
  for at, game in games { looks.expect_position(drawings[at], story.puzzle.cave, game) }

  file.split_text("<g class='panel'").list()[1..].map(each => copy each)
}

const colors: List<Text> = ["#ff9fbd", "#8ad4ff", "#a4eb9b"]

fn is_on(square: Square, place: Place, game: Game) -> Bool {
  match place {
    :echo(at, _) => at == square
    :bead(countdown) => game.eel.body[[3, 3, 2, 2, 1, 1, 0, 0, 0, 0][countdown - 1]] == square
    else => false
  }
}

// Checks that each note is drawn once, in its own color and as what it now is.
fn expect_notes(drawing: Str, game: Game) {
  marks = drawing.split_text("<g class='")
    .list()
    .filter(mark => colors.any(color => mark.contains(color)))
  expect marks.size == 3
  for note, place in game.notes {
    expect marks[note].contains(colors[note])
    match place {
      :echo(square, direction) => {
        degrees =
          ["right", "down", "left", "up"].find(direction.name) else panic("no such direction")
        expect marks[note].starts_with("echo'")
          and marks[note].contains("rotate({90 * degrees})'/><g")
        is_alone = game.notes.count(other => is_on(square, other, game)) == 1
        middle = "{40 * Int(square.x) + 20}.0 {40 * Int(square.y) + 20}.0"
        if is_alone {
          expect marks[note].starts_with("echo' transform='translate({middle})'")
        }
      }
      :bead(_) =>
        expect marks[note].starts_with("bead'") and marks[note].contains("label='{note + 1}'")
      :heard => expect marks[note].starts_with("heard'")
      :jarring => expect marks[note].starts_with("jarring'")
    }
  }
}

test "each beat has a panel that shows every note, and the solver's are yellow" (
  seed: u8,
  played: u8,
) {
  set_time_limit(120s)
  cave = puzzle.from_seed(seed)
  opening = cave.solution[..Int(played) % cave.solution.size]
  var game = notation.replay(cave, opening.map(move => "{move.letter}").join(""))
  expect endgame.finish(edit game)

  panels = panels_of(seed, game)
  expect panels.size == game.beats.size + 1
  expect panels[0].contains("label='start'") and not panels[0].contains(chalk.yellow)
  expect_notes(panels[0], cave.start)
  for at, beat in game.beats {
    drawing = panels[at + 1]
    expect drawing.contains("label='{at + 1}. {beat.move.name}'")
    expect drawing.contains(chalk.yellow) == (at >= opening.size)
    expect drawing.contains("turtle asleep") == (at == game.beats.size - 1)
    expect_notes(drawing, beat.game)
  }
}

test "a lost game ends with a startled turtle" {
  game = notation.replay(puzzle.from_seed(1), "....")
  last = panels_of(1, game)[4]
  expect last.contains("turtle startled")
  expect_notes(last, game.latest())
}

test "a bead creeps from the mouth to the tail at half a square a beat" {
  // This eel lies along y = 60. Its tail's square is centered on x = 20, and a beat later on x
  // = 60.
  game = notation.replay(puzzle.from_seed(3), "ld..rrrr")
  panels = panels_of(3, game)
  expect panels[7].contains("bead' transform='translate(30.0 60.0)'")
  expect panels[8].contains("bead' transform='translate(50.0 60.0)'")
  expect panels[8].contains("bead' transform='translate(70.0 60.0)'")
}

// The smallest upright box around some chalk.
data Bounds { left: F64, top: F64, right: F64, bottom: F64 }

fn bounds_of(drawing: Element) -> Bounds {
  spots = drawing.spots()
  xs = spots.map(spot => spot.x).sorted_by(x => x)
  ys = spots.map(spot => spot.y).sorted_by(y => y)
  Bounds { left: xs[0], top: ys[0], right: xs[xs.size - 1], bottom: ys[ys.size - 1] }
}

// Whether a reader meets this one first: it's above the other, or to its left in the same row.
fn Bounds.is_before(self, other: Bounds) -> Bool {
  @bottom < other.top or (@right < other.left and @top < other.bottom)
}

fn is_chalked(element: Element) -> Bool { element.get("filter") == "url(#chalk)" }

test "the heading and the panels are in reading order, apart, and all on the slate" {
  // The layout changes at 2, 5 and 10 panels.
  beats = each(0..18)
  game = notation.replay(puzzle.from_seed(1), ("dr" + ".".repeat(16))[..beats])
  expect_laid_out(svg.parse(file_of(Int.min_value(), game)), beats + 1)
}

fn expect_laid_out(page: Element, panel_count: Int) {
  board = page.only(each => each.name == "rect" and each.get("fill") == chalk.slate)
  (left, top) = (board.number("x"), board.number("y"))
  (right, bottom) = (left + board.number("width"), top + board.number("height"))
  expect page.get("viewBox") == "0 0 {page.get("width")} {page.get("height")}"
  expect 0.0 < left
    and 0.0 < top
    and right < page.number("width")
    and bottom < page.number("height")

  boxes = page.select(is_chalked).map(bounds_of)
  expect boxes.size == panel_count + 1
  for at, box in boxes {
    expect left < box.left and box.right < right and top < box.top and box.bottom < bottom
    expect boxes[..at].all(earlier => earlier.is_before(box))
  }
}

test "the player's eel and walls are in white chalk, and the solver's in yellow" {
  var game = notation.replay(puzzle.from_seed(3), "ld")
  expect endgame.finish(edit game)
  for beat, drawing in panels_in(svg.parse(file_of(3, game))) {
    swimmer = drawing.only(each => each.get("class") == "eel")
    for figure in [swimmer, looks.walls_in(drawing).children[0]] {
      expect figure.get("stroke") == "currentColor"
      expect figure.get("color") == if beat <= 2 { "#f1f0e6" } else { "#ffdf5e" }
    }
  }
}

test "the heading names the cave, and says how the game stands" {
  game = notation.replay(puzzle.from_seed(-1), "..")
  lines = svg.parse(file_of(-1, game)).select(is_chalked)[0].children
  expect lines[1].get("aria-label") == "cave -1" and lines[2].get("aria-label") == verdict_of(game)
}

test "a heading that says how soon a win can come is true of where it counts from" (
  seed: u8,
  luck: u64,
) {
  set_time_limit(120s)
  game = stray(seed, luck)
  page = svg.parse(file_of(seed, game))
  expect_laid_out(page, game.beats.size + 1)

  // Unless it says otherwise, a player counts from the last panel.
  verdict = page.select(is_chalked)[0].children[2].get("aria-label")
  (_, some(beats)) = verdict.cut_text("can be won in ") else return
  from = if verdict.contains("From its start") { game.puzzle.start } else { game.latest() }
  expect solver.shortest_ending(game.puzzle.cave, from)?.size == beats.trim_suffix(".").to_int()
}

fn page_of(seed: Int, hint: Hint) -> Element {
  var file = List<u8>()
  draw_hint(seed, hint, piece => file.extend(piece))
  svg.parse(file.utf8() else panic("not UTF-8"))
}

fn caption_of(drawing: Element) -> Element {
  drawing.select(each => each.get("aria-label") != "")[0]
}

test "a turtle in the top left corner snores below the caption" {
  var game = notation.replay(puzzle.from_seed(2), "")
  expect endgame.finish(edit game)
  last = panels_in(svg.parse(file_of(2, game)))[17]
  snore = looks.snore_in(last) else panic("no snore")

  // These are the middles of lines that are 2 wide, so this leaves a line's width between them.
  expect bounds_of(snore).top - bounds_of(caption_of(last)).bottom > 4.0
}

// Has the solver play on to the beat that the Next line names, and finds the mouth or the tail.
fn square_named(played: Story, kept: Size, lines: [Text]) -> Square? {
  line = try lines.first_where(each => each.contains(" note "))
  words = line.trim_suffix(".").words().list()
  beat = words[words.size - 1].to_int() else panic("no beat")
  var game = notation.replay(played.puzzle, notation.letters_of(played.beats[..kept]))
  expect endgame.finish(edit game)
  game.position(beat).eel.body[if words[1] == "swallow" { 0 } else { 3 }]
}

// The shown beats are played out from the hint's Play line, as a player would.
fn expect_hint_drawn(seed: Int, played: Story, show: Size) {
  advice = Hint(played, show)
  (level, kept, lines) = (played.puzzle, advice.kept, advice.lines())
  onward = follow_play_line(level, lines) else Story(level)
  page = page_of(seed, advice)
  expect_laid_out(page, 1 + played.beats.size + min(show, advice.to_go))

  for at, drawing in panels_in(page) {
    is_shown = at > played.beats.size
    number = if is_shown { kept + at - played.beats.size } else { at }
    game = if is_shown { onward } else { played }
    looks.expect_position(drawing, level.cave, game.position(number))

    caption = caption_of(drawing)
    expect caption.get("aria-label")
      == if at == 0 { "start" } else { "{number}. {game.beats[number - 1].move.name}" }
    expect caption.get("color") == if is_shown { "#ffdf5e" } else { "#f1f0e6" }

    var remarks = looks.remarks_in(drawing)
    if at > kept and not is_shown { looks.expect_strike(drawing, remarks.remove(0), level.cave) }
    if not is_shown and lines.any(line => line.starts_with("Off course since beat {at}.")) {
      looks.expect_underline(drawing, remarks.remove(0), caption)
    }

    if at == kept and square_named(played, kept, lines) is some(square) {
      looks.expect_cross(drawing, remarks.remove(0), square)
    }

    expect remarks.is_empty()
  }
}

test "a hint's slate has each beat that was played, and then just those asked for" (
  seed: u8,
  luck: u64,
  show: u8,
) {
  set_time_limit(120s)
  expect_hint_drawn(seed, stray(seed, luck), show % 5)
}

test "a hint's slate is right for lost, won and unplayed games" {
  (seed, moves) = each(
    (7, "ddr..r."),
    (3, ".l.d"),
    (21, "."),
    (1, "...."),
    (1, ".drd...."),
    (1, ".drd....d...."),
    (5, ""),
    (5, "rdl.uu........."),
  )
  expect_hint_drawn(seed, notation.replay(puzzle.from_seed(seed), moves), each(0, 2, 99))
}

test "the heading of a hint's slate says how the game stands" {
  (seed, moves, verdict) = each(
    (5, "", "On course. Beats to go: 14."),
    (5, "rdl.", "Off course since beat 2. Beats to go: 11. Beats wasted: 1."),
    (7, "ddr..r.", "Lost on beat 5. Go back to beat 4. On course. Beats to go: 15."),
    (21, ".", "Lost on beat 1. Start again. On course. Beats to go: 18."),
    (5, "rdl.uu.........", "The turtle is asleep after 15 beats. It can be done in 14."),
  )
  page = page_of(seed, Hint(notation.replay(puzzle.from_seed(seed), moves), 99))
  expect page.select(is_chalked)[0].children[2].get("aria-label") == verdict
}

test "the heading of a long game fits on the slate" {
  verdict = each(
    "Lost on beat 100000. Go back to beat 100000. Off course since beat 20. Beats to go: 40. Beats wasted: 100000.",
    verdict_of(notation.replay(puzzle.from_seed(1), "dr{".".repeat(998)}")),
  )
  var file = List<u8>()
  draw(1, notation.replay(puzzle.from_seed(1), ""), verdict, piece => file.extend(piece))
  expect_laid_out(svg.parse(file.utf8() else panic("not UTF-8")), 1)
}
