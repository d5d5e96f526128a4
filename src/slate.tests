import ./cave { Square }
import ./endgame
import ./looks
import ./notation
import ./players { follow_play_line, stray }
import ./puzzle
import ./solver
import ./svg { Element }
import ./verdict { verdict_of }

// Gathers the pieces of a file, and reads it back.
fn page_from(write: fn(fn([u8]))) -> Element {
  var bytes = List<u8>()
  write(piece => bytes.extend(piece))
  file = bytes.into_text() else panic("not UTF-8")
  expect not file.contains("NaN")
  svg.parse(file)
}

fn page_of(seed: Int, story: Story) -> Element {
  page_from(add => draw(seed, story, verdict_of(story), add))
}

fn hint_page_of(seed: Int, hint: Hint) -> Element { page_from(add => draw_hint(seed, hint, add)) }

fn is_chalked(element: Element) -> Bool { element.get("filter") == "url(#chalk)" }

data Heading { cave: Text, verdict: Text }

// The heading is the first thing in chalk, and begins with the game's title.
fn heading_in(page: Element) -> Heading {
  lines = page.select(is_chalked)[0].children
  Heading { cave: lines[1].get("aria-label"), verdict: lines[2].get("aria-label") }
}

fn panels_in(page: Element) -> List<Element> { page.select(each => each.get("class") == "panel") }

fn caption_of(drawing: Element) -> Element {
  drawing.select(each => each.get("aria-label") != "")[0]
}

// Returns a game's panels, once it has checked that each shows its beat's position.
fn checked_panels(seed: Int, story: Story) -> List<Element> {
  panels = panels_in(page_of(seed, story))
  games = [story.puzzle.start] + story.beats.map(beat => beat.game)
  expect panels.size == games.size

  looks.expect_walls(panels[0], story.puzzle.cave)
  for at, game in games { looks.expect_position(panels[at], story.puzzle.cave, game) }
  panels
}

fn has_yellow(drawing: Element) -> Bool {
  not drawing.select(each => each.mentions(chalk.yellow)).is_empty()
}

fn shows(drawing: Element, class: Str) -> Bool {
  not drawing.select(each => each.get("class") == class).is_empty()
}

test "each beat has a panel that shows every note, and the solver's are yellow" (
  seed: u8,
  played: u8,
) {
  set_time_limit(120s)
  cave = puzzle.from_seed(seed)
  opening = cave.solution[..Int(played) % cave.solution.size]
  var game = notation.replay(cave, opening.map(move => "{move.letter}").join(""))
  expect endgame.finish(edit game)

  panels = checked_panels(seed, game)
  expect caption_of(panels[0]).get("aria-label") == "start" and not has_yellow(panels[0])
  for at, beat in game.beats {
    drawing = panels[at + 1]
    expect caption_of(drawing).get("aria-label") == "{at + 1}. {beat.move.name}"
    expect has_yellow(drawing) == (at >= opening.size)
    expect shows(drawing, "turtle asleep") == (at == game.beats.size - 1)
  }
}

test "a lost game ends with a startled turtle" {
  game = notation.replay(puzzle.from_seed(1), "....")
  expect shows(checked_panels(1, game)[4], "turtle startled")
}

// Both numbers count squares from the middle of the top left one.
fn has_bead_at(drawing: Element, x: F64, y: F64) -> Bool {
  grid = looks.grid_of(drawing)
  beads = drawing.select(each => each.get("class") == "bead")
  beads.any(bead => grid.gap(bead.frame.origin, grid.spot(x, y)) < looks.hair)
}

test "a bead creeps from the mouth to the tail at half a square a beat" {
  // This eel lies along row 1. Its tail is in column 0, and a beat later in column 1.
  panels = checked_panels(3, notation.replay(puzzle.from_seed(3), "ld..rrrr"))
  expect has_bead_at(panels[7], 0.25, 1.0)
  expect has_bead_at(panels[8], 0.75, 1.0) and has_bead_at(panels[8], 1.25, 1.0)
}

// The smallest upright box around some chalk.
data Bounds { left: F64, top: F64, right: F64, bottom: F64 }

fn bounds_of(drawing: Element) -> Bounds {
  spots = drawing.spots()
  xs = spots.map(spot => spot.x).sorted_by(x => x)
  ys = spots.map(spot => spot.y).sorted_by(y => y)
  Bounds { left: xs[0], top: ys[0], right: xs[xs.size - 1], bottom: ys[ys.size - 1] }
}

// Whether a reader meets this one first: it's above the other, or to its left in the same row.
fn Bounds.is_before(self, other: Bounds) -> Bool {
  @bottom < other.top or (@right < other.left and @top < other.bottom)
}

test "the heading and the panels are in reading order, apart, and all on the slate" {
  // The layout changes at 2, 5 and 10 panels.
  beats = each(0..18)
  game = notation.replay(puzzle.from_seed(1), ("dr" + ".".repeat(16))[..beats])
  expect_laid_out(page_of(Int.min_value(), game), beats + 1)
}

fn expect_laid_out(page: Element, panel_count: Int) {
  board = page.only(each => each.name == "rect" and each.get("fill") == chalk.slate)
  (left, top) = (board.number("x"), board.number("y"))
  (right, bottom) = (left + board.number("width"), top + board.number("height"))
  expect page.get("viewBox") == "0 0 {page.get("width")} {page.get("height")}"
  expect 0.0 < left
    and 0.0 < top
    and right < page.number("width")
    and bottom < page.number("height")

  boxes = page.select(is_chalked).map(bounds_of)
  expect boxes.size == panel_count + 1
  for at, box in boxes {
    expect left < box.left and box.right < right and top < box.top and box.bottom < bottom
    expect boxes[..at].all(earlier => earlier.is_before(box))
  }
}

test "the player's eel and walls are in white chalk, and the solver's in yellow" {
  var game = notation.replay(puzzle.from_seed(3), "ld")
  expect endgame.finish(edit game)
  for beat, drawing in panels_in(page_of(3, game)) {
    swimmer = drawing.only(each => each.get("class") == "eel")
    for figure in [swimmer, looks.walls_in(drawing).children[0]] {
      expect figure.get("stroke") == "currentColor"
      expect figure.get("color") == if beat <= 2 { "#f1f0e6" } else { "#ffdf5e" }
    }
  }
}

test "the heading names the cave, and says how the game stands" {
  game = notation.replay(puzzle.from_seed(-1), "..")
  expect heading_in(page_of(-1, game)) == Heading { cave: "cave -1", verdict: verdict_of(game) }
}

test "a heading that says how soon a win can come is true of where it counts from" (
  seed: u8,
  luck: u64,
) {
  set_time_limit(120s)
  game = stray(seed, luck)
  page = page_of(seed, game)
  expect_laid_out(page, game.beats.size + 1)

  // Unless it says otherwise, a player counts from the last panel.
  verdict = heading_in(page).verdict
  (_, some(beats)) = verdict.cut_text("can be won in ") else return
  from = if verdict.contains("From its start") { game.puzzle.start } else { game.latest() }
  expect solver.shortest_ending(game.puzzle.cave, from)?.size == beats.trim_suffix(".").to_int()
}

test "a turtle in the top left corner snores below the caption" {
  var game = notation.replay(puzzle.from_seed(2), "")
  expect endgame.finish(edit game)
  last = panels_in(page_of(2, game))[17]
  snore = looks.snore_in(last) else panic("no snore")

  // These are the middles of lines that are 2 wide, so this leaves a line's width between them.
  expect bounds_of(snore).top - bounds_of(caption_of(last)).bottom > 4.0
}

// Has the solver play on to the beat that the Next line names, and finds the mouth or the tail.
fn square_named(played: Story, kept: Size, lines: [Text]) -> Square? {
  line = try lines.first_where(each => each.contains(" note "))
  words = line.trim_suffix(".").words().list()
  beat = words[words.size - 1].to_int() else panic("no beat")
  var game = notation.replay(played.puzzle, notation.letters_of(played.beats[..kept]))
  expect endgame.finish(edit game)
  game.position(beat).eel.body[if words[1] == "swallow" { 0 } else { 3 }]
}

// The shown beats are played out from the hint's Play line, as a player would.
fn expect_hint_drawn(seed: Int, played: Story, show: Size) {
  advice = Hint(played, show)
  (level, kept, lines) = (played.puzzle, advice.kept, advice.lines())
  onward = follow_play_line(level, lines) else Story(level)
  page = hint_page_of(seed, advice)
  expect_laid_out(page, 1 + played.beats.size + min(show, advice.to_go))

  for at, drawing in panels_in(page) {
    is_shown = at > played.beats.size
    number = if is_shown { kept + at - played.beats.size } else { at }
    game = if is_shown { onward } else { played }
    looks.expect_position(drawing, level.cave, game.position(number))

    caption = caption_of(drawing)
    expect caption.get("aria-label")
      == if at == 0 { "start" } else { "{number}. {game.beats[number - 1].move.name}" }
    expect caption.get("color") == if is_shown { "#ffdf5e" } else { "#f1f0e6" }

    var remarks = looks.remarks_in(drawing)
    if at > kept and not is_shown { looks.expect_strike(drawing, remarks.remove(0), level.cave) }
    if not is_shown and lines.any(line => line.starts_with("Off course since beat {at}.")) {
      looks.expect_underline(drawing, remarks.remove(0), caption)
    }

    if at == kept and square_named(played, kept, lines) is some(square) {
      looks.expect_cross(drawing, remarks.remove(0), square)
    }

    expect remarks.is_empty()
  }
}

test "a hint's slate has each beat that was played, and then just those asked for" (
  seed: u8,
  luck: u64,
  show: u8,
) {
  set_time_limit(120s)
  expect_hint_drawn(seed, stray(seed, luck), show % 5)
}

test "a hint's slate is right for lost, won and unplayed games" {
  (seed, moves) = each(
    (7, "ddr..r."),
    (3, ".l.d"),
    (21, "."),
    (1, "...."),
    (1, ".drd...."),
    (1, ".drd....d...."),
    (5, ""),
    (5, "rdl.uu........."),
  )
  expect_hint_drawn(seed, notation.replay(puzzle.from_seed(seed), moves), each(0, 2, 99))
}

test "the heading of a hint's slate says how the game stands" {
  (seed, moves, verdict) = each(
    (5, "", "On course. Beats to go: 14."),
    (5, "rdl.", "Off course since beat 2. Beats to go: 11. Beats wasted: 1."),
    (7, "ddr..r.", "Lost on beat 5. Go back to beat 4. On course. Beats to go: 15."),
    (21, ".", "Lost on beat 1. Start again. On course. Beats to go: 18."),
    (5, "rdl.uu.........", "The turtle is asleep after 15 beats. It can be done in 14."),
  )
  page = hint_page_of(seed, Hint(notation.replay(puzzle.from_seed(seed), moves), 99))
  expect heading_in(page).verdict == verdict
}

test "the heading of a long game fits on the slate" {
  verdict = each(
    "Lost on beat 100000. Go back to beat 100000. Off course since beat 20. Beats to go: 40. Beats wasted: 100000.",
    verdict_of(notation.replay(puzzle.from_seed(1), "dr{".".repeat(998)}")),
  )
  unplayed = Story(puzzle.from_seed(1))
  expect_laid_out(page_from(add => draw(1, unplayed, verdict, add)), 1)
}
