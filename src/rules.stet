// The rules of the game. The command, the solver and the maker of caves all play by `Game.play`.
import ./cave { Cave, Direction, Square, is_step }
import ./eel { Eel }

pub const tune_size = 3

// A swallowed note creeps at half speed, so it spends two beats in each square of the eel.
pub const passage_beats = 2 * eel.length

// A note's position in the tune.
pub type Note = Int where 0 <= it < tune_size

// The solver tries these in order, so it lies still when gliding would gain nothing.
pub table Move | letter: Char | direction: Direction? {
  still        | '.'          | none
  up           | 'u'          | :up
  down         | 'd'          | :down
  left         | 'l'          | :left
  right        | 'r'          | :right
}

// The number of beats until a swallowed note is hummed out.
pub type Countdown = u8 where 1 <= it < passage_beats + tune_size

pub type Place =
  | echo(Square, Direction)  // loose in the cave
  | bead(Countdown)          // inside the eel
  | heard                    // it reached the turtle in its turn
  | jarring                  // it reached the turtle out of turn

pub type Notes = [Place; tune_size]
pub type Mood = wakeful | asleep | startled
pub data GameOver {}

// Each note of the tune has one place, so there's no way to write down a lost or a copied note.
pub type Game { pub readonly eel: Eel, pub readonly notes: Notes }
  claim is_single_file(@notes)

pub fn Game.new(eel: Eel, echoes: [(Square, Direction); tune_size]) -> Game {
  [a, b, c] = echoes
  Game { eel, notes: [:echo(a.0, a.1), :echo(b.0, b.1), :echo(c.0, c.1)] }
}

pub fn Game.mood(self) -> Mood {
  claim (result == :asleep) == every place in @notes { place is :heard }
  claim (result == :startled) == any place in @notes { place is :jarring }

  if @notes.has(:jarring) { return :startled }
  if @notes.all(place => place is :heard) { :asleep } else { :wakeful }
}

// Plays one beat. The eel moves, then the notes do, and then the eel swallows what's at its mouth.
pub fn Game.play(self, cave: Cave, move: Move) -> Game {
  claim never panics
  claim if @mood() != :wakeful { fails GameOver }
  claim if @mood() == :wakeful and move == :still { succeeds and result.eel == @eel }
  claim if succeeds { @eel.mouth().distance_to(result.eel.mouth()) <= 1 }

  // Each move that's allowed is accepted, no other is, and the eel goes the way that it names.
  claim succeeds == @allows(cave, move)
  claim if succeeds and move != :still {
    leads_to(move, @eel.body[0], result.eel.body[0])
      and every at in 1..eel.length { result.eel.body[at] == @eel.body[at - 1] }
  }

  // No note is lost: each goes on from where it was.
  claim if succeeds {
    every note in 0..tune_size { goes_on(cave, result.eel, @notes[note], result.notes[note]) }
  }

  // Notes leave the eel in the order they entered.
  claim if succeeds {
    every first in 0..tune_size {
      every second in 0..tune_size { keeps_order(@notes, result.notes, first, second) }
    }
  }

  // A note only counts as heard if all the notes before it were heard on earlier beats, and only
  // startles the turtle if they weren't.
  claim if succeeds {
    every note in 0..tune_size { is_judged_fairly(@notes, result.notes, note) }
  }

  // A note spends eight beats in the eel, unless it has to queue.
  claim if succeeds {
    every note in 0..tune_size { joins_queue(@notes, result.notes, note) }
  }

  if @mood() != :wakeful { fail GameOver {} }
  moved = if move.direction is some(direction) { @eel.glide(cave, direction) } else { @eel }

  var notes = @notes
  for note in 0..tune_size {
    notes[note] = drift(cave, moved, @notes[note], @is_due(note))
  }

  for note in 0..tune_size {
    if notes[note] is :echo(square, _) and square == moved.mouth() {
      notes[note] = :bead(u8(next_countdown(notes)))
    }
  }

  Game { eel: moved, notes }
}

// Returns none if the move isn't allowed.
pub fn Game.after(self, cave: Cave, move: Move) -> Game? {
  claim (result is not none) == @allows(cave, move)
  claim if result is some(next) { @play(cave, move) == next }

  @play(cave, move) catch _ { none }
}

// Until the game ends, the eel may lie still, or glide into any open water but its own neck.
pub spec fn Game.allows(self, cave: Cave, move: Move) -> Bool {
  @mood() == :wakeful
    and (move == :still or any next: Square {
      leads_to(move, @eel.body[0], next) and cave.is_water(next) and next != @eel.body[1]
    })
}

// Where each move takes the mouth. It doesn't use Move's columns, so that a slip in them is caught.
pub spec fn leads_to(move: Move, from: Square, to: Square) -> Bool {
  match move {
    :still => to == from
    :up => is_step(from, :up, to)
    :down => is_step(from, :down, to)
    :left => is_step(from, :left, to)
    :right => is_step(from, :right, to)
  }
}

// Whether all of these moves are allowed, and the last of them leaves the turtle asleep.
pub spec fn Game.is_won_by(self, cave: Cave, moves: [Move]) -> Bool {
  decreases moves.size

  if moves.size == 0 { return @mood() == :asleep }
  @after(cave, moves[0]) is some(next) and next.is_won_by(cave, moves[1..])
}

// Whether the turtle has heard all of the tune before this note.
fn Game.is_due(self, note: Note) -> Bool { @notes[..note].all(place => place is :heard) }

fn drift(cave: Cave, eel: Eel, place: Place, is_due: Bool) -> Place {
  match place {
    :echo(square, _) if square == eel.mouth() => place  // The eel has glided onto it.
    :echo(square, direction) => fly(cave, square, direction, is_due)
    :bead(1) => fly(cave, eel.tail(), eel.tail_direction(), is_due)
    :bead(countdown) => :bead(countdown - 1)
    :heard | :jarring => place
  }
}

// A bounce takes a whole beat: half a square to the wall, and half a square back.
fn fly(cave: Cave, square: Square, direction: Direction, is_due: Bool) -> Place {
  claim flies(cave, square, direction, result)

  if cave.water_toward(square, direction) is some(next) { return :echo(next, direction) }
  if square.toward(direction) != cave.turtle { return :echo(square, direction.reversed()) }
  if is_due { :heard } else { :jarring }
}

// Lists where a note may be after a beat that leaves the eel here, whatever the other notes do.
// They only decide how long it queues, and whether it jars, which is left out.
pub fn fates(cave: Cave, eel: Eel, place: Place) -> List<Place> {
  claim every after: Place {
    if goes_on(cave, eel, place, after) and after != :jarring { result.has(after) }
  }

  next = drift(cave, eel, place, is_due: true)
  if next is :echo(square, _) and square == eel.mouth() {
    return List.filled_by(tune_size, ahead => :bead(u8(passage_beats + ahead)))
  }

  [next]
}

// Returns 0 for a note that isn't inside the eel.
fn Place.countdown(self) -> Int {
  if self is :bead(countdown) { countdown } else { 0 }
}

// A note that's swallowed on the same beat as another goes down one beat behind it.
fn next_countdown(notes: Notes) -> Int { max(passage_beats, longest_countdown(notes) + 1) }

fn longest_countdown(notes: Notes) -> Int {
  [a, b, c] = notes
  max(a.countdown(), max(b.countdown(), c.countdown()))
}

// No two beads are due out on the same beat, and a bead is only held up by those ahead of it.
fn is_single_file(notes: Notes) -> Bool {
  (a, b, c) = (notes[0].countdown(), notes[1].countdown(), notes[2].countdown())
  beads = a.sign() + b.sign() + c.sign()
  (a == 0 or (a != b and a != c))
    and (b == 0 or b != c)
    and longest_countdown(notes) < passage_beats + beads
}

// What one beat may do to a note, given where the eel lies at the end of that beat.
pub spec fn goes_on(cave: Cave, eel: Eel, before: Place, after: Place) -> Bool {
  match before {
    :echo(square, direction) => if square == eel.mouth()
        or (square.toward(direction) == eel.mouth() and cave.is_water(eel.mouth())) {
      after is :bead(countdown) and countdown >= 2 * eel.body.size
    } else {
      flies(cave, square, direction, after)
    }
    :bead(1) => flies(cave, eel.tail(), eel.tail_direction(), after)
    :bead(countdown) => after is :bead(less) and less == countdown - 1
    :heard | :jarring => after == before
  }
}

// An echo goes on through water, and only turns back at rock or at the edge of the grid.
pub spec fn flies(cave: Cave, from: Square, direction: Direction, after: Place) -> Bool {
  match after {
    :echo(square, heading) if heading == direction =>
      from.toward(direction) == square and cave.is_water(square)
    :echo(square, heading) => square == from
      and heading == direction.reversed()
      and (if from.toward(direction) is some(ahead) { cave.is_rock(ahead) })
    :heard | :jarring => from.toward(direction) == cave.turtle
    :bead(_) => false
  }
}

// Whether `first` is inside the eel, and `second` is behind it or has yet to be swallowed.
spec fn is_ahead(first: Place, second: Place) -> Bool {
  first is :bead(sooner) and (if second is :bead(later) { sooner < later } else { true })
}

// A note that's ahead of another stays so until it leaves, and the other doesn't leave meanwhile.
spec fn keeps_order(before: Notes, after: Notes, first: Note, second: Note) -> Bool {
  if not is_ahead(before[first], before[second]) { return true }
  second_leaves = before[second] is :bead(_) and after[second] is not :bead(_)
  not second_leaves and (after[first] is not :bead(_) or is_ahead(after[first], after[second]))
}

// A note that reaches the turtle is heard if it's that note's turn, and otherwise jars.
spec fn is_judged_fairly(before: Notes, after: Notes, note: Note) -> Bool {
  if before[note] is :heard | :jarring or after[note] is not :heard | :jarring { return true }
  (after[note] is :heard) == every earlier in 0..note { before[earlier] is :heard }
}

// A note that's swallowed is due out in eight beats, or else on the beat after another note. Those
// that are swallowed together line up in the tune's order.
spec fn joins_queue(before: Notes, after: Notes, note: Note) -> Bool {
  (:echo(_, _), :bead(countdown)) = (before[note], after[note]) else return true
  (countdown == 8 or any place in after { place is :bead(sooner) and sooner + 1 == countdown })
    and every later in note + 1..tune_size {
      if before[later] is :echo(_, _) { is_ahead(after[note], after[later]) }
    }
}

// The claims on `Game.play` leave nothing open: no other places for the notes would meet them.
pub proof fn beat_has_one_outcome(cave: Cave, game: Game, move: Move, next: Game, other: Game) {
  require game.after(cave, move) == next
  require every note in 0..tune_size {
    goes_on(cave, next.eel, game.notes[note], other.notes[note])
      and is_judged_fairly(game.notes, other.notes, note)
      and joins_queue(game.notes, other.notes, note)
      and every second in 0..tune_size { keeps_order(game.notes, other.notes, note, second) }
  }

  claim every note in 0..tune_size { other.notes[note] == next.notes[note] }
}
