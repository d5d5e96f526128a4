// How soon the turtle can hear two notes in order, from any places and with the eel lying anywhere.
//
// The third note can only get in the way, so no ending is shorter than its slowest pair takes.
// Pairs have a few million positions, which is few enough to solve them all, backward from the end.
part proofs/timetable

import ./cave { Cave, Direction, Square }
import ./eel { Eel }
import ./rules { Game, Move, Place }

// Each place has a slot: first the echoes, then the beads, and last a note that has arrived.
const first_bead = 4 * cave.width * cave.height
const arrived = first_bead + rules.passage_beats + rules.tune_size - 1
const slots = arrived + 1

type Slot = Int where 0 <= it < slots

// The beats that a pair needs with the eel in one position, by the earlier note's slot and then the
// later one's.
type Sheet = [SheetLine; slots]
type SheetLine = [u8; slots]

// What a sheet has for a pair that needs this many beats or more, or can't be heard at all.
const out_of_reach: u8 = 255

pub type Timetable { pub readonly cave: Cave, sheets: Map<Eel, Sheet> }
  claim is_sound(@cave, @sheets)

// It has a sheet for each position that this eel can reach.
pub fn Timetable.new(room: Cave, start: Eel) -> Timetable {
  claim result.cave == room

  sheets = work_backward(room, start)
  if not is_sound(room, sheets) { panic("a timetable never overestimates") }
  Timetable { cave: room, sheets }
}

// No ending is shorter than this. It's 0 for an eel that the timetable says nothing about.
pub fn Timetable.pair_bound(self, game: Game) -> Int {
  if @sheets.get(game.eel) is some(sheet) { slowest_pair(sheet, game) } else { 0 }
}

fn slowest_pair(sheet: Sheet, game: Game) -> Int {
  (a, b, c) = (slot_of(game.notes[0]), slot_of(game.notes[1]), slot_of(game.notes[2]))
  max(sheet[a][b], max(sheet[a][c], sheet[b][c]))
}

fn slot_of(place: Place) -> Slot {
  match place {
    :echo(square, direction) => 4 * (cave.width * Int(square.y) + Int(square.x)) + Int(direction)
    :bead(countdown) => first_bead + Int(countdown) - 1
    :heard | :jarring => arrived
  }
}

fn place_in(slot: Slot) -> Place {
  if slot == arrived { return :heard }
  if slot >= first_bead { return :bead(u8(slot - first_bead + 1)) }
  square = Square { x: u8(slot / 4 % cave.width), y: u8(slot / 4 / cave.width) }
  :echo(square, Direction.all[slot % 4])
}

// Lists where the eel may lie a beat later.
fn next_positions(room: Cave, swimmer: Eel) -> List<Eel> {
  [swimmer] + Direction.all.filter_map(side => swimmer.glide(room, side) catch _ { none })
}

// For each slot, lists those that its note may be in after a beat that leaves the eel here.
fn next_slots(room: Cave, moved: Eel) -> List<List<Int>> {
  claim result.size == slots

  List.filled_by(slots, slot => rules.fates(room, moved, place_in(slot)).map(next => slot_of(next)))
}

// Whether this beat would bring the later note to the turtle before the earlier has been heard.
fn jars(earlier: Int, later: Int, later_next: Int) -> Bool {
  later_next == arrived and later != arrived and earlier != arrived
}

// One beat run backward. The eel's positions are known by their indexes in `eels`.
data Rewind {
  eels: List<Eel>,
  eels_before: List<List<Int>>,         // for each position, those that lead to it
  slots_before: List<List<List<Int>>>,  // for each position and slot, the slots that lead to it
}

fn Rewind.new(room: Cave, start: Eel) -> Rewind {
  (eels, next_eels) = reachable_positions(room, start)
  slots_before = eels.map(moved => inverse(next_slots(room, moved)))
  Rewind { eels, eels_before: inverse(next_eels), slots_before }
}

// Lists the positions that the eel can reach, and for each, the indexes of those a beat later.
fn reachable_positions(room: Cave, start: Eel) -> (List<Eel>, List<List<Int>>) {
  var next_eels = Map.of_pairs([(start, List<Int>())]), done = 0
  while done < next_eels.size {
    onward = next_positions(room, next_eels.key_at(done))
    indexes = onward.map(moved => next_eels.position_or_insert(moved, []))
    next_eels.value_at(done) = indexes
    done += 1
  }

  (next_eels.keys(), next_eels.values())
}

// One number on the sheets: the index of the eel's position, and the slots of a pair of notes.
data Entry { eel: Int, earlier: Int, later: Int }

// Calls `visit` with each entry that's a beat before this one, unless that beat would jar.
// It runs millions of times, so it's inlined, and looks each list up just once.
inline fn Rewind.each_before(self, next: Entry, visit: fn(Entry)) {
  (eels, slots_before) = (@eels_before[next.eel][..], @slots_before[next.eel][..])
  laters = slots_before[next.later][..]
  for earlier in slots_before[next.earlier] {
    for later in laters {
      if jars(earlier, later, next.later) { continue }
      for eel in eels { visit(Entry { eel, earlier, later }) }
    }
  }
}

// Searches breadth first from the pairs that have been heard, by undoing one beat at a time.
fn work_backward(room: Cave, start: Eel) -> Map<Eel, Sheet> {
  rewind = Rewind(room, start)
  var sheets = Map.of(rewind.eels, swimmer => (swimmer, [[out_of_reach; slots]; slots]))
  for _, edit sheet in sheets { sheet[arrived][arrived] = 0 }

  var frontier = List.filled_by(sheets.size, eel => Entry { eel, earlier: arrived, later: arrived })
  for beats in 1..out_of_reach {
    for next in replace(edit frontier, []) {
      rewind.each_before(next, entry => {
        edit needed = sheets.value_at(entry.eel)[entry.earlier][entry.later]
        if needed == out_of_reach {
          needed = beats
          frontier.push(entry)
        }
      })
    }
  }

  sheets
}

// Turns the indexes that each index leads to into those that lead to it.
fn inverse(targets: [List<Int>]) -> List<List<Int>> {
  var sources = List.filled(targets.size, List<Int>())
  for from, onward in targets {
    for to in onward { sources[to].push(from) }
  }

  sources
}

// Whether a pair that's been heard needs no beats, and no beat saves a pair more than one. The
// proofs rely on this check, and not on how the sheets were worked out.
fn is_sound(room: Cave, sheets: Map<Eel, Sheet>) -> Bool {
  every swimmer, sheet in sheets {
    sheet[arrived][arrived] == 0 and next_positions(room, swimmer).all(moved => {
      sheets.get(moved) is some(next_sheet)
        and falls_slowly(sheet, next_sheet, next_slots(room, moved))
    })
  }
}

fn falls_slowly(sheet: Sheet, next_sheet: Sheet, onward: [List<Int>]) -> Bool {
  every earlier in 0..slots {
    onward[earlier].all(
      next => line_falls_slowly(sheet[earlier], next_sheet[next], earlier, onward)
    )
  }
}

fn line_falls_slowly(
  line: SheetLine,
  next_line: SheetLine,
  earlier: Slot,
  onward: [List<Int>],
) -> Bool {
  every later in 0..slots {
    onward[later].all(next => {
      Int(line[later]) <= Int(next_line[next]) + 1 or jars(earlier, later, next)
    })
  }
}
