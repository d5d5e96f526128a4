// How soon the turtle can hear two notes in order, from any places and with the eel lying anywhere.
//
// The third note can only get in the way, so no ending is shorter than its slowest pair takes.
// Pairs have a few million positions, which is few enough to solve them all, backward from the end.
part proofs/timetable

import ./cave { Cave, Direction, Square }
import ./eel { Eel }
import ./rules { Game, Move, Place }

// Each place has a slot: first the echoes, then the beads, and last a note that has arrived.
const first_bead = 4 * cave.width * cave.height
const arrived = first_bead + rules.passage_beats + rules.tune_size - 1
const slots = arrived + 1

type Slot = Int where 0 <= it < slots

// The beats that a pair needs with the eel in one position, by the earlier note's slot and then the
// later one's.
type Sheet = [SheetLine; slots]
type SheetLine = [u8; slots]

// What a sheet has for a pair that needs this many beats or more, or can't be heard at all.
const out_of_reach: u8 = 255

pub type Timetable { pub readonly cave: Cave, sheets: Map<Eel, Sheet> }
  claim is_sound(@cave, @sheets)

// It has a sheet for each position that this eel can reach.
pub fn Timetable.new(room: Cave, start: Eel) -> Timetable {
  claim result.cave == room

  sheets = work_backward(room, start)
  if not is_sound(room, sheets) { panic("a timetable never overestimates") }
  Timetable { cave: room, sheets }
}

// No ending is shorter than this. It's 0 for an eel that the timetable says nothing about.
pub fn Timetable.beats_needed(self, game: Game) -> Int {
  if @sheets.get(game.eel) is some(sheet) { slowest_pair(sheet, game) } else { 0 }
}

fn slowest_pair(sheet: Sheet, game: Game) -> Int {
  (a, b, c) = (slot_of(game.notes[0]), slot_of(game.notes[1]), slot_of(game.notes[2]))
  max(sheet[a][b], max(sheet[a][c], sheet[b][c]))
}

fn slot_of(place: Place) -> Slot {
  match place {
    :echo(square, direction) => 4 * (cave.width * Int(square.y) + Int(square.x)) + Int(direction)
    :bead(countdown) => first_bead + Int(countdown) - 1
    :heard | :jarring => arrived
  }
}

fn place_in(slot: Slot) -> Place {
  if slot == arrived { return :heard }
  if slot >= first_bead { return :bead(u8(slot - first_bead + 1)) }
  square = Square { x: u8(slot / 4 % cave.width), y: u8(slot / 4 / cave.width) }
  :echo(square, Direction.all[slot % 4])
}

// Lists where the eel may lie a beat later.
fn next_positions(room: Cave, swimmer: Eel) -> List<Eel> {
  [swimmer] + Direction.all.filter_map(side => swimmer.glide(room, side) catch _ { none })
}

// For each slot, lists those that its note may be in after a beat that leaves the eel here.
fn next_slots(room: Cave, moved: Eel) -> List<List<Int>> {
  claim result.size == slots

  List.filled_by(slots, slot => rules.fates(room, moved, place_in(slot)).map(next => slot_of(next)))
}

// Whether this beat would bring the later note to the turtle before the earlier has been heard.
fn jars(earlier: Int, later: Int, later_next: Int) -> Bool {
  later_next == arrived and later != arrived and earlier != arrived
}

// Searches breadth first from the pairs that have been heard, by undoing one beat at a time.
fn work_backward(room: Cave, start: Eel) -> Map<Eel, Sheet> {
  var sheets = Map<Eel, Sheet>(), next_eels = List<List<Int>>()
  blank = [[out_of_reach; slots]; slots]
  sheets[start] = blank
  while next_eels.size < sheets.size {
    onward = next_positions(room, sheets.key_at(next_eels.size))
    next_eels.push(onward.map(moved => sheets.position_or_insert(moved, blank)))
  }

  previous_eels = inverse(next_eels)
  previous_slots = sheets.keys().map(moved => inverse(next_slots(room, moved)))
  for _, edit sheet in sheets { sheet[arrived][arrived] = 0 }
  var frontier = List.filled_by(sheets.size, at => (at, arrived, arrived))
  for beats in 1..out_of_reach {
    for (moved, earlier_next, later_next) in replace(edit frontier, []) {
      for earlier in previous_slots[moved][earlier_next] {
        for later in previous_slots[moved][later_next] {
          if jars(earlier, later, later_next) { continue }
          for at in previous_eels[moved] {
            edit needed = sheets.value_at(at)[earlier][later]
            if needed == out_of_reach {
              needed = beats
              frontier.push((at, earlier, later))
            }
          }
        }
      }
    }
  }

  sheets
}

// Turns the indexes that each index leads to into those that lead to it.
fn inverse(targets: [List<Int>]) -> List<List<Int>> {
  var sources = List.filled(targets.size, List<Int>())
  for from, onward in targets {
    for to in onward { sources[to].push(from) }
  }

  sources
}

// Whether a pair that's been heard needs no beats, and no beat saves a pair more than one. The
// proofs rely on this check, and not on how the sheets were worked out.
fn is_sound(room: Cave, sheets: Map<Eel, Sheet>) -> Bool {
  every swimmer, sheet in sheets {
    sheet[arrived][arrived] == 0 and next_positions(room, swimmer).all(moved => {
      sheets.get(moved) is some(next_sheet)
        and falls_slowly(sheet, next_sheet, next_slots(room, moved))
    })
  }
}

fn falls_slowly(sheet: Sheet, next_sheet: Sheet, onward: [List<Int>]) -> Bool {
  every earlier in 0..slots {
    onward[earlier].all(
      next => line_falls_slowly(sheet[earlier], next_sheet[next], earlier, onward)
    )
  }
}

fn line_falls_slowly(
  line: SheetLine,
  next_line: SheetLine,
  earlier: Slot,
  onward: [List<Int>],
) -> Bool {
  every later in 0..slots {
    onward[later].all(next => {
      Int(line[later]) <= Int(next_line[next]) + 1 or jars(earlier, later, next)
    })
  }
}
