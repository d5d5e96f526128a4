// Why a wait may give up: an echo that has flown its line both ways, and met neither the mouth nor
// the turtle, only ever does the same again.
part of waiting

// Counts the squares from here to the edge of the grid.
spec fn room_ahead(from: Square, way: Direction) -> Int {
  match way {
    :up => Int(from.y)
    :down => cave.height - 1 - Int(from.y)
    :left => Int(from.x)
    :right => cave.width - 1 - Int(from.x)
  }
}

// Whether an echo that flies this way comes to rock before it meets the mouth or the turtle.
spec fn is_clear(cave: Cave, mouth: Square, from: Square, way: Direction) -> Bool {
  decreases room_ahead(from, way)

  if from == mouth { return false }
  next = cave.water_toward(from, way) else return from.toward(way) != cave.turtle
  is_clear(cave, mouth, next, way)
}

// Whether nothing happens to an echo for so many beats, while the eel lies still.
spec fn flies_for(cave: Cave, mouth: Square, from: Square, way: Direction, beats: Int) -> Bool {
  decreases beats

  if beats <= 0 { return true }
  if from == mouth or from.toward(way) == cave.turtle { return false }
  if cave.water_toward(from, way) is some(next) {
    next != mouth and flies_for(cave, mouth, next, way, beats - 1)
  } else {
    flies_for(cave, mouth, from, way.reversed(), beats - 1)
  }
}

proof fn flight_clears_way(cave: Cave, mouth: Square, from: Square, way: Direction, beats: Int) {
  require flies_for(cave, mouth, from, way, beats) and beats >= max(room_ahead(from, way), 1)
  claim is_clear(cave, mouth, from, way)
  claim if cave.is_water(from) and beats >= room_ahead(from, way) + longest / 2 {
    is_clear(cave, mouth, from, way.reversed())
  }

  decreases beats

  if cave.water_toward(from, way) is some(next) {
    if beats > 1 { flight_clears_way(cave, mouth, next, way, beats - 1) }
  } else if beats >= longest / 2 {
    flight_clears_way(cave, mouth, from, way.reversed(), beats - 1)
  }
}

proof fn clear_line_lasts(cave: Cave, mouth: Square, from: Square, way: Direction, beats: Int) {
  require is_clear(cave, mouth, from, way) and is_clear(cave, mouth, from, way.reversed())
  require cave.is_water(from)
    or (cave.water_toward(from, way) is none and cave.water_toward(from, way.reversed()) is none)
  claim flies_for(cave, mouth, from, way, beats)
  decreases beats

  if beats > 0 {
    if cave.water_toward(from, way) is some(next) {
      clear_line_lasts(cave, mouth, next, way, beats - 1)
    } else {
      clear_line_lasts(cave, mouth, from, way.reversed(), beats - 1)
    }
  }
}

// A Game doesn't say that its echoes are in the water. One that isn't gets there within two beats,
// or is walled in.
proof fn flight_lasts(cave: Cave, mouth: Square, from: Square, way: Direction, beats: Int) {
  require flies_for(cave, mouth, from, way, longest)
  claim flies_for(cave, mouth, from, way, beats)

  // Once it's in the water, its flight shows that its line is clear, and a clear line stays so.
  if cave.is_water(from) {
    flight_clears_way(cave, mouth, from, way, longest)
    clear_line_lasts(cave, mouth, from, way, beats)
  } else if cave.water_toward(from, way) is some(next) {
    flight_clears_way(cave, mouth, next, way, longest - 1)
    clear_line_lasts(cave, mouth, next, way, beats - 1)
  } else if cave.water_toward(from, way.reversed()) is some(next) {
    prove flies_for(cave, mouth, from, way.reversed(), longest - 1)
    flight_clears_way(cave, mouth, next, way.reversed(), longest - 2)
    clear_line_lasts(cave, mouth, next, way.reversed(), beats - 2)
  } else {
    clear_line_lasts(cave, mouth, from, way, beats)
  }
}

spec fn rests_for(cave: Cave, mouth: Square, place: Place, beats: Int) -> Bool {
  match place {
    :echo(square, way) => flies_for(cave, mouth, square, way, beats)
    :bead(countdown) => beats < countdown
    :heard | :jarring => true
  }
}

// While the eel lies still, the notes don't affect each other, so each can be followed alone.
spec fn all_rest_for(cave: Cave, game: Game, beats: Int) -> Bool {
  every note in 0..rules.tune_size { rests_for(cave, game.eel.mouth(), game.notes[note], beats) }
}

proof fn rest_goes_on(cave: Cave, eel: Eel, before: Place, after: Place, beats: Int) {
  require rules.goes_on(cave, eel, before, after) and beats > 0
  claim rests_for(cave, eel.mouth(), before, beats)
    == (not happens_to(before, after) and rests_for(cave, eel.mouth(), after, beats - 1))
}

proof fn all_rest_on(cave: Cave, game: Game, next: Game, beats: Int) {
  require game.after(cave, :still) == next and beats > 0
  claim all_rest_for(cave, game, beats)
    == (not something_happens(game, next) and all_rest_for(cave, next, beats - 1))

  // The same holds of each of the three notes.
  rest_goes_on(cave, game.eel, game.notes[0], next.notes[0], beats)
  rest_goes_on(cave, game.eel, game.notes[1], next.notes[1], beats)
  rest_goes_on(cave, game.eel, game.notes[2], next.notes[2], beats)
}

proof fn rest_is_quiet(cave: Cave, game: Game, beats: Int) {
  require all_rest_for(cave, game, beats)
  claim is_quiet_for(cave, game, beats)
  decreases beats

  if beats > 0 and game.after(cave, :still) is some(next) {
    all_rest_on(cave, game, next, beats)
    rest_is_quiet(cave, next, beats - 1)
  }
}

proof fn quiet_lasts(cave: Cave, game: Game, beats: Int) {
  require all_rest_for(cave, game, longest)
  claim is_quiet_for(cave, game, beats)

  prove every note in 0..rules.tune_size {
    rests_for(cave, game.eel.mouth(), game.notes[note], beats)
  } by {
    if game.notes[note] is :echo(square, way) {
      flight_lasts(cave, game.eel.mouth(), square, way, beats)
    }
  }

  rest_is_quiet(cave, game, beats)
}
