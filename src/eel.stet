// The eel's body, and how it glides.
import ./cave { Cave, Direction, Square, is_step }

pub const length = 4

// The squares that the eel lies on, from its mouth to its tail.
pub type Eel { pub readonly body: [Square; length] }
  claim is_whole(@body)

  // The eel never lies on top of itself.
  claim every at in 0..length {
    every ahead in 0..at { @body[ahead] != @body[at] }
  }

// What can stop a glide.
pub table Obstacle | phrase: Str {
  rock             | "rock"
  turtle           | "the turtle"
  itself           | "the eel's own neck"
}

// Each square is next to the one before it, and the body never doubles back. It's too short to
// cross itself in any other way.
fn is_whole(body: [Square; length]) -> Bool {
  [mouth, neck, belly, tail] = body
  mouth.distance_to(neck) == 1
    and neck.distance_to(belly) == 1
    and belly.distance_to(tail) == 1
    and mouth != belly
    and neck != tail
}

// Returns none unless an eel could lie on these squares.
pub fn lying_on(body: [Square; length]) -> Eel? {
  if is_whole(body) { Eel { body } } else { none }
}

pub fn Eel.mouth(self) -> Square { @body[0] }
pub fn Eel.tail(self) -> Square { @body[length - 1] }
pub fn Eel.mouth_direction(self) -> Direction { @body[1].direction_to(@mouth()) }
pub fn Eel.tail_direction(self) -> Direction { @body[length - 2].direction_to(@tail()) }

// The mouth and the tail are the two ends of the body, and each points straight out of it.
claim every eel: Eel {
  [mouth, neck, belly, tail] = eel.body
  eel.mouth() == mouth
    and eel.tail() == tail
    and is_step(neck, eel.mouth_direction(), mouth)
    and is_step(belly, eel.tail_direction(), tail)
}

// The mouth may follow the tail into its square, since the tail leaves on the same beat.
pub fn Eel.glide(self, cave: Cave, direction: Direction) -> Eel {
  claim if succeeds { @mouth().toward(direction) == result.mouth() }
  claim if succeeds { cave.is_water(result.mouth()) }
  claim if succeeds {
    every at in 1..length { result.body[at] == @body[at - 1] }
  }

  // A refusal names what's really in the way.
  claim if fails Obstacle.turtle { @body[0].toward(direction) == cave.turtle }
  claim if fails Obstacle.itself { @body[0].toward(direction) == @body[1] }
  claim if fails Obstacle.rock and @body[0].toward(direction) is some(ahead) { cave.is_rock(ahead) }

  [mouth, neck, belly, _] = @body
  next = mouth.toward(direction) else fail Obstacle.rock
  if next == cave.turtle { fail Obstacle.turtle }
  if not cave.is_water(next) { fail Obstacle.rock }
  if next == neck { fail Obstacle.itself }
  Eel { body: [next, mouth, neck, belly] }
}
