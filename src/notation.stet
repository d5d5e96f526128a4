// Moves as a player types them: reading the letters, saying why one is refused, and writing them.
import ./eel { Obstacle }
import ./puzzle { Puzzle }
import ./rules { GameOver, Move }
import ./story { Beat, NothingHappens, Step, Story }

const wait_letter = 'w'

// A move's number counts the letters that were typed, so a wait is one move, however long it is.
pub type BadMove =
  | unknown(Char)
  | blocked(number: Int, Step, Obstacle)
  | endless(number: Int)
  | too_late(number: Int)

pub fn BadMove.message(self) -> Text {
  match self {
    :unknown(letter) =>
      "'{letter}' isn't a move: use u, d, l and r to glide, . to lie still, and w to wait"
    :blocked(number, step, obstacle) =>
      "move {number} ({name_of(step)}) runs into {obstacle.phrase}"
    :endless(number) => "move {number} (wait) has no end, since nothing would happen"
    :too_late(number) => "the game is over before move {number}"
  }
}

fn name_of(step: Step) -> Str {
  match step {
    :beat(move) => move.name
    :wait => "wait"
  }
}

// Plays moves as a player writes them, such as "rr.U dw". Spaces and case don't matter.
pub fn replay(take puzzle: Puzzle, letters: Str) -> Story {
  claim if succeeds { result.puzzle == old puzzle }
  claim if succeeds {
    every beat in result.beats { beat.hand == :player }
  }

  var story = Story(puzzle), number = 0
  for letter in letters.chars {
    if letter.is_space() { continue }
    number += 1
    step = step_for(letter)
    story.play_step(step) catch refusal {
      match refusal {
        Obstacle(obstacle) => fail BadMove.blocked(number, step, obstacle)
        NothingHappens(_) => fail BadMove.endless(number)
        GameOver(_) => fail BadMove.too_late(number)
      }
    }
  }

  story
}

fn step_for(letter: Char) -> Step {
  small = letter.lower_ascii()
  if small == wait_letter { return :wait }
  :beat(Move.all.first_where(move => move.letter == small) else fail BadMove.unknown(letter))
}

// Writes moves in the way that `replay` reads them, with a letter for each beat.
pub fn letters_of(beats: [Beat]) -> Text { beats.map(beat => "{beat.move.letter}").join("") }

// Writes the first `count` beats as the player typed them. A wait that's cut short is written as
// periods, since a `w` would play the rest of it too.
pub fn letters_up_to(story: Story, count: Size) -> Text {
  var letters = "", written = 0
  for wait in story.waits {
    if wait.end > count { break }
    letters.add("{letters_of(story.beats[written..wait.start])}{wait_letter}")
    written = wait.end
  }

  letters + letters_of(story.beats[written..count])
}
