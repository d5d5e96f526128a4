// How a game stands, in words.
import ./endgame
import ./rules
import ./story { Story }

// Returns a sentence or two. For an unfinished game, that takes a search.
pub fn verdict_of(story: Story) -> Text {
  game = story.latest()
  beats = story.beats.size.with_noun("beat", "beats")
  best = story.puzzle.solution.size
  match game.mood() {
    :asleep if story.beats.size == best =>
      "The turtle is asleep after {beats}, the fewest possible."
    :asleep => "The turtle is asleep after {beats}. It can be done in {best}."
    :startled => {
      note = game.notes.find(:jarring) else panic("only a jarring note startles the turtle")
      "Note {note + 1} came out of turn on beat {story.beats.size}, and startled the turtle."
    }
    :wakeful => {
      heard = game.notes.count(place => place is :heard)
      outlook = if endgame.can_be_won(story.puzzle.cave, game) {
        "From its start, the cave can be won in {best}."
      } else {
        "The game can't be won any more."
      }

      "After {beats} the turtle has heard {heard} of {rules.tune_size} notes. {outlook}"
    }
  }
}
