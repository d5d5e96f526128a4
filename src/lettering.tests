import random
import ./svg

// The question mark stands in for any character that has no strokes of its own.
const alphabet = "abcdefghijklmnopqrstuvwxyz0123456789.,:'-!?"

fn written(line: Str) -> List<svg.Element> {
  var rng = random.new(0)
  svg.parse(write(edit rng, line, 0.0, 0.0, 1.0).xml()).children
}

fn shapes_of(line: Str) -> List<Text> { written(line).map(letter => copy letter.get("d")) }

test "each character has a shape of its own, which its capital shares" {
  expect Set.of(shapes_of(alphabet)).size == alphabet.size
  expect shapes_of(alphabet.upper_ascii()) == shapes_of(alphabet)
}

test "letters run from left to right, with a wider gap between words" {
  [a, b, c] = written("nn n").map(letter => letter.frame.origin.x) else panic("not three letters")
  expect b - a > 8.0 and c - b > b - a + 4.0
}
