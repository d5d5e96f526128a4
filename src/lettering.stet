// Handwriting, drawn as strokes so that a slate looks the same whatever fonts are installed.
import markup
import random { Rng }

// The baseline is at y = 0, small letters reach up to -10, and tall ones to -16.
table strokes(letter: Char) -> (Str, Int) {
  'a'  => ("M8 -8C3 -13 -2 -5 1 -1C3 1 7 -1 8 -5M8 -10Q7.5 -2 9 0", 9)
  'b'  => ("M.5 -16L0 0M0 -6C5 -14 11 -6 7 -2Q4 1 0 -1", 8)
  'c'  => ("M7 -9C0 -13 -3 0 4 0Q6 0 8 -2", 8)
  'd'  => ("M8 -8C3 -13 -2 -5 1 -1C3 1 7 -1 8 -5M8.5 -16Q7.5 -2 9 0", 9)
  'e'  => ("M0 -5Q8 -4 8 -7C7 -12 0 -11 0 -5C0 1 6 1 8 -2", 8)
  'f'  => ("M8 -15C3 -18 3 -12 3 0M0 -9L7 -9.5", 7)
  'g'  => ("M8 -8C3 -13 -2 -5 1 -1C3 1 7 -1 8 -5M8 -10C8 4 8 8 1 5", 8)
  'h'  => ("M.5 -16L0 0M0 -5C4 -12 8 -12 8 0", 8)
  'i'  => ("M1 -10L1 0M1 -14.5v.4", 2)
  'j'  => ("M3 -10C3 4 4 7 -1 5M3 -14.5v.4", 4)
  'k'  => ("M.5 -16L0 0M7 -10L1 -5L8 0", 8)
  'l'  => ("M1 -16Q0 -2 2 0", 2)
  'm'  => ("M0 -10V0M0 -6C3 -12 6 -12 6 0M6 -6C9 -12 12 -12 12 0", 12)
  'n'  => ("M0 -10V0M0 -5C4 -12 8 -12 8 0", 8)
  'o'  => ("M5 -10C-1 -11 -2 0 4 0C9 0 10 -9 4 -10", 8)
  'p'  => ("M0 -10L.5 6M0 -6C5 -14 11 -6 7 -2Q4 1 0 -1", 8)
  'q'  => ("M8 -8C3 -13 -2 -5 1 -1C3 1 7 -1 8 -5M8 -10V6L10 4", 9)
  'r'  => ("M0 -10L.5 0M.5 -5Q3 -11 7 -9.5", 6)
  's'  => ("M7 -9C2 -12 -2 -7 3 -5C10 -3 5 2 0 -1", 7)
  't'  => ("M3 -15C2 -2 2 1 7 -.5M0 -9.5L7 -10", 7)
  'u'  => ("M0 -10C-1 2 5 2 8 -5M8 -10L8.5 0", 8)
  'v'  => ("M0 -10L4 0L8 -10", 8)
  'w'  => ("M0 -10L3 0L6 -8L9 0L12 -10", 12)
  'x'  => ("M0 -10L8 0M8 -10L0 0", 8)
  'y'  => ("M0 -10L4 -1M8 -10Q4 3 1 6", 8)
  'z'  => ("M0 -10H8L0 0H8", 8)
  '0'  => ("M5 -15C-1 -16 -2 0 4 0C10 0 11 -15 4 -15", 9)
  '1'  => ("M1 -11L5 -15V0", 7)
  '2'  => ("M0 -12C3 -18 12 -14 6 -7L0 0H9", 9)
  '3'  => ("M1 -13C7 -18 12 -10 4 -8C13 -7 7 4 0 -2", 9)
  '4'  => ("M5 -15L0 -5H10M7 -11V0", 10)
  '5'  => ("M8 -15H2L1 -8C11 -12 11 4 0 -1", 9)
  '6'  => ("M7 -15C0 -13 -2 0 4 0C11 0 10 -12 1 -6", 9)
  '7'  => ("M0 -15H9Q5 -8 3 0", 9)
  '8'  => ("M4 -8C-3 -12 3 -17 7 -14C12 -9 -2 -7 1 -2C5 4 13 -4 4 -8", 9)
  '9'  => ("M8 -11C5 -4 -2 -7 1 -13C4 -17 9 -15 8 -11L7 0", 9)
  '.'  => ("M1 -.5v.4", 2)
  ','  => ("M2 -1L0 3", 2)
  '\'' => ("M1.5 -16L.5 -12", 1)
  ':'  => ("M1 -8.5v.4M1 -.5v.4", 2)
  '-'  => ("M0 -6H7", 7)
  '!'  => ("M1 -16V-5M1 -.5v.4", 2)
  ' '  => ("", 4)
  else => ("M0 -12C2 -18 12 -14 4 -7V-5M4 -.5v.4", 8)  // a question mark
}

const letter_gap = 3.4

// Returns how far a line reaches, at size 1.
pub fn width_of(line: Str) -> F64 {
  line.char_list().sum(letter => F64(strokes(letter.lower_ascii()).1) + letter_gap) - letter_gap
}

// Writes a line in small letters, starting at (x, y) on its baseline. At size 1 it's 16 high.
pub fn write(edit rng: Rng, line: Str, x: F64, y: F64, size: F64) -> Html {
  var letters = List<Html>(), left = 0.0
  for letter in line.chars {
    (path, width) = strokes(letter.lower_ascii())
    if letter != ' ' {
      rise = (rng.float() * 1.2 - 0.6).to_fixed(1)
      tilt = rng.between(-2, 6)
      letters.push(
        "<path d='{path}' transform='translate({left.to_fixed(1)} {rise}) rotate({tilt})'/>"
      )
    }

    left += F64(width) + letter_gap
  }

  "<g aria-label='{line}' transform='translate({x} {y}) scale({size})'>{letters}</g>"
}
