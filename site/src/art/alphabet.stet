// A child's capital letters, as SVG paths that are 14 high, with y pointing down.
import ./crayon { wobble }

table glyph(letter: Char) -> (Str, F64) {
  'A'  => ("M0 14L5 0L10 14M2 9L8 9", 10.0)
  'B'  => ("M0 14L0 0C10 -1 10 6 2 7C12 6 11 15 0 14", 9.0)
  'C'  => ("M9 2C-3 -5 -3 19 9 12", 9.0)
  'D'  => ("M0 0L0 14C13 14 13 0 0 0", 10.0)
  'E'  => ("M8 0L0 0L0 14L8 14M0 7L6 7", 8.0)
  'F'  => ("M8 0L0 0L0 14M0 7L6 7", 7.0)
  'G'  => ("M9 1C-2 -3 -3 15 6 14Q10 13 10 8L5 8", 10.0)
  'H'  => ("M0 0L0 14M9 0L9 14M0 7L9 7", 9.0)
  'I'  => ("M1 0L1 14", 2.0)
  'J'  => ("M7 0L7 10C7 15 1 15 0 11", 7.0)
  'K'  => ("M0 0L0 14M8 0L1 7L9 14", 9.0)
  'L'  => ("M0 0L0 14L8 14", 7.0)
  'M'  => ("M0 14L1 0L6 9L11 0L12 14", 12.0)
  'N'  => ("M0 14L0 0L9 14L9 0", 9.0)
  'O'  => ("M6 0C-2 0 -2 14 5 14C13 14 13 0 4 0", 11.0)
  'P'  => ("M0 14L0 0C11 -1 11 9 0 8", 8.0)
  'Q'  => ("M6 0C-2 0 -2 14 5 14C13 14 13 0 4 0M6 10L11 15", 11.0)
  'R'  => ("M0 14L0 0C11 -1 11 8 1 7L9 14", 9.0)
  'S'  => ("M8 1C0 -2 -2 5 4 7C11 9 9 16 0 13", 8.5)
  'T'  => ("M0 0L10 0M5 0L5 14", 10.0)
  'U'  => ("M0 0L0 8C0 16 9 16 9 8L9 0", 9.0)
  'V'  => ("M0 0L5 14L10 0", 10.0)
  'W'  => ("M0 0L3 14L7 4L11 14L14 0", 14.0)
  'X'  => ("M0 0L9 14M9 0L0 14", 9.0)
  'Y'  => ("M0 0L5 7L10 0M5 7L5 14", 10.0)
  'Z'  => ("M0 0L9 0L0 14L9 14", 9.0)
  '!'  => ("M1 0L1 9M1 13.5L1 14", 2.0)
  '-'  => ("M0 8L5 7", 5.0)
  else => ("", 4.0)
}

const spacing = 4.0

// `tilt` is in degrees.
pub data Letter { path: Text, x: F64, y: F64, tilt: F64 }
pub data Writing { letters: List<Letter>, width: F64 }

pub fn write(words: Str) -> Writing {
  var letters = List<Letter>(), x = 0.0
  capitals = words.upper_ascii()
  for letter in capitals.chars {
    (path, width) = glyph(letter)
    seed = 2 * letters.size + words.size
    letters.push(Letter { path, x, y: 0.8 * wobble(seed), tilt: 5.0 * wobble(seed + 1) })
    x += width + spacing
  }

  Writing { letters, width: x - spacing }
}
