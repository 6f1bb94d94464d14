// Estimates how much room text takes. An SVG can't measure its own, so the estimates are generous.
import unicode
import unicode/wrapping
import ./scale { Pixels }

// In thousandths of the font's size, for bold Helvetica or Arial.
fn char_width(c: Char) -> Int {
  match c {
    ' ' | 'i' | 'j' | 'l' | 'I' | '.' | ',' | '\'' => 280
    'f' | 'r' | 't' | '-' | '(' | ')' | ':' => 390
    'm' | 'w' | 'M' | 'W' | '%' | '@' => 980
    'A'..='Z' | '&' => 780
    '!'..='~' => 610
    else => match unicode.char_width(c) {
      0 => 0
      1 => 900
      else => 1300
    }
  }
}

pub fn width(text: Str, size: Int) -> Pixels {
  var thousandths = 0
  for c in text.chars { thousandths += char_width(c) }
  Pixels.units((thousandths * size).ceil_div(100))
}

// A word that's wider than `room` has a line to itself.
pub fn wrapped(text: Str, size: Int, room: Pixels) -> List<Text> {
  wrapping.at_spaces(text, F64(room.units), word => F64(width(word, size).units))
}
