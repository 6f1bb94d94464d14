// Decides which spellings are one name, for schools, grades, groups and columns alike.
import unicode

const dot_above: Char = '\u{307}'

// Names are one if they differ only in case. Turkish pairs i with İ and ı with I, where other
// languages pair i with I, so all four count as i.
pub fn key(name: Str) -> Text {
  // This leaves ı as it is, and turns İ into an i and a dot above.
  folded = unicode.name_key(name)
  if folded.contains("ı") or folded.contains("\u{307}") { with_plain_i(folded) } else { folded }
}

fn with_plain_i(folded: Str) -> Text {
  var plain = "", letter: Char = ' '
  for c in unicode.nfd(folded).chars {
    if unicode.category(c) is not :nonspacing_mark {
      letter = if c == 'ı' { 'i' } else { c }
      plain.push_char(letter)
    } else if letter != 'i' or c != dot_above {
      plain.push_char(c)
    }
  }

  unicode.nfc(plain)
}
