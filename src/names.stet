// Decides which spellings are one name, for schools, grades, groups and columns alike.
import unicode

const dot_above = "\u{307}"

// Names are one if they differ only in case. Turkish pairs i with İ and ı with I, where other
// languages pair i with I, so all four count as i.
pub fn key(name: Str) -> Text {
  if name.is_ascii() { return unicode.name_key(name) }
  folded = unicode.name_key(name.replace("ı", "i").replace("İ", "i"))
  if folded.contains(dot_above) { without_dots_on_i(folded) } else { folded }
}

// The dot of İ may be typed as an accent of its own, with others before it.
fn without_dots_on_i(folded: Str) -> Text {
  letters = unicode.nfd(folded)
  plain = unicode.graphemes(letters).map(letter => {
    if letter.starts_with("i") { letter.replace(dot_above, "") } else { "{letter}" }
  })

  unicode.nfc(plain.join(""))
}
