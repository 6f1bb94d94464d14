// Decides which spellings are one name, for schools, grades, groups and columns alike, and what a
// name's words are.
import unicode

const dot_above = "\u{307}"

// Returns the text on one line, with single spaces between its words.
pub fn tidy(text: Str) -> Text {
  // Most cells are a number, one word or nothing, and it's much quicker not to split those.
  if text.bytes.all(byte => byte is '!'..='~') { return text }
  unicode.words(text).join(" ")
}

// Names are one if they differ only in case. Turkish pairs i with İ and ı with I, where other
// languages pair i with I, so all four count as i.
pub fn key(name: Str) -> Text {
  if name.is_ascii() { return unicode.name_key(name) }
  folded = unicode.name_key(name.replace("ı", "i").replace("İ", "i"))
  if folded.contains(dot_above) { without_dots_on_i(folded) } else { folded }
}

// The dot of İ may be typed as an accent of its own, with others before it.
fn without_dots_on_i(folded: Str) -> Text {
  letters = unicode.nfd(folded)
  plain = unicode.graphemes(letters).map(letter => {
    if letter.starts_with("i") { letter.replace(dot_above, "") } else { "{letter}" }
  })

  unicode.nfc(plain.join(""))
}

// A heading also matches whatever its spacing, hyphens and underscores.
pub fn heading_key(heading: Str) -> Text {
  unicode.words(key(heading)).join("").replace("_", "").replace("-", "")
}

// "Year7", "year 07" and "Year 7" all have the key "year 7". `name` has single spaces, as a tidy
// cell does.
pub fn grade_key(name: Str) -> Text {
  chars = key(name).char_list()
  var spelled = "", previous = CharKind.other
  for run in chars.chunks_by(c => kind_of(c)) {
    kind = kind_of(run[0])
    if kind is not :other and previous is not :other { spelled.push(' ') }

    // A number that's all zeros keeps its last.
    start = run.find_where(c => unicode.digit_value(c) != 0) else run.size - 1
    for c in run[start..] { spelled.push_char(c) }
    previous = kind
  }

  spelled
}

type CharKind = letter | digit | other

// An accent or a vowel sign is part of its letter. This only decides where a space makes no
// difference to a grade, which is where a letter meets a digit. Every other character stays in the
// key, so a numeral such as Ⅶ needn't be either.
fn kind_of(c: Char) -> CharKind {
  if unicode.is_digit(c) { return :digit }
  is_letter = unicode.is_letter(c) or unicode.category(c) is :nonspacing_mark | :spacing_mark
  if is_letter { :letter } else { :other }
}

// Returns the name's words in lower case, without punctuation, symbols or footnote marks.
pub fn words_of(name: Str) -> List<Text> {
  var words = List<Text>(), word = ""
  for c in key(name).chars {
    if is_part_of_word(unicode.category(c), follows_word: not word.is_empty()) {
      word.push_char(c)
    } else if not word.is_empty() {
      words.push(replace(edit word, ""))
    }
  }

  if not word.is_empty() { words.push(word) }
  words
}

// Unlike `kind_of`, this decides what's thrown away. So it keeps a numeral such as Ⅶ, or "All Ⅶ"
// would read as "All". And an accent goes with what it follows, so that the one which ends an emoji
// isn't left at the start of the next word. Using either function for both jobs would change which
// grades match, or which names are totals.
fn is_part_of_word(category: unicode.Category, follows_word: Bool) -> Bool {
  match category {
    :uppercase_letter | :lowercase_letter | :titlecase_letter => true
    :modifier_letter | :other_letter | :letter_number | :decimal_number => true
    :nonspacing_mark | :spacing_mark | :enclosing_mark => follows_word
    else => false
  }
}
