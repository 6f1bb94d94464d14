import unicode

// Every character in these of Unicode's general categories.
fn chars_in(categories: [Text]) -> List<Char> {
  var chars = List<Char>()
  for code in 0..0x2_0000 {
    if Char.of(u32(code)) is some(c) and categories.has(unicode.category(c).label) { chars.push(c) }
  }

  chars
}

// A name with hyphens for its marks, and whether it's a total as a grade and as a school.
const patterns: List<(Text, Bool, Bool)> = [
  ("Total-Oak", true, false),
  ("Northside-Total", true, true),
  ("-Subtotal-", true, true),
  ("All-", true, true),
  ("All-schools--", true, true),
  ("All-day K", false, false),
  ("To-tal", false, false),
  ("-", false, false),
]

fn check_parts_words(mark: Str) {
  for (pattern, is_grades, is_schools) in patterns {
    name = pattern.replace("-", mark)
    expect (name, is_total_of_grades(name), is_total_of_schools(name))
      == (name, is_grades, is_schools)
  }
}

test "every punctuation mark, symbol and raised number parts words as a hyphen does" {
  for mark in chars_in(["Pc", "Pd", "Ps", "Pe", "Pi", "Pf", "Po", "Sm", "Sc", "Sk", "So", "No"]) {
    check_parts_words("{mark}")
  }
}

test "so does a symbol that's typed as several characters" {
  check_parts_words(
    each("✔\u{fe0f}", "*\u{fe0f}\u{20e3}", "👩\u{200d}🏫", "=\u{338}", "†\u{301}", "¹⁰")
  )
}

test "no letter, accent or digit of any script parts words" {
  for c in chars_in(["Lu", "Ll", "Lt", "Lm", "Lo", "Mn", "Mc", "Me", "Nd", "Nl"]) {
    name = "All{c}"
    expect (name, is_total_of_grades(name), is_total_of_schools(name)) == (name, false, false)
  }
}
