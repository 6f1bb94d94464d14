import random
import unicode
import server/scenarios { run_command }
import ./attendance { Year }
import ./main { sample, with_tool }
import ./model { Model, Plan }
import ./report { parse }
import ./samples { refusal }

// Every character in these of Unicode's general categories.
fn chars_in(categories: [Text]) -> List<Char> {
  var chars = List<Char>()
  for code in 0..0x2_0000 {
    if Char.of(u32(code)) is some(c) and categories.has(unicode.category(c).label) { chars.push(c) }
  }

  chars
}

// A name with hyphens for its marks, and whether it's a total as a grade and as a school.
const patterns: List<(Text, Bool, Bool)> = [
  ("Total-Oak", true, false),
  ("Northside-Total", true, true),
  ("-Subtotal-", true, true),
  ("All-", true, true),
  ("All-schools--", true, true),
  ("All-day K", false, false),
  ("To-tal", false, false),
  ("-", false, false),
]

fn check_parts_words(mark: Str) {
  for (pattern, is_grades, is_schools) in patterns {
    name = pattern.replace("-", mark)
    expect (name, is_total_of_grades(name), is_total_of_schools(name))
      == (name, is_grades, is_schools)
  }
}

test "every punctuation mark, symbol and raised number parts words as a hyphen does" {
  for mark in chars_in(["Pc", "Pd", "Ps", "Pe", "Pi", "Pf", "Po", "Sm", "Sc", "Sk", "So", "No"]) {
    check_parts_words("{mark}")
  }
}

test "so does a symbol that's typed as several characters" {
  check_parts_words(
    each("✔\u{fe0f}", "*\u{fe0f}\u{20e3}", "👩\u{200d}🏫", "=\u{338}", "†\u{301}", "¹⁰")
  )
}

test "no letter, accent or digit of any script parts words" {
  for c in chars_in(["Lu", "Ll", "Lt", "Lm", "Lo", "Mn", "Mc", "Me", "Nd", "Nl"]) {
    name = "All{c}"
    expect (name, is_total_of_grades(name), is_total_of_schools(name)) == (name, false, false)
  }
}

test refusal {
  "A,2024,1,1,2\nA,2025,Total,1,2"                    => "line 3: a total beside A's grades would count its days twice"
  "A,2024,1,1,2\nA,2025,ALL,1,2"                      => "line 3: a total beside A's grades would count its days twice"
  "A,2024,1,1,2\nA,2025,All grades,1,2"               => "line 3: a total beside A's grades would count its days twice"
  "A,2024,1,1,2\nGrand total: all schools,2024,1,1,2" => "line 3: Grand total: all schools looks like a total, which would count days twice"
  "A,2024,All,1,2\nA,2025,All,1,2"                    => "accepted"
}

test "a total is accepted where it's all that there is" {
  expect refusal("All schools,2024,Total,1,2\nALL SCHOOLS,2025,Total,1,2") == "accepted"
}

test "a school or a grade that only sounds like a total is accepted" {
  school = each("All Saints", "Total Learning Academy", "Success for All", "District 5", "School")
  grade_name = each("All-day K", "Fall entry", "Grade", "-")
  rows = "A,2024,1,1,2\n{school},2025,1,1,2\n{school},2025,{grade_name},1,2"
  expect refusal(rows) == "accepted"
}

// Returns the rows in which a report would add up these grades, under these two names.
fn total_rows(school: Str, grade_name: Str, grades: [Grade]) -> Text {
  var rows = ""
  for (year, written) in [(Year.before, 2024), (Year.after, 2025)] {
    days = attendance.total(grades, year)
    rows.add("\"{school}\",{written},\"{grade_name}\",{days.attended},{days.enrolled},\n")
  }

  rows
}

// Makes up a name that a report might give to the total of `whole`, which is made of `parts`.
fn total_name(edit rng: random.Rng, whole: Str, parts: Str) -> Text {
  word = rng.choice(["Total", "Totals", "Subtotal", "Sub-total", "Grand total"])
    else panic("there are some")
  forms: List<Text> = [
    word,
    "{whole} {word}",
    "{whole} ({word})",
    "{word}, all {parts}",
    "All",
    "All {parts}",
    "All students",
    "Overall",
  ]
  name = forms[rng.below(forms.size)]
  mark = rng.choice(["-", "—", "’", "†", "¹", "★", "。"]) else panic("there are some")
  spellings: List<Text> = [
    name,
    name.upper_ascii(),
    "{name}:",
    "** {name} **",
    "{name}{mark}",
    name.replace(" ", mark),
  ]
  spellings[rng.below(spellings.size)]
}

fn is_refused_for_total(text: Str) -> Bool { refusal(text, start: "").ends_with("days twice") }

test "a report can't count days twice by listing a total of them" (plan: Plan, seed: u64) {
  text = Model(plan, seed).csv
  schools = parse(text).schools
  var rng = random.new(seed)
  for school in schools {
    name = total_name(edit rng, school.name, "grades")
    expect is_refused_for_total(text + total_rows(school.name, name, school.grades))
  }

  // A district may give one total, or one for each grade.
  name = total_name(edit rng, "Northside", "schools")
  grades = schools.flat_map(school => school.grades)
  expect is_refused_for_total(text + total_rows(name, "All", grades))
  lowest = grades.filter(each => grade_key(each.name) == grade_key("Year 0"))
  expect is_refused_for_total(text + total_rows(name, "Year 0", lowest))
}

// Returns the refusal of the sample report with these rows added.
fn refusal_with(rows: Str) -> Text {
  result = run_command("--table", input: "{sample}\n{rows}")
  expect result.exit_code == 1 and result.stdout == ""
  result.stderr
}

test "a school's own total isn't taken for a grade, which would cost it its flag" with scenarios {
  with_tool(() => {
    expect refusal_with("Oak,2024,School total,920,1000\nOak,2025,School total,848,1000")
      == "slopes: line 8: a total beside Oak's grades would count its days twice\n"
  })
}

test "the district's own total isn't taken for a school" with scenarios {
  with_tool(() => {
    expect refusal_with("All schools,2024,All,3620,4000\nAll schools,2025,All,3698,4000")
      == "slopes: line 8: All schools looks like a total, which would count days twice\n"
  })
}

test "a total is refused when a dash, a curly quote or a footnote mark touches the word"
    with scenarios {
  with_tool(() => {
    for name in ["Total—Oak", "School–total", "Total†", "Total¹", "“Total”", "All†"] {
      expect refusal_with("Oak,2024,{name},920,1000\nOak,2025,{name},848,1000")
        == "slopes: line 8: a total beside Oak's grades would count its days twice\n"
    }

    for name in ["Northside—Total", "District total†", "District total¹"] {
      expect refusal_with("{name},2024,6,760,800\n{name},2025,6,192,200")
        == "slopes: line 8: {name} looks like a total, which would count days twice\n"
    }
  })
}
