import random
import ./model { Model, Plan }
import ./samples { grade, header, header_with_levels, header_with_mergers, hidden_row, refusal }

test "rows are gathered by school and grade, in whatever order they come" {
  parsed = parse(header + "Oak,2025,9,3,4\nElm,2024,K,5,6\nOak,2024,9,1,2\nOak,2025,10,7,8\n")
  expect parsed == Report {
    before: "2024",
    after: "2025",
    schools: [
      School { name: "Oak", grades: [grade("9", (1, 2), (3, 4)), grade("10", (0, 0), (7, 8))] },
      School { name: "Elm", grades: [grade("K", (5, 6), (0, 0))] },
    ],
  }
}

test "a spreadsheet's export is read as it was meant" {
  parsed = parse(
    "\u{feff}Year; School ;Grade;Enrolled;Attended;Note\r\n"
      + "2023-24;\"Oak \n Hill\";09; 2 ;1;x\r\n;;;;;\r\n2024-25;OAK HILL;9;4;3;\r\n"
  )
  expect parsed.schools == [School { name: "Oak Hill", grades: [grade("09", (1, 2), (3, 4))] }]
}

test "tabs or bars may separate the cells too" {
  text = header + "Oak,2024,9,1,2\nOak,2025,9,3,4\n"
  expect parse(text.replace(",", each("\t", "|"))) == parse(text)
}

test refusal {
  ""                                         => "the report needs two years, but has 0"
  "A,2024,1,1,2"                             => "the report needs two years, but has 1"
  "A,2024,1,3,2"                             => "line 2: 3 days attended is more than 2 days enrolled"
  "A,2024,1,-1,2"                            => "line 2: attended should be a whole number of days, but is -1"
  "A,2024,1,93.5,100"                        => "line 2: attended should be a whole number of days, but is 93.5"
  "A,2024,1,1,9223372036854775808"           => "line 2: enrolled is too large"
  "A,2024,1,1,9223372036854775807\nA,2025,1,1,1" => "line 3: there are too many days to add up"
  " ,2024,1,1,2"                             => "line 2: school is blank"
  "A,Fall 2024,1,1,2"                        => "line 2: year should be like 2024 or 2024-25, but is Fall 2024"
  "A,2024,1,1,2\nA,2024-25,1,1,2"            => "2024 and 2024-25 start in the same year"
  "A,2024,1,1,2\nA,2025,1,1,2\nA,2026,1,1,2" => "line 4: 2026 is a third year, after 2024 and 2025"
  "A,2024,1,1,2\nA,2025,1,1,2\na,2025,01,1,2" => "line 4: A already has a row for grade 01 in 2025"
  "A,2024,1,1,2\nA,2025,Total,1,2"           => "line 3: a total beside A's grades would count its days twice"
  "A,2024,1,1,2\nA,2025,ALL,1,2"             => "line 3: a total beside A's grades would count its days twice"
  "A,2024,1,1,2\nA,2025,All grades,1,2"      => "line 3: a total beside A's grades would count its days twice"
  "A,2024,1,1,2\nGrand total: all schools,2024,1,1,2" => "line 3: Grand total: all schools looks like a total, which would count days twice"
  "A,2024,1,9,200,10,000"                    => "a row has a different number of cells than the header, on line 2"
  "A,2024,All,1,2\nA,2025,All,1,2"           => "accepted"
  "A,2024,1,0,0\nB,2025,1,1,2"               => "line 2: A has no days enrolled in either year"
}

type Month = Int where 1 <= it <= 12
type CalendarYear = Int where 1900 <= it <= 2998

// Some ways to write the school year that starts in this month. The first three begin with the
// year.
fn ways_to_write(year: Int, month: Month) -> List<Text> {
  mm = month.zero_pad(2)
  [
    "{year}",
    "{year}-{(year + 1) % 100}",
    "{year}{mm}",
    "{mm}{year}",
    "{month}{year}",
    "{mm}/{year}",
  ]
}

test "the years are in their true order, or refused" (year: CalendarYear, from: Month, to: Month) {
  later_ways = ways_to_write(year + 1, to)
  for at, earlier in ways_to_write(year, from) {
    parsed = parse(header + "A,{later_ways[at]},1,1,2\nA,{earlier},1,1,2") catch _ {
      expect at >= 3
      continue
    }

    expect parsed.before == earlier and parsed.after == later_ways[at]
  }
}

test "a year has to start with 1900 to 2999, and the first that doesn't is named" {
  for start in 0..10_000 {
    year = "{start.zero_pad(4)}25"
    other = if start == 2000 { 2001 } else { 2000 }
    expect refusal("A,{other},1,1,2\nA,{year},1,1,2\nA,{year},2,1,2")
      == if 1900 <= start <= 2999 {
        "accepted"
      } else {
        "line 3: year should start with 1900 to 2999, but is {year}"
      }
  }
}

test "a file that isn't a report is refused" {
  expect parse("school,year\n") fails InvalidReport {
    message: "the first row has no column called grade",
  }

  expect parse([0xff]) fails InvalidReport { message: "the report isn't UTF-8 text" }
  expect parse(header + "\"A,2024") fails InvalidReport { .. }
}

// A and B have days in the earlier year, and C and D in the later one.
fn merger_refusal(row: Str) -> Text {
  refusal("A,2024,1,1,2,C\nB,2024,1,1,2,\nC,2025,1,1,2,\nD,2025,1,1,2,\n{row}", header_with_mergers)
}

test merger_refusal {
  "A,2024,2,1,2,c" => "accepted"
  "B,2025,1,0,0,D" => "accepted"
  "C,2024,1,1,2,C" => "accepted"
  "B,2024,2,1,2,E" => "line 6: B merged into E, which has no rows"
  "B,2024,2,1,2,A" => "line 6: A has no days in 2025, so can't take in a school"
  "B,2024,2,1,2,B" => "line 6: B has no days in 2025, so can't take in a school"
  "C,2024,1,1,2,D" => "line 6: C merged, but still has days of its own in 2025"
  "A,2024,2,1,2,D" => "line 6: A has already merged into C"
}

// Returns the rows in which a report would add up these grades, under these two names.
fn total_rows(school: Str, grade_name: Str, grades: [Grade]) -> Text {
  var rows = ""
  for (year, written) in [(Year.before, 2024), (Year.after, 2025)] {
    days = attendance.total(grades, year)
    rows.add("\"{school}\",{written},\"{grade_name}\",{days.attended},{days.enrolled},\n")
  }

  rows
}

// Makes up a name that a report might give to the total of `whole`, which is made of `parts`.
fn total_name(edit rng: random.Rng, whole: Str, parts: Str) -> Text {
  word = rng.choice(["Total", "Totals", "Subtotal", "Sub-total", "Grand total"])
    else panic("there are some")
  forms: List<Text> = [
    word,
    "{whole} {word}",
    "{whole} ({word})",
    "{word}, all {parts}",
    "All",
    "All {parts}",
    "All students",
    "Overall",
  ]
  name = forms[rng.below(forms.size)]
  mark = rng.choice(["-", "—", "’", "†", "¹", "★", "。"]) else panic("there are some")
  spellings: List<Text> = [
    name,
    name.upper_ascii(),
    "{name}:",
    "** {name} **",
    "{name}{mark}",
    name.replace(" ", mark),
  ]
  spellings[rng.below(spellings.size)]
}

fn is_refused_for_total(text: Str) -> Bool { refusal(text, start: "").ends_with("days twice") }

test "a report can't count days twice by listing a total of them" (plan: Plan, seed: u64) {
  text = Model(plan, seed).csv
  schools = parse(text).schools
  var rng = random.new(seed)
  for school in schools {
    name = total_name(edit rng, school.name, "grades")
    expect is_refused_for_total(text + total_rows(school.name, name, school.grades))
  }

  // A district may give one total, or one for each grade.
  name = total_name(edit rng, "Northside", "schools")
  grades = schools.flat_map(school => school.grades)
  expect is_refused_for_total(text + total_rows(name, "All", grades))
  lowest = grades.filter(each => grade_key(each.name) == grade_key("Year 0"))
  expect is_refused_for_total(text + total_rows(name, "Year 0", lowest))
}

test "a school or a grade that only sounds like a total is accepted" {
  school = each("All Saints", "Total Learning Academy", "Success for All", "District 5", "School")
  grade_name = each("All-day K", "Fall entry", "Grade", "-")
  rows = "A,2024,1,1,2\n{school},2025,1,1,2\n{school},2025,{grade_name},1,2"
  expect refusal(rows) == "accepted"
}

test "a total is accepted where it's all that there is" {
  expect refusal("All schools,2024,Total,1,2\nALL SCHOOLS,2025,Total,1,2") == "accepted"
}

fn groups_in(rows: Str) -> List<(Text?, Text?)> {
  schools = parse(header_with_levels + rows, "level").schools
  schools.map(school => (school.earlier_group, school.later_group))
}

test "one row is enough to name a school's group in a year, as the file first spells it" {
  rows = """
    A,2024,1,1,2,,\u{a0}
    B,2025,1,1,2,, junior   HIGH
    A,2024,2,1,2,,Junior High
    A,2024,3,1,2,,
    A,2025,1,1,2,,K-8
    A,2025,2,1,2,,k-8
    """
  expect groups_in(rows) == [("junior HIGH", "K-8"), (none, "junior HIGH")]
}

test "groups aren't matched as loosely as grades" {
  expect groups_in("A,2024,1,1,2,,Ward 01\nA,2025,1,1,2,,Ward1") == [("Ward 01", "Ward1")]
}

test "a school can't be in two groups in one year, even by a row with no days" {
  year = each(2024, 2025)
  rows = "A,2024,1,1,2,,\nA,2025,1,1,2,,\nA,{year},2,1,2,,High\na,{year},3,0,0,,Middle"
  expect groups_in(rows) fails InvalidReport {
    message: "line 5: a is in both High and Middle in {year}",
  }

  expect parse(header_with_levels + rows).schools.size == 1
}

table Delimiter | text: Str {
  comma         | ","
  semicolon     | ";"
  tab           | "\t"
  bar           | "|"
}

// Puts an unused column at each of `places` in turn. `cell` is given a row's position, where the
// headings' is 0, and the column's position in `places`.
fn with_unused(text: Str, places: [Int], delimiter: Delimiter, cell: fn(Int, Int) -> Text) -> Text {
  var rows = ""
  for at, line in text.lines() {
    var cells = line.split(',').map(each => "{each}")
    for column, place in places { cells.insert(place, cell(at, column)) }
    rows.add("{cells.join(delimiter.text)}\n")
  }

  rows
}

fn is_whole_or_refused(marked: Str, plain: Str) -> Bool {
  parsed = parse(marked) catch _ { return true }
  parsed == parse(plain)
}

test "no row is lost to ditto marks, wherever they are" (
  plan: Plan,
  delimiter: Delimiter,
  seed: u64,
) {
  text = Model(plan, seed).csv
  var rng = random.new(seed)
  places = List.filled_by(1 + rng.below(4), i => rng.below(7 + i))
  first = rng.below(text.lines().size)
  marked = with_unused(text, places, delimiter, (row, column) => {
    if first <= row < first + 3 and rng.below(2) == 0 { "\"" } else { "note {column}" }
  })

  expect is_whole_or_refused(marked, text)
}

const four_rows = header + "A,2024,1,1,2\nA,2025,1,3,4\nA,2024,2,5,6\nA,2025,2,7,8"

test "no row is lost to any pattern of ditto marks in three columns" {
  places = each([5, 6, 7], [0, 1, 2], [0, 3, 7])
  for pattern in 0..1 << 12 {
    marked = with_unused(four_rows, places, :comma, (row, column) => {
      if ((pattern >> (row * 3 + column)) & 1) == 1 { "\"" } else { "note {column}" }
    })

    expect is_whole_or_refused(marked, four_rows)
  }
}

test "ditto marks that aren't in one column are blamed too" {
  // In the first, two cells share the lost row's separators. The others have too few or many cells.
  rows = each(
    `A,2024,1,1,2,a,",c` + "\n" + `A,2025,1,1,2,",","`,
    `A,2024,1,1,2,",b,c` + "\n" + `A,2025,1,1,2,a,b,"`,
    `A,2024,1,1,2,a,b,"` + "\nA,2024,2,1,2,a,b,c\n" + `A,2025,1,1,2,",b,c`,
  )
  start = "school,year,grade,attended,enrolled,x,y,z\n"
  expect refusal("{rows}\nA,2025,2,1,2,a,b,c", start) == "line 2: {hidden_row}"
}

test "a cell is refused just if it has a line break and as many separators as the headings" {
  delimiter = each(Delimiter.all)
  line_break = each("", "\n", "\r\n", "\r")
  for (place, at) in [(0, 0), (5, 0), (0, 2), (3, 1), (5, 4)] {
    for count in 0..9 {
      long = "\"a{line_break}b{" {delimiter.text} c".repeat(count)}\""

      // Another cell's separators don't count toward it, and a blank line comes first.
      text = "\n" + with_unused(four_rows, [place, 6], delimiter, (row, column) => {
        if row != at { "" } else if column == 0 { long } else { "\"d{delimiter.text}e\"" }
      })

      if line_break != "" and count >= 6 {
        expect parse(text) fails InvalidReport { message: "line {at + 2}: {hidden_row}" }
      } else {
        expect parse(text) == parse(four_rows)
      }
    }
  }
}

test "ditto marks are blamed in a report with semicolons, even with commas between them" {
  text = """
    school;year;grade;notes;attended;enrolled
    Oak;2024;0;x;700;800
    Oak;2025;0;";701;801
    Oak;2024;1;x;702;802
    Oak;2025;1;a, b;703;803
    Oak;2024;2;a, b;704;804
    Oak;2025;2;a, b;705;805
    Oak;2024;3;a, b;706;806
    Oak;2025;3;";707;807
    """
  expect parse(text) fails InvalidReport { message: "line 3: {hidden_row}" }
}

test "the headings decide the separator, whatever the quoted cells have" {
  (used, other) = (each(Delimiter.all), each(Delimiter.all))
  for line_count in 1..=5 {
    cell = List.filled(line_count, "Smith{other.text} J").join("\n")
    text = with_unused(four_rows, [5], used, (row, _) => if row == 0 { "x" } else { "\"{cell}\"" })
    if used == other and line_count == 5 {
      expect parse(text) fails InvalidReport { message: "line 2: {hidden_row}" }
    } else {
      expect parse(text) == parse(four_rows)
    }
  }
}

test "a school in two groups is refused as its row is read, before any later mistake" {
  rows = "A,2024,1,1,2,,High\nA,2024,2,1,2,,Middle\nA,2025,1,3,2,,"
  expect groups_in(rows) fails InvalidReport {
    message: "line 3: A is in both High and Middle in 2024",
  }
}
