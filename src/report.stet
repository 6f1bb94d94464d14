// Reads a district's report, which has a row for each school, year and grade.
import csv
import unicode
import ./attendance { Days, Grade }

// `successor` is the position in the report of the school that this one merged into. That school
// has days in the later year, and this one has none.
pub data School { name: Text, grades: List<Grade>, successor: Int? = none }

// The schools are in the order that the file first names them.
pub data Report { before: Text, after: Text, schools: List<School> }

pub data InvalidReport { message: Text }

data Row { line: Int, school: Text, year: Text, grade: Text, days: Days, merged_into: Text }

const columns: List<Text> = ["school", "year", "grade", "attended", "enrolled"]

pub fn parse(contents: [u8]) -> Report {
  text = contents.utf8() else fail InvalidReport { message: "the report isn't UTF-8 text" }
  rows = read_rows(text) catch csv.ParseError(e) { fail InvalidReport { message: "{e}" } }
  check_total_fits(rows)
  (before, after) = two_years(rows)
  var schools = List<School>(), positions = Map<Text, Int>()
  for key, school_rows in rows.group_by(row => unicode.name_key(row.school)) {
    positions[key] = schools.size
    schools.push(gather_school(school_rows, before))
  }

  for row in rows {
    if not row.merged_into.is_empty() { record_merger(edit schools, positions, row, after) }
  }

  Report { before, after, schools }
}

fn at_line(line: Int, message: Str) -> InvalidReport {
  InvalidReport { message: "line {line}: {message}" }
}

fn read_rows(text: Str) -> List<Row> {
  var reader = csv.named_reader(text, csv.guess_separator(text))
  reader.rename_columns(name => unicode.name_key(name).replace(" ", "_"))
  for column in columns {
    if not reader.names.has(column) {
      fail InvalidReport { message: "the first row has no column called {column}" }
    }
  }

  var rows = List<Row>()
  while reader.next() {
    if reader.row.all(cell => cell.is_blank()) { continue }
    attended = count_in(reader, "attended")
    enrolled = count_in(reader, "enrolled")
    if attended > enrolled {
      fail at_line(reader.line, "{attended} days attended is more than {enrolled} days enrolled")
    }

    rows.push(Row {
      line: reader.line,
      school: required_cell(reader, "school"),
      year: required_cell(reader, "year"),
      grade: required_cell(reader, "grade"),
      days: Days { attended, enrolled },
      merged_into: tidy_cell(reader, "merged_into"),
    })
  }

  rows
}

// Returns the cell on one line, with single spaces between its words.
fn tidy_cell(reader: csv.Reader, column: Str) -> Text {
  unicode.words(reader.get(column) else "").join(" ")
}

fn required_cell(reader: csv.Reader, column: Str) -> Text {
  cell = tidy_cell(reader, column)
  if cell.is_empty() { fail at_line(reader.line, "{column} is blank") }
  cell
}

fn count_in(reader: csv.Reader, column: Str) -> Int {
  cell = required_cell(reader, column)
  if not cell.bytes.all(byte => byte.is_digit()) {
    fail at_line(reader.line, "{column} should be a whole number of days, but is {cell}")
  }

  cell.to_int() else fail at_line(reader.line, "{column} is too large")
}

// Every later sum of days is part of this one, so none of them can overflow.
fn check_total_fits(rows: [Row]) {
  var total = 0
  for row in rows {
    total = total.checked_add(row.days.enrolled)
      else fail at_line(row.line, "there are too many days to add up")
  }
}

// Returns the earlier year and then the later, as they're written.
fn two_years(rows: [Row]) -> (Text, Text) {
  var years = List<Text>()
  for row in rows {
    if row.year.size < 4 or not row.year.bytes[..4].all(byte => byte.is_digit()) {
      fail at_line(row.line, "year should be like 2024 or 2024-25, but is {row.year}")
    }

    years.push_unique(row.year)
    if years.size > 2 {
      fail at_line(row.line, "{row.year} is a third year, after {years[0]} and {years[1]}")
    }
  }

  years.sort()
  [before, after] = years
    else fail InvalidReport { message: "the report needs two years, but has {years.size}" }

  if before.bytes[..4] == after.bytes[..4] {
    fail InvalidReport { message: "{before} and {after} start in the same year" }
  }

  (before, after)
}

// A spreadsheet may turn one year's 09 into 9.
pub fn grade_key(name: Str) -> Text {
  if name.parse_digits(10) is some(number) { "{number}" } else { unicode.name_key(name) }
}

fn is_subtotal(key: Str) -> Bool { key is "total" | "all" | "all grades" }

// `rows` are all the rows of one school.
fn gather_school(rows: [Row], earlier_year: Str) -> School {
  name = rows[0].school
  var grades = Map<Text, Grade>(), seen = Set<(Text, Text)>()
  for row in rows {
    key = grade_key(row.grade)
    if not seen.add((key, row.year)) {
      fail at_line(row.line, "{name} already has a row for grade {row.grade} in {row.year}")
    }

    edit grade = grades.get_or_insert(key, Grade { name: row.grade })
    if row.year == earlier_year { grade.before = row.days } else { grade.after = row.days }
  }

  if grades.size > 1 and rows.first_where(row => is_subtotal(grade_key(row.grade))) is some(row) {
    fail at_line(row.line, "a total beside {name}'s grades would count its days twice")
  }

  if rows.all(row => row.days.enrolled == 0) {
    fail at_line(rows[0].line, "{name} has no days enrolled in either year")
  }

  School { name, grades: grades.values() }
}

fn School.has_later_days(self) -> Bool { @grades.any(grade => grade.after.enrolled > 0) }

fn record_merger(edit schools: [School], positions: Map<Text, Int>, row: Row, later_year: Str) {
  from = positions.get(unicode.name_key(row.school)) else panic("every row's school is listed")
  into = positions.get(unicode.name_key(row.merged_into))
    else fail at_line(row.line, "{row.school} merged into {row.merged_into}, which has no rows")
  if not schools[into].has_later_days() {
    fail at_line(
      row.line,
      "{row.merged_into} has no days in {later_year}, so can't take in a school",
    )
  }

  // A school that takes others in and keeps its name may be marked along with them.
  if from == into { return }
  if schools[from].has_later_days() {
    fail at_line(row.line, "{row.school} merged, but still has days of its own in {later_year}")
  }

  if schools[from].successor is some(other) and other != into {
    fail at_line(row.line, "{row.school} has already merged into {schools[other].name}")
  }

  schools[from].successor = into
}
