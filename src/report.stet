// Reads a district's report, which has a row for each school, year and grade.
import csv
import unicode
import ./attendance { Days, Grade }

pub data School { name: Text, grades: List<Grade> }

// The schools are in the order that the file first names them.
pub data Report { before: Text, after: Text, schools: List<School> }

pub data InvalidReport { message: Text }

data Row { line: Int, school: Text, year: Text, grade: Text, days: Days }

const columns: List<Text> = ["school", "year", "grade", "attended", "enrolled"]

pub fn parse(contents: [u8]) -> Report {
  text = contents.utf8() else fail InvalidReport { message: "the report isn't UTF-8 text" }
  rows = read_rows(text) catch csv.ParseError(e) { fail InvalidReport { message: "{e}" } }
  check_total_fits(rows)
  (before, after) = two_years(rows)
  var schools = List<School>()
  for _, school_rows in rows.group_by(row => unicode.name_key(row.school)) {
    schools.push(gather_school(school_rows, before))
  }

  Report { before, after, schools }
}

fn at_line(line: Int, message: Str) -> InvalidReport {
  InvalidReport { message: "line {line}: {message}" }
}

fn read_rows(text: Str) -> List<Row> {
  var reader = csv.named_reader(text, csv.guess_separator(text))
  reader.rename_columns(name => unicode.name_key(name))
  for column in columns {
    if not reader.names.has(column) {
      fail InvalidReport { message: "the first row has no column called {column}" }
    }
  }

  var rows = List<Row>()
  while reader.next() {
    if reader.row.all(cell => cell.is_blank()) { continue }
    attended = count_in(reader, "attended")
    enrolled = count_in(reader, "enrolled")
    if attended > enrolled {
      fail at_line(reader.line, "{attended} days attended is more than {enrolled} days enrolled")
    }

    rows.push(Row {
      line: reader.line,
      school: required_cell(reader, "school"),
      year: required_cell(reader, "year"),
      grade: required_cell(reader, "grade"),
      days: Days { attended, enrolled },
    })
  }

  rows
}

// Returns the cell on one line, with single spaces between its words.
fn tidy_cell(reader: csv.Reader, column: Str) -> Text {
  unicode.words(reader.get(column) else "").join(" ")
}

fn required_cell(reader: csv.Reader, column: Str) -> Text {
  cell = tidy_cell(reader, column)
  if cell.is_empty() { fail at_line(reader.line, "{column} is blank") }
  cell
}

fn count_in(reader: csv.Reader, column: Str) -> Int {
  cell = required_cell(reader, column)
  if not cell.bytes.all(byte => byte.is_digit()) {
    fail at_line(reader.line, "{column} should be a whole number of days, but is {cell}")
  }

  cell.to_int() else fail at_line(reader.line, "{column} is too large")
}

// Every later sum of days is part of this one, so none of them can overflow.
fn check_total_fits(rows: [Row]) {
  var total = 0
  for row in rows {
    total = total.checked_add(row.days.enrolled)
      else fail at_line(row.line, "there are too many days to add up")
  }
}

// Returns the earlier year and then the later, as they're written.
fn two_years(rows: [Row]) -> (Text, Text) {
  var years = List<Text>()
  for row in rows {
    if row.year.size < 4 or not row.year.bytes[..4].all(byte => byte.is_digit()) {
      fail at_line(row.line, "year should be like 2024 or 2024-25, but is {row.year}")
    }

    years.push_unique(row.year)
    if years.size > 2 {
      fail at_line(row.line, "{row.year} is a third year, after {years[0]} and {years[1]}")
    }
  }

  years.sort()
  [before, after] = years
    else fail InvalidReport { message: "the report needs two years, but has {years.size}" }

  if before.bytes[..4] == after.bytes[..4] {
    fail InvalidReport { message: "{before} and {after} start in the same year" }
  }

  (before, after)
}

// A spreadsheet may turn one year's 09 into 9.
pub fn grade_key(name: Str) -> Text {
  if name.parse_digits(10) is some(number) { "{number}" } else { unicode.name_key(name) }
}

fn is_subtotal(key: Str) -> Bool { key is "total" | "all" | "all grades" }

// `rows` are all the rows of one school.
fn gather_school(rows: [Row], earlier_year: Str) -> School {
  name = rows[0].school
  var grades = Map<Text, Grade>(), seen = Set<(Text, Text)>()
  for row in rows {
    key = grade_key(row.grade)
    if not seen.add((key, row.year)) {
      fail at_line(row.line, "{name} already has a row for grade {row.grade} in {row.year}")
    }

    edit grade = grades.get_or_insert(key, Grade { name: row.grade })
    if row.year == earlier_year { grade.before = row.days } else { grade.after = row.days }
  }

  if grades.size > 1 and rows.first_where(row => is_subtotal(grade_key(row.grade))) is some(row) {
    fail at_line(row.line, "a total beside {name}'s grades would count its days twice")
  }

  if rows.all(row => row.days.enrolled == 0) {
    fail at_line(rows[0].line, "{name} has no days enrolled in either year")
  }

  School { name, grades: grades.values() }
}
