// Reads a report's text into rows, and checks each one as it comes.
import csv
import ./attendance { Days }
import ./headings
import ./mistake { at_line }
import ./names { tidy }
import ./quotes
import ./separator { separator_of }

// `merged_into` and `group` are empty if the row names none. `group` is spelled as the file first
// spells it.
pub data Row {
  line: Int,
  school: Text,
  year: Text,
  grade: Text,
  days: Days,
  merged_into: Text,
  group: Text,
}

// Without a `group_column`, no row has a group.
pub fn read_rows(text: Str, group_column: Str?) -> List<Row> {
  separator = separator_of(text)
  var reader = quotes.read_headings(text, separator)
  headings.find_columns(edit reader, group_column)

  var rows = List<Row>(), spellings = Map<Text, Text>(), school_groups = Map<(Text, Text), Text>()
  while quotes.next_row(edit reader, separator) {
    if reader.row.all(cell => cell.is_blank()) { continue }
    var row = row_in(reader)
    if not row.group.is_empty() {
      first_spelling = spellings.get_or_insert(names.key(row.group), row.group)
      if row.group != first_spelling { row.group = first_spelling }
      check_has_one_group(row, edit school_groups)
    }

    rows.push(row)
  }

  rows
}

fn row_in(reader: csv.Reader) -> Row {
  attended = count_in(reader, "attended")
  enrolled = count_in(reader, "enrolled")
  if attended > enrolled {
    fail at_line(reader.line, "{attended} days attended is more than {enrolled} days enrolled")
  }

  Row {
    line: reader.line,
    school: required_cell(reader, "school"),
    year: required_cell(reader, "year"),
    grade: required_cell(reader, "grade"),
    days: Days { attended, enrolled },
    merged_into: tidy_cell(reader, "merged_into"),
    group: tidy_cell(reader, "group"),
  }
}

// `school_groups` has the groups that the rows above have named, by a school's key and a year. This
// is checked as each row is read, so that it's reported before any mistake further down.
fn check_has_one_group(row: Row, edit school_groups: Map<(Text, Text), Text>) {
  first = school_groups.get_or_insert((names.key(row.school), row.year), row.group)
  if first != row.group {
    fail at_line(row.line, "{row.school} is in both {first} and {row.group} in {row.year}")
  }
}

fn tidy_cell(reader: csv.Reader, column: Str) -> Text { tidy(reader.get(column) else "") }

fn required_cell(reader: csv.Reader, column: Str) -> Text {
  cell = tidy_cell(reader, column)
  if cell.is_empty() { fail at_line(reader.line, "{column} is blank") }
  cell
}

fn count_in(reader: csv.Reader, column: Str) -> Int {
  cell = required_cell(reader, column)
  if not cell.bytes.all(byte => byte.is_digit()) {
    fail at_line(reader.line, "{column} should be a whole number of days, but is {cell}")
  }

  cell.to_int() else fail at_line(reader.line, "{column} is too large")
}
