// Finds the report's columns by their headings.
import csv
import ./mistake { InvalidReport }
import ./names { heading_key, tidy }

const required_columns: List<Text> = ["school", "year", "grade", "attended", "enrolled"]

const columns: List<Text> = required_columns + ["merged_into"]

// Whether schools can be grouped by this column, which they can't if it has another use.
pub fn can_group_by(column: Str) -> Bool {
  not heading_key(column).is_empty() and column_for(column, none).is_empty()
}

pub fn is_for_schools(heading: Str) -> Bool { column_for(heading, none) == "school" }

// Renames each column that's used to its name in `columns`, and the `group_column` to "group".
pub fn find_columns(edit reader: csv.Reader, group_column: Str?) {
  as_written = reader.names
  reader.rename_columns(heading => column_for(heading, group_column))
  for column in required_columns {
    if not reader.names.has(column) { fail no_column_called(column) }
  }

  if group_column is some(column) and not reader.names.has("group") {
    fail no_column_called(column)
  }

  if not reader.names.has("merged_into") { check_none_is_for_mergers(as_written) }
}

// A column that isn't used gets no name, so that two of those can't clash.
fn column_for(heading: Str, group_column: Str?) -> Text {
  key = heading_key(heading)
  if group_column is some(column) and heading_key(column) == key { return "group" }
  columns.first_where(column => heading_key(column) == key) else ""
}

fn no_column_called(column: Str) -> InvalidReport {
  InvalidReport { message: "the first row has no column called {column}" }
}

// To ignore a misnamed column of mergers would draw each of them as a closure.
fn check_none_is_for_mergers(headings: [Text]) {
  heading = headings.first_where(each => tidy(each).lower_ascii().starts_with("merge")) else return
  fail InvalidReport {
    message: "the first row has a column called {tidy(heading)}, but none called merged_into",
  }
}
