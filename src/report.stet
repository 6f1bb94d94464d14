// Reads a district's report, which has a row for each school, year and grade. A report with several
// mistakes is refused for the first that's found, so the order of the steps matters.
import csv
import ./gathering { gather_schools }
import ./mistake { InvalidReport, at_line }
import ./rows { Row, read_rows }
import ./school { School, are_mergers_sound }
import ./totals
import ./years { two_years }

// The schools are in the order that the file first names them.
pub type Report {
  pub readonly before: Text,
  pub readonly after: Text,
  pub readonly schools: List<School>,
}
  claim every school in @schools { school.is_open(:before) or school.is_open(:after) }
  claim are_mergers_sound(@schools)

// Without a `group_column`, no school has a group.
pub fn parse(contents: [u8], group_column: Str? = none) -> Report {
  text = contents.utf8() else fail InvalidReport { message: "the report isn't UTF-8 text" }
  rows = read_rows(text, group_column) catch csv.ParseError(e) {
    fail InvalidReport { message: "{e}" }
  }

  check_total_fits(rows)
  totals.check_no_school_is_a_total(rows)
  (before, after) = two_years(rows)
  Report { before, after, schools: gather_schools(rows, before, after) }
}

// Every later sum of days is part of this one, so none of them can overflow.
fn check_total_fits(rows: [Row]) {
  var total = 0
  for row in rows {
    total = total.checked_add(row.days.enrolled)
      else fail at_line(row.line, "there are too many days to add up")
  }
}
