// Finds a report's two years, and which is the earlier.
import ./mistake { InvalidReport, at_line }
import ./rows { Row }

// Returns the earlier year and then the later, as they're written.
pub fn two_years(rows: [Row]) -> (Text, Text) {
  var years = List<Text>()
  for row in rows {
    if row.year.size < 4 or not row.year.bytes[..4].all(byte => byte.is_digit()) {
      fail at_line(row.line, "year should be like 2024 or 2024-25, but is {row.year}")
    }

    // This keeps out dates that begin with the month, which would sort wrongly.
    if not (row.year.bytes[..4].to_int() is some(1900..=2999)) {
      fail at_line(row.line, "year should start with 1900 to 2999, but is {row.year}")
    }

    years.push_unique(row.year)
    if years.size > 2 {
      fail at_line(row.line, "{row.year} is a third year, after {years[0]} and {years[1]}")
    }
  }

  years.sort()
  [before, after] = years
    else fail InvalidReport { message: "the report needs two years, but has {years.size}" }

  if before.bytes[..4] == after.bytes[..4] {
    fail InvalidReport { message: "{before} and {after} start in the same year" }
  }

  (before, after)
}
