// Finds what separates the report's cells.
import csv
import ./headings

// The guess goes by the first 20 rows, so quoted cells that span lines can mislead it.
pub fn separator_of(text: Str) -> csv.Separator {
  guess = csv.guess_separator(text)
  candidates: List<csv.Separator> = [guess, ',', ';', '\t', '|']
  candidates.first_where(separator => has_school_heading(text, separator)) else guess
}

fn has_school_heading(text: Str, separator: csv.Separator) -> Bool {
  var reader = csv.reader(text, separator)
  has_row = reader.next() catch csv.ParseError(_) { false }
  has_row and reader.row.any(heading => headings.is_for_schools(heading))
}
