// Refuses a row whose quotes may have taken in another row. CSV reads all that's between two quotes
// as one cell, even if they were meant as ditto marks.
import csv
import ./mistake { at_line }

const line_breaks = ascii_set("\r\n")

// Returns a reader that has read the headings.
pub fn read_headings(text: Str, separator: csv.Separator) -> csv.Reader {
  reader = csv.named_reader(text, separator)
  check_hides_no_row(reader.names, reader, separator)
  reader
}

// Returns false at the end of the text.
pub fn next_row(edit reader: csv.Reader, separator: csv.Separator) -> Bool {
  has_row = reader.next() catch e {
    // Stray quotes in two different columns also leave the wrong number of cells.
    if e.kind is :wrong_cell_count { check_hides_no_row(reader.row, reader, separator) }
    fail e
  }

  if has_row { check_hides_no_row(reader.row, reader, separator) }
  has_row
}

// `cells` are what `reader` has just read.
fn check_hides_no_row(cells: [Text], reader: csv.Reader, separator: csv.Separator) {
  if could_hide_a_row(cells, separator, reader.names.size) {
    fail at_line(
      reader.line,
      "a quoted cell spans lines and could hide a row, so look for a stray quote",
    )
  }
}

fn could_hide_a_row(cells: [Text], separator: u8, column_count: Int) -> Bool {
  if not cells.any(cell => spans_lines(cell)) { return false }

  // Ditto marks in several columns can share a row's separators among several cells.
  dittoed = cells.filter(cell => is_between_ditto_marks(cell, separator)).join("")
  has_room_for_a_row(dittoed, separator, column_count)
    or cells.any(cell => has_room_for_a_row(cell, separator, column_count))
}

fn spans_lines(cell: Str) -> Bool { cell.find_in(line_breaks) is not none }

fn has_room_for_a_row(cell: Str, separator: u8, column_count: Int) -> Bool {
  spans_lines(cell) and cell.bytes.count(byte => byte == separator) >= column_count - 1
}

// A ditto mark is all that its own cell has, so a separator or a line break is on each side of it.
fn is_between_ditto_marks(cell: Str, separator: u8) -> Bool {
  (some(first), some(last)) = (cell.bytes.first(), cell.bytes.last()) else return false
  [first, last].all(byte => byte == separator or line_breaks.has(byte))
}
