// Helpers for the other tests.
import ./attendance { Days, Grade }
import ./district { District }
import ./fraction { Fraction }
import ./groups { Group }
import ./outline { Outline }
import ./report

// Each year is (days attended, days enrolled).
pub fn grade(name: Str, before: (Int, Int), after: (Int, Int)) -> Grade {
  Grade {
    name,
    before: Days { attended: before.0, enrolled: before.1 },
    after: Days { attended: after.0, enrolled: after.1 },
  }
}

pub fn is_exactly(rate: Fraction?, numerator: Int, denominator: Int) -> Bool {
  rate is some(value) and value.compare(Fraction(numerator, denominator)) == 0
}

// Half a point, as when there's no --min-gap.
pub const usual_gap = Fraction(5, 1000)

pub const header = "school,year,grade,attended,enrolled\n"
pub const header_with_mergers = "school,year,grade,attended,enrolled,merged into\n"

// Every grade at Oak improves while its total falls.
pub const oak = """
  Oak,2024,6,760,800
  Oak,2024,9,160,200
  Oak,2025,6,192,200
  Oak,2025,9,656,800

  """

// Elm just improves.
pub const oak_and_elm = oak + "Elm,2024,6,2700,3000\nElm,2025,6,2850,3000"

// Returns why a report of `start` and then `rows` is refused, or else "accepted".
pub fn refusal(rows: Str, start: Str = header) -> Text {
  _ = report.parse(start + rows) catch e { return e.message }
  "accepted"
}

pub fn district_of(rows: Str, start: Str = header) -> District {
  District(report.parse(start + rows), usual_gap)
}

pub fn outline_of(rows: Str, start: Str = header) -> Outline {
  Outline.ungrouped(district_of(rows, start))
}

// Ash and Birch become Grove, Pine takes in Fir, Yew closes and Larch opens.
pub const mergers = """
  Ash,2024,1,90,100,Grove
  Birch,2024,1,240,300,Grove
  Grove,2025,1,340,400,
  Pine,2024,1,95,100,
  Fir,2024,2,85,100,Pine
  Pine,2025,1,96,100,
  Pine,2025,2,86,100,
  Yew,2024,1,70,100,
  Larch,2025,1,99,100,
  """

pub const header_with_levels = "school,year,grade,attended,enrolled,merged into,level\n"

pub data Grouped { whole: District, groups: List<Group> }

// Reads a whole report, and groups it by its column called level.
pub fn grouped(text: Str) -> Grouped {
  source = report.parse(text, "level")
  whole = District(source, usual_gap)
  Grouped { groups: groups.groups_of(source, whole, usual_gap), whole }
}

pub const hidden_row = "a quoted cell spans lines and could hide a row, so look for a stray quote"

pub const four_rows = header + "A,2024,1,1,2\nA,2025,1,3,4\nA,2024,2,5,6\nA,2025,2,7,8"

pub table Delimiter | text: Str {
  comma             | ","
  semicolon         | ";"
  tab               | "\t"
  bar               | "|"
}

// Puts an unused column at each of `places` in turn. `cell` is given a row's position, where the
// headings' is 0, and the column's position in `places`.
pub fn with_unused(
  text: Str,
  places: [Int],
  delimiter: Delimiter,
  cell: fn(Int, Int) -> Text,
) -> Text {
  var rows = ""
  for at, line in text.lines() {
    var cells = line.split(',').map(each => "{each}")
    for column, place in places { cells.insert(place, cell(at, column)) }
    rows.add("{cells.join(delimiter.text)}\n")
  }

  rows
}

pub fn Grouped.outline(self) -> Outline { Outline.grouped(@whole, @groups) }
