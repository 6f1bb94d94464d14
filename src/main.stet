// Reads a district's report, and prints or saves what the other modules make of it.
part overwrite

import cli
import io
import system
import ./district { District }
import ./fraction { Fraction }
import ./groups
import ./headings
import ./mistake { InvalidReport }
import ./outline { Outline }
import ./picture
import ./report { Report }
import ./scale { Span }
import ./summary

type Hundredths = Decimal(2)
type Points = Hundredths where 0 <= it <= 100, "should be from 0 to 100"

type Column = Text
  where headings.can_group_by(it),
    "should name a column other than school, year, grade, attended, enrolled and merged_into"

// Draws a slope chart of schools' attendance in two years, as SVG. FILE is a CSV with the columns
// school, year, grade, attended and enrolled, and merged_into if any school merged. Without it,
// this reads standard input.
data Options {
  file: cli.FileOrDash?,
  title: Text?,           // the chart's heading
  by: Column?,            // group the schools by this column of the report, such as level
  scale: Span?,           // draw the scale between these percentages, such as 85-100
  table: Bool,            // write the figures as text instead of a chart
  out: cli.File?,         // save to this file instead of printing
  min_gap: Points = 0.5,  // how far apart a school's two endings have to be for a flag
}

Options is cli.Cli {
  file as "FILE",
  by as "--by COLUMN",
  scale as "--scale LOW-HIGH",
  out as "-o --out",
  min_gap as "--min-gap POINTS"
}

fn run(options: Options) {
  input = Input.open(if options.file is some(file) { file.path() } else { none })
  output = options.out?.path()
  text = render(load_report(input, output, options.by), options)
  io.save_or_print(output, add => add(text))
}

fn render(source: Report, options: Options) -> Text {
  outline = outline_of(source, options)
  if options.table { return summary.as_table(outline) }
  title = options.title else "Attendance by school, {outline.before} to {outline.after}"
  picture.as_svg(outline, title, options.scale)
}

fn outline_of(source: Report, options: Options) -> Outline {
  min_gap = Fraction(options.min_gap.units, 10_000)
  whole = District(source, min_gap)
  if options.by is none { return Outline.ungrouped(whole) }
  Outline.grouped(whole, groups.groups_of(source, whole, min_gap))
}

fn main() -> u8 {
  options = cli.read<Options>("slopes") catch e { return cli.report(e) }
  run(options) catch failure {
    return match failure {
      InvalidReport(e) => io.report(1, "slopes: {system.unquoted_line(e.message)}")
      io.Error(e) => io.report(2, "slopes: {e}")
      cli.Error(e) => cli.report(e)
    }
  }

  0
}
