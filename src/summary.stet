// The chart's figures as a plain-text table.
import unicode
import ./district { District, Slope }
import ./fraction { Fraction }
import ./wording

pub fn as_table(source: District) -> Text {
  var rows: List<List<Text>> = [
    ["School", source.before, source.after, "Change", "Same mix", "Note"],
  ]
  for slope in source.schools {
    rows.push(row(slope))
    for school in slope.predecessors {
      rows.push(["  from {school.name}", wording.percent(school.rate)])
    }
  }

  if source.overall is some(overall) { rows.push(row(overall)) }
  unicode.format_table(rows, [:left, :right, :right, :right, :right, :left])
}

fn row(slope: Slope) -> List<Text> {
  outcome = slope.outcome
  var cells: List<Text> = [
    slope.name,
    rate_cell(outcome.before),
    rate_cell(outcome.after),
    slope.change().map(change => wording.signed_points(change)) else "-",
    rate_cell(outcome.same_mix),
  ]
  if outcome.flag is some(flag) { cells.push(wording.headline(flag)) }
  if outcome.before is none { cells.push("opened") }
  if outcome.after is none { cells.push("closed") }
  if slope.change() is not none and outcome.same_mix is none {
    cells.push("no grade in both years")
  }

  cells
}

fn rate_cell(rate: Fraction?) -> Text { rate.map(value => wording.percent(value)) else "-" }
