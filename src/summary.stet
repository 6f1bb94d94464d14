// The chart's figures as a plain-text table.
import unicode
import ./district { District, Slope }
import ./fraction { Fraction }
import ./mix
import ./wording

pub fn as_table(source: District) -> Text {
  var rows: List<List<Text>> = [
    ["School", source.before, source.after, "Change", "Same mix", "Note"],
  ]
  for slope in source.schools {
    rows.push(row(slope))
    for school in slope.predecessors {
      rows.push(["  from {school.name}", wording.percent(school.rate)])
    }
  }

  if source.overall is some(overall) { rows.push(row(overall)) }
  unicode.format_table(rows, [:left, :right, :right, :right, :right, :left])
}

fn row(slope: Slope) -> List<Text> {
  outcome = slope.outcome
  [
    slope.name,
    rate_cell(outcome.before),
    rate_cell(outcome.after),
    slope.change().map(change => wording.signed_points(change)) else "-",
    rate_cell(outcome.same_mix),
    note_cell(slope),
  ]
}

fn note_cell(slope: Slope) -> Text {
  outcome = slope.outcome
  if outcome.before is none { return "opened" }
  if outcome.after is none { return "closed" }
  if slope.is_mix_unchecked() { return "no grade in both years" }

  var remarks = List<Text>()
  if outcome.flag is some(flag) { remarks.push(wording.headline(flag)) }
  left_out = mix.not_compared(slope.grades)
  if not left_out.is_empty() {
    remarks.push("grades not compared: {wording.grade_names(left_out)}")
  }

  remarks.join("; ")
}

fn rate_cell(rate: Fraction?) -> Text { rate.map(value => wording.percent(value)) else "-" }
