// The chart's figures as a plain-text table.
import unicode
import ./district { District, Slope }
import ./fraction { Fraction }
import ./groups { Group }
import ./mix
import ./wording

const alignments: List<unicode.Align> = [:left, :right, :right, :right, :right, :left]

pub fn as_table(source: District) -> Text {
  var rows: List<List<Text>> = [headings(source)]
  for slope in source.schools { rows.append(rows_of(slope, Map())) }
  if source.overall is some(overall) { rows.push(row(overall)) }
  unicode.format_table(rows, alignments)
}

pub fn as_grouped_table(source: District, groups: [Group]) -> Text {
  var rows: List<List<Text>> = [in_group("Group", headings(source))]
  for group in groups {
    for slope in group.lines {
      for cells in rows_of(slope, group.moved) { rows.push(in_group(group.name, cells)) }
    }

    if group.shown_total() is some(total) { rows.push(in_group(group.name, row(total))) }
  }

  if source.overall is some(overall) { rows.push(in_group("", row(overall))) }
  unicode.format_table(rows, [unicode.Align.left] + alignments)
}

fn headings(source: District) -> List<Text> {
  ["School", source.before, source.after, "Change", "Same mix", "Note"]
}

fn in_group(name: Str, take cells: List<Text>) -> List<Text> {
  cells.insert(0, name)
  cells
}

// The line's own row, and then a "from" row for each of its predecessors.
fn rows_of(slope: Slope, moved: Map<Text, Text>) -> List<List<Text>> {
  has_from_row = slope.predecessors.any(school => school.name == slope.name)
  var rows: List<List<Text>> = [row(slope, if has_from_row { none } else { moved.get(slope.name) })]
  for school in slope.predecessors {
    var cells: List<Text> = ["  from {school.name}", wording.percent(school.rate)]
    if moved.get(school.name) is some(group) { cells.append(["", "", "", wording.was_in(group)]) }
    rows.push(cells)
  }

  rows
}

fn row(slope: Slope, earlier_group: Text? = none) -> List<Text> {
  var remarks = remarks_on(slope)
  if earlier_group is some(group) { remarks.push(wording.was_in(group)) }
  outcome = slope.outcome
  [
    slope.name,
    rate_cell(outcome.before),
    rate_cell(outcome.after),
    slope.change().map(change => wording.signed_points(change)) else "-",
    rate_cell(outcome.same_mix),
    remarks.join("; "),
  ]
}

fn remarks_on(slope: Slope) -> List<Text> {
  outcome = slope.outcome
  if outcome.before is none { return ["opened"] }
  if outcome.after is none { return ["closed"] }
  if slope.is_mix_unchecked() { return ["no grade in both years"] }

  var remarks = List<Text>()
  if outcome.flag is some(flag) { remarks.push(wording.headline(flag)) }
  left_out = mix.not_compared(slope.grades)
  if not left_out.is_empty() {
    remarks.push("grades not compared: {wording.grade_names(left_out)}")
  }

  remarks
}

fn rate_cell(rate: Fraction?) -> Text { rate.map(value => wording.percent(value)) else "-" }
