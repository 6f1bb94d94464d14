// The chart's figures as a plain-text table.
import unicode
import ./district { Slope }
import ./fraction { Fraction }
import ./mix
import ./outline { Outline }
import ./wording

const alignments: List<unicode.Align> = [:left, :right, :right, :right, :right, :left]
const grouped_alignments: List<unicode.Align> = [unicode.Align.left] + alignments

pub fn as_table(outline: Outline) -> Text {
  headings: List<Text> = ["School", outline.before, outline.after, "Change", "Same mix", "Note"]
  var rows: List<List<Text>> = [
    in_group(if outline.is_grouped() { "Group" } else { none }, headings),
  ]
  for section in outline.sections {
    for slope in section.lines {
      for cells in take rows_of(slope, section.moved) {
        rows.push(in_group(section.heading, cells))
      }
    }

    if section.total is some(total) { rows.push(in_group(section.heading, row(total))) }
  }

  // The overview's lines are the groups' totals, so only its own total is new.
  if outline.overview is some(overview) and overview.total is some(total) {
    rows.push(in_group("", row(total)))
  }

  unicode.format_table(rows, if outline.is_grouped() { grouped_alignments } else { alignments })
}

// Only a grouped table has a column for the group.
fn in_group(name: Str?, take cells: List<Text>) -> List<Text> {
  if name is some(group) { cells.insert(0, group) }
  cells
}

// The line's own row, and then a "from" row for each of its predecessors.
fn rows_of(slope: Slope, moved: Map<Text, Text>) -> List<List<Text>> {
  has_from_row = slope.predecessors.any(school => school.name == slope.name)
  var rows: List<List<Text>> = [row(slope, if has_from_row { none } else { moved.get(slope.name) })]
  for school in slope.predecessors {
    var cells: List<Text> = ["  from {school.name}", wording.percent(school.rate)]
    if moved.get(school.name) is some(group) { cells.append(["", "", "", wording.was_in(group)]) }
    rows.push(cells)
  }

  rows
}

fn row(slope: Slope, earlier_group: Text? = none) -> List<Text> {
  var remarks = remarks_on(slope)
  if earlier_group is some(group) { remarks.push(wording.was_in(group)) }
  outcome = slope.outcome
  [
    slope.name,
    rate_cell(outcome.before),
    rate_cell(outcome.after),
    slope.change().map(change => wording.signed_points(change)) else "-",
    rate_cell(outcome.same_mix),
    remarks.join("; "),
  ]
}

fn remarks_on(slope: Slope) -> List<Text> {
  outcome = slope.outcome
  if outcome.before is none { return ["opened"] }
  if outcome.after is none { return ["closed"] }
  if slope.is_mix_unchecked() { return ["no grade in both years"] }

  var remarks = List<Text>()
  if outcome.flag is some(flag) { remarks.push(wording.headline(flag)) }
  left_out = mix.not_compared(slope.grades)
  if not left_out.is_empty() {
    remarks.push("grades not compared: {wording.grade_names(left_out)}")
  }

  remarks
}

fn rate_cell(rate: Fraction?) -> Text { rate.map(value => wording.percent(value)) else "-" }
