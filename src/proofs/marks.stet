// What it means for the SVG's own text to draw a chart, and why putting parts together keeps that.
part of marks

// How the tag begins for a line from one rate on the left scale to another on the right.
spec fn line_tag(class: Str, chart: Chart, from: Fraction, to: Fraction) -> [u8] {
  "<line class=\"{class}\" x1=\"{chart.left_x}\" y1=\"{chart.scale.y(from)}\" ".bytes
    + "x2=\"{chart.right_x}\" y2=\"{chart.scale.y(to)}\"".bytes
}

// The same for a curve that leaves a rate on the left scale.
spec fn curve_tag(chart: Chart, from: Fraction) -> [u8] {
  "<path class=\"merger\" d=\"M{chart.left_x} {chart.scale.y(from)} ".bytes
}

spec fn draws_strokes(parts: [Html], chart: Chart, line: Line) -> Bool {
  outcome = line.slope.outcome
  (some(before), some(after)) = (outcome.before, outcome.after) else return true
  has(parts, line_tag("slope", chart, before, after))
    and (outcome.flag is none
      or (outcome.same_mix is some(other)
        and has(parts, line_tag("same-mix", chart, before, other))))
}

spec fn draws_curves(parts: [Html], chart: Chart, line: Line) -> Bool {
  line.slope.predecessors.size < 2
    or every school in line.slope.predecessors { has(parts, curve_tag(chart, school.rate)) }
}

pub spec fn draws(parts: [Html], chart: Chart) -> Bool {
  (every line in chart.lines {
    draws_strokes(parts, chart, line) and draws_curves(parts, chart, line)
  })
    and (every label in chart.left { draws_label(parts, chart, label, :left) })
    and every label in chart.right { draws_label(parts, chart, label, :right) }
}

pub proof fn still_draws(parts: [Html], wholes: [Html], chart: Chart) {
  require draws(parts, chart), includes(wholes, parts)
  claim draws(wholes, chart)
}
