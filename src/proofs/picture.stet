// What it means for the SVG's own text to draw a chart, and why putting parts together keeps that.
part of picture

spec fn has_text(part: Html, text: [u8]) -> Bool { part.text().bytes.contains(text) }

spec fn has(parts: [Html], text: [u8]) -> Bool {
  opaque
  any part in parts { has_text(part, text) }
}

// How the tag begins for a line from one rate on the left scale to another on the right.
spec fn line_tag(class: Str, chart: Chart, from: Fraction, to: Fraction) -> [u8] {
  "<line class=\"{class}\" x1=\"{chart.left_x}\" y1=\"{chart.scale.y(from)}\" ".bytes
    + "x2=\"{chart.right_x}\" y2=\"{chart.scale.y(to)}\"".bytes
}

// The same for a curve that leaves a rate on the left scale.
spec fn curve_tag(chart: Chart, from: Fraction) -> [u8] {
  "<path class=\"merger\" d=\"M{chart.left_x} {chart.scale.y(from)} ".bytes
}

spec fn draws_strokes(parts: [Html], chart: Chart, line: Line) -> Bool {
  outcome = line.slope.outcome
  (some(before), some(after)) = (outcome.before, outcome.after) else return true
  has(parts, line_tag("slope", chart, before, after))
    and (outcome.flag is none
      or (outcome.same_mix is some(other)
        and has(parts, line_tag("same-mix", chart, before, other))))
}

spec fn draws_curves(parts: [Html], chart: Chart, line: Line) -> Bool {
  line.slope.predecessors.size < 2
    or every school in line.slope.predecessors { has(parts, curve_tag(chart, school.rate)) }
}

spec fn dot_tag(x: Pixels, y: Pixels) -> [u8] { "<circle cx=\"{x}\" cy=\"{y}\"".bytes }

// A text element from its height on. Words on the left are aligned by their ends.
spec fn words_tag(text: Str, baseline: Pixels, side: Side) -> [u8] {
  start = if side is :left {
    " y=\"{baseline}\" text-anchor=\"end\">".bytes
  } else {
    " y=\"{baseline}\">".bytes
  }

  start + text.bytes.html_escaped() + "</text>".bytes
}

spec fn draws_label(parts: [Html], chart: Chart, label: Label, side: Side) -> Bool {
  has(parts, dot_tag(if side is :left { chart.left_x } else { chart.right_x }, label.place.end_y))
    and has(parts, words_tag(label.end.name, baseline_of(label), side))
    and has(parts, words_tag(wording.percent(label.end.rate), baseline_of(label), side))
}

spec fn draws(parts: [Html], chart: Chart) -> Bool {
  (every line in chart.lines {
    draws_strokes(parts, chart, line) and draws_curves(parts, chart, line)
  })
    and (every label in chart.left { draws_label(parts, chart, label, :left) })
    and every label in chart.right { draws_label(parts, chart, label, :right) }
}

// Whether each of `parts` is in one of `wholes`.
spec fn includes(wholes: [Html], parts: [Html]) -> Bool {
  every part in parts { has(wholes, part.text().bytes) }
}

proof fn still_has(parts: [Html], wholes: [Html], text: [u8]) {
  about includes(wholes, parts), has(parts, text)

  require includes(wholes, parts), has(parts, text)

  claim has(wholes, text)
}

proof fn still_draws(parts: [Html], wholes: [Html], chart: Chart) {
  require draws(parts, chart), includes(wholes, parts)
  claim draws(wholes, chart)
}

proof fn listing_includes(wholes: [Html], parts: [Html]) {
  require every part in parts { wholes.has(part) }
  claim includes(wholes, parts)
}

proof fn wrapping_includes(whole: Html, body: Html, parts: [Html]) {
  require whole.text().contains(body.text()), includes([body], parts)
  claim includes([whole], parts)
}
