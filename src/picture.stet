// Draws a chart as SVG.
part proofs/picture

import markup
import ./font
import ./fraction { Fraction }
import ./key
import ./layout { Chart, End, Ink, Label, Line, margin }
import ./note { Note }
import ./outline { Outline }
import ./panel { Panel }
import ./scale { Pixels, Span }
import ./wording

const quiet_color = "#66707b"
const min_width: Pixels = 760

type Side = left | right

data Point { x: Pixels, y: Pixels }

// Parts of the picture, which are added from the top down. `y` is the top of the free space.
type Sheet { width: Pixels, widest_row: Pixels = 0, y: Pixels = margin, parts: List<Html> = [] }

pub fn as_svg(outline: Outline, title: Str, asked: Span? = none) -> Text {
  page(panel.panels_of(outline, asked), outline, title, asked).xml()
}

// The panels' charts are all as wide as each other.
fn page(panels: [Panel], outline: Outline, title: Str, asked: Span?) -> Html {
  claim every each in panels { draws([result], each.chart) }

  var sheet = Sheet { width: max(panels[0].chart.width, min_width) }
  sheet.add_paragraph(title, size: 22, color: Ink.district.color, is_bold: true)
  for paragraph in key.paragraphs(panels, asked) { sheet.add_paragraph(paragraph) }
  for done, shown in panels {
    invariant every each in panels[..done] { draws(sheet.parts, each.chart) }

    spec earlier = sheet.parts
    sheet.add_panel(shown, outline)
    proof listing_includes(sheet.parts, earlier)
    prove every each in panels[..done] { draws(sheet.parts, each.chart) } by {
      still_draws(earlier, sheet.parts, each.chart)
    }
  }

  // A word may be too long to wrap, and nothing in a group's panel may leave the picture.
  if outline.is_grouped() {
    sheet.width = max(sheet.width, sheet.widest_row + margin * 2)
  }

  spec parts = sheet.parts
  svg = sheet.document(title)
  prove every each in panels { draws([svg], each.chart) } by {
    still_draws(parts, [svg], each.chart)
  }

  svg
}

fn Sheet.add_panel(edit self, shown: Panel, outline: Outline) {
  claim (old @parts).is_prefix_of(@parts)
  claim draws(@parts, shown.chart)

  if shown.heading is some(heading) { @add_heading(heading) }
  @add_chart(shown.chart, outline)
  for each in note.notes_for(shown, outline.before) {
    invariant draws(@parts, shown.chart)

    spec earlier = @parts
    @add_note(each)
    proof still_draws(earlier, @parts, shown.chart)
  }
}

fn Sheet.add_note(edit self, shown: Note) {
  claim (old @parts).is_prefix_of(@parts)

  @y += 16
  @add_paragraph(shown.heading, size: 14, color: shown.ink.color, is_bold: true)
  @add_paragraph(shown.text, color: "#333a42")
}

// A rule across the page separates a panel from what's above it.
fn Sheet.add_heading(edit self, heading: Str) {
  claim (old @parts).is_prefix_of(@parts)

  @y += 24
  @parts.push("""
    <path class="panel" d="M{margin} {@y}H{@width - margin}" stroke="#aab2bb"/>

    """)
  @y += 16
  @add_paragraph(heading, size: 18, color: Ink.district.color, is_bold: true)
}

fn Sheet.document(take self, title: Str) -> Html {
  claim includes([result], @parts)

  width = @width
  height = @y + margin
  spec given = @parts
  body = joined(take @parts)
  svg: Html = """
    <svg xmlns="http://www.w3.org/2000/svg" width="{width}" height="{height}" viewBox="0 0 {width} {height}" role="img" font-family="Helvetica, Arial, 'Liberation Sans', sans-serif" font-size="{layout.label_size}">
    <title>{title}</title>
    <rect width="100%" height="100%" fill="#fff"/>
    {body}</svg>

    """
  proof wrapping_includes(svg, body, given)
  svg
}

// It takes the parts so that they're freed before the result is copied again.
fn joined(take parts: List<Html>) -> Html {
  claim includes([result], parts)

  "{parts}"
}

fn weight(is_bold: Bool) -> Int {
  if is_bold { 700 } else { 400 }
}

fn Sheet.add_paragraph(
  edit self,
  text: Str,
  size: Int = layout.label_size,
  color: Literal = quiet_color,
  is_bold: Bool = false,
) {
  claim (old @parts).is_prefix_of(@parts)

  for row in font.wrapped(text, size, @width - margin * 2) {
    baseline = @y + Pixels.units(size * 10)
    @parts.push("""
      <text x="{margin}" y="{baseline}" font-size="{size}" font-weight="{weight(is_bold)}" fill="{color}">{row}</text>

      """)
    @y += Pixels.units(size * 15)
    @widest_row = max(@widest_row, font.width(row, size))
  }
}

fn Sheet.add_chart(edit self, chart: Chart, outline: Outline) {
  claim (old @parts).is_prefix_of(@parts)
  claim draws(@parts, chart)

  parts = marks(chart, outline)
  indent = (@width - chart.width).div(2, :down)
  scale_top = @y + 64 - chart.top
  spec drawn = parts
  @parts.push(shifted(parts, indent, scale_top))
  proof still_draws(drawn, @parts, chart)
  @y = scale_top + chart.bottom + 16
}

fn shifted(take parts: List<Html>, x: Pixels, y: Pixels) -> Html {
  claim includes([result], parts)

  body = joined(parts)
  "<g transform=\"translate({x} {y})\">\n{body}</g>\n"
}

fn marks(chart: Chart, outline: Outline) -> List<Html> {
  claim draws(result, chart)

  var parts = grid(chart)
  parts.push(axis(chart, chart.left_x, outline.before))
  parts.push(axis(chart, chart.right_x, outline.after))
  curves = all_curves(chart)
  lines = all_strokes(chart)
  left = all_labels(chart, chart.left, :left)
  right = all_labels(chart, chart.right, :right)
  parts.extend(curves)
  parts.extend(lines)
  parts.extend(scale_numbers(chart))
  parts.extend(left)
  parts.extend(right)
  proof listing_includes(parts, curves)
  proof listing_includes(parts, lines)
  proof listing_includes(parts, left)
  proof listing_includes(parts, right)
  parts
}

fn all_curves(chart: Chart) -> List<Html> {
  claim every line in chart.lines { draws_curves(result, chart, line) }

  curves = chart.lines.flat_map(line => merger_curves(chart, line))
  prove every line in chart.lines { draws_curves(curves, chart, line) } by {
    listing_includes(curves, merger_curves(chart, line))
  }

  curves
}

fn all_strokes(chart: Chart) -> List<Html> {
  claim every line in chart.lines { draws_strokes(result, chart, line) }

  lines = chart.lines.flat_map(line => strokes(chart, line))
  prove every line in chart.lines { draws_strokes(lines, chart, line) } by {
    listing_includes(lines, strokes(chart, line))
  }

  lines
}

fn all_labels(chart: Chart, labels: [Label], side: Side) -> List<Html> {
  claim every label in labels { draws_label(result, chart, label, side) }

  groups = labels.map(label => labeled_end(chart, label, side))
  prove every at, label in labels { draws_label(groups, chart, label, side) } by {
    listing_includes(groups, [groups[at]])
  }

  groups
}

fn grid(chart: Chart) -> List<Html> {
  chart.scale.ticks().map(tick => grid_line(chart, chart.scale.y(tick)))
}

fn grid_line(chart: Chart, y: Pixels) -> Html {
  middle = part_way(chart.left_x, chart.right_x, 2)
  """
    <path class="grid" d="M{chart.left_x} {y}H{middle - 22}M{middle + 22} {y}H{chart.right_x}" stroke="#e6e9ed"/>

    """
}

// These are drawn after the lines, each on a white patch, so that the lines pass behind them.
fn scale_numbers(chart: Chart) -> List<Html> {
  middle = part_way(chart.left_x, chart.right_x, 2)
  chart.scale.ticks().map(tick => {
    scale_number(middle, chart.scale.y(tick), wording.percent(tick).replace(".0", ""))
  })
}

fn scale_number(x: Pixels, y: Pixels, number: Str) -> Html {
  reach = font.width(number, 10).div(2, :up) + 1
  """
    <rect class="patch" x="{x - reach}" y="{y - 6}" width="{reach * 2}" height="12" rx="3" fill="#fff"/>
    <text x="{x}" y="{y + 3.5}" text-anchor="middle" font-size="10" fill="#858e98">{number}</text>

    """
}

fn axis(chart: Chart, x: Pixels, year: Str) -> Html {
  """
    <path d="M{x} 0V{chart.scale.height}" stroke="#aab2bb"/>
    <text x="{x}" y="{chart.top - 22}" text-anchor="middle" font-size="{layout.year_size}" font-weight="700" fill="{Ink.district.color}">{year}</text>

    """
}

fn strokes(chart: Chart, line: Line) -> List<Html> {
  claim draws_strokes(result, chart, line)

  outcome = line.slope.outcome
  (some(before), some(after)) = (outcome.before, outcome.after) else return []
  solid = stroke(chart, before, after, line.ink)
  second = line.slope.second_ending() else return [solid]
  [solid, dashes(chart, before, second.rate, line.ink)]
}

fn stroke(chart: Chart, from: Fraction, to: Fraction, ink: Ink) -> Html {
  claim has_text(result, line_tag("slope", chart, from, to))

  thickness: Pixels = if ink.is_bold { 2.6 } else { 1.4 }
  tag: Html = """
    <line class="slope" x1="{chart.left_x}" y1="{chart.scale.y(from)}" x2="{chart.right_x}" y2="{chart.scale.y(to)}" stroke="{ink.color}" stroke-width="{thickness}"/>

    """
  prove appears_at(tag.text().bytes, line_tag("slope", chart, from, to), 0)
  tag
}

fn dashes(chart: Chart, from: Fraction, to: Fraction, ink: Ink) -> Html {
  claim has_text(result, line_tag("same-mix", chart, from, to))

  tag: Html = """
    <line class="same-mix" x1="{chart.left_x}" y1="{chart.scale.y(from)}" x2="{chart.right_x}" y2="{chart.scale.y(to)}" stroke="{ink.color}" stroke-width="1.8" stroke-dasharray="6 4"/>

    """
  prove appears_at(tag.text().bytes, line_tag("same-mix", chart, from, to), 0)
  tag
}

// Each predecessor's curve runs from its own dot into the merged school's line, a third of the way
// along, and arrives heading the same way as that line.
fn merger_curves(chart: Chart, line: Line) -> List<Html> {
  claim draws_curves(result, chart, line)

  slope = line.slope
  if slope.predecessors.size < 2 { return [] }
  (some(before), some(after)) =
    (slope.outcome.before, slope.outcome.after) else panic("a merged school has days in both years")
  from_y = chart.scale.y(before)
  to_y = chart.scale.y(after)
  bend = Point { x: part_way(chart.left_x, chart.right_x, 6), y: part_way(from_y, to_y, 6) }
  join = Point { x: part_way(chart.left_x, chart.right_x, 3), y: part_way(from_y, to_y, 3) }
  var curves = slope.predecessors.map(school => curve(chart, school.rate, bend, join, line.ink))
  curves.push("""
    <path d="M{join.x} {join.y - 4.5}l4.5 4.5l-4.5 4.5l-4.5 -4.5z" fill="{line.ink.color}"/>

    """)
  curves
}

fn curve(chart: Chart, from: Fraction, bend: Point, join: Point, ink: Ink) -> Html {
  claim has_text(result, curve_tag(chart, from))

  y = chart.scale.y(from)
  """
    <path class="merger" d="M{chart.left_x} {y} C{bend.x} {y} {bend.x} {bend.y} {join.x} {join.y}" fill="none" stroke="{ink.color}" stroke-width="1.7" stroke-dasharray="0.1 3.6" stroke-linecap="round"/>

    """
}

// Returns the point that's one of `parts` equal parts of the way from `from` to `to`.
fn part_way(from: Pixels, to: Pixels, parts: Int) -> Pixels {
  from + (to - from).div(parts, :half_up)
}

// The dot stays on the scale, and a leader runs from it to wherever the words had to go.
fn labeled_end(chart: Chart, label: Label, side: Side) -> Html {
  claim draws_label([result], chart, label, side)

  Label { end, place } = label
  (x, outward) = if side is :left { (chart.left_x, -1) } else { (chart.right_x, 1) }
  words_x = x + chart.leader_width * outward
  leader_start = x + Pixels.units(70 * outward)
  leader_end = words_x - Pixels.units(40 * outward)
  leader: Html = """
    <path d="M{leader_start} {place.end_y}L{leader_end} {place.text_y}" stroke="{end.ink.color}" stroke-width="0.7" opacity="0.55"/>

    """
  texts = words(end, words_x, baseline_of(label), side)
  var parts: List<Html> = [leader, dot(end, x, place.end_y)]
  parts.extend(texts)
  proof listing_includes(parts, texts)
  prove draws_label(parts, chart, label, side)
  styled(parts, end, side)
}

fn baseline_of(label: Label) -> Pixels {
  claim result == label.place.text_y + 4.5

  label.place.text_y + 4.5
}

fn styled(take parts: List<Html>, end: End, side: Side) -> Html {
  claim includes([result], parts)

  style: Literal = if end.is_supposed { "italic" } else { "normal" }
  font_weight = weight(end.ink.is_bold and not end.is_supposed)
  spec given = parts
  body = joined(parts)
  group: Html = """
    <g class="{side}" fill="{end.ink.color}" font-weight="{font_weight}" font-style="{style}">
    {body}</g>

    """
  proof wrapping_includes(group, body, given)
  group
}

fn dot(end: End, x: Pixels, y: Pixels) -> Html {
  claim has_text(result, dot_tag(x, y))

  fill: Literal = if end.is_supposed { "#fff" } else { end.ink.color }
  """
    <circle cx="{x}" cy="{y}" r="2.8" fill="{fill}" stroke="{end.ink.color}" stroke-width="1.4"/>

    """
}

// `x` is the edge of the words that faces the scale.
fn words(end: End, x: Pixels, baseline: Pixels, side: Side) -> List<Html> {
  claim has(result, words_tag(end.name, baseline, side))
  claim has(result, words_tag(wording.percent(end.rate), baseline, side))

  rate = wording.percent(end.rate)
  match side {
    :left => [ending_at(x, baseline, rate), ending_at(x - layout.rate_width, baseline, end.name)]
    :right => {
      name_x = x + layout.rate_width + layout.change_width
      [
        starting_at(x, baseline, rate),
        ending_at(name_x - 14, baseline, end.change),
        starting_at(name_x, baseline, end.name),
      ]
    }
  }
}

fn ending_at(x: Pixels, baseline: Pixels, text: Str) -> Html {
  claim has_text(result, words_tag(text, baseline, :left))

  "<text x=\"{x}\" y=\"{baseline}\" text-anchor=\"end\">{text}</text>\n"
}

fn starting_at(x: Pixels, baseline: Pixels, text: Str) -> Html {
  claim has_text(result, words_tag(text, baseline, :right))

  "<text x=\"{x}\" y=\"{baseline}\">{text}</text>\n"
}
