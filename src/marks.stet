// Draws one chart: its grid, axes, lines and curves, and then its labels.
part proofs/marks

import markup
import ./font
import ./fraction { Fraction }
import ./labels { all_labels, draws_label }
import ./layout { Chart, Ink, Line }
import ./scale { Pixels }
import ./style
import ./svg { has, has_text, includes, listing_includes }
import ./wording

const year_rise: Pixels = 22     // from the top of the chart up to the baseline of a year's name
const grid_gap: Pixels = 22      // on each side of a grid line's middle, where its number goes
const number_drop: Pixels = 3.5  // from a grid line down to its number's baseline
const patch_height = 12
const patch_padding: Pixels = 1
const bold_thickness: Pixels = 2.6
const plain_thickness: Pixels = 1.4
const diamond_reach: Pixels = 4.5  // from where a merger's curves join to each corner of its mark

data Point { x: Pixels, y: Pixels }

// Later marks are drawn over earlier ones.
pub fn all_marks(chart: Chart, earlier_year: Str, later_year: Str) -> List<Html> {
  claim draws(result, chart)

  var parts = grid(chart)
  parts.push(axis(chart, chart.left_x, earlier_year))
  parts.push(axis(chart, chart.right_x, later_year))
  curves = all_curves(chart)
  lines = all_strokes(chart)
  left = all_labels(chart, chart.left, :left)
  right = all_labels(chart, chart.right, :right)
  parts.extend(curves)
  parts.extend(lines)
  parts.extend(scale_numbers(chart))
  parts.extend(left)
  parts.extend(right)
  proof listing_includes(parts, curves)
  proof listing_includes(parts, lines)
  proof listing_includes(parts, left)
  proof listing_includes(parts, right)
  parts
}

fn grid(chart: Chart) -> List<Html> {
  chart.scale.ticks().map(tick => grid_line(chart, chart.scale.y(tick)))
}

fn grid_line(chart: Chart, y: Pixels) -> Html {
  middle = part_way(chart.left_x, chart.right_x, 2)
  """
    <path class="grid" d="M{chart.left_x} {y}H{middle - grid_gap}M{middle + grid_gap} {y}H{chart.right_x}" stroke="{style.grid_color}"/>

    """
}

// These are drawn after the lines, each on a white patch, so that the lines pass behind them.
fn scale_numbers(chart: Chart) -> List<Html> {
  middle = part_way(chart.left_x, chart.right_x, 2)
  chart.scale.ticks().map(tick => {
    scale_number(middle, chart.scale.y(tick), wording.percent(tick).replace(".0", ""))
  })
}

fn scale_number(x: Pixels, y: Pixels, number: Str) -> Html {
  reach = font.width(number, style.scale_number_size).div(2, :up) + patch_padding
  """
    <rect class="patch" x="{x - reach}" y="{y - Pixels(patch_height / 2)}" width="{reach * 2}" height="{patch_height}" rx="3" fill="#fff"/>
    <text x="{x}" y="{y + number_drop}" text-anchor="middle" font-size="{style.scale_number_size}" fill="{style.scale_number_color}">{number}</text>

    """
}

fn axis(chart: Chart, x: Pixels, year: Str) -> Html {
  """
    <path d="M{x} 0V{chart.scale.height}" stroke="{style.rule_color}"/>
    <text x="{x}" y="{chart.top - year_rise}" text-anchor="middle" font-size="{style.year_size}" font-weight="700" fill="{Ink.district.color}">{year}</text>

    """
}

fn all_strokes(chart: Chart) -> List<Html> {
  claim every line in chart.lines { draws_strokes(result, chart, line) }

  lines = chart.lines.flat_map(line => strokes(chart, line))
  prove every line in chart.lines { draws_strokes(lines, chart, line) } by {
    listing_includes(lines, strokes(chart, line))
  }

  lines
}

fn strokes(chart: Chart, line: Line) -> List<Html> {
  claim draws_strokes(result, chart, line)

  outcome = line.slope.outcome
  (some(before), some(after)) = (outcome.before, outcome.after) else return []
  solid = stroke(chart, before, after, line.ink)
  second = line.slope.second_ending() else return [solid]
  [solid, dashes(chart, before, second.rate, line.ink)]
}

fn stroke(chart: Chart, from: Fraction, to: Fraction, ink: Ink) -> Html {
  claim has_text(result, line_tag("slope", chart, from, to))

  thickness = if ink.is_bold { bold_thickness } else { plain_thickness }
  tag: Html = """
    <line class="slope" x1="{chart.left_x}" y1="{chart.scale.y(from)}" x2="{chart.right_x}" y2="{chart.scale.y(to)}" stroke="{ink.color}" stroke-width="{thickness}"/>

    """
  prove appears_at(tag.text().bytes, line_tag("slope", chart, from, to), 0)
  tag
}

fn dashes(chart: Chart, from: Fraction, to: Fraction, ink: Ink) -> Html {
  claim has_text(result, line_tag("same-mix", chart, from, to))

  tag: Html = """
    <line class="same-mix" x1="{chart.left_x}" y1="{chart.scale.y(from)}" x2="{chart.right_x}" y2="{chart.scale.y(to)}" stroke="{ink.color}" stroke-width="1.8" stroke-dasharray="6 4"/>

    """
  prove appears_at(tag.text().bytes, line_tag("same-mix", chart, from, to), 0)
  tag
}

fn all_curves(chart: Chart) -> List<Html> {
  claim every line in chart.lines { draws_curves(result, chart, line) }

  curves = chart.lines.flat_map(line => merger_curves(chart, line))
  prove every line in chart.lines { draws_curves(curves, chart, line) } by {
    listing_includes(curves, merger_curves(chart, line))
  }

  curves
}

// Each predecessor's curve runs from its own dot into the merged school's line, a third of the way
// along, and arrives heading the same way as that line.
fn merger_curves(chart: Chart, line: Line) -> List<Html> {
  claim draws_curves(result, chart, line)

  slope = line.slope
  if slope.predecessors.size < 2 { return [] }
  (some(before), some(after)) =
    (slope.outcome.before, slope.outcome.after) else panic("a merged school has days in both years")
  from_y = chart.scale.y(before)
  to_y = chart.scale.y(after)
  bend = Point { x: part_way(chart.left_x, chart.right_x, 6), y: part_way(from_y, to_y, 6) }
  join = Point { x: part_way(chart.left_x, chart.right_x, 3), y: part_way(from_y, to_y, 3) }
  var curves = slope.predecessors.map(school => curve(chart, school.rate, bend, join, line.ink))
  curves.push(diamond(join, line.ink))
  curves
}

fn diamond(center: Point, ink: Ink) -> Html {
  r = diamond_reach
  """
    <path d="M{center.x} {center.y - r}l{r} {r}l-{r} {r}l-{r} -{r}z" fill="{ink.color}"/>

    """
}

fn curve(chart: Chart, from: Fraction, bend: Point, join: Point, ink: Ink) -> Html {
  claim has_text(result, curve_tag(chart, from))

  y = chart.scale.y(from)
  """
    <path class="merger" d="M{chart.left_x} {y} C{bend.x} {y} {bend.x} {bend.y} {join.x} {join.y}" fill="none" stroke="{ink.color}" stroke-width="1.7" stroke-dasharray="0.1 3.6" stroke-linecap="round"/>

    """
}

// Returns the point that's one of `parts` equal parts of the way from `from` to `to`.
fn part_way(from: Pixels, to: Pixels, parts: Int) -> Pixels {
  from + (to - from).div(parts, :half_up)
}
