// Puts the title, the key, and each panel with its notes, on one page of SVG.
import markup
import ./font
import ./key
import ./layout { Chart, Ink, margin }
import ./marks { all_marks, draws, still_draws }
import ./note { Note }
import ./outline { Outline }
import ./panel { Panel }
import ./scale { Pixels, Span }
import ./style
import ./svg { includes, joined, listing_includes, shifted, weight, wrapping_includes }

const min_width: Pixels = 760
const space_above_rule: Pixels = 24
const space_below_rule: Pixels = 16
const space_above_chart: Pixels = 64  // This has room for the years' names.
const space_below_chart: Pixels = 16
const space_above_note: Pixels = 16

// From one row of a paragraph to the next, for each pixel of the font's size.
const row_spacing: Pixels = 1.5

// Parts of the picture, which are added from the top down. `y` is the top of the free space.
type Sheet { width: Pixels, widest_row: Pixels = 0, y: Pixels = margin, parts: List<Html> = [] }

pub fn as_svg(outline: Outline, title: Str, asked: Span? = none) -> Text {
  page(panel.panels_of(outline, asked), outline, title, asked).xml()
}

// The panels' charts are all as wide as each other.
fn page(panels: [Panel], outline: Outline, title: Str, asked: Span?) -> Html {
  claim every each in panels { draws([result], each.chart) }

  var sheet = Sheet { width: max(panels[0].chart.width, min_width) }
  sheet.add_paragraph(title, size: style.title_size, color: Ink.district.color, is_bold: true)
  for paragraph in key.paragraphs(panels, asked) { sheet.add_paragraph(paragraph) }
  for done, shown in panels {
    invariant every each in panels[..done] { draws(sheet.parts, each.chart) }

    spec earlier = sheet.parts
    sheet.add_panel(shown, outline)
    proof listing_includes(sheet.parts, earlier)
    prove every each in panels[..done] { draws(sheet.parts, each.chart) } by {
      still_draws(earlier, sheet.parts, each.chart)
    }
  }

  // A word may be too long to wrap, and nothing in a group's panel may leave the picture.
  if outline.is_grouped() {
    sheet.width = max(sheet.width, sheet.widest_row + margin * 2)
  }

  spec parts = sheet.parts
  svg = sheet.document(title)
  prove every each in panels { draws([svg], each.chart) } by {
    still_draws(parts, [svg], each.chart)
  }

  svg
}

fn Sheet.add_panel(edit self, shown: Panel, outline: Outline) {
  claim (old @parts).is_prefix_of(@parts)
  claim draws(@parts, shown.chart)

  if shown.heading is some(heading) { @add_heading(heading) }
  @add_chart(shown.chart, outline)
  for each in note.notes_for(shown, outline.before) {
    invariant draws(@parts, shown.chart)

    spec earlier = @parts
    @add_note(each)
    proof still_draws(earlier, @parts, shown.chart)
  }
}

fn Sheet.add_note(edit self, shown: Note) {
  claim (old @parts).is_prefix_of(@parts)

  @y += space_above_note
  @add_paragraph(
    shown.heading,
    size: style.note_heading_size,
    color: shown.ink.color,
    is_bold: true,
  )
  @add_paragraph(shown.text, color: style.note_color)
}

// A rule across the page separates a panel from what's above it.
fn Sheet.add_heading(edit self, heading: Str) {
  claim (old @parts).is_prefix_of(@parts)

  @y += space_above_rule
  @parts.push("""
    <path class="panel" d="M{margin} {@y}H{@width - margin}" stroke="{style.rule_color}"/>

    """)
  @y += space_below_rule
  @add_paragraph(heading, size: style.panel_heading_size, color: Ink.district.color, is_bold: true)
}

fn Sheet.document(take self, title: Str) -> Html {
  claim includes([result], @parts)

  width = @width
  height = @y + margin
  spec given = @parts
  body = joined(take @parts)
  svg: Html = """
    <svg xmlns="http://www.w3.org/2000/svg" width="{width}" height="{height}" viewBox="0 0 {width} {height}" role="img" font-family="Helvetica, Arial, 'Liberation Sans', sans-serif" font-size="{style.text_size}">
    <title>{title}</title>
    <rect width="100%" height="100%" fill="#fff"/>
    {body}</svg>

    """
  proof wrapping_includes(svg, body, given)
  svg
}

fn Sheet.add_paragraph(
  edit self,
  text: Str,
  size: Int = style.text_size,
  color: Literal = style.key_color,
  is_bold: Bool = false,
) {
  claim (old @parts).is_prefix_of(@parts)

  for row in font.wrapped(text, size, @width - margin * 2) {
    baseline = @y + Pixels(size)
    @parts.push("""
      <text x="{margin}" y="{baseline}" font-size="{size}" font-weight="{weight(is_bold)}" fill="{color}">{row}</text>

      """)
    @y += row_spacing * size
    @widest_row = max(@widest_row, font.width(row, size))
  }
}

fn Sheet.add_chart(edit self, chart: Chart, outline: Outline) {
  claim (old @parts).is_prefix_of(@parts)
  claim draws(@parts, chart)

  parts = all_marks(chart, outline.before, outline.after)
  indent = (@width - chart.width).div(2, :down)
  scale_top = @y + space_above_chart - chart.top
  spec drawn = parts
  @parts.push(shifted(parts, indent, scale_top))
  proof still_draws(drawn, @parts, chart)
  @y = scale_top + chart.bottom + space_below_chart
}
