// The sentences under the title that say how to read the chart.
import ./panel { Panel }
import ./scale { Span }

// Returns a paragraph for each thing that these panels need explained.
pub fn paragraphs(panels: [Panel], asked: Span?) -> List<Text> {
  var key: List<Text> = [
    "Days attended as a share of days enrolled. Changes are in percentage points, worked out before rounding.",
  ]
  if panels.any(each => each.chart.lines.any(line => line.slope.outcome.flag is not none)) {
    key.push("A dashed line ends where attendance would be with the same mix of grades.")
  }

  if panels.any(each => each.chart.lines.any(line => line.slope.predecessors.size > 1)) {
    key.push("Dotted curves join schools that merged. Their line starts from their combined days.")
  }

  if panels.size > 1 {
    key.push(
      if asked is none {
        "The scales differ from panel to panel, so compare panels by their numbers and not by their slopes."
      } else {
        "The panels share one scale, so equal changes have equal slopes."
      }
    )
  }

  if asked is some(span) and panels[0].chart.scale.span() != span {
    shown = panels[0].chart.scale.span()
    key.push(
      "The scale was widened to hold every rate. It runs from {shown.low}% to {shown.high}%, "
        + "and not from {span.low}% to {span.high}% as asked."
    )
  }

  key
}
