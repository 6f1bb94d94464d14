// What it means for the SVG's own text to draw a label.
part of labels

spec fn dot_tag(x: Pixels, y: Pixels) -> [u8] { "<circle cx=\"{x}\" cy=\"{y}\"".bytes }

// A text element from its height on. Words on the left are aligned by their ends.
spec fn words_tag(text: Str, baseline: Pixels, side: Side) -> [u8] {
  start = if side is :left {
    " y=\"{baseline}\" text-anchor=\"end\">".bytes
  } else {
    " y=\"{baseline}\">".bytes
  }

  start + text.bytes.html_escaped() + "</text>".bytes
}

pub spec fn draws_label(parts: [Html], chart: Chart, label: Label, side: Side) -> Bool {
  has(parts, dot_tag(if side is :left { chart.left_x } else { chart.right_x }, label.place.end_y))
    and has(parts, words_tag(label.end.name, baseline_of(label), side))
    and has(parts, words_tag(wording.percent(label.end.rate), baseline_of(label), side))
}
