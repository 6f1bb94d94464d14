// Draws the labels beside a scale, each with its dot and its leader.
part proofs/labels

import markup
import ./layout { Chart, End, Label }
import ./scale { Pixels }
import ./svg { has, has_text, includes, joined, listing_includes, weight, wrapping_includes }
import ./wording

const dot_to_leader: Pixels = 7
const leader_to_words: Pixels = 4
const change_to_name: Pixels = 14
const baseline_drop: Pixels = 4.5  // from the middle of a label down to its baseline

pub type Side = left | right

pub fn all_labels(chart: Chart, labels: [Label], side: Side) -> List<Html> {
  claim every label in labels { draws_label(result, chart, label, side) }

  elements = labels.map(label => labeled_end(chart, label, side))
  prove every at, label in labels { draws_label(elements, chart, label, side) } by {
    listing_includes(elements, [elements[at]])
  }

  elements
}

// The dot stays on the scale, and a leader runs from it to wherever the words had to go.
fn labeled_end(chart: Chart, label: Label, side: Side) -> Html {
  claim draws_label([result], chart, label, side)

  Label { end, place } = label
  (x, outward) = if side is :left { (chart.left_x, -1) } else { (chart.right_x, 1) }
  words_x = x + chart.leader_width * outward
  leader_start = x + dot_to_leader * outward
  leader_end = words_x - leader_to_words * outward
  leader: Html = """
    <path d="M{leader_start} {place.end_y}L{leader_end} {place.text_y}" stroke="{end.ink.color}" stroke-width="0.7" opacity="0.55"/>

    """
  texts = words(end, words_x, baseline_of(label), side)
  var parts: List<Html> = [leader, dot(end, x, place.end_y)]
  parts.extend(texts)
  proof listing_includes(parts, texts)
  prove draws_label(parts, chart, label, side)
  styled(parts, end, side)
}

fn baseline_of(label: Label) -> Pixels {
  claim result == label.place.text_y + 4.5

  label.place.text_y + baseline_drop
}

fn styled(take parts: List<Html>, end: End, side: Side) -> Html {
  claim includes([result], parts)

  style: Literal = if end.is_supposed { "italic" } else { "normal" }
  font_weight = weight(end.ink.is_bold and not end.is_supposed)
  spec given = parts
  body = joined(parts)
  element: Html = """
    <g class="{side}" fill="{end.ink.color}" font-weight="{font_weight}" font-style="{style}">
    {body}</g>

    """
  proof wrapping_includes(element, body, given)
  element
}

fn dot(end: End, x: Pixels, y: Pixels) -> Html {
  claim has_text(result, dot_tag(x, y))

  fill: Literal = if end.is_supposed { "#fff" } else { end.ink.color }
  """
    <circle cx="{x}" cy="{y}" r="2.8" fill="{fill}" stroke="{end.ink.color}" stroke-width="1.4"/>

    """
}

// `x` is the edge of the words that faces the scale.
fn words(end: End, x: Pixels, baseline: Pixels, side: Side) -> List<Html> {
  claim has(result, words_tag(end.name, baseline, side))
  claim has(result, words_tag(wording.percent(end.rate), baseline, side))

  rate = wording.percent(end.rate)
  match side {
    :left => [ending_at(x, baseline, rate), ending_at(x - layout.rate_width, baseline, end.name)]
    :right => {
      name_x = x + layout.rate_width + layout.change_width
      [
        starting_at(x, baseline, rate),
        ending_at(name_x - change_to_name, baseline, end.change),
        starting_at(name_x, baseline, end.name),
      ]
    }
  }
}

fn ending_at(x: Pixels, baseline: Pixels, text: Str) -> Html {
  claim has_text(result, words_tag(text, baseline, :left))

  "<text x=\"{x}\" y=\"{baseline}\" text-anchor=\"end\">{text}</text>\n"
}

fn starting_at(x: Pixels, baseline: Pixels, text: Str) -> Html {
  claim has_text(result, words_tag(text, baseline, :right))

  "<text x=\"{x}\" y=\"{baseline}\">{text}</text>\n"
}
