import html
import ./samples { district_of, district_with_mergers, mergers, oak, oak_and_elm }

// A label as a reader sees it: where its dot is, where its words are, and what they say.
data Seen { dot_y: F64 = 0.0, text_y: F64 = 0.0, words: List<Text> = [] }

fn number(tag: html.Tag, name: Str) -> F64 {
  tag.get(name)?.to_float() else panic("the attribute is a number")
}

fn tags(svg: Str, class: Str) -> List<html.Tag> {
  var found = List<html.Tag>()
  for token in html.tokens(svg) {
    if token is :start(tag) and tag.get("class") == class { found.push(tag) }
  }

  found
}

fn seen_labels(svg: Str, side: Str) -> List<Seen> {
  var labels = List<Seen>()
  for part in svg.split_text("<g class=\"{side}\"").list()[1..] {
    var seen = Seen {}
    for token in html.tokens("<svg><g {part.cut_text("</g>").0}") {
      if token is :start(tag) and tag.name == "circle" { seen.dot_y = number(tag, "cy") }
      if token is :start(tag) and tag.name == "text" { seen.text_y = number(tag, "y") }
      if token is :text(text) and not text.is_blank() { seen.words.push(text) }
    }

    labels.push(seen)
  }

  labels
}

test "a line runs between its school's two rates" {
  // The scale runs from 80% to 90%, and is 480 pixels high.
  svg = as_svg(district_of("Elm,2024,1,80,100\nElm,2025,1,90,100"), "Title")
  expect tags(svg, "slope").map(tag => (number(tag, "y1"), number(tag, "y2"))) == [(480.0, 0.0)]
  expect seen_labels(svg, "left") == [Seen { dot_y: 480.0, text_y: 484.5, words: ["80.0%", "Elm"] }]
  expect seen_labels(svg, "right")
    == [Seen { dot_y: 0.0, text_y: 4.5, words: ["90.0%", "+10.0", "Elm"] }]
}

type Attended = Int where 880 <= it <= 920
type Crowd = List<(Attended, Attended)> where it.size <= 12

test "in any crowd, the lines stay put and the labels are apart and in order" (crowd: Crowd) {
  // These two fix the scale at 80% to 100%, so that a day is 2.4 pixels.
  var rows =
    "Top,2024,1,1000,1000\nTop,2025,1,1000,1000\nLow,2024,1,800,1000\nLow,2025,1,800,1000\n"
  for at, (before, after) in crowd {
    rows.add("S{at},2024,1,{before},1000\nS{at},2025,1,{after},1000\n")
  }

  svg = as_svg(district_of(rows), "Title")
  lines = tags(svg, "slope")
  expect lines.size == crowd.size + 3
  for (side, attribute) in [("left", "y1"), ("right", "y2")] {
    labels = seen_labels(svg, side)
    expect labels.size == lines.size
    for i in 1..labels.size {
      expect labels[i].text_y - labels[i - 1].text_y > 16.99
      expect labels[i].dot_y >= labels[i - 1].dot_y
    }

    for at, (before, after) in crowd {
      y = F64((1000 - if side == "left" { before } else { after }) * 24) / 10.0
      expect number(lines[at + 2], attribute) == y
      expect labels.filter(seen => seen.words.has("S{at}")).map(seen => seen.dot_y) == [y]
    }
  }
}

test "names and titles can't break the picture" {
  svg = as_svg(district_of(oak_and_elm.replace("Elm", "<b>&\u{1}")), "</title>")
  expect svg.contains("&lt;b&gt;&amp;\u{fffd}") and not svg.contains("<b>")
  expect svg.count("</title>") == 1
}

test "a flagged school has a second ending and a note" {
  // The scale runs from 84% to 94%.
  svg = as_svg(district_of(oak), "Title")
  expect tags(svg, "slope").map(tag => (number(tag, "y1"), number(tag, "y2"))) == [(96.0, 441.6)]
  expect tags(svg, "same-mix").map(tag => (number(tag, "y1"), number(tag, "y2"))) == [(96.0, 38.4)]
  expect seen_labels(svg, "right").map(seen => seen.words.join(" "))
    == ["93.2% +1.2 Oak, same mix", "84.8% −7.2 Oak"]
  expect svg.contains("Oak: fell while every grade improved")
}

test "a school whose story is the same either way has neither" {
  svg = as_svg(district_of("Elm,2024,1,80,100\nElm,2025,1,90,100"), "Title")
  expect tags(svg, "same-mix").is_empty() and not svg.contains("mix")
}

test "every flagged school is shown, even when there are more of them than colors" {
  svg = as_svg(district_of(List.filled_by(7, i => oak.replace("Oak", "S{i}")).join("")), "Title")

  // The district as a whole is the eighth.
  expect tags(svg, "same-mix").size == 8
  expect svg.count("fell while every grade improved") == 8
}

test "each predecessor's dot is joined to the merged school's line" {
  svg = as_svg(district_with_mergers(mergers), "Title")
  left = seen_labels(svg, "left")
  lines = tags(svg, "slope")
  curves = tags(svg, "merger")
  expect curves.size == 4
  for at, (name, line) in [("Ash", 0), ("Birch", 0), ("Pine", 1), ("Fir", 1)] {
    path = curves[at].get("d") else panic("a curve has a path")
    points = path.words()
      .map(word => word.trim_prefix("M").trim_prefix("C").to_float() else panic("a number"))
    expect left.filter(seen => seen.words.has(name)).map(seen => seen.dot_y) == [points[1]]

    (x1, y1) = (number(lines[line], "x1"), number(lines[line], "y1"))
    (x2, y2) = (number(lines[line], "x2"), number(lines[line], "y2"))
    expect points[0] == x1 and x1 < points[6] < x2
    expect (y1 + (y2 - y1) * (points[6] - x1) / (x2 - x1) - points[7]).abs() < 0.1
  }

  expect left.any(seen => seen.words == ["82.5%", "Grove, combined"])
}

test "a school that was only renamed is one line, with its old name on the left" {
  svg = as_svg(district_with_mergers("Old,2024,1,8,10,New\nNew,2025,1,9,10,"), "Title")
  expect tags(svg, "slope").size == 1 and tags(svg, "merger").is_empty()
  expect seen_labels(svg, "left").map(seen => seen.words.join(" ")) == ["80.0% Old"]
  expect seen_labels(svg, "right").map(seen => seen.words.join(" ")) == ["90.0% +10.0 New"]
}

test "the second ending is dashed, and the picture says what its dashes and curves mean" {
  flagged = as_svg(district_of(oak), "Title")
  expect tags(flagged, "same-mix")[0].get("stroke-dasharray") is not none
  expect tags(flagged, "slope")[0].get("stroke-dasharray") is none
  expect flagged.contains("A dashed line ends") and not flagged.contains("Dotted curves")
  expect flagged.contains("With the mix of grades from 2024,")

  merged = as_svg(district_with_mergers(mergers), "Title")
  expect merged.contains("Dotted curves") and not merged.contains("A dashed line ends")
}
