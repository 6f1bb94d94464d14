import ./chart_checks { chart_for, check_curves, check_numbers_are_readable, check_shows_just }
import ./model { Model, Plan }
import ./picture { as_svg }
import ./samples { header_with_mergers, mergers, oak, outline_of }
import ./svg_reader {
  Element, SeenLabel, elements, of_class, read_heights, read_labels, read_lines,
}

fn words_on(all: [Element], side: Str) -> List<Text> {
  read_labels(all, side).map(seen => seen.words.join(" "))
}

test "a line runs between its school's two rates" {
  // The scale runs from 80% to 90%, and is 480 pixels high.
  all = elements(as_svg(outline_of("Elm,2024,1,80,100\nElm,2025,1,90,100"), "Title"))
  expect read_heights(all, "slope") == [(4800, 0)]
  expect read_labels(all, "left")
    == [SeenLabel { dot_y: 4800, text_y: 4845, words: ["80.0%", "Elm"] }]
  expect read_labels(all, "right")
    == [SeenLabel { dot_y: 0, text_y: 45, words: ["90.0%", "+10.0", "Elm"] }]
}

type Attended = Int where 880 <= it <= 920

type Crowd = List<(Attended, Attended)> where it.size <= 12

test "in any crowd, the lines stay put and the labels are apart and in order" (crowd: Crowd) {
  // These two fix the scale at 80% to 100%, so that a day is 2.4 pixels.
  var rows =
    "Top,2024,1,1000,1000\nTop,2025,1,1000,1000\nLow,2024,1,800,1000\nLow,2025,1,800,1000\n"
  for at, (before, after) in crowd {
    rows.add("S{at},2024,1,{before},1000\nS{at},2025,1,{after},1000\n")
  }

  all = elements(as_svg(outline_of(rows), "Title"))
  lines = read_lines(all, "slope")
  expect lines.size == crowd.size + 3
  for (side, end) in [("left", 1), ("right", 3)] {
    labels = read_labels(all, side)
    expect labels.size == lines.size
    for i in 1..labels.size {
      expect labels[i].text_y - labels[i - 1].text_y >= 170
      expect labels[i].dot_y >= labels[i - 1].dot_y
    }

    for at, (before, after) in crowd {
      y = (1000 - if side == "left" { before } else { after }) * 24
      expect lines[at + 2][end] == y
      expect labels.filter(seen => seen.words.has("S{at}")).map(seen => seen.dot_y) == [y]
    }
  }
}

test "a flagged school has a second ending and a note" {
  // The scale runs from 84% to 94%.
  svg = as_svg(outline_of(oak), "Title")
  all = elements(svg)
  expect read_heights(all, "slope") == [(960, 4416)]
  expect read_heights(all, "same-mix") == [(960, 384)]
  expect words_on(all, "right") == ["93.2% +1.2 Oak, same mix", "84.8% −7.2 Oak"]
  expect svg.contains("Oak: fell while every grade improved")
}

test "a school whose story is the same either way has neither" {
  svg = as_svg(outline_of("Elm,2024,1,80,100\nElm,2025,1,90,100"), "Title")
  all = elements(svg)
  expect of_class(all, "same-mix").is_empty() and not svg.contains("mix")
}

test "every flagged school is shown, even when there are more of them than colors" {
  svg = as_svg(outline_of(List.filled_by(7, i => oak.replace("Oak", "S{i}")).join("")), "Title")
  all = elements(svg)

  // The district as a whole is the eighth.
  expect of_class(all, "same-mix").size == 8
  expect svg.count("fell while every grade improved") == 8
}

test "the second ending is dashed, and the picture says what its dashes and curves mean" {
  flagged = as_svg(outline_of(oak), "Title")
  expect of_class(elements(flagged), "same-mix")[0].tag.get("stroke-dasharray") is not none
  expect of_class(elements(flagged), "slope")[0].tag.get("stroke-dasharray") is none
  expect flagged.contains("A dashed line ends") and not flagged.contains("Dotted curves")
  expect flagged.contains("With the mix of grades from 2024,")

  merged = as_svg(outline_of(mergers, header_with_mergers), "Title")
  expect merged.contains("Dotted curves") and not merged.contains("A dashed line ends")
}

test "each predecessor's dot is joined to the merged school's line" {
  all = elements(as_svg(outline_of(mergers, header_with_mergers), "Title"))
  left = read_labels(all, "left")
  lines = read_lines(all, "slope")
  curves = of_class(all, "merger")
  expect curves.size == 4
  for at, (name, line) in [("Ash", 0), ("Birch", 0), ("Pine", 1), ("Fir", 1)] {
    points = curves[at].numbers("d")
    expect left.filter(seen => seen.words.has(name)).map(seen => seen.dot_y) == [points[1]]

    [x1, y1, x2, y2] = lines[line] else panic("a line has two ends")
    expect points[0] == x1 and x1 < points[6] < x2

    // The curve ends less than a tenth of a pixel from the line.
    expect ((y1 - points[7]) * (x2 - x1) + (y2 - y1) * (points[6] - x1)).abs() < x2 - x1
  }

  expect left.any(seen => seen.words == ["82.5%", "Grove, combined"])
}

test "a school that was only renamed is one line, with its old name on the left" {
  all = elements(
    as_svg(outline_of("Old,2024,1,8,10,New\nNew,2025,1,9,10,", header_with_mergers), "Title")
  )
  expect of_class(all, "slope").size == 1 and of_class(all, "merger").is_empty()
  expect words_on(all, "left") == ["80.0% Old"]
  expect words_on(all, "right") == ["90.0% +10.0 New"]
}

test "each predecessor has one curve, which ends on its own successor's line" (
  plan: Plan,
  seed: u64,
) {
  made_up = Model(plan, seed)
  check_curves(chart_for(made_up), made_up.lines)
}

test "the chart shows the model's lines, labels and notes, and no others" (plan: Plan, seed: u64) {
  made_up = Model(plan, seed)
  check_shows_just(chart_for(made_up), made_up.lines)
}

test "no line runs through the scale's numbers" (plan: Plan, seed: u64) {
  check_numbers_are_readable(chart_for(Model(plan, seed)))
}
