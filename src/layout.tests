import ./samples { oak, oak_and_elm, outline_of }

fn chart_of(rows: Str) -> Chart { Chart(outline_of(rows).sections[0]) }

fn names(side: [Label]) -> List<Text> { side.map(label => label.end.name) }

test "each side lists its schools from the highest rate down" {
  chart = chart_of("A,2024,1,9,10\nA,2025,1,7,10\nB,2024,1,7,10\nB,2025,1,9,10")
  expect names(chart.left) == ["A", "All schools", "B"]
  expect names(chart.right) == ["B", "All schools", "A"]
  expect chart.right.map(label => label.end.change) == ["+20.0", "0.0", "−20.0"]
}

test "a school that closed or opened is on one side only" {
  chart = chart_of("A,2024,1,9,10\nB,2025,1,7,10")
  expect names(chart.left) == ["A (closed)", "All schools"]
  expect names(chart.right) == ["B", "All schools"]
  expect chart.right[0].end.change == "new"
}

test "the chart grows to hold a crowd at the end of the scale" {
  var rows = ""
  for school in 0..40 { rows.add("S{school},2024,1,10,10\nS{school},2025,1,0,10\n") }
  chart = chart_of(rows)
  expect chart.left.all(label => label.place.end_y == 0)
  expect chart.top == -340 and chart.bottom == chart.scale.height + 340
  expect chart.leader_width == 170 and chart.right_x - chart.left_x == 533
}

test "the chart grows to hold a long name" {
  long = chart_of(oak_and_elm.replace("Elm", "m".repeat(100)))
  expect long.left_x > 1300 and long.width - long.right_x > 1300
}

test "labels that tie are in the file's order, then the district's, then the flagged schools'" {
  // Oak is flagged, and every school starts at 92%.
  rows = oak + "B,2024,6,92,100\nB,2025,6,9,10\nA,2024,6,92,100\nA,2025,6,9,10"
  expect names(chart_of(rows).left) == ["B", "A", "All schools", "Oak"]
}

test "flagged schools take the colors in turn" {
  chart = chart_of(List.filled_by(6, i => oak.replace("Oak", "S{i}")).join(""))
  expect chart.lines.map(line => line.ink)
    == [:district, :orange, :purple, :green, :pink, :gold, :orange]
}

test "a name in another script gets room too" {
  for (letter, width) in [("Ж", 9), ("学", 13)] {
    chart = chart_of(oak_and_elm.replace("Elm", letter.repeat(100)))
    expect chart.left_x.units > width * 1000
  }
}
