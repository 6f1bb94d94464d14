import ./samples { grouped, header_with_levels }

fn panels_for(rows: Str) -> List<Panel> {
  sorted = grouped(header_with_levels + rows)
  panels_of(sorted.whole, sorted.groups)
}

// Returns the heading, and then each line's name and color.
fn contents(panel: Panel) -> Text {
  lines = panel.chart.lines.map(line => "{line.slope.name} ({line.ink})")
  "{panel.heading else ""}: {lines.join(", ")}"
}

const elm_and_oak = """
  Elm,2024,1,95,100,,Lower
  Elm,2025,1,96,100,,
  Oak,2024,1,90,100,,Lower
  Oak,2025,1,92,100,,

  """
const pathways = "Pathways,2024,1,68,100,,Alternative\nPathways,2025,1,70,100,,"

test "the district's panel comes first, with every group's total and no school" {
  expect panels_for(elm_and_oak + pathways).map(panel => contents(panel)) == [
    "District: Lower total (school), Alternative total (school), All schools (district)",
    "Lower: Elm (school), Oak (school), Lower total (district)",
    "Alternative: Pathways (school)",
  ]
}

test "one group has no district's panel" {
  expect panels_for(elm_and_oak).map(panel => contents(panel))
    == ["Lower: Elm (school), Oak (school), Lower total (district)"]
}

test "a school far from the others only stretches its own panel's scale, and the district's" {
  scales = panels_for(elm_and_oak + pathways).map(panel => panel.chart.scale)
  expect scales.map(scale => (scale.low, scale.high)) == [(650, 950), (900, 960), (680, 700)]
}

test "the axes line up, with room for one panel's long name and another's crowd" {
  var rows = elm_and_oak.replace("Elm", "m".repeat(100))
  for school in 0..40 {
    rows.add("S{school},2024,1,10,10,,Crowd\nS{school},2025,1,0,10,,\n")
  }

  charts = panels_for(rows).map(panel => panel.chart)
  first = charts[0]
  expect first.left_x > 1300 and first.width - first.right_x > 1300
  expect first.right_x - first.left_x == 533
  for chart in charts {
    expect (chart.left_x, chart.right_x, chart.width) == (first.left_x, first.right_x, first.width)
  }
}
