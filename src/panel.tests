import server/scenarios
import ./chart_checks {
  check_curves, check_flags_notes, check_numbers_are_readable, check_shows_just, grouped_chart,
  unchecked_names,
}
import ./main { saved_chart, with_tool }
import ./model { GroupedModel, Plan }
import ./samples { grouped, header_with_levels, header_with_mergers, oak, outline_of }
import ./svg_reader { elements, positions, read_grid, read_headings, read_panels }

fn panels_for(rows: Str, asked: Span? = none) -> List<Panel> {
  panels_of(grouped(header_with_levels + rows).outline(), asked)
}

// Returns the heading, and then each line's name and color.
fn contents(panel: Panel) -> Text {
  lines = panel.chart.lines.map(line => "{line.slope.name} ({line.ink})")
  "{panel.heading else ""}: {lines.join(", ")}"
}

const elm_and_oak = """
  Elm,2024,1,95,100,,Lower
  Elm,2025,1,96,100,,
  Oak,2024,1,90,100,,Lower
  Oak,2025,1,92,100,,

  """
const pathways = "Pathways,2024,1,68,100,,Alternative\nPathways,2025,1,70,100,,"

test "the district's panel comes first, with every group's total and no school" {
  expect panels_for(elm_and_oak + pathways).map(panel => contents(panel)) == [
    "District: Lower total (school), Alternative total (school), All schools (district)",
    "Lower: Elm (school), Oak (school), Lower total (district)",
    "Alternative: Pathways (school)",
  ]
}

// Returns the first panel's heading, if there's one school in each of these groups.
fn first_heading(group_names: [Text]) -> Text {
  var rows = ""
  for at, name in group_names { rows.add("S{at},2024,1,8,10,,{name}\nS{at},2025,1,9,10,,\n") }
  headings = panels_for(rows).map(panel => "{panel.heading else ""}")
  expect headings[headings.size - group_names.size..] == group_names
  headings[0]
}

test first_heading {
  ["District"]                              => "District"
  ["Districts", "All groups"]               => "District"
  ["Charter", "dISTRICT"]                   => "All groups"
  ["DİSTRİCT", "All groups*"]               => "All groups"
  ["ALL GROUPS", "District"]                => "All groups*"
  ["All groups*", "District", "all groups"] => "All groups**"
  ["All groups**", "District", "All groups", "District*"] => "All groups*"
}

test "the first panel is All groups if a group is called District" with scenarios {
  with_tool(() => {
    text = """
      school,year,grade,attended,enrolled,sector
      Oak,2024,1,900,1000,District
      Oak,2025,1,910,1000,District
      Elm,2024,1,940,1000,District
      Elm,2025,1,950,1000,District
      Ash,2024,1,880,1000,Charter
      Ash,2025,1,860,1000,Charter
      """
    saved = saved_chart("--by sector", text)
    expect read_headings(elements(saved)) == ["All groups", "District", "Charter"]
    expect saved.contains(">District total<") and saved.contains(">All schools<")
  })
}

test "a group that isn't shown doesn't change the first panel's heading" {
  rows = elm_and_oak + pathways.replace("Alternative", "District") + "Alternative"
  expect panels_for(rows)[0].heading == "District"
}

test "one group has no district's panel" {
  expect panels_for(elm_and_oak).map(panel => contents(panel))
    == ["Lower: Elm (school), Oak (school), Lower total (district)"]
}

test "a school far from the others only stretches its own panel's scale, and the district's" {
  scales = panels_for(elm_and_oak + pathways).map(panel => panel.chart.scale)
  expect scales.map(scale => (scale.low, scale.high)) == [(650, 950), (900, 960), (680, 700)]
}

test "the axes line up, with room for one panel's long name and another's crowd" {
  var rows = elm_and_oak.replace("Elm", "m".repeat(100))
  for school in 0..40 {
    rows.add("S{school},2024,1,10,10,,Crowd\nS{school},2025,1,0,10,,\n")
  }

  charts = panels_for(rows).map(panel => panel.chart)
  first = charts[0]
  expect first.left_x > 1300 and first.width - first.right_x > 1300
  expect first.right_x - first.left_x == 533
  for chart in charts {
    expect (chart.left_x, chart.right_x, chart.width) == (first.left_x, first.right_x, first.width)
  }
}

fn ends_of_scales(panels: [Panel]) -> List<(Int, Int)> {
  panels.map(panel => (panel.chart.scale.low, panel.chart.scale.high))
}

test "every panel has the scale that's asked for, however little of it the lines use" {
  expect ends_of_scales(panels_for(elm_and_oak + pathways, Span { low: 3, high: 99 }))
    == [(30, 990), (30, 990), (30, 990)]
}

test "a school that's off that scale widens it in every panel" {
  expect ends_of_scales(panels_for(elm_and_oak + pathways, Span { low: 85, high: 100 }))
    == [(680, 1000), (680, 1000), (680, 1000)]
}

test "so does a predecessor, or a second ending, but only if it's drawn" {
  asked = Span { low: 84, high: 93 }

  // Grove's line runs from 87.5% to 90%.
  merged = outline_of(
    "Ash,2024,1,80,100,Grove\nBay,2024,1,95,100,Grove\nGrove,2025,1,9,10,",
    header_with_mergers,
  )
  expect ends_of_scales(panels_of(merged, asked)) == [(800, 950)]

  // Oak's runs from 92% to 84.8%, and its second ending is 93.2%.
  flagged = outline_of(oak)
  expect ends_of_scales(panels_of(flagged, asked)) == [(840, 940)]

  // This one's runs from 85% to 92%, and its same-mix ending of 94% doesn't change the story.
  plain = outline_of("Fir,2024,1,85,100\nFir,2025,1,94,100\nFir,2025,2,918,1000")
  expect ends_of_scales(panels_of(plain, asked)) == [(840, 930)]
}

test "the shared scale is as tall as the tallest panel's own, whichever that is" {
  // One group of 40 schools is taller than the district's panel, and 40 groups of one are shorter.
  group_count = each(1, 40)
  var rows = pathways + "\n"
  for school in 0..40 {
    rows.add("S{school},2024,1,9,10,,G{school % group_count}\nS{school},2025,1,8,10,,\n")
  }

  own = panels_for(rows).map(panel => panel.chart.scale.height)
  expect own.has(480) and own.max() == if group_count == 1 { 1066 } else { 1092 }
  for panel in panels_for(rows, Span { low: 60, high: 100 }) {
    expect panel.chart.scale.height == own.max()
  }
}

test "labels that tie keep their order on a scale that's asked for" {
  // Oak is flagged, and every school starts at 92%.
  rows = oak + "B,2024,6,92,100\nB,2025,6,9,10\nA,2024,6,92,100\nA,2025,6,9,10"
  chart = panels_of(outline_of(rows), Span { low: 0, high: 100 })[0].chart
  expect chart.left.map(label => label.end.name) == ["B", "A", "All schools", "Oak"]
}

test "each panel is a whole chart of just its own lines" (plan: Plan, seed: u64) {
  made_up = GroupedModel(plan, seed)
  expected = made_up.panels()
  panels = read_panels(grouped_chart(made_up.csv))
  expect panels.map(panel => panel[1].text) == expected.map(panel => panel.heading)
  for at, panel in panels {
    lines = expected[at].lines
    check_shows_just(panel, lines, has_moves: not expected[at].moved.is_empty())
    check_curves(panel, lines)
    check_flags_notes(panel, lines)
    check_numbers_are_readable(panel)
    expect unchecked_names(panel)
      == lines.filter(line => line.is_unchecked()).map(line => line.name)

    // The scale reaches less than a step past the dots, unless it has to cover a whole point.
    grid = read_grid(panel)
    step = grid.bottom / (positions(panel, "grid").size - 1)
    dots = panel.filter(each => each.tag.name == "circle").map(dot => dot.number("cy"))
    expect grid.high - grid.low == 10
      or (dots.any(y => y <= step) and dots.any(y => y >= grid.bottom - step))
  }
}
