import ./chart_checks {
  chart_for, check_nothing_is_cut_off, check_panels_are_stacked, grouped_chart, in_lower_case,
}
import ./model { GroupedModel, Model, Plan }
import ./samples { header_with_levels, oak, oak_and_elm, outline_of }

test "names and titles can't break the picture" {
  svg = as_svg(outline_of(oak_and_elm.replace("Elm", "<b>&\u{1}")), "</title>")
  expect svg.contains("&lt;b&gt;&amp;\u{fffd}") and not svg.contains("<b>")
  expect svg.count("</title>") == 1
}

test "nothing is cut off" (plan: Plan, seed: u64) {
  check_nothing_is_cut_off(chart_for(Model(plan, seed)))
}

test "nor when crowds push their labels past both ends of the scale" {
  var rows = oak_and_elm + "\n"
  for school in 0..40 { rows.add("S{school},2024,1,10,10\nS{school},2025,1,0,10\n") }
  check_nothing_is_cut_off(in_lower_case(as_svg(outline_of(rows), "Title")))
}

test "the panels don't touch, and their axes line up" (plan: Plan, seed: u64) {
  check_panels_are_stacked(grouped_chart(GroupedModel(plan, seed).csv))
}

test "even when crowds push their labels past both ends of a panel's scale" {
  var rows = copy header_with_levels
  for school in 0..90 {
    (before, after) = if school % 2 == 0 { (10, 0) } else { (0, 10) }
    rows.add("S{school},2024,1,{before},10,,G{school % 2}\nS{school},2025,1,{after},10,,\n")
  }

  check_panels_are_stacked(grouped_chart(rows))
}

test "nothing leaves a grouped picture, however long a group's, a grade's or a year's name is" {
  // Oak is flagged, so its note names grade Nursery.
  rows = header_with_levels + """
    Oak,2024-25,6,760,800,,Middle
    Oak,2024-25,Nursery,160,200,,
    Oak,2025-26,6,192,200,,High
    """
  name = each("Middle", "High", "Nursery", "-25", "-26")
  all = grouped_chart(rows.replace(name, each("m", "学", "oak hill ").repeat(150)))
  check_panels_are_stacked(all)

  width = all[0].numbers("viewBox")[2]
  var years = List<(Int, Int)>()
  for row in all.filter(each => each.tag.name == "text" and each.tag.get("font-size") is not none) {
    length = font.width(row.text, row.number("font-size") / 10).units
    from = row.number("x") - if row.tag.get("text-anchor") == "middle" { length / 2 } else { 0 }
    expect 0 < from and from + length < width
    if row.tag.get("font-size") == "15" { years.push((from, from + length)) }
  }

  expect years[0].1 < years[1].0
}
