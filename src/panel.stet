// Turns a district into the charts that go one below another, which are several if it's grouped.
import ./district { District, Slope }
import ./font
import ./groups { Group }
import ./layout { Chart, margin }
import ./names
import ./scale { Scale, Span }

// `moved` is its group's. An ungrouped chart is one panel with no heading.
pub data Panel { chart: Chart, heading: Text? = none, moved: Map<Text, Text> = Map() }

spec fn group_slopes(group: Group) -> [Slope] {
  if group.lines.size >= 2 { group.lines + [group.total] } else { group.lines }
}

spec fn district_slopes(whole: District, groups: [Group]) -> [Slope] {
  totals = groups.map(group => group.total)
  if whole.overall is some(all) { totals + [all] } else { totals }
}

spec fn are_lined_up(panels: [Panel]) -> Bool {
  every each in panels {
    each.chart.left_x == panels[0].chart.left_x and each.chart.right_x == panels[0].chart.right_x
  }
}

spec fn share_a_scale(panels: [Panel]) -> Bool {
  every each in panels { each.chart.scale == panels[0].chart.scale }
}

pub fn panels_of(whole: District, groups: [Group], asked: Span? = none) -> List<Panel> {
  proved require groups.all_distinct(group => group.name)
  claim result.all_distinct(each => each.heading)
  claim result.size == groups.size + if groups.size >= 2 { 1 } else { 0 }
  claim if groups.size >= 2 { result[0].chart.is_for(district_slopes(whole, groups)) }
  claim every i, group in groups {
    spec own = result[if groups.size >= 2 { i + 1 } else { i }]
    own.heading == group.name and own.chart.is_for(group_slopes(group))
  }

  claim are_lined_up(result)
  claim if asked is not none { share_a_scale(result) }

  var panels = groups.map(group => group_panel(whole, group))
  if groups.size > 1 { panels.insert(0, district_panel(whole, groups)) }
  if asked is some(span) { panels = on_one_scale(panels, span) }
  lined_up(panels, whole)
}

pub fn ungrouped(whole: District, asked: Span?) -> List<Panel> {
  claim result.size == 1 and result[0].chart.is_for(whole.slopes())

  panels: List<Panel> = [Panel { chart: Chart(whole) }]
  if asked is some(span) { on_one_scale(panels, span) } else { panels }
}

fn group_panel(whole: District, group: Group) -> Panel {
  claim result.heading == group.name and result.chart.is_for(group_slopes(group))

  drawn = District {
    before: whole.before,
    after: whole.after,
    schools: group.lines,
    overall: group.shown_total(),
  }

  Panel { chart: Chart(drawn), heading: group.name, moved: group.moved }
}

// The totals take the schools' place.
fn district_panel(whole: District, groups: [Group]) -> Panel {
  claim result.chart.is_for(district_slopes(whole, groups))
  claim every group in groups { result.heading != group.name }

  drawn = District {
    before: whole.before,
    after: whole.after,
    schools: groups.map(group => group.total),
    overall: whole.overall,
  }

  Panel { chart: Chart(drawn), heading: district_heading(groups) }
}

fn district_heading(groups: [Group]) -> Text {
  claim every group in groups { names.key(group.name) != names.key(result) }

  taken = Set.of(groups.map(group => names.key(group.name)))
  if not taken.has(names.key("District")) { return "District" }
  var heading = "All groups"
  while taken.has(names.key(heading)) { heading.push('*') }
  heading
}

// Puts every chart on the scale that's asked for, which is as tall as the tallest of their own.
fn on_one_scale(take panels: List<Panel>, asked: Span) -> List<Panel> {
  claim result.size == (old panels).size and share_a_scale(result)
  claim result[0].chart.scale.answers(asked, (old panels).flat_map(each => each.chart.rates()))
  claim result[0].chart.scale.height == (old panels).map(each => each.chart.scale.height).max()
  claim every i, each in old panels {
    result[i].heading == each.heading and every slopes: List<Slope> {
      if each.chart.is_for(slopes) { result[i].chart.is_for(slopes) }
    }
  }

  height = panels.map(panel => panel.chart.scale.height).max() else panic("there's a panel")
  scale = Scale.spanning(asked, panels.flat_map(panel => panel.chart.rates()), height)
  for edit panel in panels { panel.chart = panel.chart.on_scale(scale) }
  panels
}

// Gives every chart the most room that any of them needs before, between and after its axes.
fn lined_up(take panels: List<Panel>, whole: District) -> List<Panel> {
  claim result.size == (old panels).size and are_lined_up(result)
  claim if share_a_scale(old panels) { share_a_scale(result) }
  claim every i, each in old panels {
    result[i].heading == each.heading and every slopes: List<Slope> {
      if each.chart.is_for(slopes) { result[i].chart.is_for(slopes) }
    }
  }

  // Each year's name is centered over its axis.
  earlier = font.width(whole.before, layout.year_size).div(2, :up)
  later = font.width(whole.after, layout.year_size).div(2, :up)
  var left = margin + earlier, between = earlier + margin + later, right = later + margin
  for panel in panels {
    chart = panel.chart
    left = max(left, chart.left_x)
    between = max(between, chart.right_x - chart.left_x)
    right = max(right, chart.width - chart.right_x)
  }

  for edit panel in panels {
    panel.chart.left_x = left
    panel.chart.right_x = left + between
    panel.chart.width = left + between + right
  }

  panels
}
