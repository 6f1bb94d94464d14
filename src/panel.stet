// Splits a grouped district into charts that go one below another.
import ./district { District }
import ./font
import ./groups { Group }
import ./layout { Chart, margin }

// `moved` is its group's. An ungrouped chart is one panel with no heading.
pub data Panel { chart: Chart, heading: Text? = none, moved: Map<Text, Text> = Map() }

pub fn panels_of(whole: District, groups: [Group]) -> List<Panel> {
  var panels = groups.map(group => group_panel(whole, group))
  if groups.size > 1 { panels.insert(0, district_panel(whole, groups)) }
  lined_up(panels, whole)
}

fn group_panel(whole: District, group: Group) -> Panel {
  drawn = District {
    before: whole.before,
    after: whole.after,
    schools: group.lines,
    overall: group.shown_total(),
  }

  Panel { chart: Chart(drawn), heading: group.name, moved: group.moved }
}

// The totals take the schools' place.
fn district_panel(whole: District, groups: [Group]) -> Panel {
  drawn = District {
    before: whole.before,
    after: whole.after,
    schools: groups.map(group => group.total),
    overall: whole.overall,
  }

  Panel { chart: Chart(drawn), heading: "District" }
}

// Gives every chart the most room that any of them needs before, between and after its axes.
fn lined_up(take panels: List<Panel>, whole: District) -> List<Panel> {
  // Each year's name is centered over its axis.
  earlier = font.width(whole.before, layout.year_size).div(2, :up)
  later = font.width(whole.after, layout.year_size).div(2, :up)
  var left = margin + earlier, between = earlier + margin + later, right = later + margin
  for panel in panels {
    chart = panel.chart
    left = max(left, chart.left_x)
    between = max(between, chart.right_x - chart.left_x)
    right = max(right, chart.width - chart.right_x)
  }

  for edit panel in panels {
    panel.chart.left_x = left
    panel.chart.right_x = left + between
    panel.chart.width = left + between + right
  }

  panels
}
