// Turns an outline into the charts that go one below another, which are several if it's grouped.
import ./district { Slope }
import ./font
import ./layout { Chart, margin }
import ./outline { Outline, Section }
import ./scale { Scale, Span }
import ./style

// `heading` and `moved` are its section's.
pub data Panel { chart: Chart, heading: Text? = none, moved: Map<Text, Text> = Map() }

pub spec fn are_lined_up(panels: [Panel]) -> Bool {
  every each in panels {
    each.chart.left_x == panels[0].chart.left_x and each.chart.right_x == panels[0].chart.right_x
  }
}

pub spec fn share_a_scale(panels: [Panel]) -> Bool {
  every each in panels { each.chart.scale == panels[0].chart.scale }
}

pub spec fn Panel.shows(self, section: Section) -> Bool {
  @heading == section.heading and @chart.is_for(section.slopes())
}

// There's a panel for each section. With two or more, the overview comes first.
pub fn panels_of(outline: Outline, asked: Span? = none) -> List<Panel> {
  claim result.all_distinct(each => each.heading)
  claim result.size == outline.sections.size + if outline.sections.size >= 2 { 1 } else { 0 }
  claim if outline.sections.size >= 2 { outline.overview is some(first) and result[0].shows(first) }
  claim every i, section in outline.sections {
    result[if outline.sections.size >= 2 { i + 1 } else { i }].shows(section)
  }

  claim are_lined_up(result)
  claim if asked is not none { share_a_scale(result) }

  var panels = outline.sections.map(section => panel_of(section))
  if panels.size > 1 and outline.overview is some(overview) { panels.insert(0, panel_of(overview)) }
  if asked is some(span) { panels = on_one_scale(panels, span) }
  if outline.is_grouped() { lined_up(panels, outline) } else { panels }
}

fn panel_of(section: Section) -> Panel {
  claim result.shows(section)

  Panel { chart: Chart(section), heading: section.heading, moved: section.moved }
}

// Puts every chart on the scale that's asked for, which is as tall as the tallest of their own.
fn on_one_scale(take panels: List<Panel>, asked: Span) -> List<Panel> {
  claim result.size == (old panels).size and share_a_scale(result)
  claim result[0].chart.scale.answers(asked, (old panels).flat_map(each => each.chart.rates()))
  claim result[0].chart.scale.height == (old panels).map(each => each.chart.scale.height).max()
  claim every i, each in old panels {
    result[i].heading == each.heading and every slopes: List<Slope> {
      if each.chart.is_for(slopes) { result[i].chart.is_for(slopes) }
    }
  }

  height = panels.map(panel => panel.chart.scale.height).max() else panic("there's a panel")
  scale = Scale.spanning(asked, panels.flat_map(panel => panel.chart.rates()), height)
  for edit panel in panels { panel.chart = panel.chart.on_scale(scale) }
  panels
}

// Gives every chart the most room that any of them needs before, between and after its axes.
fn lined_up(take panels: List<Panel>, outline: Outline) -> List<Panel> {
  claim result.size == (old panels).size and are_lined_up(result)
  claim if share_a_scale(old panels) { share_a_scale(result) }
  claim every i, each in old panels {
    result[i].heading == each.heading and every slopes: List<Slope> {
      if each.chart.is_for(slopes) { result[i].chart.is_for(slopes) }
    }
  }

  // Each year's name is centered over its axis.
  earlier = font.width(outline.before, style.year_size).div(2, :up)
  later = font.width(outline.after, style.year_size).div(2, :up)
  var left = margin + earlier, between = earlier + margin + later, right = later + margin
  for panel in panels {
    chart = panel.chart
    left = max(left, chart.left_x)
    between = max(between, chart.right_x - chart.left_x)
    right = max(right, chart.width - chart.right_x)
  }

  for edit panel in panels {
    panel.chart.left_x = left
    panel.chart.right_x = left + between
    panel.chart.width = left + between + right
  }

  panels
}
