// Claims that join the steps, from a report as it was read to the chart. picture.stet goes on from
// the chart to the SVG's text.
import ./district { District, Slope }
import ./fraction { Fraction }
import ./groups { Group }
import ./layout { Chart, End, Line }
import ./mix
import ./outline { Outline }
import ./panel { Panel, are_lined_up, share_a_scale }
import ./report { Report }
import ./scale { Span }
import ./school { School }

spec fn names(ends: [End], school: School) -> Bool {
  any end in ends {
    end.name == school.name or end.name.bytes == school.name.bytes + " (closed)".bytes
  }
}

spec fn has_label(chart: Chart, school: School) -> Bool {
  names(layout.ends_of(chart.left), school) or names(layout.ends_of(chart.right), school)
}

// Takes the steps that main and the picture take without --by. It's only here for its claims.
pub fn ungrouped_chart(source: Report, min_gap: Fraction, asked: Span?) -> Chart {
  claim every school in source.schools { has_label(result, school) }

  // This covers merged schools and the whole district too.
  claim every line in result.lines {
    if mix.total_movement(line.slope.grades) < 0 and mix.every_grade_rose(line.slope.grades) {
      line.slope.outcome.flag == :fell_while_grades_rose
    }
  }

  whole = District(source, min_gap)
  spec shown = whole
  chart = panel.panels_of(Outline.ungrouped(whole), asked)[0].chart
  proof every_slope_has_a_line(shown, chart.lines)
  prove every school in source.schools {
    every line in chart.lines {
      if line.slope.shows(school) { has_label(chart, school) }
    }
  }

  prove every slope in shown.slopes() { slope.is_worked_out(min_gap) }
  chart
}

proof fn every_slope_has_a_line(whole: District, lines: [Line]) {
  require is_permutation(lines.map(line => line.slope), whole.slopes())
  claim every slope in whole.schools {
    any line in lines { line.slope == slope }
  }

  claim every line in lines { whole.slopes().has(line.slope) }
}

spec fn group_slopes(group: Group) -> [Slope] {
  if group.lines.size >= 2 { group.lines + [group.total] } else { group.lines }
}

spec fn district_slopes(whole: District, groups: [Group]) -> [Slope] {
  totals = groups.map(group => group.total)
  if whole.overall is some(all) { totals + [all] } else { totals }
}

// Takes the steps that main and the picture take with --by, once the lines are in groups. It's only
// here for its claims.
pub fn grouped_panels(whole: District, groups: [Group], asked: Span?) -> List<Panel> {
  proved require groups.all_distinct(group => group.name)
  claim result.all_distinct(each => each.heading)
  claim result.size == groups.size + if groups.size >= 2 { 1 } else { 0 }
  claim if groups.size >= 2 { result[0].chart.is_for(district_slopes(whole, groups)) }
  claim every i, group in groups {
    spec own = result[if groups.size >= 2 { i + 1 } else { i }]
    own.heading == group.name and own.chart.is_for(group_slopes(group))
  }

  claim are_lined_up(result)
  claim if asked is not none { share_a_scale(result) }

  panel.panels_of(Outline.grouped(whole, groups), asked)
}
