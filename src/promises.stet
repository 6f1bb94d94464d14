// Claims that join the steps, from a report as it was read to the chart. picture.stet goes on from
// the chart to the SVG's text.
import ./district { District }
import ./fraction { Fraction }
import ./layout { Chart, End, Line }
import ./mix
import ./panel
import ./report { Report }
import ./scale { Span }
import ./school { School }

spec fn names(ends: [End], school: School) -> Bool {
  any end in ends {
    end.name == school.name or end.name.bytes == school.name.bytes + " (closed)".bytes
  }
}

spec fn has_label(chart: Chart, school: School) -> Bool {
  names(layout.ends_of(chart.left), school) or names(layout.ends_of(chart.right), school)
}

// Takes the same two steps as main and the picture do. It's only here for its claims.
pub fn chart_of(source: Report, min_gap: Fraction, asked: Span?) -> Chart {
  claim every school in source.schools { has_label(result, school) }

  // This covers merged schools and the whole district too.
  claim every line in result.lines {
    if mix.total_movement(line.slope.grades) < 0 and mix.every_grade_rose(line.slope.grades) {
      line.slope.outcome.flag == :fell_while_grades_rose
    }
  }

  schools = District(source, min_gap)
  chart = panel.ungrouped(schools, asked)[0].chart
  proof every_slope_has_a_line(schools, chart.lines)
  prove every school in source.schools {
    every line in chart.lines {
      if line.slope.shows(school) { has_label(chart, school) }
    }
  }

  prove every slope in schools.slopes() { slope.is_worked_out(min_gap) }
  chart
}

proof fn every_slope_has_a_line(schools: District, lines: [Line]) {
  require is_permutation(lines.map(line => line.slope), schools.slopes())
  claim every slope in schools.schools {
    any line in lines { line.slope == slope }
  }

  claim every line in lines { schools.slopes().has(line.slope) }
}
