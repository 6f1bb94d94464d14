import server/scenarios { CommandResult, read_file, run_command }
import ./chart_checks {
  chart_for, check_curves, check_flags_notes, check_nothing_is_cut_off, check_numbers_are_readable,
  check_panels_are_stacked, check_shows_just, ends_for, grouped_chart, in_lower_case,
}
import ./main { saved_chart, with_tool }
import ./model { GroupedModel, Model, ModelLine, Plan }
import ./picture
import ./samples { header_with_levels, outline_of }
import ./svg_reader { Element, elements, of_class, read_grid, read_heights, read_panels }

fn ends_and_step(lowest: Int, highest: Int) -> (Int, Int, Int) {
  scale = Scale.covering([Fraction(lowest, 10_000), Fraction(highest, 10_000)], 500)
  (scale.low, scale.high, scale.step)
}

test ends_and_step {
  8734, 9612     => (870, 970, 10)
  8434, 9612     => (840, 980, 20)
  0, 10_000      => (0, 1000, 100)
  9300, 9300     => (925, 935, 1)
  0, 0           => (0, 10, 1)
  10_000, 10_000 => (990, 1000, 1)
}

test "rates are placed in proportion, from the top" {
  scale = Scale { low: 800, high: 1000, step: 100, height: 500 }
  expect scale.ticks().map(tick => scale.y(tick)) == [500, 250, 0]
  expect scale.y(Fraction(5, 6)) == 416.7
}

type Rate = Int where 0 <= it <= 10_000
type Distance = Int where 0 <= it <= 200

test "every rate is on the scale, which stays within 0% to 100%" (
  a: Rate,
  b: Rate,
  near: Distance,
) {
  for other in [Int(b), min(a + near, 10_000)] {
    rates = [Fraction(a, 10_000), Fraction(other, 10_000)]
    scale = Scale.covering(rates, 500)
    expect 0 <= scale.low and scale.high <= 1000
    expect rates.all(rate => 0 <= scale.y(rate) <= 500)
  }
}

// The rate is in hundredths of a point.
fn ends_when_asked(low: Percent, high: Percent, rate: Int) -> (Int, Int) {
  scale = Scale.spanning(Span { low, high }, [Fraction(9, 10), Fraction(rate, 10_000)], 500)
  (scale.low, scale.high)
}

test ends_when_asked {
  0, 100, 9000   => (0, 1000)
  87, 98, 8700   => (870, 980)
  87, 98, 9800   => (870, 980)
  87, 98, 8699   => (860, 980)
  87, 98, 9801   => (870, 990)
  87, 98, 0      => (0, 980)
  87, 98, 10_000 => (870, 1000)
  10, 20, 9000   => (100, 900)
  95, 96, 9650   => (900, 970)
}

// These are in tenths of a point.
fn ticks_when_asked(low: Percent, high: Percent) -> List<Int> {
  Scale.spanning(Span { low, high }, [], 500).ticks().map(tick => tick.times(1000).rounded(:floor))
}

test ticks_when_asked {
  87, 98  => [870, 880, 900, 920, 940, 960, 980]
  85, 100 => [850, 860, 880, 900, 920, 940, 960, 980, 1000]
  9, 100  => [90, 200, 300, 400, 500, 600, 700, 800, 900, 1000]
  69, 96  => [690, 750, 800, 850, 900, 960]
  97, 100 => [970, 975, 980, 985, 990, 995, 1000]
}

test "every scale that can be asked for has ticks at its ends, and round ones well apart between" {
  for low in 0..100 {
    for high in low + 1..=100 {
      ticks = ticks_when_asked(low, high)
      last = ticks.size - 1
      expect ticks[0] == low * 10 and ticks[last] == high * 10 and 3 <= last <= 10

      step = ticks[2] - ticks[1]
      expect [1, 2, 5, 10, 20, 50, 100].has(step)
      expect ticks[1..last].all(tick => tick % step == 0)
      for i in 0..last {
        gap = ticks[i + 1] - ticks[i]
        expect gap * 20 >= (high - low) * 10 and gap * 2 < step * 3
      }
    }
  }
}

test "a span is read back from its text" (span: Span) {
  expect Span.read("{span.low}-{span.high}") == span and Span.read("{span}") == span
}

test "a span is just digits, a hyphen and digits" {
  for text in [
    "85", "-100", "85--100", "0--0", "85-90-100", "85-100-", "+85-100", "85-+100", " 85-100",
    "85 - 100", "85-100\n", "85%-100%", "85.0-100", "1e1-100", "8_5-100", "85–100", "٨٥-١٠٠",
    "0-18446744073709551716",
  ] {
    expect Span.read(text) is none
  }
}

fn check_chart_on_scale(all: [Element], lines: [ModelLine], ends: (Int, Int), has_moves: Bool) {
  grid = read_grid(all)
  expect (grid.low, grid.high) == ends
  check_shows_just(all, lines, has_moves)
  check_curves(all, lines)
  check_flags_notes(all, lines)
  check_numbers_are_readable(all)

  // No two numbers touch.
  patches = of_class(all, "patch")
  for i in 1..patches.size {
    expect patches[i].number("y") + patches[i].number("height") < patches[i - 1].number("y")
  }
}

test "on a scale that's asked for, the chart still shows just the model's lines, labels and notes" (
  plan: Plan,
  seed: u64,
  asked: Span,
) {
  made_up = Model(plan, seed)
  all = in_lower_case(picture.as_svg(outline_of(made_up.csv, start: ""), "Title", asked))
  check_chart_on_scale(all, made_up.lines, ends_for(asked, made_up.lines), has_moves: false)
  check_nothing_is_cut_off(all)
  expect read_grid(all).bottom == read_grid(chart_for(made_up)).bottom
  expect not all.any(each => each.text.contains("share one scale"))
}

test "and so does each panel, with the same grid as all the others" (
  plan: Plan,
  seed: u64,
  asked: Span,
) {
  made_up = GroupedModel(plan, seed)
  expected = made_up.panels()
  ends = ends_for(asked, expected.flat_map(panel => panel.lines))
  tallest = read_panels(grouped_chart(made_up.csv)).map(panel => read_grid(panel).bottom).max()

  all = grouped_chart(made_up.csv, asked)
  check_panels_are_stacked(all)
  panels = read_panels(all)
  expect panels.map(panel => panel[1].text) == expected.map(panel => panel.heading)
  for at, panel in panels {
    check_chart_on_scale(panel, expected[at].lines, ends, not expected[at].moved.is_empty())
    expect read_grid(panel) == read_grid(panels[0]) and read_grid(panel).bottom == tallest
  }
}

// The tests from here on run the whole command.

const two_schools = header_with_levels + """
  Elm,2024,1,950,1000,,Elementary
  Elm,2025,1,960,1000,,Elementary
  Oak,2024,1,2700,3000,,Elementary
  Oak,2025,1,2760,3000,,Elementary

  """

const two_levels = two_schools + "Harbor,2024,9,1760,2000,,High\nHarbor,2025,9,1800,2000,,High\n"

fn saved_lines(options: Str, input: Str) -> List<(Int, Int)> {
  read_heights(elements(saved_chart(options, input)), "slope")
}

test "the chart is drawn on the scale that's asked for" with scenarios {
  with_tool(() => {
    expect saved_lines("--scale 80-100", two_schools) == [(1200, 960), (2400, 1920), (2100, 1680)]
  })
}

test "so is every panel, where equal changes have equal slopes" with scenarios {
  with_tool(() => {
    district: List<(Int, Int)> = [(2625, 2100), (3600, 3000), (2950, 2400)]
    elementary: List<(Int, Int)> = [(1500, 1200), (3000, 2400), (2625, 2100)]
    high: List<(Int, Int)> = [(3600, 3000)]
    expect saved_lines("--by level --scale 84-100", two_levels) == district + elementary + high
  })
}

test "a scale that a line would leave is widened, and the key says so" with scenarios {
  with_tool(() => {
    expect saved_lines("--scale 93-100", two_schools) == [(2400, 1920), (4800, 3840), (4200, 3360)]
    expect read_file("out.svg") is some(saved)
      and saved.contains("It runs from 90% to 100%, and not from 93% to 100% as asked.")
    expect not run_command("--scale 90-96", input: two_schools).stdout.contains("widened")
  })
}

test "a scale makes no difference to the table, even if a school is off it" with scenarios {
  with_tool(() => {
    plain = """
      School        2024   2025  Change  Same mix  Note
      Elm          95.0%  96.0%    +1.0     96.0%
      Oak          90.0%  92.0%    +2.0     92.0%
      All schools  91.3%  93.0%    +1.8     93.0%

      """
    by_level = """
      Group       School             2024   2025  Change  Same mix  Note
      Elementary  Elm               95.0%  96.0%    +1.0     96.0%
      Elementary  Oak               90.0%  92.0%    +2.0     92.0%
      Elementary  Elementary total  91.3%  93.0%    +1.8     93.0%
      High        Harbor            88.0%  90.0%    +2.0     90.0%
                  All schools       90.2%  92.0%    +1.8     92.0%

      """
    for span in ["0-100", "87-98", "0-1", "085-0100"] {
      expect run_command("--scale {span} --table", input: two_schools)
        == CommandResult { stdout: plain }
      expect run_command("--by level --scale {span} --table", input: two_levels)
        == CommandResult { stdout: by_level }
    }
  })
}

test "a scale in any other form is refused, with or without --table" with scenarios {
  with_tool(() => {
    for span in ["100-80", "90-90", "80-101", "87.5-100", "-5-100", "85-", ""] {
      for rest in ["", " --table"] {
        result = run_command("in.csv --scale={span} -o old{rest}")
        expect result.exit_code == 2 and result.stdout == ""
        expect result.stderr.contains("--scale") and result.stderr.contains("such as 85-100")
      }
    }

    expect read_file("old") == "old"
  })
}
