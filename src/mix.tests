import server/scenarios { CommandResult, run_command }
import ./main { table_of, with_tool }
import ./samples { grade, header, header_with_mergers, is_exactly, usual_gap }

fn usual_outcome(grades: [Grade]) -> Outcome { outcome(grades, usual_gap) }

test "a total can fall while every grade improves" {
  result = usual_outcome([grade("6", (760, 800), (192, 200)), grade("9", (160, 200), (656, 800))])
  expect is_exactly(result.before, 920, 1000)
  expect is_exactly(result.after, 848, 1000)
  expect is_exactly(result.same_mix, 932, 1000)
  expect result.flag == :fell_while_grades_rose
}

test "that's flagged however small the fall, and however large the gap that's asked for" {
  n = 1_000_000_000_000_000
  grades = [
    grade("6", (9 * n, 10 * n), (9 * n - 899, 10 * n - 1000)),
    grade("9", (5 * n, 10 * n), (5 * n + 501, 10 * n + 1000)),
  ]
  expect outcome(grades, Fraction(1, 1)).flag == :fell_while_grades_rose
}

test "a new grade is left out of the same mix, and a lost one moves as the others did" {
  result = usual_outcome([
    grade("5", (100, 100), (0, 0)),
    grade("6", (80, 100), (90, 100)),
    grade("7", (0, 0), (10, 100)),
  ])
  expect is_exactly(result.same_mix, 100, 100)
  expect result.flag == :fell_while_grades_rose
}

test "the flag goes by the ending that's shown, when that stops at 100% or 0%" {
  // The grade that's left moves 12 points and the total 5, but the ending can only move 7.
  high = usual_outcome([grade("1", (86, 100), (98, 100)), grade("2", (100, 100), (0, 0))])
  expect is_exactly(high.same_mix, 1, 1) and high.flag is none
  low = usual_outcome([grade("1", (14, 100), (2, 100)), grade("2", (0, 100), (0, 0))])
  expect is_exactly(low.same_mix, 0, 1) and low.flag is none
}

test "with no grade in both years, there's nothing to compare" {
  result = usual_outcome([grade("5", (99, 100), (0, 0)), grade("6", (0, 0), (50, 100))])
  expect result.same_mix is none and result.flag is none
}

// The changes are in tenths of a point, and the gap has to be five of those.
fn flag_at(change: Int, same_mix_change: Int) -> Flag? {
  flag_for_gap(Fraction(change, 1000), Fraction(same_mix_change, 1000), usual_gap)
}

test flag_at {
  -3, 2    => :reversed
  3, -2    => :reversed
  -2, 2    => none
  -20, -10 => :explained
  -20, -11 => none
  20, 0    => :explained
  0, 5     => :masked
  10, 20   => :masked
  11, 20   => none
}

// The model's counts are so small that every rate is a whole number of 2520ths.
const whole = 2520

type Few = Int where 0 <= it <= 5
data SmallYear { present: Few, absent: Few }
data SmallGrade { before: SmallYear, after: SmallYear }
type SmallSchool = List<SmallGrade> where it.size <= 6

fn SmallYear.size(self) -> Int { @present + @absent }

fn SmallYear.rate(self) -> Int { @present * whole / @size() }

test "agrees with adding the grades' average change to the earlier rate" (school: SmallSchool) {
  grades = school.map(
    small => grade(
      "any",
      (small.before.present, small.before.size()),
      (small.after.present, small.after.size()),
    )
  )
  result = outcome(grades, Fraction(1, 10))
  both = school.filter(small => small.before.size() > 0 and small.after.size() > 0)
  if both.is_empty() {
    expect result.same_mix is none and result.flag is none
    return
  }

  earlier_size = school.sum(small => small.before.size())
  later_size = school.sum(small => small.after.size())
  compared_size = both.sum(small => small.before.size())
  moved = both.sum(small => small.before.size() * (small.after.rate() - small.before.rate()))

  // These are all parts of `one`.
  one = earlier_size * later_size * compared_size * whole
  start = school.sum(small => small.before.present) * one / earlier_size
  change = school.sum(small => small.after.present) * one / later_size - start
  ending = (start + moved * one / (compared_size * whole)).clamp(0, one)
  expect is_exactly(result.same_mix, ending, one)

  other = ending - start
  expected: Flag? = if change < 0 and both.all(small => small.after.rate() > small.before.rate()) {
    :fell_while_grades_rose
  } else if change > 0 and both.all(small => small.after.rate() < small.before.rate()) {
    :rose_while_grades_fell
  } else if (change - other).abs() * 10 < one {
    none
  } else if change * other < 0 {
    :reversed
  } else if 2 * other.abs() <= change.abs() {
    :explained
  } else if other.abs() >= 2 * change.abs() {
    :masked
  } else {
    none
  }

  expect result.flag == expected
}

// Each grade has a size in each year, which is 0 if it wasn't taught.
type Sizes = List<(Few, Few)> where it.size <= 6
type Percent = Int where 0 <= it <= 100

test "if the grades share one rate in each year, no change of mix explains anything" (
  sizes: Sizes,
  earlier: Percent,
  later: Percent,
) {
  grades = sizes.map(((before, after)) => {
    grade("any", (earlier * before, 100 * before), (later * after, 100 * after))
  })

  result = outcome(grades, Fraction(0, 1))
  expect result.flag is none
  if sizes.any(((before, after)) => before > 0 and after > 0) {
    expect is_exactly(result.same_mix, later, 100)
  }
}

// The tests from here on run the whole command.

test "a school that gave up grades isn't flagged when the mix explains nothing" with scenarios {
  with_tool(() => {
    oak = """
      Oak,2024-25,1,9200,10000,
      Oak,2024-25,2,9200,10000,
      Oak,2024-25,3,9200,10000,
      Oak,2024-25,4,9200,10000,
      Oak,2025-26,1,9400,10000,
      Oak,2025-26,2,9400,10000,
      """
    expect table_of(oak) == """
      School  2024-25  2025-26  Change  Same mix  Note
      Oak       92.0%    94.0%    +2.0     94.0%  grades not compared: 3, 4

      """

    // A dashed line, its label and its note would each mention the mix.
    chart = run_command("-", input: header_with_mergers + oak).stdout
    expect chart.contains("94.0%") and not chart.contains("mix")
  })
}

test "giving up grades doesn't excuse a real fall" with scenarios {
  with_tool(() => {
    elm = """
      Elm,2024-25,4,9400,10000,
      Elm,2024-25,5,4700,5000,
      Elm,2024-25,6,4700,5000,
      Elm,2025-26,6,7280,8000,
      Elm,2025-26,7,1820,2000,
      """
    expect table_of(elm) == """
      School  2024-25  2025-26  Change  Same mix  Note
      Elm       94.0%    91.0%    −3.0     91.0%  grades not compared: 4, 5, 7

      """
  })
}

test "a merged school and the district aren't flagged just for losing a grade" with scenarios {
  with_tool(() => {
    rows = """
      Maple,2024-25,1,930,1000,
      Maple,2025-26,1,1900,2000,
      Pine,2024-25,1,930,1000,Maple
      Pine,2024-25,2,3720,4000,Maple
      Willow,2024-25,1,930,1000,
      Willow,2025-26,1,950,1000,
      """
    expect table_of(rows) == """
      School        2024-25  2025-26  Change  Same mix  Note
      Maple           93.0%    95.0%    +2.0     95.0%  grades not compared: 2
        from Maple    93.0%
        from Pine     93.0%
      Willow          93.0%    95.0%    +2.0     95.0%
      All schools     93.0%    95.0%    +2.0     95.0%  grades not compared: 2

      """
  })
}

test "a school that rose by giving up its weakest grade is still flagged" with scenarios {
  with_tool(() => {
    rows = """
      Ash,2024-25,5,9500,10000,
      Ash,2024-25,6,8500,10000,
      Ash,2025-26,5,9520,10000,
      """
    expect table_of(rows) == """
      School  2024-25  2025-26  Change  Same mix  Note
      Ash       90.0%    95.2%    +5.2     90.2%  the mix explains most of the change; grades not compared: 6

      """
  })
}

test "the grades that are left are weighted by their earlier days enrolled" with scenarios {
  with_tool(() => {
    rows = """
      Birch,2024-25,1,2700,3000,
      Birch,2024-25,2,900,1000,
      Birch,2024-25,3,3840,4000,
      Birch,2025-26,1,920,1000,
      Birch,2025-26,2,960,1000,
      """
    expect table_of(rows) == """
      School  2024-25  2025-26  Change  Same mix  Note
      Birch     93.0%    94.0%    +1.0     96.0%  the mix hid most of the change; grades not compared: 3

      """
  })
}

test "a fall while every grade improved is flagged when grades come and go" with scenarios {
  with_tool(() => {
    rows = """
      Cedar,2024-25,5,980,1000,
      Cedar,2024-25,6,900,1000,
      Cedar,2025-26,6,920,1000,
      Cedar,2025-26,7,860,1000,
      """
    expect table_of(rows) == """
      School  2024-25  2025-26  Change  Same mix  Note
      Cedar     94.0%    89.0%    −5.0     96.0%  fell while every grade improved; grades not compared: 5, 7

      """
  })
}

test "the same-mix ending stops at 100% and at 0%" with scenarios {
  with_tool(() => {
    rows = """
      High,2024-25,1,50,100,
      High,2024-25,2,99,100,
      High,2025-26,1,90,100,
      Low,2024-25,1,60,100,
      Low,2024-25,3,2,100,
      Low,2025-26,1,20,100,
      """
    expect table_of(rows) == """
      School       2024-25  2025-26  Change  Same mix  Note
      High           74.5%    90.0%   +15.5    100.0%  grades not compared: 2
      Low            31.0%    20.0%   −11.0      0.0%  the mix hid most of the change; grades not compared: 3
      All schools    52.8%    55.0%    +2.3     52.8%  the mix explains most of the change; grades not compared: 2, 3

      """

    chart = run_command("-", input: header_with_mergers + rows).stdout
    expect chart.contains(">−31.0<") and chart.contains("would have fallen 31.0 points, to 0.0%.")
  })
}

test "a new grade has no part in the same-mix ending" with scenarios {
  with_tool(() => {
    rows = """
      Rowan,2024-25,6,760,800,
      Rowan,2024-25,9,160,200,
      Rowan,2025-26,6,192,200,
      Rowan,2025-26,9,656,800,
      Rowan,2025-26,10,400,500,
      """
    expect table_of(rows) == """
      School  2024-25  2025-26  Change  Same mix  Note
      Rowan     92.0%    83.2%    −8.8     93.2%  fell while every grade improved; grades not compared: 10

      """
  })
}

test "a rise while every grade fell, and a change that the mix reversed, are named" with scenarios {
  with_tool(() => {
    rows = """
      Fir,2024,1,192,200,
      Fir,2024,2,656,800,
      Fir,2025,1,760,800,
      Fir,2025,2,160,200,
      """
    expect table_of(rows).contains("84.8%  92.0%    +7.2     83.0%  rose while every grade fell\n")

    // Now one grade improves, but by too little to lift the same-mix ending above the start.
    expect table_of(rows.replace("760", "776"))
      .contains("84.8%  93.6%    +8.8     83.4%  the mix reversed the change\n")
  })
}

test "the district is flagged by its own grades, and not by its schools' flags" with scenarios {
  with_tool(() => {
    fir = "Fir,2024,1,192,200\nFir,2024,2,656,800\nFir,2025,1,760,800\nFir,2025,2,160,200\n"
    yew = fir.replace("Fir", "Yew").replace("760", "776")
    expected = """
      School        2024   2025  Change  Same mix  Note
      Fir          84.8%  92.0%    +7.2     83.0%  rose while every grade fell
      Yew          84.8%  93.6%    +8.8     83.4%  the mix reversed the change
      All schools  84.8%  92.8%    +8.0     83.2%  the mix reversed the change

      """
    expect run_command("- --table", input: header + fir + yew) == CommandResult { stdout: expected }
  })
}

test "unless it's changed, a flag needs the endings to be just half a point apart" with scenarios {
  with_tool(() => {
    // Grade 1 doesn't move, so the new grade makes all of the change.
    rows = "A,2024,1,9000,10000,\nA,2025,1,9000,10000,\n"
    expect table_of(rows + "A,2025,2,9100,10000,").contains("the mix explains")
    expect not table_of(rows + "A,2025,2,9099,10000,").contains("the mix explains")
  })
}

test "the gap that's asked for is compared with the exact endings" with scenarios {
  with_tool(() => {
    rows = """
      Ash,2024,1,9000,10000
      Ash,2025,1,9000,10000
      Ash,2025,2,9400,10000
      Elm,2024,1,9000,10000
      Elm,2025,1,9000,10000
      Elm,2025,2,9399,10000
      """
    expect table_of(rows, header, "--min-gap 2") == """
      School        2024   2025  Change  Same mix  Note
      Ash          90.0%  92.0%    +2.0     90.0%  the mix explains most of the change; grades not compared: 2
      Elm          90.0%  92.0%    +2.0     90.0%  grades not compared: 2
      All schools  90.0%  92.0%    +2.0     90.0%  grades not compared: 2

      """
  })
}

test "a wider gap drops the lesser flags, but not a fall while every grade improved"
    with scenarios {
  with_tool(() => {
    printed = run_command("in.csv --table --min-gap 100").stdout
    expect printed.contains("fell while every grade improved")
    expect not printed.contains("the mix hid")

    // The district's endings are 1.959 points apart.
    expect run_command("in.csv --table --min-gap 1.95").stdout.contains("the mix hid")
    expect not run_command("in.csv --table --min-gap 1.96").stdout.contains("the mix hid")
  })
}

test "a fall that's too small to show is still flagged, at the widest gap" with scenarios {
  with_tool(() => {
    rows = """
      Oak,2024,6,9000,10000
      Oak,2024,9,5000,10000
      Oak,2025,6,8992,9990
      Oak,2025,9,5006,10010
      """
    expect table_of(rows, header, "--min-gap 100") == """
      School   2024   2025  Change  Same mix  Note
      Oak     70.0%  70.0%   −<0.1     70.0%  fell while every grade improved

      """
  })
}
