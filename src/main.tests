// These tests run the real main on a simulated machine.
import server/scenarios { CommandResult, check_all_or_nothing, read_file, run_command, write_file }
import ./samples { header, header_with_levels, header_with_mergers, oak_and_elm }
import ./svg_reader { elements, read_headings, read_heights }

pub const sample = header + oak_and_elm

pub fn with_tool(scene: fn()) {
  scenarios.run(main, autostart: false, files: [("in.csv", sample), ("old", "old")], scene)
}

// Returns the table for a report of `start` and then `rows`, which has to be accepted.
pub fn table_of(rows: Str, start: Str = header_with_mergers, options: Str = "") -> Text {
  result = run_command("--table {options}", input: start + rows)
  expect result.exit_code == 0 and result.stderr == ""
  result.stdout
}

// Saves the chart of `input` with -o, and returns what's in the file.
pub fn saved_chart(options: Str, input: Str) -> Text {
  expect run_command("{options} -o out.svg", input: input) == CommandResult {}
  read_file("out.svg") else panic("it was saved")
}

const sample_table = """
  School        2024   2025  Change  Same mix  Note
  Oak          92.0%  84.8%    −7.2     93.2%  fell while every grade improved
  Elm          90.0%  95.0%    +5.0     95.0%
  All schools  90.5%  92.5%    +2.0     94.4%  the mix hid most of the change

  """

test "the chart is the default, and its title can be chosen" with scenarios {
  with_tool(() => {
    printed = run_command("in.csv").stdout
    expect printed.starts_with("<svg ") and printed.ends_with("</svg>\n")
    expect printed.contains("<title>Attendance by school, 2024 to 2025</title>")
    expect run_command("in.csv --title Northside -o out.svg") == CommandResult {}
    expect read_file("out.svg") is some(saved) and saved.contains("<title>Northside</title>")
  })
}

test "the table is printed or saved, from a file or standard input" with scenarios {
  with_tool(() => {
    expect run_command("in.csv --table") == CommandResult { stdout: sample_table }
    expect run_command("--table", input: sample) == CommandResult { stdout: sample_table }
    expect run_command("- --table -o out", input: sample) == CommandResult {}
    expect read_file("out") == sample_table
  })
}

test "a wider gap drops the lesser flags, but not a fall while every grade improved"
    with scenarios {
  with_tool(() => {
    printed = run_command("in.csv --table --min-gap 100").stdout
    expect printed.contains("fell while every grade improved")
    expect not printed.contains("the mix hid")

    // The district's endings are 1.959 points apart.
    expect run_command("in.csv --table --min-gap 1.95").stdout.contains("the mix hid")
    expect not run_command("in.csv --table --min-gap 1.96").stdout.contains("the mix hid")
  })
}

test "a run that's refused says why, and leaves the files alone" with scenarios {
  with_tool(() => {
    expect run_command("-o old", input: header + "A,2024,1,3,2") == CommandResult {
      exit_code: 1,
      stderr: "slopes: line 2: 3 days attended is more than 2 days enrolled\n",
    }

    expect run_command("x -o old")
      == CommandResult { exit_code: 2, stderr: "slopes: \"x\": no such file or folder\n" }
    expect run_command("in.csv -o ./in.csv").exit_code == 2
    expect run_command("in.csv --table --min-gap 101").exit_code == 2
    expect read_file("old") == "old" and read_file("in.csv") == sample
  })
}

test "whatever fails, the saved file is the old one or the new one" with scenarios {
  with_tool(() => check_all_or_nothing("in.csv -o old"))
}

test "a school that gave up grades isn't flagged when the mix explains nothing" with scenarios {
  with_tool(() => {
    oak = """
      Oak,2024-25,1,9200,10000,
      Oak,2024-25,2,9200,10000,
      Oak,2024-25,3,9200,10000,
      Oak,2024-25,4,9200,10000,
      Oak,2025-26,1,9400,10000,
      Oak,2025-26,2,9400,10000,
      """
    expect table_of(oak) == """
      School  2024-25  2025-26  Change  Same mix  Note
      Oak       92.0%    94.0%    +2.0     94.0%  grades not compared: 3, 4

      """

    // A dashed line, its label and its note would each mention the mix.
    chart = run_command("-", input: header_with_mergers + oak).stdout
    expect chart.contains("94.0%") and not chart.contains("mix")
  })
}

test "giving up grades doesn't excuse a real fall" with scenarios {
  with_tool(() => {
    elm = """
      Elm,2024-25,4,9400,10000,
      Elm,2024-25,5,4700,5000,
      Elm,2024-25,6,4700,5000,
      Elm,2025-26,6,7280,8000,
      Elm,2025-26,7,1820,2000,
      """
    expect table_of(elm) == """
      School  2024-25  2025-26  Change  Same mix  Note
      Elm       94.0%    91.0%    −3.0     91.0%  grades not compared: 4, 5, 7

      """
  })
}

test "a merged school and the district aren't flagged just for losing a grade" with scenarios {
  with_tool(() => {
    rows = """
      Maple,2024-25,1,930,1000,
      Maple,2025-26,1,1900,2000,
      Pine,2024-25,1,930,1000,Maple
      Pine,2024-25,2,3720,4000,Maple
      Willow,2024-25,1,930,1000,
      Willow,2025-26,1,950,1000,
      """
    expect table_of(rows) == """
      School        2024-25  2025-26  Change  Same mix  Note
      Maple           93.0%    95.0%    +2.0     95.0%  grades not compared: 2
        from Maple    93.0%
        from Pine     93.0%
      Willow          93.0%    95.0%    +2.0     95.0%
      All schools     93.0%    95.0%    +2.0     95.0%  grades not compared: 2

      """
  })
}

test "a school that rose by giving up its weakest grade is still flagged" with scenarios {
  with_tool(() => {
    rows = """
      Ash,2024-25,5,9500,10000,
      Ash,2024-25,6,8500,10000,
      Ash,2025-26,5,9520,10000,
      """
    expect table_of(rows) == """
      School  2024-25  2025-26  Change  Same mix  Note
      Ash       90.0%    95.2%    +5.2     90.2%  the mix explains most of the change; grades not compared: 6

      """
  })
}

test "the grades that are left are weighted by their earlier days enrolled" with scenarios {
  with_tool(() => {
    rows = """
      Birch,2024-25,1,2700,3000,
      Birch,2024-25,2,900,1000,
      Birch,2024-25,3,3840,4000,
      Birch,2025-26,1,920,1000,
      Birch,2025-26,2,960,1000,
      """
    expect table_of(rows) == """
      School  2024-25  2025-26  Change  Same mix  Note
      Birch     93.0%    94.0%    +1.0     96.0%  the mix hid most of the change; grades not compared: 3

      """
  })
}

test "a fall while every grade improved is flagged when grades come and go" with scenarios {
  with_tool(() => {
    rows = """
      Cedar,2024-25,5,980,1000,
      Cedar,2024-25,6,900,1000,
      Cedar,2025-26,6,920,1000,
      Cedar,2025-26,7,860,1000,
      """
    expect table_of(rows) == """
      School  2024-25  2025-26  Change  Same mix  Note
      Cedar     94.0%    89.0%    −5.0     96.0%  fell while every grade improved; grades not compared: 5, 7

      """
  })
}

test "the same-mix ending stops at 100% and at 0%" with scenarios {
  with_tool(() => {
    rows = """
      High,2024-25,1,50,100,
      High,2024-25,2,99,100,
      High,2025-26,1,90,100,
      Low,2024-25,1,60,100,
      Low,2024-25,3,2,100,
      Low,2025-26,1,20,100,
      """
    expect table_of(rows) == """
      School       2024-25  2025-26  Change  Same mix  Note
      High           74.5%    90.0%   +15.5    100.0%  grades not compared: 2
      Low            31.0%    20.0%   −11.0      0.0%  the mix hid most of the change; grades not compared: 3
      All schools    52.8%    55.0%    +2.3     52.8%  the mix explains most of the change; grades not compared: 2, 3

      """

    chart = run_command("-", input: header_with_mergers + rows).stdout
    expect chart.contains(">−31.0<") and chart.contains("would have fallen 31.0 points, to 0.0%.")
  })
}

test "a new grade has no part in the same-mix ending" with scenarios {
  with_tool(() => {
    rows = """
      Rowan,2024-25,6,760,800,
      Rowan,2024-25,9,160,200,
      Rowan,2025-26,6,192,200,
      Rowan,2025-26,9,656,800,
      Rowan,2025-26,10,400,500,
      """
    expect table_of(rows) == """
      School  2024-25  2025-26  Change  Same mix  Note
      Rowan     92.0%    83.2%    −8.8     93.2%  fell while every grade improved; grades not compared: 10

      """
  })
}

test "a rise while every grade fell, and a change that the mix reversed, are named" with scenarios {
  with_tool(() => {
    rows = """
      Fir,2024,1,192,200,
      Fir,2024,2,656,800,
      Fir,2025,1,760,800,
      Fir,2025,2,160,200,
      """
    expect table_of(rows).contains("84.8%  92.0%    +7.2     83.0%  rose while every grade fell\n")

    // Now one grade improves, but by too little to lift the same-mix ending above the start.
    expect table_of(rows.replace("760", "776"))
      .contains("84.8%  93.6%    +8.8     83.4%  the mix reversed the change\n")
  })
}

test "unless it's changed, a flag needs the endings to be just half a point apart" with scenarios {
  with_tool(() => {
    // Grade 1 doesn't move, so the new grade makes all of the change.
    rows = "A,2024,1,9000,10000,\nA,2025,1,9000,10000,\n"
    expect table_of(rows + "A,2025,2,9100,10000,").contains("the mix explains")
    expect not table_of(rows + "A,2025,2,9099,10000,").contains("the mix explains")
  })
}

test "the table names both K and KG, since it can't know that they're one grade" with scenarios {
  with_tool(() => {
    rows = """
      Elm,2024-25,K,950,1000,
      Elm,2024-25,1,940,1000,
      Elm,2025-26,KG,750,1000,
      Elm,2025-26,1,950,1000,
      """
    expect table_of(rows) == """
      School  2024-25  2025-26  Change  Same mix  Note
      Elm       94.5%    85.0%    −9.5     95.5%  fell while every grade improved; grades not compared: K, KG

      """
  })
}

test "a grade isn't compared if it has days in just one year, whatever rows it has" with scenarios {
  with_tool(() => {
    rows = """
      Fir,2024-25,PK,0,0,
      Fir,2024-25,1,940,1000,
      Fir,2024-25,2,940,1000,
      Fir,2025-26,1,950,1000,
      Fir,2025-26,2,0,0,
      Yew,2024-25,2,900,1000,
      Yew,2025-26,Second,920,1000,
      """
    expect table_of(rows) == """
      School       2024-25  2025-26  Change  Same mix  Note
      Fir            94.0%    95.0%    +1.0     95.0%  grades not compared: 2
      Yew            90.0%    92.0%    +2.0         -  no grade in both years
      All schools    92.7%    93.5%    +0.8     93.7%  grades not compared: 2, Second

      """
  })
}

test "a merged school's grades are matched across its predecessors, and the rest are named"
    with scenarios {
  with_tool(() => {
    rows = """
      Ash,2024-25,Year7,900,1000,Beech
      Beech,2024-25,year 07,940,1000,
      Beech,2024-25,Year 1,950,1000,
      Beech,2025-26,Year 7,1860,2000,
      Beech,2025-26,Year 10,940,1000,
      """
    expect table_of(rows) == """
      School        2024-25  2025-26  Change  Same mix  Note
      Beech           93.0%    93.3%    +0.3     94.0%  the mix hid most of the change; grades not compared: Year 1, Year 10
        from Beech    94.5%
        from Ash      90.0%

      """
  })
}

const by_type = """
  school,year,grade,attended,enrolled,merged_into,School Type
  Elm,2024,1,950,1000,,Elementary
  Elm,2025,1,960,1000,,
  Pathways,2024,9,136,200,,Alternative
  Pathways,2025,9,140,200,,Alternative
  Oak,2024,1,2700,3000,,
  Oak,2025,1,2760,3000,,ELEMENTARY
  """

test "schools are listed by group, with a total for each group of two or more" with scenarios {
  with_tool(() => {
    expected = """
      Group        School             2024   2025  Change  Same mix  Note
      Elementary   Elm               95.0%  96.0%    +1.0     96.0%
      Elementary   Oak               90.0%  92.0%    +2.0     92.0%
      Elementary   Elementary total  91.3%  93.0%    +1.8     93.0%
      Alternative  Pathways          68.0%  70.0%    +2.0     70.0%
                   All schools       90.1%  91.9%    +1.8     91.9%

      """
    expect run_command("--by school_type --table", input: by_type)
      == CommandResult { stdout: expected }
  })
}

test "a group's total can be flagged when none of its schools is" with scenarios {
  with_tool(() => {
    rows = """
      Ash,2024,9,2850,3000,,High
      Ash,2025,9,960,1000,,High
      Birch,2024,12,850,1000,,High
      Birch,2025,12,2580,3000,,High
      Elm,2024,1,9000,10000,,Elementary
      Elm,2025,1,9500,10000,,Elementary
      """
    expect table_of(rows, header_with_levels, "--by level") == """
      Group       School        2024   2025  Change  Same mix  Note
      High        Ash          95.0%  96.0%    +1.0     96.0%
      High        Birch        85.0%  86.0%    +1.0     86.0%
      High        High total   92.5%  88.5%    −4.0     93.5%  fell while every grade improved
      Elementary  Elm          90.0%  95.0%    +5.0     95.0%
                  All schools  90.7%  93.1%    +2.4     94.6%

      """
  })
}

test "a merged line takes its predecessors to its group, and says where they were" with scenarios {
  with_tool(() => {
    rows = """
      Fir,2024,6,880,1000,Elm,Middle
      Ash,2024,1,930,1000,,K-8
      Ash,2025,1,940,1000,,K-8
      Elm,2024,1,950,1000,,Elementary
      Elm,2025,1,960,1000,,K-8
      Elm,2025,6,900,1000,,K-8
      Oak,2024,1,900,1000,,Elementary
      Oak,2025,1,890,1000,,Elementary
      """
    expect table_of(rows, header_with_levels, "--by level") == """
      Group       School        2024   2025  Change  Same mix  Note
      K-8         Ash          93.0%  94.0%    +1.0     94.0%
      K-8         Elm          91.5%  93.0%    +1.5     93.0%
      K-8           from Elm   95.0%                           was in Elementary
      K-8           from Fir   88.0%                           was in Middle
      K-8         K-8 total    92.0%  93.3%    +1.3     93.3%
      Elementary  Oak          90.0%  89.0%    −1.0     89.0%
                  All schools  91.5%  92.3%    +0.8     92.3%

      """
  })
}

test "a closed school stays in its earlier group, and Other is last" with scenarios {
  with_tool(() => {
    rows = """
      Yew,2024,1,900,1000,,
      Yew,2025,1,910,1000,,
      Summit,2024,5,950,1000,,K-8
      Summit,2024,6,910,1000,,K-8
      Summit,2025,5,960,1000,,Elementary
      Hill,2024,5,920,1000,,Elementary
      Nova,2025,1,470,500,,Other
      """
    expect table_of(rows, header_with_levels, "--by level") == """
      Group       School             2024   2025  Change  Same mix  Note
      Elementary  Summit            93.0%  96.0%    +3.0     94.0%  the mix explains most of the change; grades not compared: 6; was in K-8
      Elementary  Hill              92.0%      -       -         -  closed
      Elementary  Elementary total  92.7%  96.0%    +3.3     95.2%  grades not compared: 6
      Other       Yew               90.0%  91.0%    +1.0     91.0%
      Other       Nova                  -  94.0%       -         -  opened
      Other       Other total       90.0%  92.0%    +2.0     92.0%
                  All schools       92.0%  93.6%    +1.6     94.3%  grades not compared: 6

      """
  })
}

test "a school in two groups at once is only refused when it's grouped" with scenarios {
  with_tool(() => {
    text = header_with_levels + """
      Summit,2024,5,950,1000,,Elementary
      Summit,2024,6,910,1000,,Middle
      Summit,2025,5,960,1000,,Elementary
      Summit,2025,6,920,1000,,Elementary
      """
    expect run_command("--by level --table", input: text) == CommandResult {
      exit_code: 1,
      stderr: "slopes: line 3: Summit is in both Elementary and Middle in 2024\n",
    }

    expected = """
      School   2024   2025  Change  Same mix  Note
      Summit  93.0%  94.0%    +1.0     94.0%

      """
    expect run_command("--table", input: text) == CommandResult { stdout: expected }
  })
}

test "a missing column is the report's mistake, and one with another use is the command's"
    with scenarios {
  with_tool(() => {
    expect run_command("--by region --table", input: by_type) == CommandResult {
      exit_code: 1,
      stderr: "slopes: the first row has no column called region\n",
    }

    for column in ["", "_", "school", "YEAR", "Grade", "attended", "enrolled", "Merged-Into"] {
      result = run_command("--by={column} --table", input: by_type)
      expect result.exit_code == 2 and result.stdout == ""
      expect result.stderr.contains("--by") and result.stderr.contains("should name a column")
    }
  })
}

test "the grouped chart is one picture, with a heading for each panel" with scenarios {
  with_tool(() => {
    saved = saved_chart("--by school_type --title Northside", by_type)
    expect saved.count("<svg ") == 1 and saved.contains("<title>Northside</title>")
    for heading in ["District", "Elementary", "Alternative"] {
      expect saved.count(">{heading}<") == 1
    }
  })
}

const two_schools = header_with_levels + """
  Elm,2024,1,950,1000,,Elementary
  Elm,2025,1,960,1000,,Elementary
  Oak,2024,1,2700,3000,,Elementary
  Oak,2025,1,2760,3000,,Elementary

  """
const two_levels = two_schools + "Harbor,2024,9,1760,2000,,High\nHarbor,2025,9,1800,2000,,High\n"

fn saved_lines(options: Str, input: Str) -> List<(Int, Int)> {
  read_heights(elements(saved_chart(options, input)), "slope")
}

test "the chart is drawn on the scale that's asked for" with scenarios {
  with_tool(() => {
    expect saved_lines("--scale 80-100", two_schools) == [(1200, 960), (2400, 1920), (2100, 1680)]
  })
}

test "so is every panel, where equal changes have equal slopes" with scenarios {
  with_tool(() => {
    district: List<(Int, Int)> = [(2625, 2100), (3600, 3000), (2950, 2400)]
    elementary: List<(Int, Int)> = [(1500, 1200), (3000, 2400), (2625, 2100)]
    high: List<(Int, Int)> = [(3600, 3000)]
    expect saved_lines("--by level --scale 84-100", two_levels) == district + elementary + high
  })
}

test "a scale that a line would leave is widened, and the key says so" with scenarios {
  with_tool(() => {
    expect saved_lines("--scale 93-100", two_schools) == [(2400, 1920), (4800, 3840), (4200, 3360)]
    expect read_file("out.svg") is some(saved)
      and saved.contains("It runs from 90% to 100%, and not from 93% to 100% as asked.")
    expect not run_command("--scale 90-96", input: two_schools).stdout.contains("widened")
  })
}

test "a scale makes no difference to the table, even if a school is off it" with scenarios {
  with_tool(() => {
    plain = """
      School        2024   2025  Change  Same mix  Note
      Elm          95.0%  96.0%    +1.0     96.0%
      Oak          90.0%  92.0%    +2.0     92.0%
      All schools  91.3%  93.0%    +1.8     93.0%

      """
    by_level = """
      Group       School             2024   2025  Change  Same mix  Note
      Elementary  Elm               95.0%  96.0%    +1.0     96.0%
      Elementary  Oak               90.0%  92.0%    +2.0     92.0%
      Elementary  Elementary total  91.3%  93.0%    +1.8     93.0%
      High        Harbor            88.0%  90.0%    +2.0     90.0%
                  All schools       90.2%  92.0%    +1.8     92.0%

      """
    for span in ["0-100", "87-98", "0-1", "085-0100"] {
      expect run_command("--scale {span} --table", input: two_schools)
        == CommandResult { stdout: plain }
      expect run_command("--by level --scale {span} --table", input: two_levels)
        == CommandResult { stdout: by_level }
    }
  })
}

test "a scale in any other form is refused, with or without --table" with scenarios {
  with_tool(() => {
    for span in ["100-80", "90-90", "80-101", "87.5-100", "-5-100", "85-", ""] {
      for rest in ["", " --table"] {
        result = run_command("in.csv --scale={span} -o old{rest}")
        expect result.exit_code == 2 and result.stdout == ""
        expect result.stderr.contains("--scale") and result.stderr.contains("such as 85-100")
      }
    }

    expect read_file("old") == "old"
  })
}

test "the first panel is All groups if a group is called District" with scenarios {
  with_tool(() => {
    text = """
      school,year,grade,attended,enrolled,sector
      Oak,2024,1,900,1000,District
      Oak,2025,1,910,1000,District
      Elm,2024,1,940,1000,District
      Elm,2025,1,950,1000,District
      Ash,2024,1,880,1000,Charter
      Ash,2025,1,860,1000,Charter
      """
    saved = saved_chart("--by sector", text)
    expect read_headings(elements(saved)) == ["All groups", "District", "Charter"]
    expect saved.contains(">District total<") and saved.contains(">All schools<")
  })
}

test "the district is flagged by its own grades, and not by its schools' flags" with scenarios {
  with_tool(() => {
    fir = "Fir,2024,1,192,200\nFir,2024,2,656,800\nFir,2025,1,760,800\nFir,2025,2,160,200\n"
    yew = fir.replace("Fir", "Yew").replace("760", "776")
    expected = """
      School        2024   2025  Change  Same mix  Note
      Fir          84.8%  92.0%    +7.2     83.0%  rose while every grade fell
      Yew          84.8%  93.6%    +8.8     83.4%  the mix reversed the change
      All schools  84.8%  92.8%    +8.0     83.2%  the mix reversed the change

      """
    expect run_command("- --table", input: header + fir + yew) == CommandResult { stdout: expected }
  })
}

test "the gap that's asked for is compared with the exact endings" with scenarios {
  with_tool(() => {
    rows = """
      Ash,2024,1,9000,10000
      Ash,2025,1,9000,10000
      Ash,2025,2,9400,10000
      Elm,2024,1,9000,10000
      Elm,2025,1,9000,10000
      Elm,2025,2,9399,10000
      """
    expect table_of(rows, header, "--min-gap 2") == """
      School        2024   2025  Change  Same mix  Note
      Ash          90.0%  92.0%    +2.0     90.0%  the mix explains most of the change; grades not compared: 2
      Elm          90.0%  92.0%    +2.0     90.0%  grades not compared: 2
      All schools  90.0%  92.0%    +2.0     90.0%  grades not compared: 2

      """
  })
}

test "a fall that's too small to show is still flagged, at the widest gap" with scenarios {
  with_tool(() => {
    rows = """
      Oak,2024,6,9000,10000
      Oak,2024,9,5000,10000
      Oak,2025,6,8992,9990
      Oak,2025,9,5006,10010
      """
    expect table_of(rows, header, "--min-gap 100") == """
      School   2024   2025  Change  Same mix  Note
      Oak     70.0%  70.0%   −<0.1     70.0%  fell while every grade improved

      """
  })
}
