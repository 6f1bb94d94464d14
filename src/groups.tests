import server/scenarios { CommandResult, run_command }
import ./attendance { Year }
import ./main { saved_chart, table_of, with_tool }
import ./model { GroupedModel, Plan }
import ./samples { grouped, header_with_levels, usual_gap }

fn groups_in(rows: Str) -> List<Group> { grouped(header_with_levels + rows).groups }

test "the groups are the model's, in its order" (plan: Plan, seed: u64) {
  made_up = GroupedModel(plan, seed)
  groups = grouped(made_up.csv).groups
  expect groups.map(group => group.name) == made_up.groups.map(group => group.name)
  for at, expected in made_up.groups {
    group = groups[at]
    expect group.lines.map(line => (line.name.lower_ascii(), line.outcome))
      == expected.lines.map(line => (line.name, line.outcome))
    expect group.total.grades == expected.total.grades
    expect group.total.outcome == expected.total.outcome
    expect group.moved.map((school, earlier) => (school.lower_ascii(), earlier)) == expected.moved
  }
}

test "grouping changes no line, and counts each day once" (plan: Plan, seed: u64) {
  text = GroupedModel(plan, seed).csv
  plain = District(report.parse(text), usual_gap)
  sorted = grouped(text)
  expect sorted.whole.overall == plain.overall

  lines = sorted.groups.flat_map(group => group.lines).map(line => Slope { ..line, group: none })
  expect lines.sorted_by(line => line.name) == plain.schools.sorted_by(line => line.name)

  for year in Year.all {
    expect attendance.total(sorted.groups.flat_map(group => group.total.grades), year)
      == attendance.total(report.parse(text).schools.flat_map(school => school.grades), year)
  }
}

test "a merged line whose successor names no group is in Other, whatever its predecessors name" {
  groups = groups_in("A,2024,1,1,2,C,High\nB,2024,1,1,2,C,High\nC,2025,1,1,2,,")
  expect groups.map(group => group.name) == ["Other"]
  expect groups[0].moved == Map.of_pairs([("A", "High"), ("B", "High")])
}

test "Other is spelled as the report has it, even if that's only for a school that left" {
  groups = groups_in("A,2024,1,1,2,,\nB,2024,1,1,2,,OTHER\nB,2025,1,1,2,,High")
  expect groups.map(group => group.total.name) == ["High total", "OTHER total"]
}

test "a school that was in Other, and still is for want of a group, hasn't moved" {
  expect groups_in("A,2024,1,1,2,B,other\nB,2025,1,1,2,,")[0].moved.is_empty()
}

// The tests from here on run the whole command.

const by_type = """
  school,year,grade,attended,enrolled,merged_into,School Type
  Elm,2024,1,950,1000,,Elementary
  Elm,2025,1,960,1000,,
  Pathways,2024,9,136,200,,Alternative
  Pathways,2025,9,140,200,,Alternative
  Oak,2024,1,2700,3000,,
  Oak,2025,1,2760,3000,,ELEMENTARY
  """

test "schools are listed by group, with a total for each group of two or more" with scenarios {
  with_tool(() => {
    expected = """
      Group        School             2024   2025  Change  Same mix  Note
      Elementary   Elm               95.0%  96.0%    +1.0     96.0%
      Elementary   Oak               90.0%  92.0%    +2.0     92.0%
      Elementary   Elementary total  91.3%  93.0%    +1.8     93.0%
      Alternative  Pathways          68.0%  70.0%    +2.0     70.0%
                   All schools       90.1%  91.9%    +1.8     91.9%

      """
    expect run_command("--by school_type --table", input: by_type)
      == CommandResult { stdout: expected }
  })
}

test "a group's total can be flagged when none of its schools is" with scenarios {
  with_tool(() => {
    rows = """
      Ash,2024,9,2850,3000,,High
      Ash,2025,9,960,1000,,High
      Birch,2024,12,850,1000,,High
      Birch,2025,12,2580,3000,,High
      Elm,2024,1,9000,10000,,Elementary
      Elm,2025,1,9500,10000,,Elementary
      """
    expect table_of(rows, header_with_levels, "--by level") == """
      Group       School        2024   2025  Change  Same mix  Note
      High        Ash          95.0%  96.0%    +1.0     96.0%
      High        Birch        85.0%  86.0%    +1.0     86.0%
      High        High total   92.5%  88.5%    −4.0     93.5%  fell while every grade improved
      Elementary  Elm          90.0%  95.0%    +5.0     95.0%
                  All schools  90.7%  93.1%    +2.4     94.6%

      """
  })
}

test "a merged line takes its predecessors to its group, and says where they were" with scenarios {
  with_tool(() => {
    rows = """
      Fir,2024,6,880,1000,Elm,Middle
      Ash,2024,1,930,1000,,K-8
      Ash,2025,1,940,1000,,K-8
      Elm,2024,1,950,1000,,Elementary
      Elm,2025,1,960,1000,,K-8
      Elm,2025,6,900,1000,,K-8
      Oak,2024,1,900,1000,,Elementary
      Oak,2025,1,890,1000,,Elementary
      """
    expect table_of(rows, header_with_levels, "--by level") == """
      Group       School        2024   2025  Change  Same mix  Note
      K-8         Ash          93.0%  94.0%    +1.0     94.0%
      K-8         Elm          91.5%  93.0%    +1.5     93.0%
      K-8           from Elm   95.0%                           was in Elementary
      K-8           from Fir   88.0%                           was in Middle
      K-8         K-8 total    92.0%  93.3%    +1.3     93.3%
      Elementary  Oak          90.0%  89.0%    −1.0     89.0%
                  All schools  91.5%  92.3%    +0.8     92.3%

      """
  })
}

test "a closed school stays in its earlier group, and Other is last" with scenarios {
  with_tool(() => {
    rows = """
      Yew,2024,1,900,1000,,
      Yew,2025,1,910,1000,,
      Summit,2024,5,950,1000,,K-8
      Summit,2024,6,910,1000,,K-8
      Summit,2025,5,960,1000,,Elementary
      Hill,2024,5,920,1000,,Elementary
      Nova,2025,1,470,500,,Other
      """
    expect table_of(rows, header_with_levels, "--by level") == """
      Group       School             2024   2025  Change  Same mix  Note
      Elementary  Summit            93.0%  96.0%    +3.0     94.0%  the mix explains most of the change; grades not compared: 6; was in K-8
      Elementary  Hill              92.0%      -       -         -  closed
      Elementary  Elementary total  92.7%  96.0%    +3.3     95.2%  grades not compared: 6
      Other       Yew               90.0%  91.0%    +1.0     91.0%
      Other       Nova                  -  94.0%       -         -  opened
      Other       Other total       90.0%  92.0%    +2.0     92.0%
                  All schools       92.0%  93.6%    +1.6     94.3%  grades not compared: 6

      """
  })
}

test "a school in two groups at once is only refused when it's grouped" with scenarios {
  with_tool(() => {
    text = header_with_levels + """
      Summit,2024,5,950,1000,,Elementary
      Summit,2024,6,910,1000,,Middle
      Summit,2025,5,960,1000,,Elementary
      Summit,2025,6,920,1000,,Elementary
      """
    expect run_command("--by level --table", input: text) == CommandResult {
      exit_code: 1,
      stderr: "slopes: line 3: Summit is in both Elementary and Middle in 2024\n",
    }

    expected = """
      School   2024   2025  Change  Same mix  Note
      Summit  93.0%  94.0%    +1.0     94.0%

      """
    expect run_command("--table", input: text) == CommandResult { stdout: expected }
  })
}

test "a missing column is the report's mistake, and one with another use is the command's"
    with scenarios {
  with_tool(() => {
    expect run_command("--by region --table", input: by_type) == CommandResult {
      exit_code: 1,
      stderr: "slopes: the first row has no column called region\n",
    }

    for column in ["", "_", "school", "YEAR", "Grade", "attended", "enrolled", "Merged-Into"] {
      result = run_command("--by={column} --table", input: by_type)
      expect result.exit_code == 2 and result.stdout == ""
      expect result.stderr.contains("--by") and result.stderr.contains("should name a column")
    }
  })
}

test "the grouped chart is one picture, with a heading for each panel" with scenarios {
  with_tool(() => {
    saved = saved_chart("--by school_type --title Northside", by_type)
    expect saved.count("<svg ") == 1 and saved.contains("<title>Northside</title>")
    for heading in ["District", "Elementary", "Alternative"] {
      expect saved.count(">{heading}<") == 1
    }
  })
}
