// Makes up whole reports, with the lines that each should have. It works those out from the plan,
// and not by reading the report or pooling its schools.
import random
import ./attendance { Grade }
import ./fraction { Fraction }
import ./mix { Outcome }
import ./samples { grade, header_with_levels, header_with_mergers, usual_gap }

type Few = Int where 0 <= it <= 9
pub data SmallYear { present: Few, absent: Few }
pub data SmallGrade { before: SmallYear, after: SmallYear }
pub type Fate = stays | renames_grades | opens | closes | merges(Few)
pub type SmallGroup = lower | middle | upper | district | other

// A school's rows name these groups, in the earlier year and in the later.
pub data SmallSchool { grades: [SmallGrade; 3], fate: Fate, groups: [SmallGroup?; 2] }

pub type Plan = List<SmallSchool> where 1 <= it.size <= 7

// `starts` has the name and the rate of each school that was open in the earlier year, if this line
// is a merger. `grades` are in the order and the spelling in which its schools first name them.
pub data ModelLine {
  name: Text,
  grades: List<Grade>,
  outcome: Outcome,
  starts: List<(Text, Fraction)> = [],
}

pub data Model { csv: Text, lines: List<ModelLine> }

// `moved` pairs each of its schools that was in another group with that group.
pub data ModelGroup {
  name: Text,
  lines: List<ModelLine>,
  total: ModelLine,
  moved: List<(Text, Text)>,
}

pub data GroupedModel { csv: Text, groups: List<ModelGroup>, overall: ModelLine? }

data ModelRow { school: Int, year: Int, level: Int, grade_name: Text, text: Text }

// The names of the grades that have days enrolled in exactly one year.
pub fn ModelLine.not_compared(self) -> List<Text> {
  @grades
    .filter(each => [each.before, each.after].count(year => year.enrolled > 0) == 1)
    .map(each => each.name)
}

// Whether it has both ends, but no grade in both years.
pub fn ModelLine.is_unchecked(self) -> Bool {
  @grades.any(each => each.before.enrolled > 0)
    and @grades.any(each => each.after.enrolled > 0)
    and @grades.all(each => each.before.enrolled == 0 or each.after.enrolled == 0)
}

// Where the same-mix ending would be if nothing stopped it. The line has to have one.
pub fn ModelLine.unstopped_ending(self) -> Fraction {
  compared = @grades.filter(each => each.before.enrolled > 0 and each.after.enrolled > 0)
  weight = compared.sum(each => each.before.enrolled)
  var ending = @outcome.before else panic("the line has a start")
  for each in compared {
    expected = Fraction(each.after.attended * each.before.enrolled, each.after.enrolled)
    ending = ending.plus(expected.minus(Fraction(each.before.attended, 1)).divided_by(weight))
  }

  ending
}

fn SmallSchool.is_open_later(self) -> Bool { @fate is :stays | :renames_grades | :opens }

// A school can only merge into one that's open in the later year. If there's none, it closes.
fn successor(plan: [SmallSchool], at: Int) -> Int? {
  :merges(choice) = plan[at].fate else return none
  var open = List<Int>()
  for other, school in plan {
    if school.is_open_later() { open.push(other) }
  }

  if open.is_empty() { none } else { open[choice % open.size] }
}

// Returns the days attended and enrolled. A school's grades are levels 0 to 2, or 3 to 5 once it
// has renamed them. The first has a day in each year that the school is open.
fn days(school: SmallSchool, level: Int, is_earlier: Bool) -> (Int, Int) {
  is_open = if is_earlier { school.fate is not :opens } else { school.is_open_later() }
  at = if school.fate is :renames_grades and not is_earlier { level - 3 } else { level }
  if not is_open or not 0 <= at < 3 { return (0, 0) }
  year = if is_earlier { school.grades[at].before } else { school.grades[at].after }
  (year.present, max(year.present + year.absent, if at == 0 { 1 } else { 0 }))
}

fn summed(schools: [SmallSchool], level: Int, is_earlier: Bool) -> (Int, Int) {
  (
    schools.sum(school => days(school, level, is_earlier).0),
    schools.sum(school => days(school, level, is_earlier).1),
  )
}

// `members` are the positions in the plan of the schools that the line adds up.
fn line_of(name: Str, members: [Int], plan: [SmallSchool], rows: [ModelRow]) -> ModelLine {
  schools = members.map(member => plan[member])
  var grades = List<Grade>(), levels = Set<Int>()
  for row in members.flat_map(member => rows.filter(each => each.school == member)) {
    if not levels.add(row.level) { continue }
    grades.push(
      grade(row.grade_name, summed(schools, row.level, true), summed(schools, row.level, false))
    )
  }

  // The outcome of given grades is proved, so the model doesn't repeat it.
  ModelLine { name, grades, outcome: mix.outcome(grades, usual_gap) }
}

fn lines_of(plan: [SmallSchool], rows: [ModelRow]) -> List<ModelLine> {
  var in_order = List<Int>(), lines = List<ModelLine>()
  for row in rows { in_order.push_unique(row.school) }
  for at in in_order {
    if successor(plan, at) is not none { continue }
    members = [at] + in_order.filter(other => successor(plan, other) == at)
    var starts = List<(Text, Fraction)>()
    for member in members {
      alone = line_of("s{member}", [member], plan, rows)
      if members.size > 1 and alone.outcome.before is some(rate) { starts.push((alone.name, rate)) }
    }

    lines.push(ModelLine { ..line_of("s{at}", members, plan, rows), starts })
  }

  if lines.size > 1 { lines.push(line_of("all schools", in_order, plan, rows)) }
  lines
}

// Year 0, Year 1, Year 10 and so on, in one of the ways that it might be typed.
fn grade_name(edit rng: random.Rng, level: Int) -> Text {
  word = rng.choice(["Year", "year", "YEAR"]) else panic("there are some")
  "{word}{" ".repeat(rng.below(2))}{"0".repeat(rng.below(3))}{[0, 1, 10, 11, 100, 101][level]}"
}

// The seed orders the rows, and spells the names and the grades in different ways. So compare
// what's shown in lower case.
fn rows_of(plan: [SmallSchool], seed: u64) -> List<ModelRow> {
  var rng = random.new(seed), rows = List<ModelRow>()
  for at, school in plan {
    for level in 0..6 {
      for year in [2024, 2025] {
        (attended, enrolled) = days(school, level, year == 2024)
        if enrolled == 0 and level > 0 and rng.below(2) == 0 { continue }
        name = if rng.below(2) == 0 { "s{at}" } else { " S{at}" }
        is_marked = (level == 0 and year == 2024) or rng.below(3) == 0
        into = if is_marked and successor(plan, at) is some(other) { "S{other}" } else { "" }
        typed = grade_name(edit rng, level)
        text = "{name},{year},{typed},{attended},{enrolled},{into}"
        rows.push(ModelRow { school: at, year, level, grade_name: typed, text })
      }
    }
  }

  rng.shuffle(edit rows)
  rows
}

pub fn Model.new(plan: [SmallSchool], seed: u64) -> Model {
  rows = rows_of(plan, seed)
  Model {
    csv: header_with_mergers + rows.map(row => "{row.text}\n").join(""),
    lines: lines_of(plan, rows),
  }
}

// The group of the line that this school is part of.
fn home(plan: [SmallSchool], at: Int) -> SmallGroup {
  [earlier, later] = plan[successor(plan, at) else at].groups
  (later else earlier) else :other
}

// The same report, with a column called level. Only some of a school's rows fill it in.
pub fn GroupedModel.new(plan: [SmallSchool], seed: u64) -> GroupedModel {
  rows = rows_of(plan, seed)
  var rng = random.new(seed), csv = copy header_with_levels, in_order = List<Int>()
  var spellings = Map<SmallGroup, Text>()
  for row in rows {
    var cell = ""
    if plan[row.school].groups[row.year - 2024] is some(group)
        and (row.level == 0 or rng.below(3) == 0) {
      cell = if rng.below(2) == 0 { group.name } else { group.name.upper_ascii() }
      if not spellings.has(group) { spellings[group] = cell }
    }

    csv.add("{row.text},{" ".repeat(rng.below(2))}{cell}\n")
    in_order.push_unique(row.school)
  }

  if not spellings.has(:other) { spellings[:other] = "Other" }
  var shown = List<SmallGroup>()
  for at in in_order {
    if successor(plan, at) is none and home(plan, at) != :other {
      shown.push_unique(home(plan, at))
    }
  }

  if in_order.any(at => home(plan, at) == :other) { shown.push(:other) }
  lines = lines_of(plan, rows)
  groups = shown.map(group => {
    name = spellings.get(group) else panic("a row names it")
    members = in_order.filter(at => home(plan, at) == group)
    ModelGroup {
      name,
      lines: lines.filter(line => members.any(at => line.name == "s{at}")),
      total: line_of("{group.name} total", members, plan, rows),
      moved: members
        .filter(at => plan[at].groups[0] != group)
        .filter_map(at => ("s{at}", copy try spellings.get(try plan[at].groups[0]))),
    }
  })

  GroupedModel { csv, groups, overall: lines.first_where(line => line.name == "all schools") }
}

pub data ModelPanel { heading: Text, lines: List<ModelLine>, moved: List<(Text, Text)> = [] }

pub fn GroupedModel.panels(self) -> List<ModelPanel> {
  var panels = List<ModelPanel>()
  if @groups.size >= 2 {
    all = @overall else panic("two groups have two lines")
    is_taken = @groups.any(group => group.name.lower_ascii() == "district")
    panels.push(ModelPanel {
      heading: if is_taken { "all groups" } else { "district" },
      lines: @groups.map(group => group.total) + [all],
    })
  }

  for group in @groups {
    lines = if group.lines.size >= 2 { group.lines + [group.total] } else { group.lines }
    panels.push(ModelPanel { heading: group.name.lower_ascii(), lines, moved: group.moved })
  }

  panels
}
