// Makes up whole reports, with the lines that each should have. It works those out from the plan,
// and not by reading the report or pooling its schools.
import random
import ./attendance { Grade }
import ./fraction { Fraction }
import ./mix { Outcome }
import ./samples { grade, header_with_mergers }

type Few = Int where 0 <= it <= 9
pub data SmallYear { present: Few, absent: Few }
pub data SmallGrade { before: SmallYear, after: SmallYear }
pub type Fate = stays | opens | closes | merges(Few)
pub data SmallSchool { grades: [SmallGrade; 3], fate: Fate }
pub type Plan = List<SmallSchool> where 1 <= it.size <= 7

// `starts` has the name and the rate of each school that was open in the earlier year, if this line
// is a merger.
pub data ModelLine { name: Text, outcome: Outcome, starts: List<(Text, Fraction)> = [] }

pub data Model { csv: Text, lines: List<ModelLine> }

// A school can only merge into one that stays or opens. If there's none, it closes.
fn successor(plan: [SmallSchool], at: Int) -> Int? {
  :merges(choice) = plan[at].fate else return none
  var open = List<Int>()
  for other, school in plan {
    if school.fate is :stays | :opens { open.push(other) }
  }

  if open.is_empty() { none } else { open[choice % open.size] }
}

// Returns the days attended and enrolled. Grade 0 has a day in each year that the school is open.
fn days(school: SmallSchool, level: Int, is_earlier: Bool) -> (Int, Int) {
  is_open = if is_earlier { school.fate is not :opens } else { school.fate is :stays | :opens }
  if not is_open { return (0, 0) }
  year = if is_earlier { school.grades[level].before } else { school.grades[level].after }
  (year.present, max(year.present + year.absent, if level == 0 { 1 } else { 0 }))
}

fn summed(schools: [SmallSchool], level: Int, is_earlier: Bool) -> (Int, Int) {
  (
    schools.sum(school => days(school, level, is_earlier).0),
    schools.sum(school => days(school, level, is_earlier).1),
  )
}

// The outcome of given grades is proved, so the model doesn't repeat it.
fn outcome_of(schools: [SmallSchool]) -> Outcome {
  grades: List<Grade> = List.filled_by(3, level => {
    grade("{level}", summed(schools, level, true), summed(schools, level, false))
  })

  mix.outcome(grades, Fraction(5, 1000))
}

fn lines_of(plan: [SmallSchool]) -> List<ModelLine> {
  var lines = List<ModelLine>()
  for at in 0..plan.size {
    if successor(plan, at) is not none { continue }
    var members: List<Int> = [at]
    for other in 0..plan.size {
      if successor(plan, other) == at { members.push(other) }
    }

    var starts = List<(Text, Fraction)>()
    for member in members {
      if members.size > 1 and outcome_of([plan[member]]).before is some(rate) {
        starts.push(("s{member}", rate))
      }
    }

    outcome = outcome_of(members.map(member => plan[member]))
    lines.push(ModelLine { name: "s{at}", outcome, starts })
  }

  if lines.size > 1 {
    lines.push(ModelLine { name: "all schools", outcome: outcome_of(plan) })
  }

  lines
}

// Year 0, Year 1 or Year 10, in one of the ways that it might be typed.
fn grade_name(edit rng: random.Rng, level: Int) -> Text {
  word = rng.choice(["Year", "year", "YEAR"]) else panic("there are some")
  "{word}{" ".repeat(rng.below(2))}{"0".repeat(rng.below(3))}{[0, 1, 10][level]}"
}

// The seed orders the rows, and spells the names and the grades in different ways. So compare
// what's shown in lower case.
pub fn Model.new(plan: [SmallSchool], seed: u64) -> Model {
  var rng = random.new(seed), rows = List<Text>()
  for at, school in plan {
    for level in 0..3 {
      for year in [2024, 2025] {
        (attended, enrolled) = days(school, level, year == 2024)
        if enrolled == 0 and level > 0 and rng.below(2) == 0 { continue }
        name = if rng.below(2) == 0 { "s{at}" } else { " S{at}" }
        is_marked = (level == 0 and year == 2024) or rng.below(3) == 0
        into = if is_marked and successor(plan, at) is some(other) { "S{other}" } else { "" }
        rows.push("{name},{year},{grade_name(edit rng, level)},{attended},{enrolled},{into}\n")
      }
    }
  }

  rng.shuffle(edit rows)
  Model { csv: header_with_mergers + rows.join(""), lines: lines_of(plan) }
}
