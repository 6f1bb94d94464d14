// The few sentences under the chart that explain a flag, why a line couldn't have one, or which
// schools changed group.
import ./attendance { Grade }
import ./district { SecondEnding, Slope }
import ./fraction { Fraction }
import ./layout { Ink }
import ./mix
import ./panel { Panel }
import ./wording { grade_names, percent, points }

// The heading is written in `ink`, which ties a flag's note to its line.
pub data Note { heading: Text, ink: Ink = :school, text: Text }

// Returns the notes that go under this panel, from the top down.
pub fn notes_for(shown: Panel, earlier_year: Str) -> List<Note> {
  lines = shown.chart.lines
  var notes = lines.filter_map(line => {
    second = try line.slope.second_ending()
    Note {
      heading: "{line.slope.name}: {wording.headline(second.flag)}",
      ink: line.ink,
      text: explain(line.slope, second, earlier_year),
    }
  })

  unchecked = lines.filter(line => line.slope.is_mix_unchecked()).map(line => line.slope.name)
  if not unchecked.is_empty() {
    notes.push(Note { heading: "Mix not checked", text: explain_unchecked(unchecked) })
  }

  if not shown.moved.is_empty() {
    notes.push(Note { heading: "Changed group", text: explain_moves(shown.moved, earlier_year) })
  }

  notes
}

fn explain(slope: Slope, second: SecondEnding, earlier_year: Str) -> Text {
  (some(after), some(change)) =
    (slope.outcome.after, slope.change()) else panic("a flagged school was open in both years")
  var sentences: List<Text> = [
    "Attendance {movement(change, after, fell: "fell", rose: "rose")}.",
    "With the mix of grades from {earlier_year}, it would have "
      + "{movement(second.change, second.rate, fell: "fallen", rose: "risen")}.",
    largest_shift(slope.grades),
  ]
  left_out = mix.not_compared(slope.grades)
  if not left_out.is_empty() {
    sentences.push("Only the grades that were taught in both years are compared.")
    sentences.push("Grades not compared: {grade_names(left_out)}.")
  }

  lost = left_out.filter(grade => grade.after.enrolled == 0)
  if not lost.is_empty() {
    sentences.push(
      "The same-mix ending assumes that each lost grade ({grade_names(lost)}) moved as the others did."
    )
  }

  if slope.outcome.is_stopped {
    (side, limit) = if second.rate.sign() == 0 { ("below", "0%") } else { ("above", "100%") }
    sentences.push("That would put it {side} {limit}, so it was stopped at {limit}.")
  }

  sentences.join(" ")
}

// Semicolons separate the names, since a school's may have a comma in it.
fn explain_unchecked(names: [Text]) -> Text {
  (these_have, their) = if names.size == 1 {
    ("This line has", "its")
  } else {
    ("These lines have", "their")
  }

  "{these_have} no grade in both years, so {their} mix couldn't be checked: {names.join("; ")}."
}

fn explain_moves(moved: Map<Text, Text>, earlier_year: Str) -> Text {
  moves = moved.map((school, group) => "{school} {wording.was_in(group)}")
  their = if moves.size == 1 { "Its" } else { "Their" }
  "{moves.join("; ")}. {their} days from {earlier_year} are counted in this group."
}

fn movement(change: Fraction, rate: Fraction, fell: Str, rose: Str) -> Text {
  if change.sign() == 0 { return "stayed at {percent(rate)}" }
  "{if change.sign() < 0 { fell } else { rose }} {points(change)} points, to {percent(rate)}"
}

// Names the grade whose share of the school changed most. Of two that tie, it's the one that grew.
fn largest_shift(grades: [Grade]) -> Text {
  before = attendance.total(grades, :before).enrolled
  after = attendance.total(grades, :after).enrolled

  // Every shift in share has the denominator `before * after`, so only numerators are compared.
  grade = grades.max_by(each => {
    shift = i128(each.after.enrolled) * before - i128(each.before.enrolled) * after
    (shift.abs(), shift)
  }) else panic("a flagged school has grades")

  from = percent(Fraction(grade.before.enrolled, before))
  to = percent(Fraction(grade.after.enrolled, after))
  "{grade_title(grade.name)} went from {from} to {to} of the days enrolled."
}

// A name such as "Year 7" or "Kindergarten" already reads as a grade.
fn grade_title(name: Str) -> Text {
  if name.char_count() <= 2 { "Grade {name}" } else { name }
}
