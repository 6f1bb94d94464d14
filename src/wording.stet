// How rates, changes, grades and flags are put into words.
import ./attendance { Grade }
import ./fraction { Fraction }
import ./mix { Flag }

pub fn percent(rate: Fraction) -> Text { "{one_place(rate)}%" }

// The size of a change in percentage points. One that's real but tiny isn't passed off as none.
pub fn points(change: Fraction) -> Text {
  size = one_place(change.abs())
  if size == "0.0" and change.sign() != 0 { "<0.1" } else { size }
}

pub fn signed_points(change: Fraction) -> Text {
  sign = if change.sign() < 0 { "−" } else if change.sign() > 0 { "+" } else { "" }
  "{sign}{points(change)}"
}

fn one_place(share: Fraction) -> Text {
  tenths = share.times(1000).rounded(:half_up)
  "{tenths / 10}.{tenths % 10}"
}

pub fn grade_names(grades: [Grade]) -> Text { grades.map(grade => grade.name).join(", ") }

pub fn was_in(group: Str) -> Text { "was in {group}" }

pub table headline(flag: Flag) -> Str {
  :fell_while_grades_rose => "fell while every grade improved"
  :rose_while_grades_fell => "rose while every grade fell"
  :reversed               => "the mix reversed the change"
  :explained              => "the mix explains most of the change"
  :masked                 => "the mix hid most of the change"
}
