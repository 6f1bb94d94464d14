// A school, as all of its rows describe it.
import ./attendance { Grade, Year, days_enrolled }
import ./names

// `successor` is the position in the report of the school that this one merged into. Its groups
// are those that its rows name in each year, as the file first spells them.
pub data School {
  name: Text,
  grades: List<Grade>,
  successor: Int? = none,
  earlier_group: Text? = none,
  later_group: Text? = none,
}

pub fn School.group(self) -> Text? { @later_group else @earlier_group }

pub spec fn School.key(self) -> Text { names.key(@name) }

pub spec fn School.is_open(self, year: Year) -> Bool { days_enrolled(@grades, year) > 0 }

pub fn School.has_later_days(self) -> Bool {
  claim result == @is_open(:after)

  @grades.any(grade => grade.after.enrolled > 0)
}

// A school that merged is gone by the later year, and its successor isn't. So there are no chains.
pub spec fn are_mergers_sound(schools: [School]) -> Bool {
  every school in schools {
    if school.successor is some(at) {
      0 <= at < schools.size and schools[at].is_open(:after) and not school.is_open(:after)
    }
  }
}
