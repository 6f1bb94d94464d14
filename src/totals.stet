// Refuses a row whose name says that it's a total of other rows, since it would count days twice.
import ./attendance { Grade }
import ./mistake { at_line }
import ./names { grade_key, words_of }
import ./rows { Row }

// A total that's the report's only school counts nothing twice.
pub fn check_no_school_is_a_total(rows: [Row]) {
  // A school has many rows, and finding a name's words is slow, so each spelling is only tried
  // once.
  var tried = Set<Text>()
  total =
    rows.first_where(row => tried.add(row.school) and is_total_of_schools(row.school)) else return
  if rows.any(row => names.key(row.school) != names.key(total.school)) {
    fail at_line(total.line, "{total.school} looks like a total, which would count days twice")
  }
}

// `grades` are those that one school's `rows` name, by their keys. A total that's the
// school's only grade counts nothing twice.
pub fn check_no_grade_is_a_total(grades: Map<Text, Grade>, rows: [Row]) {
  if grades.size <= 1 { return }
  for key, _ in grades {
    if not is_total_of_grades(key) { continue }
    total = rows.first_where(row => grade_key(row.grade) == key) else panic("a row names it")
    fail at_line(total.line, "a total beside {rows[0].school}'s grades would count its days twice")
  }
}

// Such as "Total K-5", "School total" or "All grades", but not "All-day K".
fn is_total_of_grades(name: Str) -> Bool {
  words = words_of(name)
  words.any(word => says_total(word)) or means_everyone(words)
}

// Such as "Northside total" or "All schools", but not "Total Learning Academy" or "All Saints".
fn is_total_of_schools(name: Str) -> Bool {
  words = words_of(name)

  // Anything may come before the word "total".
  from = words.find_last_where(word => says_total(word)) else 0
  means_everyone(words[from..])
}

fn says_total(word: Str) -> Bool { word is "total" | "totals" | "subtotal" | "subtotals" }

fn says_all(word: Str) -> Bool { word is "all" | "overall" or says_total(word) }

// Such as the "pupils" of "All pupils".
fn says_of_what(word: Str) -> Bool {
  word is "grades" | "school" | "schools" | "district" | "students" | "pupils"
}

// Whether the words say "all", and nothing else but of what.
fn means_everyone(words: [Text]) -> Bool {
  words.any(word => says_all(word)) and words.all(word => says_all(word) or says_of_what(word))
}
