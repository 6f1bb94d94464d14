// Tells by its name whether a row is a total of other rows.
import ./names { words_of }

// Such as "Total K-5", "School total" or "All grades", but not "All-day K".
pub fn is_total_of_grades(name: Str) -> Bool {
  words = words_of(name)
  words.any(word => says_total(word)) or means_everyone(words)
}

// Such as "Northside total" or "All schools", but not "Total Learning Academy" or "All Saints".
pub fn is_total_of_schools(name: Str) -> Bool {
  words = words_of(name)

  // Anything may come before the word "total".
  from = words.find_last_where(word => says_total(word)) else 0
  means_everyone(words[from..])
}

fn says_total(word: Str) -> Bool { word is "total" | "totals" | "subtotal" | "subtotals" }

fn says_all(word: Str) -> Bool { word is "all" | "overall" or says_total(word) }

fn is_group(word: Str) -> Bool {
  word is "grades" | "school" | "schools" | "district" | "students" | "pupils"
}

// Whether the words say "all", and nothing else but what of.
fn means_everyone(words: [Text]) -> Bool {
  words.any(word => says_all(word)) and words.all(word => says_all(word) or is_group(word))
}
