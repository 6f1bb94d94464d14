// Lemmas for the claims about a chart's labels.
part of layout

proof fn more_ends_will_do(line: Line, ends: [End], more: [End]) {
  require every end in ends { more.has(end) }
  claim if line.starts_in(ends) { line.starts_in(more) }
  claim if line.finishes_in(ends) { line.finishes_in(more) }
}
