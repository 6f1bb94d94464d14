// Checks of a chart that's been read back from its SVG, which the tests of several modules share.
// Most compare it with the model. A rate's height is read off the grid that's drawn.
import ./font
import ./fraction { Fraction }
import ./model { Model, ModelLine }
import ./picture
import ./samples { grouped, outline_of }
import ./scale { Span }
import ./svg_reader {
  Element, Grid, elements, of_class, positions, read_grid, read_labels, read_lines, read_notes,
  read_panels,
}
import ./wording { headline, percent, signed_points }

// A made-up report spells its names in any case.
pub fn in_lower_case(svg: Str) -> List<Element> {
  elements(svg).map(each => Element { ..each, text: each.text.lower_ascii() })
}

pub fn chart_for(made_up: Model) -> List<Element> {
  in_lower_case(picture.as_svg(outline_of(made_up.csv, start: ""), "Title"))
}

pub fn grouped_chart(text: Str, asked: Span? = none) -> List<Element> {
  in_lower_case(picture.as_svg(grouped(text).outline(), "Title", asked))
}

// What a chart shows, apart from where its words went.
data Shown {
  lines: List<List<Int>> = [],
  dashes: List<List<Int>> = [],
  left: List<Text> = [],
  right: List<Text> = [],
  headings: List<Text> = [],
}

fn Shown.add(edit self, line: ModelLine, grid: Grid) {
  outcome = line.outcome
  for (name, rate) in line.starts { @left.push("{grid.y(rate)} {percent(rate)} {name}") }
  if outcome.before is some(rate) and line.starts.size != 1 {
    remark = if line.starts.size > 1 {
      ", combined"
    } else if outcome.after is none {
      " (closed)"
    } else {
      ""
    }

    @left.push("{grid.y(rate)} {percent(rate)} {line.name}{remark}")
  }

  after = outcome.after else return
  change = outcome.before.map(rate => signed_points(after.minus(rate))) else "new"
  @right.push("{grid.y(after)} {percent(after)} {change} {line.name}")

  before = outcome.before else return
  @lines.push([grid.left, grid.y(before), grid.right, grid.y(after)])

  (some(flag), some(other)) = (outcome.flag, outcome.same_mix) else return
  @dashes.push([grid.left, grid.y(before), grid.right, grid.y(other)])
  @right.push(
    "{grid.y(other)} {percent(other)} {signed_points(other.minus(before))} {line.name}, same mix"
  )
  @headings.push("{line.name}: {headline(flag)}")
}

pub fn check_shows_just(all: [Element], lines: [ModelLine], has_moves: Bool = false) {
  grid = read_grid(all)
  var expected = Shown {}
  for line in lines { expected.add(line, grid) }
  if lines.any(line => line.is_unchecked()) { expected.headings.push("mix not checked") }
  if has_moves { expected.headings.push("changed group") }
  expect read_lines(all, "slope").sorted() == expected.lines.sorted()
  expect read_lines(all, "same-mix").sorted() == expected.dashes.sorted()
  for (side, labels) in [("left", expected.left), ("right", expected.right)] {
    expect read_labels(all, side).map(seen => "{seen.dot_y} {seen.words.join(" ")}").sorted()
      == labels.sorted()
  }

  expect all.filter(each => each.tag.get("font-size") == "14").map(each => each.text).sorted()
    == expected.headings.sorted()

  // Each year's name is over its own scale.
  expect all
      .filter(each => each.tag.get("font-size") == "15")
      .map(each => "{each.number("x")} {each.text}")
    == ["{grid.left} 2024", "{grid.right} 2025"]
}

pub fn check_curves(all: [Element], lines: [ModelLine]) {
  grid = read_grid(all)
  var expected = List<List<Int>>()
  for line in lines.filter(each => each.starts.size > 1) {
    (some(before), some(after)) =
      (line.outcome.before, line.outcome.after) else panic("a merger has both years")
    join_x = grid.left + Fraction(grid.right - grid.left, 3).rounded(:half_up)
    join_y = Fraction(2 * grid.y(before) + grid.y(after), 3).rounded(:half_up)
    for (_, rate) in line.starts { expected.push([grid.left, grid.y(rate), join_x, join_y]) }
  }

  curves = of_class(all, "merger").map(curve => curve.numbers("d"))
  expect curves.map(path => path[..2] + path[6..]).sorted() == expected.sorted()
}

// Each of the scale's numbers has to be on a white patch, which no line is drawn over.
pub fn check_numbers_are_readable(all: [Element]) {
  lines = ["grid", "slope", "same-mix", "merger"].flat_map(class => positions(all, class))
  expect positions(all, "patch").size == positions(all, "grid").size
  for at in positions(all, "patch") {
    (patch, number) = (all[at], all[at + 1])
    expect lines.all(line => line < at) and patch.tag.get("fill") == "#fff"

    reach = font.width(number.text, 10).units / 2
    expect patch.number("x") < number.number("x") - reach
    expect number.number("x") + reach < patch.number("x") + patch.number("width")

    // A digit is less than 8 pixels tall.
    expect patch.number("y") < number.number("y") - 80
    expect number.number("y") < patch.number("y") + patch.number("height")
  }
}

// Returns the names that `note` lists from `start` to `end`, which are none if it has no such list.
fn listed_in(note: Str, start: Str, end: Str) -> List<Text> {
  rest = note.cut_text(start).1 else return []
  rest.cut_text(end).0.split_text(", ").map(name => "{name}")
}

pub fn check_flags_notes(all: [Element], lines: [ModelLine]) {
  notes = read_notes(all)
  for line in lines {
    flag = line.outcome.flag else continue
    note = notes.get("{line.name}: {headline(flag)}") else panic("a flagged line has a note")
    expect listed_in(note, "grades not compared: ", ".")
      == line.not_compared().map(name => name.lower_ascii())

    lost = line.grades.filter(each => each.before.enrolled > 0 and each.after.enrolled == 0)
    expect listed_in(note, "assumes that each lost grade (", ") moved as the others did")
      == lost.map(each => each.name.lower_ascii())

    ending = line.unstopped_ending()
    expect note.contains("stopped at 100%") == (ending.compare(Fraction(1, 1)) > 0)
    expect note.contains("stopped at 0%") == (ending.sign() < 0)
  }
}

// Returns the names in the note about lines whose mix couldn't be checked.
pub fn unchecked_names(all: [Element]) -> List<Text> {
  note = read_notes(all).get("mix not checked") else return []
  names = note.cut_text("mix couldn't be checked: ").1 else panic("the note names some lines")
  expect note.contains("no grade in both years")
  names.trim_suffix(".").split_text("; ").map(name => "{name}")
}

pub fn check_nothing_is_cut_off(all: [Element]) {
  [_, _, width, height] = all[0].numbers("viewBox") else panic("a view has four numbers")
  check_fits(all, width, height)
}

// The chart's words have to be between the heading and the notes, and the notes above `height`.
fn check_fits(all: [Element], width: Int, height: Int) {
  start =
    all.find_where(each => each.tag.get("transform") is not none) else panic("there's a chart")
  end = all.find_where(each => each.tag.get("font-size") == "14") else all.size
  [indent, top] = all[start].numbers("transform") else panic("a shift has two numbers")
  above = all[start - 1].number("y")
  below = if end < all.size { all[end].number("y") } else { height }
  for each in all[start..end].filter(each => each.tag.name == "text") {
    expect 0 < indent + each.number("x") < width
    expect above + 170 <= top + each.number("y") <= below - 170
  }

  expect all[end..].all(each => each.number("y") < height)
}

// Each panel has to be between its own rule and the next, with its axes under the first panel's.
pub fn check_panels_are_stacked(all: [Element]) {
  [_, _, width, height] = all[0].numbers("viewBox") else panic("a view has four numbers")
  panels = read_panels(all)
  edges = panels.map(panel => panel[0].numbers("d")[1]) + [height]
  expect all[positions(all, "panel")[0] - 1].number("y") + 170 <= edges[0]

  var axes = Set<(Int, Int)>()
  for at, panel in panels {
    expect edges[at] + 180 <= panel[1].number("y")
    check_fits(panel, width, edges[at + 1] - 170)

    shift =
      panel.first_where(each => each.tag.get("transform") is not none) else panic("there's a chart")
    [indent, top] = shift.numbers("transform") else panic("a shift has two numbers")
    grid = read_grid(panel)
    expect edges[at] < top and top + grid.bottom < edges[at + 1]
    axes.add((indent + grid.left, indent + grid.right))
  }

  expect axes.size == 1
}

// The rates that the model says have a dot.
fn drawn_rates(line: ModelLine) -> List<Fraction> {
  outcome = line.outcome
  second: Fraction? = if outcome.flag is none { none } else { outcome.same_mix }
  [outcome.before, outcome.after, second].filter_map(rate => rate) + line.starts.map(each => each.1)
}

// Returns the ends that the scale should have, in tenths of a point.
pub fn ends_for(asked: Span, lines: [ModelLine]) -> (Int, Int) {
  rates = lines.flat_map(line => drawn_rates(line))
  var low: Int = asked.low, high: Int = asked.high
  while rates.any(rate => rate.compare(Fraction(low, 100)) < 0) { low -= 1 }
  while rates.any(rate => rate.compare(Fraction(high, 100)) > 0) { high += 1 }
  (low * 10, high * 10)
}
