// Reads the chart of a made-up report back from its SVG, as a person would, and compares all that
// it shows with the model. A rate's height is read off the grid that's drawn.
import ./font
import ./fraction { Fraction }
import ./model { GroupedModel, Model, ModelLine, Plan }
import ./picture
import ./samples { grouped, header_with_levels, oak_and_elm, outline_of, usual_gap }
import ./scale { Span }
import ./summary
import ./svg_reader {
  Element, Grid, elements, of_class, positions, read_grid, read_labels, read_lines, read_notes,
  read_panels,
}
import ./wording { headline, percent, signed_points }

// A made-up report spells its names in any case.
fn in_lower_case(svg: Str) -> List<Element> {
  elements(svg).map(each => Element { ..each, text: each.text.lower_ascii() })
}

// What a chart shows, apart from where its words went.
data Shown {
  lines: List<List<Int>> = [],
  dashes: List<List<Int>> = [],
  left: List<Text> = [],
  right: List<Text> = [],
  headings: List<Text> = [],
}

fn Shown.add(edit self, line: ModelLine, grid: Grid) {
  outcome = line.outcome
  for (name, rate) in line.starts { @left.push("{grid.y(rate)} {percent(rate)} {name}") }
  if outcome.before is some(rate) and line.starts.size != 1 {
    remark = if line.starts.size > 1 {
      ", combined"
    } else if outcome.after is none {
      " (closed)"
    } else {
      ""
    }

    @left.push("{grid.y(rate)} {percent(rate)} {line.name}{remark}")
  }

  after = outcome.after else return
  change = outcome.before.map(rate => signed_points(after.minus(rate))) else "new"
  @right.push("{grid.y(after)} {percent(after)} {change} {line.name}")

  before = outcome.before else return
  @lines.push([grid.left, grid.y(before), grid.right, grid.y(after)])

  (some(flag), some(other)) = (outcome.flag, outcome.same_mix) else return
  @dashes.push([grid.left, grid.y(before), grid.right, grid.y(other)])
  @right.push(
    "{grid.y(other)} {percent(other)} {signed_points(other.minus(before))} {line.name}, same mix"
  )
  @headings.push("{line.name}: {headline(flag)}")
}

fn chart_for(made_up: Model) -> List<Element> {
  in_lower_case(picture.as_svg(outline_of(made_up.csv, start: ""), "Title"))
}

fn check_shows_just(all: [Element], lines: [ModelLine], has_moves: Bool = false) {
  grid = read_grid(all)
  var expected = Shown {}
  for line in lines { expected.add(line, grid) }
  if lines.any(line => line.is_unchecked()) { expected.headings.push("mix not checked") }
  if has_moves { expected.headings.push("changed group") }
  expect read_lines(all, "slope").sorted() == expected.lines.sorted()
  expect read_lines(all, "same-mix").sorted() == expected.dashes.sorted()
  for (side, labels) in [("left", expected.left), ("right", expected.right)] {
    expect read_labels(all, side).map(seen => "{seen.dot_y} {seen.words.join(" ")}").sorted()
      == labels.sorted()
  }

  expect all.filter(each => each.tag.get("font-size") == "14").map(each => each.text).sorted()
    == expected.headings.sorted()

  // Each year's name is over its own scale.
  expect all
      .filter(each => each.tag.get("font-size") == "15")
      .map(each => "{each.number("x")} {each.text}")
    == ["{grid.left} 2024", "{grid.right} 2025"]
}

test "the chart shows the model's lines, labels and notes, and no others" (plan: Plan, seed: u64) {
  made_up = Model(plan, seed)
  check_shows_just(chart_for(made_up), made_up.lines)
}

// Each of the scale's numbers has to be on a white patch, which no line is drawn over.
fn check_numbers_are_readable(all: [Element]) {
  lines = ["grid", "slope", "same-mix", "merger"].flat_map(class => positions(all, class))
  expect positions(all, "patch").size == positions(all, "grid").size
  for at in positions(all, "patch") {
    (patch, number) = (all[at], all[at + 1])
    expect lines.all(line => line < at) and patch.tag.get("fill") == "#fff"

    reach = font.width(number.text, 10).units / 2
    expect patch.number("x") < number.number("x") - reach
    expect number.number("x") + reach < patch.number("x") + patch.number("width")

    // A digit is less than 8 pixels tall.
    expect patch.number("y") < number.number("y") - 80
    expect number.number("y") < patch.number("y") + patch.number("height")
  }
}

test "no line runs through the scale's numbers" (plan: Plan, seed: u64) {
  check_numbers_are_readable(chart_for(Model(plan, seed)))
}

// Returns the names that `note` lists from `start` to `end`, which are none if it has no such list.
fn listed_in(note: Str, start: Str, end: Str) -> List<Text> {
  rest = note.cut_text(start).1 else return []
  rest.cut_text(end).0.split_text(", ").map(name => "{name}")
}

fn check_flags_notes(all: [Element], lines: [ModelLine]) {
  notes = read_notes(all)
  for line in lines {
    flag = line.outcome.flag else continue
    note = notes.get("{line.name}: {headline(flag)}") else panic("a flagged line has a note")
    expect listed_in(note, "grades not compared: ", ".")
      == line.not_compared().map(name => name.lower_ascii())

    lost = line.grades.filter(each => each.before.enrolled > 0 and each.after.enrolled == 0)
    expect listed_in(note, "assumes that each lost grade (", ") moved as the others did")
      == lost.map(each => each.name.lower_ascii())

    ending = line.unstopped_ending()
    expect note.contains("stopped at 100%") == (ending.compare(Fraction(1, 1)) > 0)
    expect note.contains("stopped at 0%") == (ending.sign() < 0)
  }
}

test "a flag's note says just what its ending leaves out and assumes" (plan: Plan, seed: u64) {
  made_up = Model(plan, seed)
  check_flags_notes(chart_for(made_up), made_up.lines)
}

test "a note says when a school's mix couldn't be checked" {
  svg = picture.as_svg(outline_of("Yew,2024,2,900,1000\nYew,2025,Second,920,1000"), "Title")
  expect read_notes(in_lower_case(svg)).get("mix not checked")
    == "this line has no grade in both years, so its mix couldn't be checked: yew."
}

// Returns the names in the note about lines whose mix couldn't be checked.
fn unchecked_names(all: [Element]) -> List<Text> {
  note = read_notes(all).get("mix not checked") else return []
  names = note.cut_text("mix couldn't be checked: ").1 else panic("the note names some lines")
  expect note.contains("no grade in both years")
  names.trim_suffix(".").split_text("; ").map(name => "{name}")
}

test "that note names each line with both ends and no grade in both years" (plan: Plan, seed: u64) {
  made_up = Model(plan, seed)
  expect unchecked_names(chart_for(made_up))
    == made_up.lines.filter(line => line.is_unchecked()).map(line => line.name)
}

test "it stays inside the picture, however many names it has and however long they are" {
  word = each("oak hill, north ", "m".repeat(200), "学".repeat(100))
  names = List.filled_by(each(1, 60), at => "{word}{at}")
  rows = names.map(name => "\"{name}\",2024,K,1,2\n\"{name}\",2025,KG,1,2\n")
  all = in_lower_case(picture.as_svg(outline_of(rows.join("")), "Title"))
  expect unchecked_names(all) == if names.size > 1 { names + ["all schools"] } else { names }
  check_nothing_is_cut_off(all)

  width = all[0].numbers("viewBox")[2]
  for row in all.filter(each => each.tag.name == "text" and each.tag.get("font-size") == "13") {
    expect row.number("x") + font.width(row.text, 13).units < width
  }
}

fn check_curves(all: [Element], lines: [ModelLine]) {
  grid = read_grid(all)
  var expected = List<List<Int>>()
  for line in lines.filter(each => each.starts.size > 1) {
    (some(before), some(after)) =
      (line.outcome.before, line.outcome.after) else panic("a merger has both years")
    join_x = grid.left + Fraction(grid.right - grid.left, 3).rounded(:half_up)
    join_y = Fraction(2 * grid.y(before) + grid.y(after), 3).rounded(:half_up)
    for (_, rate) in line.starts { expected.push([grid.left, grid.y(rate), join_x, join_y]) }
  }

  curves = of_class(all, "merger").map(curve => curve.numbers("d"))
  expect curves.map(path => path[..2] + path[6..]).sorted() == expected.sorted()
}

test "each predecessor has one curve, which ends on its own successor's line" (
  plan: Plan,
  seed: u64,
) {
  made_up = Model(plan, seed)
  check_curves(chart_for(made_up), made_up.lines)
}

fn check_nothing_is_cut_off(all: [Element]) {
  [_, _, width, height] = all[0].numbers("viewBox") else panic("a view has four numbers")
  check_fits(all, width, height)
}

// The chart's words have to be between the heading and the notes, and the notes above `height`.
fn check_fits(all: [Element], width: Int, height: Int) {
  start =
    all.find_where(each => each.tag.get("transform") is not none) else panic("there's a chart")
  end = all.find_where(each => each.tag.get("font-size") == "14") else all.size
  [indent, top] = all[start].numbers("transform") else panic("a shift has two numbers")
  above = all[start - 1].number("y")
  below = if end < all.size { all[end].number("y") } else { height }
  for each in all[start..end].filter(each => each.tag.name == "text") {
    expect 0 < indent + each.number("x") < width
    expect above + 170 <= top + each.number("y") <= below - 170
  }

  expect all[end..].all(each => each.number("y") < height)
}

test "nothing is cut off" (plan: Plan, seed: u64) {
  check_nothing_is_cut_off(chart_for(Model(plan, seed)))
}

test "nor when crowds push their labels past both ends of the scale" {
  var rows = oak_and_elm + "\n"
  for school in 0..40 { rows.add("S{school},2024,1,10,10\nS{school},2025,1,0,10\n") }
  check_nothing_is_cut_off(in_lower_case(picture.as_svg(outline_of(rows), "Title")))
}

fn table_note(line: ModelLine) -> Text {
  if line.outcome.before is none { return "opened" }
  if line.outcome.after is none { return "closed" }
  if line.is_unchecked() { return "no grade in both years" }
  flag = line.outcome.flag.map(each => "{headline(each)}")
  if line.not_compared().is_empty() { return flag else "" }
  left_out = "grades not compared: {line.not_compared().join(", ").lower_ascii()}"
  if flag is some(words) { "{words}; {left_out}" } else { left_out }
}

// `moved` pairs each school that was in another group with that group.
fn table_rows(line: ModelLine, moved: [(Text, Text)] = []) -> List<Text> {
  outcome = line.outcome
  [before, after, same_mix] = [outcome.before, outcome.after, outcome.same_mix].map(
    rate => rate.map(value => percent(value)) else "-"
  ) else panic("there are three")
  change = if (outcome.before, outcome.after) is (some(from), some(to)) {
    signed_points(to.minus(from))
  } else {
    "-"
  }

  var rows: List<Text> = [
    "{line.name} {before} {after} {change} {same_mix} {table_note(line)}".trim(),
  ]
  for (name, rate) in line.starts { rows.push("from {name} {percent(rate)}") }
  for (school, group) in moved {
    if line.starts.find_where(start => start.0 == school) is some(at) {
      rows[at + 1].add(" was in {group}")
    } else if school == line.name {
      rows[0].add("{if table_note(line).is_empty() { "" } else { ";" }} was in {group}")
    }
  }

  rows
}

// Returns the rows below the headings, in lower case and with single spaces.
fn read_table(text: Str) -> List<Text> {
  text.lower_ascii().lines()[1..].map(row => row.words().list().join(" "))
}

test "the table has the model's figures and notes, and no others" (plan: Plan, seed: u64) {
  made_up = Model(plan, seed)
  expect read_table(summary.as_table(outline_of(made_up.csv, start: ""))).sorted()
    == made_up.lines.flat_map(line => table_rows(line)).sorted()
}

test "the grouped table has the model's rows, in its order" (plan: Plan, seed: u64) {
  made_up = GroupedModel(plan, seed)
  var expected = List<Text>()
  for group in made_up.groups {
    var rows = group.lines.flat_map(line => table_rows(line, group.moved))
    if group.lines.size > 1 { rows.append(table_rows(group.total)) }
    expected.append(rows.map(row => "{group.name} {row}".lower_ascii()))
  }

  if made_up.overall is some(line) { expected.append(table_rows(line)) }
  expect read_table(summary.as_table(grouped(made_up.csv).outline())) == expected
}

fn grouped_chart(text: Str, asked: Span? = none) -> List<Element> {
  in_lower_case(picture.as_svg(grouped(text).outline(), "Title", asked))
}

test "each panel is a whole chart of just its own lines" (plan: Plan, seed: u64) {
  made_up = GroupedModel(plan, seed)
  expected = made_up.panels()
  panels = read_panels(grouped_chart(made_up.csv))
  expect panels.map(panel => panel[1].text) == expected.map(panel => panel.heading)
  for at, panel in panels {
    lines = expected[at].lines
    check_shows_just(panel, lines, has_moves: not expected[at].moved.is_empty())
    check_curves(panel, lines)
    check_flags_notes(panel, lines)
    check_numbers_are_readable(panel)
    expect unchecked_names(panel)
      == lines.filter(line => line.is_unchecked()).map(line => line.name)

    // The scale reaches less than a step past the dots, unless it has to cover a whole point.
    grid = read_grid(panel)
    step = grid.bottom / (positions(panel, "grid").size - 1)
    dots = panel.filter(each => each.tag.name == "circle").map(dot => dot.number("cy"))
    expect grid.high - grid.low == 10
      or (dots.any(y => y <= step) and dots.any(y => y >= grid.bottom - step))
  }
}

test "a panel's note names just its schools that were in another group" (plan: Plan, seed: u64) {
  made_up = GroupedModel(plan, seed)
  expected = made_up.panels()
  for at, panel in read_panels(grouped_chart(made_up.csv)) {
    note = read_notes(panel).get("changed group") else ""
    moves = expected[at].moved.map(((school, group)) => "{school} was in {group.lower_ascii()}")
    expect note.cut('.').0 == moves.join("; ")
  }
}

test "the title and the key come once, and the key covers every panel" (
  plan: Plan,
  seed: u64,
  span: Span,
) {
  asked: Span? = each(none, span)
  all = grouped_chart(GroupedModel(plan, seed).csv, asked)
  first = positions(all, "panel")[0]
  for (words, is_wanted) in [
    ("days attended as a share", true),
    ("a dashed line ends", not positions(all, "same-mix").is_empty()),
    ("dotted curves join", not positions(all, "merger").is_empty()),
    ("the scales differ", positions(all, "panel").size > 1 and asked is none),
    ("the panels share one scale", positions(all, "panel").size > 1 and asked is not none),
  ] {
    expect all[..first].count(each => each.text.starts_with(words)) == if is_wanted { 1 } else { 0 }
    expect not all[first..].any(each => each.text.starts_with(words))
  }

  expect all.count(each => each.tag.get("font-size") == "22") == 1
}

// Each panel has to be between its own rule and the next, with its axes under the first panel's.
fn check_panels_are_stacked(all: [Element]) {
  [_, _, width, height] = all[0].numbers("viewBox") else panic("a view has four numbers")
  panels = read_panels(all)
  edges = panels.map(panel => panel[0].numbers("d")[1]) + [height]
  expect all[positions(all, "panel")[0] - 1].number("y") + 170 <= edges[0]

  var axes = Set<(Int, Int)>()
  for at, panel in panels {
    expect edges[at] + 180 <= panel[1].number("y")
    check_fits(panel, width, edges[at + 1] - 170)

    shift =
      panel.first_where(each => each.tag.get("transform") is not none) else panic("there's a chart")
    [indent, top] = shift.numbers("transform") else panic("a shift has two numbers")
    grid = read_grid(panel)
    expect edges[at] < top and top + grid.bottom < edges[at + 1]
    axes.add((indent + grid.left, indent + grid.right))
  }

  expect axes.size == 1
}

test "the panels don't touch, and their axes line up" (plan: Plan, seed: u64) {
  check_panels_are_stacked(grouped_chart(GroupedModel(plan, seed).csv))
}

test "even when crowds push their labels past both ends of a panel's scale" {
  var rows = copy header_with_levels
  for school in 0..90 {
    (before, after) = if school % 2 == 0 { (10, 0) } else { (0, 10) }
    rows.add("S{school},2024,1,{before},10,,G{school % 2}\nS{school},2025,1,{after},10,,\n")
  }

  check_panels_are_stacked(grouped_chart(rows))
}

test "nothing leaves a grouped picture, however long a group's, a grade's or a year's name is" {
  // Oak is flagged, so its note names grade Nursery.
  rows = header_with_levels + """
    Oak,2024-25,6,760,800,,Middle
    Oak,2024-25,Nursery,160,200,,
    Oak,2025-26,6,192,200,,High
    """
  name = each("Middle", "High", "Nursery", "-25", "-26")
  all = grouped_chart(rows.replace(name, each("m", "学", "oak hill ").repeat(150)))
  check_panels_are_stacked(all)

  width = all[0].numbers("viewBox")[2]
  var years = List<(Int, Int)>()
  for row in all.filter(each => each.tag.name == "text" and each.tag.get("font-size") is not none) {
    length = font.width(row.text, row.number("font-size") / 10).units
    from = row.number("x") - if row.tag.get("text-anchor") == "middle" { length / 2 } else { 0 }
    expect 0 < from and from + length < width
    if row.tag.get("font-size") == "15" { years.push((from, from + length)) }
  }

  expect years[0].1 < years[1].0
}

// The rates that the model says have a dot.
fn drawn_rates(line: ModelLine) -> List<Fraction> {
  outcome = line.outcome
  second: Fraction? = if outcome.flag is none { none } else { outcome.same_mix }
  [outcome.before, outcome.after, second].filter_map(rate => rate) + line.starts.map(each => each.1)
}

// Returns the ends that the scale should have, in tenths of a point.
fn ends_for(asked: Span, lines: [ModelLine]) -> (Int, Int) {
  rates = lines.flat_map(line => drawn_rates(line))
  var low: Int = asked.low, high: Int = asked.high
  while rates.any(rate => rate.compare(Fraction(low, 100)) < 0) { low -= 1 }
  while rates.any(rate => rate.compare(Fraction(high, 100)) > 0) { high += 1 }
  (low * 10, high * 10)
}

fn check_chart_on_scale(all: [Element], lines: [ModelLine], ends: (Int, Int), has_moves: Bool) {
  grid = read_grid(all)
  expect (grid.low, grid.high) == ends
  check_shows_just(all, lines, has_moves)
  check_curves(all, lines)
  check_flags_notes(all, lines)
  check_numbers_are_readable(all)

  // No two numbers touch.
  patches = of_class(all, "patch")
  for i in 1..patches.size {
    expect patches[i].number("y") + patches[i].number("height") < patches[i - 1].number("y")
  }
}

test "on a scale that's asked for, the chart still shows just the model's lines, labels and notes" (
  plan: Plan,
  seed: u64,
  asked: Span,
) {
  made_up = Model(plan, seed)
  all = in_lower_case(picture.as_svg(outline_of(made_up.csv, start: ""), "Title", asked))
  check_chart_on_scale(all, made_up.lines, ends_for(asked, made_up.lines), has_moves: false)
  check_nothing_is_cut_off(all)
  expect read_grid(all).bottom == read_grid(chart_for(made_up)).bottom
  expect not all.any(each => each.text.contains("share one scale"))
}

test "and so does each panel, with the same grid as all the others" (
  plan: Plan,
  seed: u64,
  asked: Span,
) {
  made_up = GroupedModel(plan, seed)
  expected = made_up.panels()
  ends = ends_for(asked, expected.flat_map(panel => panel.lines))
  tallest = read_panels(grouped_chart(made_up.csv)).map(panel => read_grid(panel).bottom).max()

  all = grouped_chart(made_up.csv, asked)
  check_panels_are_stacked(all)
  panels = read_panels(all)
  expect panels.map(panel => panel[1].text) == expected.map(panel => panel.heading)
  for at, panel in panels {
    check_chart_on_scale(panel, expected[at].lines, ends, not expected[at].moved.is_empty())
    expect read_grid(panel) == read_grid(panels[0]) and read_grid(panel).bottom == tallest
  }
}

test "the key says just when the scale was widened, and how far" (
  plan: Plan,
  seed: u64,
  span: Span,
) {
  made_up = GroupedModel(plan, seed)
  ends = ends_for(span, made_up.panels().flat_map(panel => panel.lines))
  (low, high) = (ends.0 / 10, ends.1 / 10)
  remark = "the scale was widened to hold every rate. it runs from {low}% to {high}%, "
    + "and not from {span.low}% to {span.high}% as asked."
  all = grouped_chart(made_up.csv, span)
  key = all[..positions(all, "panel")[0]].map(each => each.text).join(" ")
  expect key.contains(remark) == (low < span.low or high > span.high)

  // The ends that it names would have done.
  asked: Span? = each(none, Span { low, high })
  expect not grouped_chart(made_up.csv, asked).any(each => each.text.contains("widened"))
}
