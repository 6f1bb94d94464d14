// Decides what's on the chart, and where. y is 0 at the top of the scale.
part proofs/layout

import ./district { Slope }
import ./font
import ./fraction { Fraction }
import ./outline { Section }
import ./placement { Place }
import ./scale { Pixels, Scale }
import ./style
import ./wording

pub const margin: Pixels = 32
pub const rate_width: Pixels = 50
pub const change_width: Pixels = 54
const min_scale_height: Pixels = 480
const min_plot_width: Pixels = 380
const min_leader_width: Pixels = 40

// Room for each label and half as much again, so that a crowd can stay near its lines.
const height_per_label: Pixels = 26

pub table Ink | color: Literal | is_bold: Bool {
  school      | "#56718c"      | false
  district    | "#15191e"      | true
  orange      | "#c8500a"      | true
  purple      | "#8a3fb5"      | true
  green       | "#0b7f62"      | true
  pink        | "#c2256e"      | true
  gold        | "#8c6d00"      | true
}

// Flagged schools take these in turn, which ties each to its second ending and its note.
const flag_inks: List<Ink> = [:orange, :purple, :green, :pink, :gold]

pub data Line { slope: Slope, ink: Ink }

// A point on one of the scales, with the words of its label. A supposed rate is one that no school
// really had.
pub data End { rate: Fraction, name: Text, change: Text = "", ink: Ink, is_supposed: Bool = false }

pub data Label { end: End, place: Place }

// `top` and `bottom` take in the labels, which may be pushed past the ends of the scale.
pub data Chart {
  scale: Scale,
  lines: List<Line>,
  left: List<Label>,
  right: List<Label>,
  left_x: Pixels,
  right_x: Pixels,
  leader_width: Pixels,  // between a scale and its labels
  width: Pixels,
  top: Pixels,
  bottom: Pixels,
}

pub spec fn has_end(ends: [End], name: [u8], rate: Fraction, ink: Ink) -> Bool {
  any end in ends {
    end.name.bytes == name and end.rate == rate and end.ink == ink
  }
}

// Whether `ends` names everything that this line has on the earlier year's scale.
pub spec fn Line.starts_in(self, ends: [End]) -> Bool {
  rate = @slope.outcome.before else return true
  name = @slope.name.bytes
  if @slope.predecessors.size == 0 {
    return has_end(
      ends,
      if @slope.outcome.after is none { name + " (closed)".bytes } else { name },
      rate,
      @ink,
    )
  }

  (every school in @slope.predecessors { has_end(ends, school.name.bytes, school.rate, @ink) })
    and (@slope.predecessors.size == 1 or has_end(ends, name + ", combined".bytes, rate, @ink))
}

// The same for the later year's, where a flagged line has a second ending.
pub spec fn Line.finishes_in(self, ends: [End]) -> Bool {
  rate = @slope.outcome.after else return true
  name = @slope.name.bytes
  has_end(ends, name, rate, @ink)
    and (@slope.outcome.flag is none
      or (@slope.outcome.same_mix is some(other)
        and has_end(ends, name + ", same mix".bytes, other, @ink)))
}

pub spec fn Line.start_count(self) -> Int {
  if @slope.outcome.before is none { return 0 }
  if @slope.predecessors.size > 1 { @slope.predecessors.size + 1 } else { 1 }
}

pub spec fn Line.finish_count(self) -> Int {
  if @slope.outcome.after is none { 0 } else if @slope.outcome.flag is none { 1 } else { 2 }
}

pub spec fn ends_of(side: [Label]) -> [End] { side.map(label => label.end) }

// Whether each label's dot is at its own rate, and the words are in order, apart and as near to
// their dots as they can be.
pub spec fn is_arranged(side: [Label], scale: Scale) -> Bool {
  (every label in side {
    scale.is_position_of(label.end.rate, label.place.end_y)
      and label.place.end_y == scale.y(label.end.rate)
  })
    and (every i in 1..side.size {
      not side[i - 1].end.rate.is_below(side[i].end.rate)
        and side[i - 1].place.text_y + placement.line_height <= side[i].place.text_y
    })
    and placement.moves_least(side.map(label => label.place))
}

// All that's claimed of a new chart below, for later steps to pass on.
pub spec fn Chart.is_for(self, slopes: [Slope]) -> Bool {
  opaque
  is_permutation(@lines.map(line => line.slope), slopes)
    and (every line in @lines {
      line.starts_in(ends_of(@left)) and line.finishes_in(ends_of(@right))
    })
    and @left.size == @lines.sum(line => line.start_count())
    and @right.size == @lines.sum(line => line.finish_count())
    and is_arranged(@left, @scale)
    and is_arranged(@right, @scale)
    and every label in @left + @right {
      0 <= label.place.end_y <= @scale.height and @top <= label.place.text_y <= @bottom
    }
}

pub fn Chart.new(source: Section) -> Chart {
  claim is_permutation(result.lines.map(line => line.slope), source.slopes())

  // Every line has all of its labels, and there are no others.
  claim every line in result.lines {
    line.starts_in(ends_of(result.left)) and line.finishes_in(ends_of(result.right))
  }

  claim result.left.size == result.lines.sum(line => line.start_count())
  claim result.right.size == result.lines.sum(line => line.finish_count())
  claim is_arranged(result.left, result.scale) and is_arranged(result.right, result.scale)

  // No dot is off the scale, and no label is off the chart.
  claim every label in result.left + result.right {
    0 <= label.place.end_y <= result.scale.height
      and result.top <= label.place.text_y <= result.bottom
  }

  lines = lines_of(source)
  starts = starts_of(lines)
  finishes = finishes_of(lines)
  height = max(min_scale_height, height_per_label * max(starts.size, finishes.size))
  scale = Scale.covering((starts + finishes).map(end => end.rate), height)
  laid_out(lines, starts, finishes, scale)
}

// The rates that have a dot, which a scale has to hold.
pub fn Chart.rates(self) -> List<Fraction> {
  claim every label in @left + @right { result.has(label.end.rate) }
  claim every rate in result {
    any label in @left + @right { label.end.rate == rate }
  }

  (@left + @right).map(label => label.end.rate)
}

// Returns the same lines and labels, arranged afresh on another scale.
pub fn Chart.on_scale(take self, scale: Scale) -> Chart {
  proved require every label in @left + @right { scale.covers(label.end.rate) }
  claim result.scale == scale and identical(result.lines, (old self).lines)
  claim every slopes: List<Slope> {
    if (old self).is_for(slopes) and scale.height >= (old self).scale.height {
      result.is_for(slopes)
    }
  }

  starts = @left.map(label => label.end)
  finishes = @right.map(label => label.end)
  laid_out(take @lines, starts, finishes, scale)
}

fn laid_out(take lines: List<Line>, starts: [End], finishes: [End], scale: Scale) -> Chart {
  claim result.scale == scale and identical(result.lines, old lines)
  claim result.left.size == starts.size and result.right.size == finishes.size
  claim every line in result.lines {
    if line.starts_in(starts) and line.finishes_in(finishes) {
      line.starts_in(ends_of(result.left)) and line.finishes_in(ends_of(result.right))
    }
  }

  claim is_arranged(result.left, scale) and is_arranged(result.right, scale)
  claim every label in result.left + result.right {
    result.top <= label.place.text_y <= result.bottom
  }

  claim if scale.height >= 0 and every end in starts + finishes { scale.covers(end.rate) } {
    every label in result.left + result.right { 0 <= label.place.end_y <= scale.height }
  }

  left = labels(starts, scale)
  right = labels(finishes, scale)
  prove every line in lines {
    if line.starts_in(starts) and line.finishes_in(finishes) {
      line.starts_in(ends_of(left)) and line.finishes_in(ends_of(right))
    }
  } by {
    // Each side's labels have all of that side's ends.
    more_ends_will_do(line, starts, ends_of(left))
    more_ends_will_do(line, finishes, ends_of(right))
  }

  var top: Pixels = 0, bottom = scale.height, leader_width = min_leader_width
  for label in left + right {
    top = min(top, label.place.text_y)
    bottom = max(bottom, label.place.text_y)

    // Steep leaders run together, so a label that moved far gets a longer one.
    moved = (label.place.text_y - label.place.end_y).abs()
    leader_width = max(leader_width, moved.div(2, :up))
  }

  left_x = margin + widest_name(starts) + rate_width + leader_width
  right_x = left_x + max(min_plot_width, scale.height.div(2, :up))
  width = right_x + leader_width + rate_width + change_width + widest_name(finishes) + margin
  Chart { scale, lines, left, right, left_x, right_x, leader_width, width, top, bottom }
}

// The lines are in drawing order, so the flagged ones come last.
fn lines_of(source: Section) -> List<Line> {
  claim is_permutation(result.map(line => line.slope), source.slopes())

  var lines = List<Line>(), flagged = List<Line>()
  for done, slope in source.lines {
    invariant is_permutation(
      lines.map(line => line.slope) + flagged.map(line => line.slope),
      source.lines[..done],
    )

    if slope.outcome.flag is none {
      lines.push(Line { slope, ink: :school })
    } else {
      flagged.push(Line { slope, ink: flag_inks[flagged.size % flag_inks.size] })
    }
  }

  if source.total is some(slope) { lines.push(Line { slope, ink: :district }) }
  lines + flagged
}

fn starts_of(lines: [Line]) -> List<End> {
  claim every line in lines { line.starts_in(result) }
  claim result.size == lines.sum(line => line.start_count())
  claim every end in result { end.rate.is_rate() }

  lines.flat_map(line => left_ends(line))
}

fn finishes_of(lines: [Line]) -> List<End> {
  claim every line in lines { line.finishes_in(result) }
  claim result.size == lines.sum(line => line.finish_count())
  claim every end in result { end.rate.is_rate() }

  lines.flat_map(line => right_ends(line))
}

fn left_ends(line: Line) -> List<End> {
  claim line.starts_in(result) and result.size == line.start_count()
  claim every end in result { end.rate.is_rate() }

  slope = line.slope
  rate = slope.outcome.before else return []
  if slope.predecessors.is_empty() {
    name = if slope.outcome.after is none { "{slope.name} (closed)" } else { slope.name }
    return [End { rate, name, ink: line.ink }]
  }

  var ends = slope.predecessors.map(school => {
    End { rate: school.rate, name: school.name, ink: line.ink }
  })

  // With one predecessor, the school only changed its name, and its line starts at that one's dot.
  if ends.size > 1 {
    ends.push(End { rate, name: "{slope.name}, combined", ink: line.ink, is_supposed: true })
  }

  ends
}

fn right_ends(line: Line) -> List<End> {
  claim line.finishes_in(result) and result.size == line.finish_count()
  claim every end in result { end.rate.is_rate() }

  slope = line.slope
  rate = slope.outcome.after else return []
  change = slope.change().map(amount => wording.signed_points(amount)) else "new"
  var ends: List<End> = [End { rate, name: slope.name, change, ink: line.ink }]
  if slope.second_ending() is some(second) {
    ends.push(End {
      rate: second.rate,
      name: "{slope.name}, same mix",
      change: wording.signed_points(second.change),
      ink: line.ink,
      is_supposed: true,
    })
  }

  ends
}

fn labels(ends: [End], scale: Scale) -> List<Label> {
  claim result.size == ends.size
  claim every end in ends { ends_of(result).has(end) }
  claim every label in result { ends.has(label.end) }
  claim is_arranged(result, scale)
  claim if scale.height >= 0 and every end in ends { scale.covers(end.rate) } {
    every label in result { 0 <= label.place.end_y <= scale.height }
  }

  places = placement.arrange(ends.map(end => end.rate), scale)
  places.map(place => Label { end: ends[place.source], place })
}

fn widest_name(ends: [End]) -> Pixels {
  ends.map(end => font.width(end.name, style.text_size)).max() else 0
}
