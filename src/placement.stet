// Decides where the labels go beside one of the two scales.
import ./fraction { Fraction }
import ./scale { Pixels, Scale }
import ./spread

pub const line_height: Pixels = 17

// `source` is a position in the rates that were arranged. The line ends at `end_y`, and its label
// is centered on `text_y`.
pub data Place { source: Size, end_y: Pixels, text_y: Pixels }

// Whether no other way to keep these labels in order and a line apart leaves them nearer to their
// line ends.
pub spec fn moves_least(places: [Place]) -> Bool {
  spread.moves_least(
    places.map(place => place.end_y.units),
    places.map(place => place.text_y.units),
    line_height.units,
  )
}

// Returns a place for each rate, from the top down. Equal rates stay in the order that they're
// given.
pub fn arrange(rates: [Fraction], scale: Scale) -> List<Place> {
  claim result.size == rates.size
  claim every i in 0..rates.size {
    any place in result { place.source == i }
  }

  claim every place in result {
    place.source < rates.size
      and scale.is_position_of(rates[place.source], place.end_y)
      and place.end_y == scale.y(rates[place.source])
  }

  claim every i in 1..result.size {
    not rates[result[i - 1].source].is_below(rates[result[i].source])
      and result[i - 1].text_y + line_height <= result[i].text_y
  }

  claim moves_least(result)
  claim every place in result {
    if scale.height >= 0 and scale.covers(rates[place.source]) { 0 <= place.end_y <= scale.height }
  }

  order = highest_first(rates)
  ends = order.map(source => scale.y(rates[source]))
  wanted = ends.map(y => y.units)
  texts = spread.apart(wanted, line_height.units)
  places = List.filled_by(order.size, i => {
    Place { source: order[i], end_y: ends[i], text_y: Pixels.units(texts[i]) }
  })

  prove places.map(place => place.text_y.units) == texts
  places
}

// This compares the rates and not their positions, since two that differ may share a pixel.
fn highest_first(rates: [Fraction]) -> List<Int> {
  claim result.size == rates.size
  claim every i in 0..rates.size { result.has(i) }
  claim every source in result { 0 <= source < rates.size }
  claim every i in 1..result.size { not rates[result[i - 1]].is_below(rates[result[i]]) }

  var order = List<Int>()
  for next, rate in rates {
    at = first_below(rate, order, rates)
    order.insert(at, next)
  }

  order
}

// A binary search of `order`. With std's search or sort, the prover would need to know that a
// comparison of big integers can't run out of memory.
fn first_below(rate: Fraction, order: [Int], rates: [Fraction]) -> Int {
  proved require every source in order { 0 <= source < rates.size }
  claim 0 <= result <= order.size
  claim if result > 0 { not rates[order[result - 1]].is_below(rate) }
  claim if result < order.size { rates[order[result]].is_below(rate) }

  var from = 0, to = order.size
  while from < to {
    // The search only keeps track of the two neighbors, which is all that an insertion needs.
    invariant (from == 0 or not rates[order[from - 1]].is_below(rate))
      and (to == order.size or rates[order[to]].is_below(rate))

    middle = (from + to) / 2
    if rates[order[middle]].compare(rate) < 0 { to = middle } else { from = middle + 1 }
  }

  from
}
