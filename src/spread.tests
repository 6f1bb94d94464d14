test "labels with room stay put, and a crowd opens around its middle" {
  expect apart([], 10).is_empty()
  expect apart([0, 10, 50], 10) == [0, 10, 50]
  expect apart([0, 50, 50, 50, 100], 10) == [0, 40, 50, 60, 100]
}

test "a crowd that opens into its neighbor takes it along" {
  expect apart([38, 50, 50, 50], 10) == [32, 42, 52, 62]
}

type Spot = Int where 0 <= it <= 24
type Spots = List<Spot> where it.size <= 8
type Gap = Int where 0 <= it <= 6

// Tries every position for each label, given the cheapest way to place those before it.
fn least_movement(wanted: [Int], gap: Int) -> Int {
  lowest = -50
  positions = 125
  impossible = 1_000_000
  var cheapest_up_to = List.filled(positions, 0)
  for label, spot in wanted {
    var next = List<Int>(), best = impossible
    for at in 0..positions {
      earlier = if label == 0 { 0 } else { cheapest_up_to.get(at - gap) else impossible }
      best = min(best, earlier + (lowest + at - spot).pow(2))
      next.push(best)
    }

    cheapest_up_to = next
  }

  cheapest_up_to[positions - 1]
}

fn movement(wanted: [Int], gap: Size) -> Int {
  var total = 0
  for at, position in apart(wanted, gap) { total += (position - wanted[at]).pow(2) }
  total
}

test "no other arrangement moves less" (spots: Spots, gap: Gap) {
  wanted = spots.map(spot => Int(spot))
  expect movement(wanted, gap) == least_movement(wanted, gap)
  expect movement(wanted.sorted(), gap) == least_movement(wanted.sorted(), gap)
}

test "nor does one for any four labels in a small space" {
  for a in 0..3 {
    for b in a..9 {
      for c in b..9 {
        for d in c..12 {
          expect movement([a, b, c, d], 3) == least_movement([a, b, c, d], 3)
        }
      }
    }
  }
}
