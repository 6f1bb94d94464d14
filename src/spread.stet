// Spreads labels apart along one axis, with as little movement as possible.
//
// Take `i` gaps off the position of label `i`, and "each is a gap past the last" becomes "none is
// before the last". The nearest such positions are an isotonic regression, which is found by
// pooling neighbors that are out of order, and putting each pool at its mean.

// A run of labels that are packed tightly. `total` and `level` have the gaps taken off.
data Pool { size: Int, total: Int, level: Int } where size > 0

fn Pool.joined(self, next: Pool) -> Pool {
  size = @size + next.size
  total = @total + next.total
  nearest_to_mean = (2 * total + size).floor_div(2 * size)
  Pool { size, total, level: nearest_to_mean }
}

// Returns a position for each of `wanted`, in the same order and at least `gap` apart, with the
// least sum of squared movements.
pub fn apart(wanted: [Int], gap: Size) -> List<Int> {
  claim result.size == wanted.size
  claim every i in 1..result.size { result[i - 1] + gap <= result[i] }

  levels = rising_levels(wanted, gap)
  List.filled_by(levels.size, i => levels[i] + i * gap)
}

fn rising_levels(wanted: [Int], gap: Size) -> List<Int> {
  claim result.size == wanted.size
  claim every i in 1..result.size { result[i - 1] <= result[i] }

  pools = rising_pools(wanted, gap)
  var levels = List<Int>()
  for at, pool in pools {
    invariant levels.size == pools[..at].sum(each => each.size)
    invariant if at > 0 {
      levels.size > 0 and levels[levels.size - 1] == pools[at - 1].level
    }

    levels.grow_by(pool.size, pool.level)
  }

  levels
}

fn rising_pools(wanted: [Int], gap: Size) -> List<Pool> {
  claim result.sum(pool => pool.size) == wanted.size
  claim every i in 1..result.size { result[i - 1].level <= result[i].level }

  var pools = List<Pool>()
  for at, position in wanted {
    level = position - at * gap
    var pool = Pool { size: 1, total: level, level }
    while pools.last() is some(previous) and previous.level > pool.level {
      invariant pools.sum(each => each.size) + pool.size == at + 1
      invariant every i in 1..pools.size { pools[i - 1].level <= pools[i].level }

      pool = previous.joined(pool)
      _ = pools.pop()
    }

    pools.push(pool)
  }

  pools
}
