// Spreads labels apart along one axis, with as little movement as possible.
//
// Take `i` gaps off the position of label `i`, and "each is a gap past the last" becomes "none is
// before the last". The nearest such positions are an isotonic regression, which is found by
// pooling neighbors that are out of order, and putting each pool at its mean.
part proofs/spread

pub spec fn are_apart(positions: [Int], gap: Int) -> Bool {
  every i in 1..positions.size { positions[i - 1] + gap <= positions[i] }
}

// The sum of the squared distances that the first `count` labels moved.
pub spec fn squared_moves(wanted: [Int], positions: [Int], count: Int) -> Int {
  require 0 <= count <= wanted.size, count <= positions.size

  if count == 0 { return 0 }
  distance = positions[count - 1] - wanted[count - 1]
  squared_moves(wanted, positions, count - 1) + distance * distance
}

// Whether no way to keep the labels apart and in order moves them less than `positions` does.
pub spec fn moves_least(wanted: [Int], positions: [Int], gap: Int) -> Bool {
  opaque
  positions.size == wanted.size and every other: List<Int> {
    if other.size == wanted.size and are_apart(other, gap) {
      squared_moves(wanted, positions, wanted.size) <= squared_moves(wanted, other, wanted.size)
    }
  }
}

// A run of labels that are packed tightly, beginning with label `first`. `total` and `level` have
// the gaps taken off.
data Pool { first: Int, size: Int, total: Int, level: Int } where size > 0

fn Pool.joined(self, next: Pool) -> Pool {
  size = @size + next.size
  total = @total + next.total
  nearest_to_mean = (2 * total + size).floor_div(2 * size)
  Pool { first: @first, size, total, level: nearest_to_mean }
}

// Returns a position for each of `wanted`, in the same order and at least `gap` apart, with the
// least sum of squared movements.
pub fn apart(wanted: [Int], gap: Size) -> List<Int> {
  claim result.size == wanted.size
  claim are_apart(result, gap)
  claim moves_least(wanted, result, gap)

  pools = rising_pools(wanted, gap)
  levels = levels_of(pools)
  positions = List.filled_by(levels.size, i => levels[i] + i * gap)
  proof settled_pools_move_least(wanted, gap, pools, positions)
  positions
}

// Returns each label's level.
fn levels_of(pools: [Pool]) -> List<Int> {
  proved require are_adjacent(pools)
  proved require every i in 1..pools.size { pools[i - 1].level <= pools[i].level }
  claim result.size == label_count(pools)
  claim every i in 1..result.size { result[i - 1] <= result[i] }
  claim every pool in pools {
    0 <= pool.first
      and pool.end() <= result.size
      and every i in pool.first..pool.end() { result[i] == pool.level }
  }

  var levels = List<Int>()
  for pool in pools { levels.grow_by(pool.size, pool.level) }
  levels
}

fn rising_pools(wanted: [Int], gap: Size) -> List<Pool> {
  claim are_adjacent(result) and label_count(result) == wanted.size
  claim every i in 1..result.size { result[i - 1].level <= result[i].level }
  claim every pool in result { pool.is_settled(wanted, gap) }

  var pools = List<Pool>()
  for at, position in wanted {
    level = position - at * gap
    var pool = Pool { first: at, size: 1, total: level, level }
    while pools.last() is some(previous) and previous.level > pool.level {
      invariant are_adjacent(pools) and label_count(pools) == pool.first and pool.end() == at + 1
      invariant every each in pools { each.is_settled(wanted, gap) }

      spec next = pool
      pool = previous.joined(pool)
      proof joined_pool_is_settled(wanted, gap, previous, next, pool)
      _ = pools.pop()
    }

    pools.push(pool)
  }

  pools
}
