// Why the pools move their labels as little as possible.
//
// A pool is settled if it wouldn't pay to move its first few labels one step back, or its last few
// one step on. Joining two pools keeps that true, and no arrangement beats a settled pool.
part of spread

spec fn Pool.end(self) -> Int { @first + @size }

spec fn label_count(pools: [Pool]) -> Int {
  if pools.size == 0 { 0 } else { pools[pools.size - 1].end() }
}

spec fn are_adjacent(pools: [Pool]) -> Bool {
  (pools.size == 0 or pools[0].first == 0)
    and every i in 1..pools.size { pools[i].first == pools[i - 1].end() }
}

// The sum of the first `count` wanted positions, with the gaps taken off.
spec fn running_total(wanted: [Int], gap: Int, count: Int) -> Int {
  if count <= 0 or count > wanted.size { return 0 }
  running_total(wanted, gap, count - 1) + wanted[count - 1] - (count - 1) * gap
}

// What it would add to the squared moves if the labels in `from..to` left `level` by one step back.
spec fn cost_back(wanted: [Int], gap: Int, from: Int, to: Int, level: Int) -> Int {
  opaque
  2 * (running_total(wanted, gap, to) - running_total(wanted, gap, from))
    - (2 * level - 1) * (to - from)
}

// The same, for one step on.
spec fn cost_on(wanted: [Int], gap: Int, from: Int, to: Int, level: Int) -> Int {
  opaque
  (2 * level + 1) * (to - from)
    - 2 * (running_total(wanted, gap, to) - running_total(wanted, gap, from))
}

spec fn Pool.holds_at(self, wanted: [Int], gap: Int, split: Int) -> Bool {
  cost_back(wanted, gap, @first, split, @level) >= 0
    and cost_on(wanted, gap, split, @end(), @level) >= 0
}

spec fn Pool.is_settled(self, wanted: [Int], gap: Int) -> Bool {
  opaque
  0 <= @first
    and @end() <= wanted.size
    and @total == running_total(wanted, gap, @end()) - running_total(wanted, gap, @first)
    and every split in @first..=@end() { @holds_at(wanted, gap, split) }
}

proof fn higher_level_costs(wanted: [Int], gap: Int, from: Int, to: Int, low: Int, high: Int) {
  require from <= to, low <= high
  claim cost_back(wanted, gap, from, to, high) <= cost_back(wanted, gap, from, to, low)
  claim cost_on(wanted, gap, from, to, low) <= cost_on(wanted, gap, from, to, high)
  claim if low < high {
    cost_on(wanted, gap, from, to, low) + cost_back(wanted, gap, from, to, high) <= 0
  }
}

proof fn holds_after_joining(
  wanted: [Int],
  gap: Int,
  previous: Pool,
  next: Pool,
  both: Pool,
  split: Int,
) {
  require both.first == previous.first, previous.end() == next.first, next.end() == both.end()
  require next.level <= both.level <= previous.level, both.first <= split <= both.end()
  require previous.holds_at(wanted, gap, next.first), next.holds_at(wanted, gap, next.first)
  require if split <= next.first {
    previous.holds_at(wanted, gap, split)
  } else {
    next.holds_at(wanted, gap, split)
  }

  require cost_back(wanted, gap, both.first, both.end(), both.level) >= 0
  require cost_on(wanted, gap, both.first, both.end(), both.level) >= 0
  claim both.holds_at(wanted, gap, split)

  if split <= next.first {
    higher_level_costs(wanted, gap, both.first, split, both.level, previous.level)
  } else {
    higher_level_costs(wanted, gap, split, both.end(), next.level, both.level)
  }
}

proof fn joined_pool_is_settled(wanted: [Int], gap: Int, previous: Pool, next: Pool, both: Pool) {
  require previous.is_settled(wanted, gap), next.is_settled(wanted, gap)
  require previous.end() == next.first, previous.level > next.level
  require both.first == previous.first, both.end() == next.end()
  require both.total == previous.total + next.total
  require (2 * both.level - 1) * both.size <= 2 * both.total < (2 * both.level + 1) * both.size
  claim both.is_settled(wanted, gap)

  unfold previous.is_settled(wanted, gap)
  prove next.holds_at(wanted, gap, next.first) and next.holds_at(wanted, gap, next.end())
  prove (2 * previous.level - 1) * previous.size
    <= 2 * previous.total
    <= (2 * previous.level + 1) * previous.size

  // The same goes for the next pool.
  prove (2 * next.level - 1) * next.size <= 2 * next.total <= (2 * next.level + 1) * next.size

  // Each level is nearest to its pool's mean, and the new mean is between the old two.
  prove next.level <= both.level <= previous.level
  prove every split in both.first..=both.end() { both.holds_at(wanted, gap, split) } by {
    holds_after_joining(wanted, gap, previous, next, both, split)
  }
}

// How much more `other` moves the first `count` labels than `positions` does.
spec fn excess(wanted: [Int], positions: [Int], other: [Int], count: Int) -> Int {
  require 0 <= count <= wanted.size, positions.size == wanted.size, other.size == wanted.size

  squared_moves(wanted, other, count) - squared_moves(wanted, positions, count)
}

spec fn Pool.is_placed_in(self, positions: [Int], gap: Int) -> Bool {
  0 <= @first
    and @end() <= positions.size
    and every i in @first..@end() { positions[i] == @level + i * gap }
}

// Along a pool, `other` can only drift one way from `positions`. What that has cost by `to` is
// bounded by how far it has drifted, which at the pool's end leaves no gain.
proof fn drift_costs(wanted: [Int], gap: Int, pool: Pool, positions: [Int], other: [Int], to: Int) {
  require positions.size == wanted.size, other.size == wanted.size, are_apart(other, gap)
  require pool.is_settled(wanted, gap),
    pool.is_placed_in(positions, gap),
    pool.first < to <= pool.end()
  decreases to - pool.first

  spec drift = other[to - 1] - positions[to - 1]
  spec cost = excess(wanted, positions, other, to) - excess(wanted, positions, other, pool.first)
  claim if drift <= 0 {
    cost >= -drift * cost_back(wanted, gap, pool.first, to, pool.level)
  }

  claim if drift > 0 {
    cost >= -drift * cost_on(wanted, gap, to, pool.end(), pool.level)
  }

  at = to - 1
  prove pool.holds_at(wanted, gap, at)
  back = cost_back(wanted, gap, pool.first, at, pool.level)
  on = cost_on(wanted, gap, at, pool.end(), pool.level)
  so_far = excess(wanted, positions, other, at) - excess(wanted, positions, other, pool.first)
  if at > pool.first { drift_costs(wanted, gap, pool, positions, other, at) }

  // The bound for the labels before this one holds for this one's drift too, which is no less.
  prove if drift <= 0 { so_far >= -drift * back }
  prove if drift > 0 { so_far >= -drift * on }  // Likewise, once it's ahead.

  // This label adds its own cost, and a whole number's square is at least its size.
  moved = positions[at] - wanted[at]
  prove cost == so_far + drift * drift + 2 * drift * moved  // The difference of two squares.
  prove cost_back(wanted, gap, pool.first, to, pool.level) == back + 1 - 2 * moved
  prove cost_on(wanted, gap, to, pool.end(), pool.level) == on - 1 - 2 * moved
}

proof fn pools_cost_least(wanted: [Int], gap: Int, pools: [Pool], positions: [Int], other: [Int]) {
  require positions.size == wanted.size, other.size == wanted.size, are_apart(other, gap)
  require are_adjacent(pools), 0 <= label_count(pools) <= wanted.size
  require every pool in pools {
    pool.is_settled(wanted, gap) and pool.is_placed_in(positions, gap)
  }

  claim excess(wanted, positions, other, label_count(pools)) >= 0

  if pools.last() is some(pool) {
    pools_cost_least(wanted, gap, pools[..pools.size - 1], positions, other)
    drift_costs(wanted, gap, pool, positions, other, pool.end())
  }
}

proof fn settled_pools_move_least(wanted: [Int], gap: Int, pools: [Pool], positions: [Int]) {
  require positions.size == wanted.size, are_adjacent(pools), label_count(pools) == wanted.size
  require every pool in pools {
    pool.is_settled(wanted, gap) and pool.is_placed_in(positions, gap)
  }

  claim moves_least(wanted, positions, gap)

  prove every other: List<Int> {
    if other.size == wanted.size and are_apart(other, gap) {
      squared_moves(wanted, positions, wanted.size) <= squared_moves(wanted, other, wanted.size)
    }
  } by {
    pools_cost_least(wanted, gap, pools, positions, other)
  }
}
