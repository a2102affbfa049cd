// Why the search takes fewer than (pools + 1) ^ bags steps. That's the number of ways to put each
// bag in a pool or leave it out, and the branches share those ways out among them.
part of packing

// Each bag may be left out or go to one of `pools`, and the first `free` may also go to the open
// one.
spec fn ways(pools: Int, free: Int, passed: Int) -> Int {
  opaque

  claim result >= 1

  (max(pools, -1) + 2).power(free) * (max(pools, 0) + 1).power(passed)
}

spec fn unplaced(placed: [Size?]) -> Int { placed.count(pool => pool is none) }

spec fn is_waiting(capacities: [Kg], is_opened: [Bool], pool: Int) -> Bool {
  0 <= pool < min(capacities.size, is_opened.size) and not is_opened[pool] and capacities[pool] > 0
}

spec fn count_waiting(pools: [Size], capacities: [Kg], is_opened: [Bool]) -> Int {
  pools.count(pool => is_waiting(capacities, is_opened, pool))
}

spec fn Search.is_waiting(self, pool: Size) -> Bool {
  @largest_first.has(pool) and is_waiting(@capacities, @is_opened, pool)
}

spec fn Search.pools_left(self) -> Int { count_waiting(@largest_first, @capacities, @is_opened) }

spec fn Search.ways_to_open(self) -> Int { ways(@pools_left(), 0, unplaced(@placed)) }

spec fn Search.ways_to_fill(self, first: Int) -> Int {
  passed = unplaced(@placed.first_items(max(first, 0)))
  ways(@pools_left(), unplaced(@placed) - passed, passed)
}

spec fn Search.ways_to_place(self, bag: Int) -> Int {
  passed = unplaced(@placed.first_items(max(bag, 0)))
  ways(@pools_left(), unplaced(@placed) - passed - 1, passed)
}

spec fn Search.ways_kept_for(self, bag: Size?) -> Int {
  if bag is some(it) { @ways_to_place(it) } else { 0 }
}

// A call took at most so many steps, and gave up only if it didn't have that many left.
spec fn Search.took_at_most(self, steps: Int, before: Search, has_finished: Bool) -> Bool {
  if has_finished {
    @steps <= before.steps + steps
  } else {
    before.max_steps < before.steps + steps
  }
}

proof fn ways_of_opening(pools: Int, bags: Int) {
  require pools >= 0, bags >= 0
  claim ways(pools, 0, bags) == (pools + 1).power(bags)
  claim ways(pools - 1, bags, 0) == ways(pools, 0, bags)
  claim if bags > 0 { pools * ways(pools - 1, bags - 1, 0) < ways(pools, 0, bags) }
}

// A free bag either goes to the open pool, or is passed over.
proof fn ways_split(pools: Int, free: Int, passed: Int) {
  require pools >= 0, free > 0, passed >= 0
  claim ways(pools, free, passed)
    == ways(pools, free - 1, passed) + ways(pools, free - 1, passed + 1)
}

proof fn passing_leaves_fewer_ways(pools: Int, free: Int, passed: Int) {
  require pools >= 0, free >= 0, passed >= 0
  decreases free
  claim ways(pools, 0, free + passed) <= ways(pools, free, passed)

  if free > 0 { passing_leaves_fewer_ways(pools, free - 1, passed + 1) }
}

proof fn Search.filling_includes_opening(self, first: Int) {
  require 0 <= first <= @placed.size
  claim @ways_to_open() <= @ways_to_fill(first)

  passed = unplaced(@placed[..first])
  passing_leaves_fewer_ways(@pools_left(), unplaced(@placed) - passed, passed)
}

proof fn Search.ways_of_passing(self, bag: Int) {
  require 0 <= bag < @placed.size
  claim @ways_to_fill(bag)
    == @ways_to_fill(bag + 1) + if @placed[bag] is none { @ways_to_place(bag) } else { 0 }
  claim @ways_to_open() <= @ways_to_fill(bag + 1)

  @filling_includes_opening(bag + 1)
  passed = unplaced(@placed[..bag])

  // This is why the branches of `fill` never take more steps in all than it was given.
  if @placed[bag] is none {
    ways_split(@pools_left(), unplaced(@placed) - passed, passed)
  }
}

proof fn Search.ways_after_placing(self, bag: Int, pool: Size) {
  require 0 <= bag < @placed.size, @placed[bag] is none

  spec after = @placed.with_item_at(bag, pool)
  claim unplaced(after) == unplaced(@placed) - 1
  claim unplaced(after[..bag + 1]) == unplaced(@placed[..bag])
}

proof fn first_unplaced(placed: [Size?], bag: Int) {
  require placed.find(none) == bag
  claim unplaced(placed) > 0 and unplaced(placed[..bag]) == 0
}

proof fn Search.one_pool_fewer(self, pool: Size) {
  require @is_waiting(pool)

  spec after = @is_opened.with_item_at(pool, true)
  claim count_waiting(@largest_first, @capacities, after) == @pools_left() - 1
}

pub proof fn fewer_need_no_more_steps(
  steps: Int,
  bags: Int,
  most_bags: Int,
  pools: Int,
  most_pools: Int,
) {
  require 0 <= bags <= most_bags, 0 <= pools <= most_pools
  claim if are_enough_steps(steps, most_bags, most_pools) { are_enough_steps(steps, bags, pools) }

  power_grows_with_base(pools + 1, most_pools + 1, bags)
  power_grows_with_exponent(most_pools + 1, bags, most_bags)
}
