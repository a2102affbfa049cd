// Why the search may skip what it skips. Each lemma takes a best packing, and moves or swaps
// something in it to get another that the search does try. A bag that's already placed weighs 0
// here, and a pool that's finished has no room.
import ./packings {
  are_amounts, best, change_one_room, count_one_bag, excess, excess_is_within, least,
  least_is_least, load, load_after_change, load_is_zero, loads_add_up, overflow, rooms_after,
}

pub spec fn is_choice(weights: [Int], rooms: [Int], bag: Int, pool: Int) -> Bool {
  are_amounts(weights) and are_amounts(rooms) and 0 <= bag < weights.size and 0 <= pool < rooms.size
}

// The least excess of the packings that put this bag in this pool.
pub spec fn least_with(weights: [Int], rooms: [Int], bag: Int, pool: Int) -> Int {
  require 0 <= bag < weights.size, 0 <= pool < rooms.size

  max(weights[bag] - rooms[pool], 0)
    + least(weights.with_item_at(bag, 0), rooms_after(rooms, pool, weights[bag]))
}

// The bag is still to be placed, and some best packing puts it in this pool.
pub spec fn suits(weights: [Int], rooms: [Int], bag: Int, pool: Int) -> Bool {
  opaque

  claim if result { 0 <= bag < weights.size and weights[bag] > 0 }

  0 <= bag < weights.size
    and 0 <= pool < rooms.size
    and weights[bag] > 0
    and least_with(weights, rooms, bag, pool) <= least(weights, rooms)
}

pub spec fn none_suits_before(weights: [Int], rooms: [Int], end: Int, pool: Int) -> Bool {
  every bag in 0..end { not suits(weights, rooms, bag, pool) }
}

pub proof fn best_packings_suit(weights: [Int], rooms: [Int], packing: [Int], bag: Int) {
  require are_amounts(weights),
    are_amounts(rooms),
    packings.is_packing(packing, weights.size, rooms.size)
  require excess(weights, rooms, packing) <= least(weights, rooms),
    0 <= bag < weights.size,
    weights[bag] > 0
  claim suits(weights, rooms, bag, packing[bag])

  pool = packing[bag]
  count_one_bag(weights, rooms, packing, bag, pool)
  least_is_least(weights.with_item_at(bag, 0), rooms_after(rooms, pool, weights[bag]), packing)
}

// If a bag suits a pool that already holds another that suited it, it suited the pool before.
pub proof fn earlier_bags_stay_out(weights: [Int], rooms: [Int], bag: Int, pool: Int) {
  require is_choice(weights, rooms, bag, pool),
    suits(weights, rooms, bag, pool),
    none_suits_before(weights, rooms, bag, pool)

  spec others = weights.with_item_at(bag, 0)
  spec after = rooms_after(rooms, pool, weights[bag])
  claim none_suits_before(others, after, bag + 1, pool)

  prove every earlier in 0..bag {
    if suits(others, after, earlier, pool) { suits(weights, rooms, earlier, pool) }
  } by {
    rest = best(others.with_item_at(earlier, 0), rooms_after(after, pool, others[earlier]))
    count_one_bag(others, after, rest, earlier, pool)
    count_one_bag(weights, rooms, rest.with_item_at(earlier, pool), bag, pool)
    best_packings_suit(
      weights,
      rooms,
      rest.with_item_at(earlier, pool).with_item_at(bag, pool),
      earlier,
    )
  }
}

// A bag can swap with one that weighs the same, or with a lighter one that also fills the pool.
pub proof fn swap_bags(weights: [Int], rooms: [Int], bag: Int, other: Int, pool: Int) {
  require is_choice(weights, rooms, bag, pool), 0 <= other < weights.size, weights[other] > 0
  require weights[other] == weights[bag] or rooms[pool] <= weights[other] <= weights[bag]
  claim if suits(weights, rooms, bag, pool) { suits(weights, rooms, other, pool) }

  if bag != other {
    after = rooms_after(rooms, pool, weights[bag])
    without_bag = weights.with_item_at(bag, 0)
    without_other = weights.with_item_at(other, 0)
    packing = best(without_bag, after)
    home = packing[other]
    swapped = packing.with_item_at(bag, home)
    prove every it in 0..rooms.size {
      load(without_other, swapped, it)
        == load(without_bag, packing, it)
          + if it == home { weights[bag] - weights[other] } else { 0 }
    } by {
      load_after_change(without_bag, packing, other, 0, home, it)
      load_after_change(without_bag.with_item_at(other, 0), packing, bag, weights[bag], home, it)
    }

    sum_differs_at(
      range_list(0, rooms.size),
      home,
      it => overflow(without_other, after, swapped, it),
      it => overflow(without_bag, after, packing, it),
    )
    least_is_least(without_other, after, swapped)
  }
}

proof fn least_with_other_room(weights: [Int], rooms: [Int], pool: Int, room: Int) {
  require 0 <= pool < rooms.size
  claim least(weights, rooms.with_item_at(pool, room))
    <= least(weights, rooms) + max(rooms[pool] - room, 0)

  change_one_room(weights, rooms, best(weights, rooms), pool, room)
  least_is_least(weights, rooms.with_item_at(pool, room), best(weights, rooms))
}

spec fn trade(pool: Int, a: Int, b: Int) -> Int {
  if pool == a { b } else if pool == b { a } else { pool }
}

proof fn pools_are_alike(weights: [Int], rooms: [Int], a: Int, b: Int) {
  require 0 <= a < rooms.size, 0 <= b < rooms.size
  claim least(weights, rooms.swapped(a, b)) <= least(weights, rooms)

  packing = best(weights, rooms)
  traded = packing.map(pool => trade(pool, a, b))
  pools = range_list(0, rooms.size)
  prove every pool in 0..rooms.size {
    load(weights, traded, pool) == load(weights, packing, trade(pool, a, b))
  } by {
    sum_same(
      range_list(0, weights.size),
      bag => if traded.get(bag) == pool { weights.get(bag) else 0 } else { 0 },
      bag => if packing.get(bag) == trade(pool, a, b) { weights.get(bag) else 0 } else { 0 },
    )
  }

  overflows = pools.map(pool => overflow(weights, rooms, packing, pool))
  prove pools.map(pool => overflow(weights, rooms.swapped(a, b), traded, pool))
    == overflows.swapped(a, b)
  prove excess(weights, rooms.swapped(a, b), traded) == excess(weights, rooms, packing)
  least_is_least(weights, rooms.swapped(a, b), traded)
}

// A bag does as well in a pool with the same room, or in a larger one that it still fills, or in
// any pool instead of one with no room.
pub proof fn swap_pools(weights: [Int], rooms: [Int], bag: Int, pool: Int, other: Int) {
  require is_choice(weights, rooms, bag, pool), 0 <= other < rooms.size
  require rooms[pool] == rooms[other]
    or rooms[pool] == 0
    or rooms[pool] <= rooms[other] <= weights[bag]
  claim if suits(weights, rooms, bag, pool) { suits(weights, rooms, bag, other) }

  others = weights.with_item_at(bag, 0)
  after = rooms_after(rooms, pool, weights[bag])
  other_after = rooms_after(rooms, other, weights[bag])
  if rooms[pool] == 0 {
    least_with_other_room(others, rooms, other, other_after[other])
  } else if pool != other {
    evened = after.with_item_at(other, rooms[pool])
    least_with_other_room(others, after, other, rooms[pool])
    pools_are_alike(others, evened, pool, other)
  }
}

// If no bag suits a pool, its room may as well be given up. That can't be while a bag fits in it.
pub proof fn give_up_room(weights: [Int], rooms: [Int], pool: Int) {
  require are_amounts(weights),
    are_amounts(rooms),
    0 <= pool < rooms.size,
    none_suits_before(weights, rooms, weights.size, pool)
  claim least(weights, rooms.with_item_at(pool, 0)) <= least(weights, rooms)
  claim every weight in weights { weight == 0 or weight > rooms[pool] }

  packing = best(weights, rooms)
  prove every bag, weight in weights {
    if weight > 0 { packing[bag] != pool }
  } by {
    best_packings_suit(weights, rooms, packing, bag)
  }

  closed = rooms.with_item_at(pool, 0)
  sum_same(
    range_list(0, rooms.size),
    it => overflow(weights, closed, packing, it),
    it => overflow(weights, rooms, packing, it),
  )
  least_is_least(weights, closed, packing)

  prove every bag, weight in weights {
    if 0 < weight <= rooms[pool] { suits(weights, rooms, bag, pool) }
  } by {
    moved = packing.with_item_at(bag, pool)
    prove every it in range_list(0, rooms.size) {
      overflow(weights, rooms, moved, it) <= overflow(weights, rooms, packing, it)
    } by {
      load_after_change(weights, packing, bag, weight, pool, it)
    }

    best_packings_suit(weights, rooms, moved, bag)
  }
}

pub proof fn least_is_at_least_the_shortfall(weights: [Int], rooms: [Int]) {
  require are_amounts(weights), are_amounts(rooms), rooms.size > 0
  claim least(weights, rooms) >= weights.sum() - rooms.sum()

  excess_is_within(weights, rooms, best(weights, rooms))
}

// Bags that don't suit a pool have only the other pools' room.
pub proof fn passed_bags_go_elsewhere(weights: [Int], rooms: [Int], end: Int, pool: Int) {
  require are_amounts(weights), are_amounts(rooms), 0 <= pool < rooms.size, 0 <= end <= weights.size
  require none_suits_before(weights, rooms, end, pool)
  claim least(weights, rooms) >= weights[..end].sum() - (rooms.sum() - rooms[pool])

  packing = best(weights, rooms)
  prove every bag in 0..end {
    if weights[bag] > 0 { packing[bag] != pool }
  } by {
    best_packings_suit(weights, rooms, packing, bag)
  }

  load_is_zero(weights[..end], packing[..end], pool)

  closed = rooms.with_item_at(pool, 0)
  prove every it in range_list(0, rooms.size) {
    overflow(weights[..end], closed, packing[..end], it) <= overflow(weights, rooms, packing, it)
  } by {
    fewer_bags_load_less(weights, packing, end, it)
  }

  sum_le(
    range_list(0, rooms.size),
    it => overflow(weights[..end], closed, packing[..end], it),
    it => overflow(weights, rooms, packing, it),
  )
  excess_is_within(weights[..end], closed, packing[..end])
}

proof fn fewer_bags_load_less(weights: [Int], packing: [Int], end: Int, pool: Int) {
  require are_amounts(weights), packing.size == weights.size, 0 <= end <= weights.size
  claim load(weights[..end], packing[..end], pool) <= load(weights, packing, pool)

  last = weights.size - 1
  if end <= last {
    fewer_bags_load_less(weights[..last], packing[..last], end, pool)
  }
}

pub proof fn use_the_only_room(weights: [Int], rooms: [Int], packing: [Int], pool: Int) {
  require are_amounts(weights), are_amounts(rooms), 0 <= pool < rooms.size
  require every other, room in rooms { other == pool or room == 0 }
  require packing.size == weights.size, every chosen in packing { chosen == pool }
  claim excess(weights, rooms, packing) <= least(weights, rooms)

  prove every other in 0..rooms.size {
    if other != pool { load(weights, packing, other) == 0 }
  }

  loads_add_up(weights, packing, rooms.size)
  least_is_at_least_the_shortfall(weights, rooms)
}
