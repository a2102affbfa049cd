// What a packing's excess is, and what the least excess is. All weights here are tenths of a
// kilogram, and a packing gives a pool for each bag.
import ../charge { is_no_heavier }

pub spec fn are_amounts(amounts: [Int]) -> Bool {
  every amount in amounts { amount >= 0 }
}

pub spec fn is_packing(packing: [Int], bag_count: Int, pool_count: Int) -> Bool {
  packing.size == bag_count and every pool in packing { 0 <= pool < pool_count }
}

// The weight that the packing puts in one pool.
pub spec fn load(weights: [Int], packing: [Int], pool: Int) -> Int {
  opaque

  range_list(0, weights.size)
    .sum(bag => if packing.get(bag) == pool { weights.get(bag) else 0 } else { 0 })
}

pub spec fn overflow(weights: [Int], capacities: [Int], packing: [Int], pool: Int) -> Int {
  max(load(weights, packing, pool) - (capacities.get(pool) else 0), 0)
}

pub spec fn excess(weights: [Int], capacities: [Int], packing: [Int]) -> Int {
  opaque

  claim result >= 0

  range_list(0, capacities.size).sum(pool => overflow(weights, capacities, packing, pool))
}

// A packing with the least excess. `least_is_least` shows that it is one.
pub spec fn best(weights: [Int], capacities: [Int]) -> List<Int> {
  opaque

  claim if capacities.size > 0 { is_packing(result, weights.size, capacities.size) }

  best_from(weights, capacities, weights.map(_ => 0), weights.size, capacities.size - 1)
}

pub spec fn least(weights: [Int], capacities: [Int]) -> Int {
  opaque

  claim result >= 0

  excess(weights, capacities, best(weights, capacities))
}

// Tries every pool for each of the first `count` bags, but for the last of them only those up to
// `top`.
spec fn best_from(
  weights: [Int],
  capacities: [Int],
  packing: [Int],
  count: Int,
  top: Int,
) -> List<Int> {
  decreases (max(count, 0), max(top, 0))
  claim if is_packing(packing, weights.size, capacities.size) and 0 <= top < capacities.size {
    is_packing(result, weights.size, capacities.size)
  }

  if count <= 0 or count > packing.size { return packing }
  in_top = best_from(
    weights,
    capacities,
    packing.with_item_at(count - 1, top),
    count - 1,
    capacities.size - 1,
  )
  if top <= 0 { return in_top }
  below = best_from(weights, capacities, packing, count, top - 1)
  if excess(weights, capacities, in_top) <= excess(weights, capacities, below) {
    in_top
  } else {
    below
  }
}

proof fn best_from_tries(
  weights: [Int],
  capacities: [Int],
  packing: [Int],
  count: Int,
  top: Int,
  rival: [Int],
) {
  require is_packing(rival, weights.size, capacities.size), packing.size == rival.size
  require 0 <= count <= rival.size, every bag in count..rival.size { packing[bag] == rival[bag] }
  require count == 0 or rival[count - 1] <= top
  decreases (count, max(top, 0))
  claim excess(weights, capacities, best_from(weights, capacities, packing, count, top))
    <= excess(weights, capacities, rival)

  if count > 0 and rival[count - 1] == top {
    best_from_tries(
      weights,
      capacities,
      packing.with_item_at(count - 1, top),
      count - 1,
      capacities.size - 1,
      rival,
    )
  } else if count > 0 {
    best_from_tries(weights, capacities, packing, count, top - 1, rival)
  }
}

pub proof fn least_is_least(weights: [Int], capacities: [Int], rival: [Int]) {
  require is_packing(rival, weights.size, capacities.size)
  claim least(weights, capacities) <= excess(weights, capacities, rival)

  best_from_tries(
    weights,
    capacities,
    weights.map(_ => 0),
    weights.size,
    capacities.size - 1,
    rival,
  )
}

proof fn lighter_load(weights: [Int], heavier: [Int], packing: [Int], pool: Int) {
  require are_amounts(heavier), is_no_heavier(weights, heavier), packing.size == heavier.size
  decreases heavier.size
  claim load(weights, packing[..weights.size], pool) <= load(heavier, packing, pool)

  last = heavier.size - 1
  if last >= 0 {
    if weights.size == heavier.size {
      lighter_load(weights[..last], heavier[..last], packing[..last], pool)
    } else {
      lighter_load(weights, heavier[..last], packing[..last], pool)
    }
  }
}

// The lighter bags can be packed as the heavier ones were.
pub proof fn lighter_have_no_more_excess(weights: [Int], heavier: [Int], capacities: [Int]) {
  require are_amounts(heavier), is_no_heavier(weights, heavier), capacities.size > 0
  claim least(weights, capacities) <= least(heavier, capacities)

  packing = best(heavier, capacities)
  least_is_least(weights, capacities, packing[..weights.size])
  prove every pool in 0..capacities.size {
    overflow(weights, capacities, packing[..weights.size], pool)
      <= overflow(heavier, capacities, packing, pool)
  } by {
    lighter_load(weights, heavier, packing, pool)
  }

  prove excess(weights, capacities, packing[..weights.size]) <= excess(heavier, capacities, packing)
}

// How a pool's load changes when one bag gets another weight and another pool.
pub proof fn load_after_change(
  weights: [Int],
  packing: [Int],
  bag: Int,
  weight: Int,
  to: Int,
  pool: Int,
) {
  require packing.size == weights.size, 0 <= bag < weights.size
  claim load(weights.with_item_at(bag, weight), packing.with_item_at(bag, to), pool)
    == load(weights, packing, pool)
      - (if packing[bag] == pool { weights[bag] } else { 0 })
      + if to == pool { weight } else { 0 }

  new_weights = weights.with_item_at(bag, weight)
  moved = packing.with_item_at(bag, to)
  sum_differs_at(
    range_list(0, weights.size),
    bag,
    it => if moved.get(it) == pool { new_weights.get(it) else 0 } else { 0 },
    it => if packing.get(it) == pool { weights.get(it) else 0 } else { 0 },
  )
}

pub proof fn load_is_an_amount(weights: [Int], packing: [Int], pool: Int) {
  require are_amounts(weights), packing.size == weights.size
  claim load(weights, packing, pool) >= 0
}

pub proof fn load_is_zero(weights: [Int], packing: [Int], pool: Int) {
  require packing.size == weights.size,
    every bag, weight in weights { weight == 0 or packing[bag] != pool }
  claim load(weights, packing, pool) == 0
}

pub proof fn load_with_last(weights: [Int], packing: [Int], pool: Int) {
  require packing.size == weights.size > 0

  spec last = weights.size - 1
  claim load(weights, packing, pool)
    == load(weights[..last], packing[..last], pool)
      + if packing[last] == pool { weights[last] } else { 0 }
}

pub proof fn loads_add_up(weights: [Int], packing: [Int], pool_count: Int) {
  require is_packing(packing, weights.size, pool_count)
  claim range_list(0, pool_count).sum(pool => load(weights, packing, pool)) == weights.sum()

  last = weights.size - 1
  if last >= 0 {
    loads_add_up(weights[..last], packing[..last], pool_count)
    prove every pool in 0..pool_count {
      load(weights, packing, pool)
        == load(weights[..last], packing[..last], pool)
          + if packing[last] == pool { weights[last] } else { 0 }
    } by {
      load_with_last(weights, packing, pool)
    }

    sum_differs_at(
      range_list(0, pool_count),
      packing[last],
      pool => load(weights, packing, pool),
      pool => load(weights[..last], packing[..last], pool),
    )
  }
}

pub proof fn excess_is_within(weights: [Int], capacities: [Int], packing: [Int]) {
  require are_amounts(weights),
    are_amounts(capacities),
    is_packing(packing, weights.size, capacities.size)
  claim weights.sum() - capacities.sum() <= excess(weights, capacities, packing) <= weights.sum()

  loads_add_up(weights, packing, capacities.size)
}

// The search treats the bags that are left as a smaller problem, whose capacities are the pools'
// rooms. This is what's left of those once a bag of this weight has gone into the pool.
pub spec fn rooms_after(rooms: [Int], pool: Int, weight: Int) -> List<Int> {
  require 0 <= pool < rooms.size

  rooms.with_item_at(pool, max(rooms[pool] - weight, 0))
}

// One bag's overflow can be counted first. It then weighs nothing, so its pool no longer matters.
pub proof fn count_one_bag(weights: [Int], rooms: [Int], packing: [Int], bag: Int, pool: Int) {
  require are_amounts(weights), are_amounts(rooms), is_packing(packing, weights.size, rooms.size)
  require 0 <= bag < weights.size, 0 <= pool < rooms.size
  claim excess(weights, rooms, packing.with_item_at(bag, pool))
    == max(weights[bag] - rooms[pool], 0)
      + excess(weights.with_item_at(bag, 0), rooms_after(rooms, pool, weights[bag]), packing)

  moved = packing.with_item_at(bag, pool)
  others = weights.with_item_at(bag, 0)
  after = rooms_after(rooms, pool, weights[bag])
  prove every it in 0..rooms.size {
    load(others, packing, it)
      == load(weights, moved, it) - if it == pool { weights[bag] } else { 0 }
  } by {
    load_after_change(weights, moved, bag, 0, packing[bag], it)
  }

  sum_differs_at(
    range_list(0, rooms.size),
    pool,
    it => overflow(weights, rooms, moved, it),
    it => overflow(others, after, packing, it),
  )
}

// Taking room from a pool adds no more than that to the excess, and giving it room adds nothing.
pub proof fn change_one_room(weights: [Int], rooms: [Int], packing: [Int], pool: Int, room: Int) {
  require 0 <= pool < rooms.size
  claim excess(weights, rooms.with_item_at(pool, room), packing)
    <= excess(weights, rooms, packing) + max(rooms[pool] - room, 0)
}

// Moving some of the first `count` bags out of pools that have no capacity adds nothing to the
// excess.
pub proof fn leave_pools_without_capacity(
  weights: [Int],
  capacities: [Int],
  packing: [Int],
  moved: [Int],
  count: Int,
) {
  require are_amounts(weights), are_amounts(capacities), 0 <= count <= weights.size
  require is_packing(packing, weights.size, capacities.size),
    is_packing(moved, weights.size, capacities.size)
  require every bag, pool in packing {
    moved[bag] == pool or (bag < count and capacities[pool] == 0)
  }

  decreases count
  claim excess(weights, capacities, moved) <= excess(weights, capacities, packing)

  if count > 0 {
    bag = count - 1
    to = moved[bag]
    leave_pools_without_capacity(weights, capacities, packing.with_item_at(bag, to), moved, bag)
    if to != packing[bag] {
      count_one_bag(weights, capacities, packing, bag, packing[bag])
      count_one_bag(weights, capacities, packing, bag, to)
      change_one_room(
        weights.with_item_at(bag, 0),
        capacities,
        packing,
        to,
        max(capacities[to] - weights[bag], 0),
      )
    }
  }
}
