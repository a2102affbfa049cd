// What one move or swap does to a packing's excess, and what it is for none of them to lower it.
import ./packings { are_amounts, excess, is_packing, load, overflow }

pub spec fn swapped(packing: [Int], a: Int, b: Int) -> List<Int> {
  require 0 <= a < packing.size, 0 <= b < packing.size

  packing.with_item_at(a, packing[b]).with_item_at(b, packing[a])
}

pub spec fn is_settled(weights: [Int], capacities: [Int], packing: [Int]) -> Bool {
  opaque

  now = excess(weights, capacities, packing)
  every bag in 0..packing.size {
    (every pool in 0..capacities.size {
      now <= excess(weights, capacities, packing.with_item_at(bag, pool))
    })
      and every other in 0..packing.size {
        now <= excess(weights, capacities, swapped(packing, bag, other))
      }
  }
}

pub spec fn room_left(weights: [Int], capacities: [Int], packing: [Int], pool: Int) -> Int {
  (capacities.get(pool) else 0) - load(weights, packing, pool)
}

// What it adds to the excess to shift this much from one pool to another, given the room they have
// left.
pub spec fn added_by(shifted: Int, from_room: Int, to_room: Int) -> Int {
  max(-from_room - shifted, 0) + max(shifted - to_room, 0) - max(-from_room, 0) - max(-to_room, 0)
}

pub proof fn after_move(weights: [Int], capacities: [Int], packing: [Int], bag: Int, to: Int) {
  require is_packing(packing, weights.size, capacities.size)
  require 0 <= bag < weights.size, 0 <= to < capacities.size

  spec from = packing[bag]
  spec moved = packing.with_item_at(bag, to)
  claim every pool in 0..capacities.size {
    load(weights, moved, pool)
      == load(weights, packing, pool)
        - (if pool == from { weights[bag] } else { 0 })
        + if pool == to { weights[bag] } else { 0 }
  }

  claim excess(weights, capacities, moved)
    == excess(weights, capacities, packing)
      + if from == to {
        0
      } else {
        added_by(
          weights[bag],
          room_left(weights, capacities, packing, from),
          room_left(weights, capacities, packing, to),
        )
      }

  prove every pool in 0..capacities.size {
    load(weights, moved, pool)
      == load(weights, packing, pool)
        - (if pool == from { weights[bag] } else { 0 })
        + if pool == to { weights[bag] } else { 0 }
  } by {
    packings.load_after_change(weights, packing, bag, weights[bag], to, pool)
  }

  pools = range_list(0, capacities.size)
  sum_differs_at(
    pools,
    from,
    it => if it == from {
      overflow(weights, capacities, moved, it)
    } else {
      overflow(weights, capacities, packing, it)
    },
    it => overflow(weights, capacities, packing, it),
  )
  sum_differs_at(
    pools,
    to,
    it => overflow(weights, capacities, moved, it),
    it => if it == from {
      overflow(weights, capacities, moved, it)
    } else {
      overflow(weights, capacities, packing, it)
    },
  )
}

pub proof fn after_swap(weights: [Int], capacities: [Int], packing: [Int], a: Int, b: Int) {
  require is_packing(packing, weights.size, capacities.size)
  require 0 <= a < weights.size, 0 <= b < weights.size
  claim excess(weights, capacities, swapped(packing, a, b))
    == excess(weights, capacities, packing)
      + if packing[a] == packing[b] {
        0
      } else {
        added_by(
          weights[a] - weights[b],
          room_left(weights, capacities, packing, packing[a]),
          room_left(weights, capacities, packing, packing[b]),
        )
      }

  after_move(weights, capacities, packing, a, packing[b])
  after_move(weights, capacities, packing.with_item_at(a, packing[b]), b, packing[a])
}

// A settled packing leaves a bag in a pool with no capacity only if every pool is full.
pub proof fn stranded_is_least(
  weights: [Int],
  capacities: [Int],
  packing: [Int],
  bag: Int,
  rival: [Int],
) {
  require are_amounts(weights), are_amounts(capacities), is_settled(weights, capacities, packing)
  require is_packing(packing, weights.size, capacities.size),
    is_packing(rival, weights.size, capacities.size)
  require 0 <= bag < weights.size, weights[bag] > 0, capacities[packing[bag]] == 0
  claim excess(weights, capacities, packing) <= excess(weights, capacities, rival)

  prove every pool in 0..capacities.size { load(weights, packing, pool) >= capacities[pool] } by {
    after_move(weights, capacities, packing, bag, pool)
  }

  packings.loads_add_up(weights, packing, capacities.size)
  packings.excess_is_within(weights, capacities, rival)
}
