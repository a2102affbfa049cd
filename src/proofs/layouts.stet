// Why a layout in which no bag has a change to make is settled. A swap that saves takes weight out
// of one of its two pools, so it's a change for the heavier bag.
part of settling

spec fn Layout.excess(self) -> Int {
  excess(tenths(@weights), tenths(@capacities), numbers(@packing))
}

// The change takes weight out of the bag's pool, and that lowers the excess.
spec fn Layout.saves(self, bag: Int, change: Change) -> Bool {
  0 <= bag < @packing.size and match change {
    :move(pool) => pool < @rooms.size
      and is_saving(@weights[bag].units, @rooms[@packing[bag]].units, @rooms[pool].units)
    :swap(other) => other < @packing.size
      and is_saving(
        @weights[bag].units - @weights[other].units,
        @rooms[@packing[bag]].units,
        @rooms[@packing[other]].units,
      )
  }
}

spec fn is_saving(shifted: Int, from_room: Int, to_room: Int) -> Bool {
  shifted > 0 and changes.added_by(shifted, from_room, to_room) < 0
}

spec fn Layout.has_no_change_for(self, bag: Int) -> Bool {
  opaque

  (every pool in 0..@rooms.size { not @saves(bag, :move(pool)) })
    and every other in 0..@packing.size { not @saves(bag, :swap(other)) }
}

proof fn Layout.no_change_is_settled(self) {
  require every weight in @weights { weight > 0 }
  require every bag in 0..@packing.size { @has_no_change_for(bag) }

  spec weights = tenths(@weights)
  spec capacities = tenths(@capacities)
  spec packing = numbers(@packing)
  claim is_settled(weights, capacities, packing)

  prove every bag in 0..@packing.size {
    every pool in 0..capacities.size {
      @excess() <= excess(weights, capacities, packing.with_item_at(bag, pool))
    }
  } by {
    changes.after_move(weights, capacities, packing, bag, pool)
  }

  prove every bag in 0..@packing.size {
    every other in 0..@packing.size {
      @excess() <= excess(weights, capacities, swapped(packing, bag, other))
    }
  } by {
    changes.after_swap(weights, capacities, packing, bag, other)
  }
}
