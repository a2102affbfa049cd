// Improves a packing one change at a time, until it's settled: neither moving one bag to another
// pool, nor swapping two bags, lowers its excess.
import ./packing { has_pool_for_each, rooms_left_by }
import ./tariff { Kg }

// Returns a settled packing with no more excess. Each change lowers the excess, so they run out.
pub fn settle(weights: [Kg], capacities: [Kg], pools: [Size]) -> List<Size> {
  proved require has_pool_for_each(pools, weights.size, capacities.size)

  var layout = Layout { weights, pools, rooms: rooms_left_by(weights, capacities, pools) }
  loop {
    var has_changed = false
    for bag in 0..weights.size {
      if layout.improve(bag) { has_changed = true }
    }

    if not has_changed { return layout.pools }
  }
}

type Layout {
  weights: [Kg],
  pools: List<Size>,  // each bag's
  rooms: List<Kg>,    // what each pool has left, which is below zero if it's overfilled
}

type Change = move(Size) | swap(Size)  // to a pool, or with another bag

// Makes this bag's best change, and returns false if it has none.
fn Layout.improve(edit self, bag: Size) -> Bool {
  from = @pools[bag]
  change = @best_change(bag) else return false
  match change {
    :move(pool) => @hand(bag, pool)
    :swap(other) => {
      @hand(bag, @pools[other])
      @hand(other, from)
    }
  }

  true
}

// Of the changes that take weight out of this bag's pool, the one that saves most, if any saves.
fn Layout.best_change(self, bag: Size) -> Change? {
  own_room = @rooms[@pools[bag]]
  if own_room >= 0 { return none }

  var best: Change? = none, most = Kg(0)
  for pool, room in @rooms {
    saved = saving(@weights[bag], own_room, room)
    if saved > most {
      best = :move(pool)
      most = saved
    }
  }

  for other, pool in @pools {
    saved = saving(@weights[bag] - @weights[other], own_room, @rooms[pool])
    if saved > most {
      best = :swap(other)
      most = saved
    }
  }

  best
}

// How much less excess there is once `kg` has gone from one pool to another, given their rooms.
// It's above zero only if the first is overfilled, the second has room, and the change really
// saves.
fn saving(kg: Kg, from_room: Kg, to_room: Kg) -> Kg { min(kg, -from_room) - max(kg - to_room, 0) }

fn Layout.hand(edit self, bag: Size, to: Size) {
  @rooms[@pools[bag]] += @weights[bag]
  @rooms[to] -= @weights[bag]
  @pools[bag] = to
}
