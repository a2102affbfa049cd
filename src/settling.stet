// Improves a packing one change at a time, until it's settled: neither moving one bag to another
// pool, nor swapping two bags, lowers its excess.
part proofs/layouts

import ./packing { has_pool_for_each, numbers, rooms_left_by }
import ./proofs/changes { is_settled, room_left, swapped }
import ./proofs/packings { excess }
import ./tariff { Kg, tenths }

// Returns a settled packing with no more excess. Each change lowers the excess, so they run out.
pub fn settle(weights: [Kg], capacities: [Kg], packing: [Size]) -> List<Size> {
  proved require has_pool_for_each(packing, weights.size, capacities.size)
  proved require every weight in weights { weight > 0 }
  claim has_pool_for_each(result, weights.size, capacities.size)
  claim is_settled(tenths(weights), tenths(capacities), numbers(result))
  claim excess(tenths(weights), tenths(capacities), numbers(result))
    <= excess(tenths(weights), tenths(capacities), numbers(packing))

  var layout = Layout {
    weights,
    capacities,
    packing,
    rooms: rooms_left_by(weights, capacities, packing),
  }

  spec at_first = layout.excess()
  loop {
    invariant layout.excess() <= at_first
    decreases layout.excess()

    spec before = layout.excess()
    var has_changed = false
    for bag in 0..weights.size {
      invariant if has_changed {
        layout.excess() < before
      } else {
        layout.excess() == before and every earlier in 0..bag { layout.has_no_change_for(earlier) }
      }

      if layout.improve(bag) { has_changed = true }
    }

    if not has_changed {
      proof layout.no_change_is_settled()
      return layout.packing
    }
  }
}

type Layout {
  weights: [Kg],
  capacities: [Kg],
  packing: List<Size>,
  rooms: List<Kg>,  // what each pool has left, which is below zero if it's overfilled
}
  claim has_pool_for_each(@packing, @weights.size, @capacities.size)
  claim @rooms.size == @capacities.size and every pool, room in @rooms {
    room.units == room_left(tenths(@weights), tenths(@capacities), numbers(@packing), pool)
  }

type Change = move(Size) | swap(Size)  // to a pool, or with another bag

// Makes this bag's best change, and returns false if it has none.
fn Layout.improve(edit self, bag: Size) -> Bool {
  proved require bag < @packing.size
  claim if result {
    @excess() < (old self).excess()
  } else {
    identical(self, old self) and @has_no_change_for(bag)
  }

  from = @packing[bag]
  change = @best_change(bag) else return false
  match change {
    :move(pool) => @hand(bag, pool)
    :swap(other) => {
      @hand(bag, @packing[other])
      @hand(other, from)
    }
  }

  true
}

// Of the changes that take weight out of this bag's pool, the one that saves most, if any saves.
fn Layout.best_change(self, bag: Size) -> Change? {
  proved require bag < @packing.size
  claim if result is some(change) { @saves(bag, change) } else { @has_no_change_for(bag) }

  own_room = @rooms[@packing[bag]]
  if own_room >= 0 { return none }

  var best: Change? = none, most = Kg(0)
  for pool, room in @rooms {
    invariant if best is some(change) {
      most > 0 and @saves(bag, change)
    } else {
      most == 0 and every earlier in 0..pool { not @saves(bag, :move(earlier)) }
    }

    saved = saving(@weights[bag], own_room, room)
    if saved > most {
      best = :move(pool)
      most = saved
    }
  }

  for other, pool in @packing {
    invariant if best is some(change) {
      most > 0 and @saves(bag, change)
    } else {
      most == 0
        and (every to in 0..@rooms.size { not @saves(bag, :move(to)) })
        and every earlier in 0..other { not @saves(bag, :swap(earlier)) }
    }

    saved = saving(@weights[bag] - @weights[other], own_room, @rooms[pool])
    if saved > most {
      best = :swap(other)
      most = saved
    }
  }

  best
}

// How much less excess there is once `kg` has gone from one pool to another, given their rooms.
// It's above zero only if the first is overfilled, the second has room, and the change really
// saves.
fn saving(kg: Kg, from_room: Kg, to_room: Kg) -> Kg { min(kg, -from_room) - max(kg - to_room, 0) }

fn Layout.hand(edit self, bag: Size, to: Size) {
  proved require bag < @packing.size and to < @rooms.size
  spec from = (old @packing)[bag]
  claim @packing == (old @packing).with_item_at(bag, to)
  claim every pool, room in @rooms {
    room.units
      == (old @rooms)[pool].units
        + (if pool == from { @weights[bag].units } else { 0 })
        - if pool == to { @weights[bag].units } else { 0 }
  }

  claim from == to
    or @excess()
      == (old self).excess()
        + changes.added_by(@weights[bag].units, (old @rooms)[from].units, (old @rooms)[to].units)

  proof changes.after_move(tenths(@weights), tenths(@capacities), numbers(@packing), bag, to)
  @rooms[@packing[bag]] += @weights[bag]
  @rooms[to] -= @weights[bag]
  @packing[bag] = to
}
