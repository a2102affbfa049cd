// Why the search finds a best packing. It follows the best packing that takes the earliest bags for
// each pool, until it has that one or one as good. exchanges.stet shows that no shortcut skips it.
part of packing

// The weights that are still to be placed, with 0 for the others.
spec fn weights_left(weights: [Kg], placed: [Size?]) -> List<Int> {
  opaque

  claim result.size == weights.size
  claim every bag, weight in result {
    weight == if bag < placed.size and placed[bag] is none { weights[bag].units } else { 0 }
  }

  range_list(0, weights.size)
    .map(bag => if 0 <= bag < min(placed.size, weights.size) and placed[bag] is none {
      weights[bag].units
    } else {
      0
    })
}

// The capacities of the pools that aren't opened yet, with 0 for the others.
spec fn rooms_left(capacities: [Kg], is_opened: [Bool]) -> List<Int> {
  opaque

  claim result.size == capacities.size
  claim every pool, room in result {
    room == if is_opened.get(pool) == false { capacities[pool].units } else { 0 }
  }

  range_list(0, capacities.size)
    .map(pool => if is_opened.get(pool) == false and capacities.get(pool) is some(capacity) {
      capacity.units
    } else {
      0
    })
}

spec fn Search.left(self) -> List<Int> { weights_left(@weights, @placed) }

spec fn Search.rooms(self) -> List<Int> { rooms_left(@capacities, @is_opened) }

spec fn Search.rooms_with(self, pool: Size, room: Kg) -> List<Int> {
  require pool < @capacities.size

  @rooms().with_item_at(pool, room.units)
}

spec fn completes(packing: [Int], placed: [Size?], pool_count: Int) -> Bool {
  is_packing(packing, placed.size, pool_count) and every bag, choice in placed {
    if choice is some(pool) { packing[bag] == pool }
  }
}

// The bags that are placed add no more than `spent` to the excess, and leave these rooms.
spec fn leaves(weights: [Kg], capacities: [Kg], placed: [Size?], rooms: [Int], spent: Int) -> Bool {
  opaque

  every packing: List<Int> {
    if completes(packing, placed, capacities.size) {
      excess(tenths(weights), tenths(capacities), packing)
        <= spent + excess(weights_left(weights, placed), rooms, packing)
    }
  }
}

spec fn is_branch(
  weights: [Kg],
  capacities: [Kg],
  placed: [Size?],
  rooms: [Int],
  spent: Int,
) -> Bool {
  rooms.size == capacities.size > 0
    and are_amounts(rooms)
    and leaves(weights, capacities, placed, rooms, spent)
}

spec fn Search.is_at(self, progress: Progress, rooms: [Int]) -> Bool {
  progress.weight_left.units == @left().sum()
    and progress.room_left.units == rooms.sum()
    and is_branch(@weights, @capacities, @placed, rooms, progress.excess.units)
}

spec fn Progress.bound(self) -> Int {
  @excess.units + max(@weight_left.units - @room_left.units, 0)
}

// The least excess of any packing that goes on from here.
spec fn Search.goal(self, progress: Progress, rooms: [Int]) -> Int {
  progress.excess.units + least(@left(), rooms)
}

// The best packing so far is charged for no more kilograms than one with this excess.
spec fn Search.has_reached(self, goal: Int) -> Bool {
  @best is some(best) and best.excess_kg * 10 < goal + 10
}

// The packing has no more excess than it's charged for, wherever its leftover bags go.
spec fn is_as_good_as_it_says(best: Branch, weights: [Kg], capacities: [Kg]) -> Bool {
  best.placed.size == weights.size
    and has_at_most(weights, capacities, best.placed, best.excess_kg * 10)
}

spec fn has_at_most(weights: [Kg], capacities: [Kg], placed: [Size?], most: Int) -> Bool {
  opaque

  every packing: List<Int> {
    if completes(packing, placed, capacities.size) {
      excess(tenths(weights), tenths(capacities), packing) <= most
    }
  }
}

spec fn unset(amounts: [Kg], key: [u64], from: Int) -> List<Int> {
  range_list(0, amounts.size)
    .map(at => if not is_set(key, from + at) and amounts.get(at) is some(amount) {
      amount.units
    } else {
      0
    })
}

// The least excess of the bags and pools that a key doesn't have.
spec fn least_after(key: [u64], weights: [Kg], capacities: [Kg]) -> Int {
  opaque

  least(unset(weights, key, 0), unset(capacities, key, weights.size))
}

proof fn Search.key_is_exact(self, key: [u64]) {
  require every bag, pool in @placed { is_set(key, bag) == (pool is not none) }
  require every pool, opened in @is_opened { is_set(key, @placed.size + pool) == opened }
  claim least_after(key, @weights, @capacities) == least(@left(), @rooms())
}

proof fn one_pool_is_best(weights: [Kg], capacities: [Kg], largest_first: [Size], packing: [Int]) {
  require can_be_packed(weights, capacities), is_largest_first(largest_first, capacities)
  require capacities.size > 0,
    largest_first.size > 0,
    capacities.count(capacity => capacity > 0) <= 1
  require packing.size == weights.size, every pool in packing { pool == largest_first[0] }
  claim excess(tenths(weights), tenths(capacities), packing)
    <= least(tenths(weights), tenths(capacities))

  largest = largest_first[0]

  exchanges.use_the_only_room(tenths(weights), tenths(capacities), packing, largest)
}

proof fn Search.starts_with_everything(self) {
  require every pool in @placed { pool is none }
  require every opened in @is_opened { not opened }
  claim @left() == tenths(@weights) and @rooms() == tenths(@capacities)
  claim leaves(@weights, @capacities, @placed, @rooms(), 0)
}

proof fn Search.bound_holds(self, progress: Progress, rooms: [Int]) {
  require @is_at(progress, rooms)
  claim least(@left(), rooms) >= progress.weight_left.units - progress.room_left.units

  exchanges.least_is_at_least_the_shortfall(@left(), rooms)
}

proof fn Search.rest_is_excess(self, progress: Progress) {
  require @is_at(progress, @rooms())
  claim progress.weight_left >= 0 and progress.room_left >= 0
  claim has_at_most(
    @weights,
    @capacities,
    @placed,
    progress.excess.units + progress.weight_left.units,
  )

  prove every packing: List<Int> {
    if completes(packing, @placed, @capacities.size) {
      excess(@left(), @rooms(), packing) <= @left().sum()
    }
  } by {
    packings.excess_is_within(@left(), @rooms(), packing)
  }
}

// These are the pools that have room left, largest first.
spec fn Search.are_rooms_left(self, pools: [Size]) -> Bool {
  (every pool, room in @rooms() {
    if room > 0 {
      any listed in pools { listed == pool }
    }
  })
    and every at, pool in pools {
      pool < @capacities.size and every earlier in 0..at {
        pools[earlier] < @capacities.size and @capacities[pools[earlier]] >= @capacities[pool]
      }
    }
}

proof fn Search.opening_keeps_rooms(self, pool: Size) {
  require @is_waiting(pool)
  claim rooms_left(@capacities, @is_opened.with_item_at(pool, true))
      .with_item_at(pool, @capacities[pool].units)
    == @rooms()
  claim @is_opened.with_item_at(pool, true).with_item_at(pool, false) == @is_opened
}

// The room of the pool that some best packing puts this bag in.
spec fn Search.room_that_suits(self, bag: Size) -> Int {
  require bag < @weights.size, @capacities.size > 0

  @rooms()[packings.best(@left(), @rooms())[bag]]
}

proof fn Search.rooms_that_suit(self, bag: Size, pool: Size) {
  require @placed.find(none) == bag, @is_waiting(pool)

  spec room = @capacities[pool].units
  spec best_room = @room_that_suits(bag)
  claim none_suits_before(@left(), @rooms(), bag, pool)
  claim if best_room == room or best_room == 0 or best_room <= room <= @weights[bag].units {
    suits(@left(), @rooms(), bag, pool)
  }

  packing = packings.best(@left(), @rooms())
  exchanges.best_packings_suit(@left(), @rooms(), packing, bag)
  if best_room == room or best_room == 0 or best_room <= room <= @weights[bag].units {
    exchanges.swap_pools(@left(), @rooms(), bag, packing[bag], pool)
  }
}

// The bag suits the pool, and either fills it or is the first that does.
spec fn Search.is_next_choice(self, bag: Size, pool: Size, room: Kg) -> Bool {
  require pool < @capacities.size, bag < @weights.size

  rooms = @rooms_with(pool, room)
  suits(@left(), rooms, bag, pool)
    and (@weights[bag] >= room or none_suits_before(@left(), rooms, bag, pool))
}

proof fn Search.placing_goes_on(self, bag: Size, pool: Size, room: Kg, progress: Progress) {
  require pool < @capacities.size, bag < @placed.size, @placed[bag] is none
  require @is_at(progress, @rooms_with(pool, room))

  spec weight = @weights[bag].units
  spec covered = min(weight, room.units)
  spec placed = @placed.with_item_at(bag, pool)
  spec left = weights_left(@weights, placed)
  spec rooms = @rooms().with_item_at(pool, room.units - covered)
  claim left.sum() == @left().sum() - weight and rooms.sum() == progress.room_left.units - covered
  claim is_branch(@weights, @capacities, placed, rooms, progress.excess.units + weight - covered)
  claim if @is_next_choice(bag, pool, room) {
    weight - covered + least(left, rooms) <= least(@left(), @rooms_with(pool, room))
      and (covered == room.units or none_suits_before(left, rooms, bag + 1, pool))
  }

  claim placed.with_item_at(bag, none) == @placed

  before = @rooms_with(pool, room)
  prove before[pool] == room.units
  prove left == @left().with_item_at(bag, 0)
  prove rooms == packings.rooms_after(before, pool, weight)
  prove every packing: List<Int> {
    if completes(packing, placed, @capacities.size) {
      completes(packing, @placed, @capacities.size)
        and excess(@left(), before, packing) == weight - covered + excess(left, rooms, packing)
    }
  } by {
    packings.count_one_bag(@left(), before, packing, bag, pool)
    prove packing.with_item_at(bag, pool) == packing
  }

  if suits(@left(), before, bag, pool) and none_suits_before(@left(), before, bag, pool) {
    exchanges.earlier_bags_stay_out(@left(), before, bag, pool)
  }
}

proof fn Search.closing_goes_on(self, pool: Size, room: Kg, progress: Progress) {
  require pool < @capacities.size, @is_opened[pool], @is_at(progress, @rooms_with(pool, room))

  spec rooms = @rooms_with(pool, room)
  claim room >= 0 and @rooms().sum() == progress.room_left.units - room.units
  claim is_branch(@weights, @capacities, @placed, @rooms(), progress.excess.units)
  claim if room == 0 { rooms == @rooms() }
  claim if none_suits_before(@left(), rooms, @weights.size, pool) {
    least(@left(), @rooms()) <= least(@left(), rooms)
      and every bag, choice in @placed { choice is not none or @weights[bag] > room }
  }

  prove every packing: List<Int> {
    excess(@left(), rooms, packing) <= excess(@left(), @rooms(), packing)
  }

  if none_suits_before(@left(), rooms, @weights.size, pool) {
    exchanges.give_up_room(@left(), rooms, pool)
  }
}

proof fn passing_a_bag(left: [Int], rooms: [Int], bag: Int, pool: Int) {
  require exchanges.is_choice(left, rooms, bag, pool)
  claim left[..bag + 1].sum() == left[..bag].sum() + left[bag]
  claim if none_suits_before(left, rooms, bag, pool) {
    least(left, rooms) >= left[..bag].sum() - (rooms.sum() - rooms[pool])
  }

  claim every earlier in 0..bag {
    if left[earlier] == left[bag] and suits(left, rooms, bag, pool) {
      suits(left, rooms, earlier, pool)
    }
  } by {
    exchanges.swap_bags(left, rooms, bag, earlier, pool)
  }

  claim every earlier in 0..bag {
    if left[earlier] >= left[bag] > rooms[pool] and suits(left, rooms, earlier, pool) {
      suits(left, rooms, bag, pool)
    }
  }

  if none_suits_before(left, rooms, bag, pool) {
    exchanges.passed_bags_go_elsewhere(left, rooms, bag, pool)
  }
}
