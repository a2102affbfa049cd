// Shares bags out among separate pools of kilograms, so that the excess is as small as it can be.
// A packing is a list that gives each bag's pool. A pool's capacity is all of its kilograms, and
// its room is what's left of them.
//
// This is a form of bin packing, so it takes a search. The search fills one pool at a time, and
// drops any branch that can't save a whole kilogram on the best packing so far.
//
// Each method of the search claims that it reaches the best packing that goes on from its branch
// (proofs/search.stet), and that it stays within its share of the steps (proofs/steps.stet).
part proofs/steps, proofs/search

import ./proofs/exchanges { none_suits_before, suits }
import ./proofs/packings { are_amounts, excess, is_packing, least, load }
import ./tariff { Kg, tenths }

pub data Packed {
  packing: List<Size>,
  is_finished: Bool,  // false if the search reached its limit first
  steps: Size,

  // If it did, the other packings that lower limits would have returned.
  earlier: List<List<Size>> = [],
}

type OutOfSteps {}

// One pool needs no search. With more, each step tries a new way to put some of the bags in pools.
pub spec fn are_enough_steps(steps: Int, bag_count: Int, pool_count: Int) -> Bool {
  pool_count <= 1 or (pool_count + 1).power(bag_count) <= steps
}

pub spec fn numbers(packing: [Size]) -> List<Int> { packing.map(pool => Int(pool)) }

pub spec fn can_be_packed(weights: [Kg], capacities: [Kg]) -> Bool {
  (every capacity in capacities { capacity >= 0 }) and every bag, weight in weights {
    weight > 0 and every earlier in 0..bag { weights[earlier] >= weight }
  }
}

pub spec fn has_pool_for_each(packing: [Size], bag_count: Int, pool_count: Int) -> Bool {
  packing.size == bag_count and every pool in packing { pool < pool_count }
}

pub spec fn are_packings(packings: [List<Size>], bag_count: Int, pool_count: Int) -> Bool {
  every packing in packings { has_pool_for_each(packing, bag_count, pool_count) }
}

// Returns a pool for each weight, such that the total excess, rounded up to a kilogram, is least.
// If that takes more than `max_steps`, it returns the packing with the least excess so far, and the
// earlier ones. Nothing here is settled.
//
// The limit must only decide where the search stops, and never which branch comes next. That a
// higher limit never costs more rests on this, and on `earlier`, as shortlist.stet explains.
pub fn pack(weights: [Kg], capacities: [Kg], max_steps: Size) -> Packed {
  require capacities.size > 0
  proved require can_be_packed(weights, capacities)
  claim has_pool_for_each(result.packing, weights.size, capacities.size)
  claim are_packings(result.earlier, weights.size, capacities.size)
  claim result.is_finished or Search.open_pool failed _
  claim if result.is_finished {
    excess(tenths(weights), tenths(capacities), numbers(result.packing)).ceil_div(10)
      <= least(tenths(weights), tenths(capacities)).ceil_div(10)
  }

  claim if are_enough_steps(max_steps, weights.size, capacities.count(capacity => capacity > 0)) {
    result.is_finished
  }

  largest_first = pools_by_size(capacities)
  if capacities.count(capacity => capacity > 0) <= 1 {
    all_in_one = List.filled(weights.size, largest_first[0])
    proof one_pool_is_best(weights, capacities, largest_first, numbers(all_in_one))
    return Packed { packing: all_in_one, is_finished: true, steps: 0 }
  }

  nothing_placed = List<Size?>.filled(weights.size, none)
  var search = Search {
    weights,
    capacities,
    largest_first,
    max_steps,
    placed: nothing_placed,
    is_opened: List.filled(capacities.size, false),
    fallback: top_up(nothing_placed, weights, capacities),
  }

  prove search.pools_left() == capacities.count(capacity => capacity > 0)
  proof ways_of_opening(search.pools_left(), weights.size)
  proof search.starts_with_everything()

  start = Progress { excess: 0, weight_left: weights.sum(), room_left: capacities.sum() }
  search.open_pool(start) catch _ {
    return Packed {
      packing: search.fallback.packing,
      is_finished: false,
      steps: max_steps,
      earlier: search.earlier,
    }
  }

  best = search.best else panic("the first branch always ends in a packing")

  // A bag that was left over is all excess wherever it goes.
  packing = best.placed.map(pool => pool else search.largest_first[0])
  prove completes(numbers(packing), best.placed, capacities.size)
  Packed { packing, is_finished: true, steps: search.steps }
}

// What each pool has left once the bags are in it. That's below zero if it's overfilled.
pub fn rooms_left_by(weights: [Kg], capacities: [Kg], packing: [Size]) -> List<Kg> {
  proved require has_pool_for_each(packing, weights.size, capacities.size)
  claim result.size == capacities.size and every pool, room in result {
    room.units == capacities[pool].units - load(tenths(weights), numbers(packing), pool)
  }

  var rooms = copy capacities
  for bag, weight in weights {
    invariant rooms.size == capacities.size and every pool, room in rooms {
      room.units
        == capacities[pool].units - load(tenths(weights)[..bag], numbers(packing)[..bag], pool)
    }

    prove every pool in 0..rooms.size {
      load(tenths(weights)[..bag + 1], numbers(packing)[..bag + 1], pool)
        == load(tenths(weights)[..bag], numbers(packing)[..bag], pool)
          + if packing[bag] == pool { weight.units } else { 0 }
    } by {
      packings.load_with_last(tenths(weights)[..bag + 1], numbers(packing)[..bag + 1], pool)
    }

    rooms[packing[bag]] -= weight
  }

  rooms
}

// A pool for every bag, and the room that's left empty. The less of that, the less excess.
type Fallback { packing: List<Size>, unused: Kg }

// Gives each bag that isn't placed, heaviest first, to the pool with the most room left.
fn top_up(placed: [Size?], weights: [Kg], capacities: [Kg]) -> Fallback {
  proved require capacities.size > 0 and are_below(placed, capacities.size)
  claim has_pool_for_each(result.packing, placed.size, capacities.size)

  var rooms = copy capacities, packing = List<Size>()
  for bag, choice in placed {
    if choice is some(pool) { rooms[pool] -= weights[bag] }
  }

  for bag, choice in placed {
    pool = choice else rooms.find_max_by(room => room) else panic("there's a pool")
    if choice is none { rooms[pool] -= weights[bag] }
    packing.push(pool)
  }

  Fallback { packing, unused: rooms.sum(room => max(room, 0)) }
}

fn pools_by_size(capacities: [Kg]) -> List<Size> {
  claim has_distinct_pools(result, capacities.size) and is_largest_first(result, capacities)
  claim result.count(pool => capacities.get(pool) is some(capacity) and capacity > 0)
    == capacities.count(capacity => capacity > 0)

  pools = List.filled_by(capacities.size, pool => Size(pool))
  pools.sorted_by(pool => -capacities[pool])
}

type Search {
  weights: [Kg],
  capacities: [Kg],
  largest_first: List<Size>,
  max_steps: Size,
  placed: List<Size?>,  // each bag's pool, on the current branch
  is_opened: List<Bool>,
  steps: Size = 0,
  best: Branch? = none,

  // What to return if the steps run out. `best` counts its leftover bags as all excess, though some
  // of that may fit, so a later `best` can really cost more than an earlier one. This never does.
  fallback: Fallback,
  earlier: List<List<Size>> = [],  // the packing of each fallback before this one

  // The least excess with which each set of bags has been put in each set of pools.
  seen: Map<List<u64>, Kg> = Map(),
}
  claim @placed.size == @weights.size and @is_opened.size == @capacities.size
  claim has_distinct_pools(@largest_first, @capacities.size)
  claim can_be_packed(@weights, @capacities) and is_largest_first(@largest_first, @capacities)
  claim are_below(@placed, @capacities.size)
  claim if @best is some(best) { is_as_good_as_it_says(best, @weights, @capacities) }
  claim every used, spent in @seen {
    @has_reached(spent.units + least_after(used, @weights, @capacities))
  }
  claim if @best is some(best) { are_below(best.placed, @capacities.size) }
  claim has_pool_for_each(@fallback.packing, @weights.size, @capacities.size)
  claim are_packings(@earlier, @weights.size, @capacities.size)

spec fn are_below(placed: [Size?], pool_count: Int) -> Bool {
  every choice in placed {
    if choice is some(pool) { pool < pool_count }
  }
}

spec fn has_distinct_pools(pools: [Size], pool_count: Int) -> Bool {
  pools.all_distinct(pool => pool) and every pool in pools { pool < pool_count }
}

spec fn is_largest_first(pools: [Size], capacities: [Kg]) -> Bool {
  opaque

  (every pool in 0..capacities.size {
    any listed in pools { listed == pool }
  })
    and every at, pool in pools {
      pool < capacities.size and every earlier in 0..at {
        pools[earlier] < capacities.size and capacities[pools[earlier]] >= capacities[pool]
      }
    }
}

// The search leaves the current branch as it found it, and never forgets a better packing.
spec fn Search.is_back_at(self, before: Search) -> Bool {
  @placed == before.placed
    and @is_opened == before.is_opened
    and if before.best is some(best) { @has_reached(best.excess_kg * 10) } else { true }
}

// A finished branch of the search, which may leave some bags over.
type Branch { placed: List<Size?>, excess_kg: Int }

// `room_left` counts the open pool and those that aren't opened yet.
type Progress { excess: Kg, weight_left: Kg, room_left: Kg }

// No packing that goes on from here is charged for fewer kilograms than this.
fn Progress.least_excess_kg(self) -> Int {
  (@excess + max(@weight_left - @room_left, 0)).to_int(:ceiling)
}

fn Search.is_hopeless(self, progress: Progress) -> Bool {
  @best is some(best) and progress.least_excess_kg() >= best.excess_kg
}

// Goes on to another pool, unless the search has already used these bags and pools with no more
// excess.
fn Search.open_pool(edit self, progress: Progress) {
  proved require @is_at(progress, @rooms())
  claim if succeeds {
    @is_back_at(old self) and @has_reached((old self).goal(progress, (old self).rooms()))
  }

  claim @took_at_most((old self).ways_to_open() - 1, old self, succeeds)

  proof @bound_holds(progress, @rooms())
  if @is_hopeless(progress) { return }
  used = key_of(@placed, @is_opened)
  proof @key_is_exact(used)
  if @seen.get(used) is some(earlier) and earlier <= progress.excess { return }

  @choose_pool(progress)
  @seen[used] = progress.excess
}

// Either way of choosing the pool reaches a best packing, so the test between them only affects the
// speed. A large pool can be filled in so many ways that it's better left until the small ones have
// shown what they waste.
fn Search.choose_pool(edit self, progress: Progress) {
  proved require @is_at(progress, @rooms()) and not @has_reached(progress.bound())
  claim if succeeds {
    @is_back_at(old self) and @has_reached((old self).goal(progress, (old self).rooms()))
  }

  claim @took_at_most((old self).ways_to_open() - 1, old self, succeeds)

  proof ways_of_opening(@pools_left(), unplaced(@placed))
  bag = @placed.find(none) else return @keep(progress)
  pools = @largest_first.filter(pool => not @is_opened[pool] and @capacities[pool] > 0)
  prove @are_rooms_left(pools)
  smallest = pools.last() else return @keep(progress)

  if @capacities[pools[0]] > @capacities[smallest] * 2 {
    proof @one_pool_fewer(smallest)
    proof @opening_keeps_rooms(smallest)
    @is_opened[smallest] = true
    @fill(smallest, @capacities[smallest], 0, progress)
    @is_opened[smallest] = false
  } else {
    @open_with(bag, pools, progress)
  }
}

// Tries the heaviest bag that's left in each of the pools. Leaving it over instead never helps.
fn Search.open_with(edit self, bag: Size, pools: [Size], progress: Progress) {
  proved require @placed.find(none) == bag
  proved require pools.size <= @pools_left() and every pool in pools { @is_waiting(pool) }
  proved require @is_at(progress, @rooms()) and pools.size > 0 and @are_rooms_left(pools)
  claim if succeeds {
    @is_back_at(old self) and @has_reached((old self).goal(progress, (old self).rooms()))
  }

  claim @took_at_most((old self).ways_to_open() - 1, old self, succeeds)

  spec goal = @goal(progress, @rooms())
  spec best_room = @room_that_suits(bag)
  spec share = ways(@pools_left() - 1, unplaced(@placed) - 1, 0)
  proof first_unplaced(@placed, bag)
  proof ways_of_opening(@pools_left(), unplaced(@placed))
  proof scaling_keeps_order(pools.size, @pools_left(), share)

  var tried: Kg? = none
  for at, pool in pools {
    invariant @is_back_at(old self) and @steps <= old @steps + at * share
    invariant @has_reached(goal)
      or (every i in 0..at { @capacities[pools[i]].units != best_room and best_room > 0 })
    invariant if tried is some(room) { at > 0 and room == @capacities[pools[at - 1]] }

    proof scaling_keeps_order(at, pools.size, share)
    proof @one_pool_fewer(pool)
    proof @opening_keeps_rooms(pool)
    proof @rooms_that_suit(bag, pool)
    room = @capacities[pool]
    if tried == room { continue }
    tried = room

    @is_opened[pool] = true
    @place(bag, pool, room, progress)
    @is_opened[pool] = false

    // The bag would only overflow a smaller pool by more.
    if room <= @weights[bag] { return }
  }
}

// Puts the bag in a pool that has `room` left, searches on from there, and takes it out again.
fn Search.place(edit self, bag: Size, pool: Size, room: Kg, progress: Progress) {
  proved require pool < @capacities.size and bag < @placed.size and @placed[bag] is none
  proved require @is_opened[pool] and @is_at(progress, @rooms_with(pool, room))
  claim if succeeds { @is_back_at(old self) }
  claim if succeeds and (old self).is_next_choice(bag, pool, room) {
    @has_reached((old self).goal(progress, (old self).rooms_with(pool, room)))
  }

  claim @took_at_most((old self).ways_to_place(bag), old self, succeeds)

  proof @bound_holds(progress, @rooms_with(pool, room))
  proof @placing_goes_on(bag, pool, room, progress)
  proof @ways_after_placing(bag, pool)
  if @is_hopeless(progress) { return }
  if @steps == @max_steps { fail OutOfSteps {} }
  @steps += 1

  weight = @weights[bag]
  covered = min(weight, room)
  @placed[bag] = pool
  @fill(pool, room - covered, bag + 1, Progress {
    excess: progress.excess + weight - covered,
    weight_left: progress.weight_left - weight,
    room_left: progress.room_left - covered,
  })

  @placed[bag] = none
}

// Tries each way to finish the pool with the bags from `first` on.
fn Search.fill(edit self, pool: Size, room: Kg, first: Size, progress: Progress) {
  proved require pool < @capacities.size and first <= @placed.size
  proved require @is_opened[pool] and @is_at(progress, @rooms_with(pool, room))
  spec left = (old self).left()
  spec rooms = (old self).rooms_with(pool, room)
  spec is_on_course = room == 0 or none_suits_before(left, rooms, first, pool)
  claim if succeeds { @is_back_at(old self) }
  claim if succeeds and is_on_course { @has_reached((old self).goal(progress, rooms)) }
  claim @took_at_most((old self).ways_to_fill(first) - 1, old self, succeeds)

  spec goal = @goal(progress, rooms)
  proof @closing_goes_on(pool, room, progress)
  proof @filling_includes_opening(first)
  if room == 0 { return @open_pool(progress) }

  var tried: Kg? = none, lightest_overflowing: Size? = none

  // The bags that this pool passes over have only the later pools to go to.
  var passed_over = Progress { ..progress, weight_left: 0, room_left: progress.room_left - room }
  for bag in 0..@weights.size {
    invariant @is_back_at(old self)
    invariant if lightest_overflowing is some(it) { it < @placed.size and @placed[it] is none }
    invariant @steps + @ways_kept_for(lightest_overflowing) + @ways_to_fill(max(bag, first))
      <= old @steps + (old self).ways_to_fill(first)

    invariant passed_over.weight_left.units == left[..bag].sum()
    invariant if tried is some(weight) {
      any earlier in 0..bag { left[earlier] == weight.units }
    }

    invariant if lightest_overflowing is some(it) { it < bag and @weights[it] > room }
    invariant if is_on_course {
      @has_reached(goal)
        or (lightest_overflowing is some(it) and suits(left, rooms, it, pool))
        or none_suits_before(left, rooms, max(bag, first), pool)
    }

    proof @ways_of_passing(bag)
    proof passing_a_bag(left, rooms, bag, pool)
    if @placed[bag] is not none { continue }
    weight = @weights[bag]
    if bag >= first and tried != weight {
      if @is_hopeless(passed_over) {
        // A best packing that passes over the same bags is no better than the one already found.
        prove if none_suits_before(left, rooms, bag, pool) { @has_reached(goal) }
        break
      }

      tried = weight
      if weight > room { lightest_overflowing = bag } else { @place(bag, pool, room, progress) }
    }

    passed_over.weight_left += weight
  }

  // If the goal isn't reached yet, it needs the overflowing bag, or else no more bags in this pool.
  prove if is_on_course {
    @has_reached(goal)
      or (lightest_overflowing is some(it) and suits(left, rooms, it, pool))
      or none_suits_before(left, rooms, @weights.size, pool)
  }

  proof @filling_includes_opening(@placed.size)

  // Room is only worth giving up if no bag fits in it.
  if not @has_bag_within(room) {
    @open_pool(Progress { ..progress, room_left: progress.room_left - room })
  }

  if lightest_overflowing is some(bag) { @place(bag, pool, room, progress) }
}

fn Search.has_bag_within(self, room: Kg) -> Bool {
  @placed.find_last_where(pool => pool is none) is some(lightest) and @weights[lightest] <= room
}

// Has a bit for each bag that's placed, and then one for each pool that's opened. A BitSet would
// do, but proofs can't tell what its key holds.
fn key_of(placed: [Size?], is_opened: [Bool]) -> List<u64> {
  claim every bag, pool in placed { is_set(result, bag) == (pool is not none) }
  claim every pool, opened in is_opened { is_set(result, placed.size + pool) == opened }

  var words = List.filled((placed.size + is_opened.size).ceil_div(64), u64(0))
  spec size = words.size
  for bag, pool in placed {
    invariant words.size == size and every bit in 0..size * 64 {
      is_set(words, bit) == (bit < bag and placed[bit] is not none)
    }

    if pool is not none { set_bit(edit words, bag) }
  }

  for pool, opened in is_opened {
    invariant words.size == size and every bit in 0..size * 64 {
      is_set(words, bit)
        == if bit < placed.size {
          placed[bit] is not none
        } else {
          bit < placed.size + pool and is_opened[bit - placed.size]
        }
    }

    if opened { set_bit(edit words, placed.size + pool) }
  }

  words
}

spec fn is_set(words: [u64], bit: Int) -> Bool {
  opaque

  bit >= 0 and words.get(bit / 64) is some(word) and ((word >> (bit % 64)) & 1) == 1
}

inline fn set_bit(edit words: [u64], bit: Size) {
  claim every other in 0..words.size * 64 {
    is_set(words, other) == (other == bit or is_set(old words, other))
  }

  words[bit / 64] |= u64(1) << (bit % 64)
}

// Keeps the current branch, which has run out of bags or of room, as the best so far.
fn Search.keep(edit self, progress: Progress) {
  proved require @is_at(progress, @rooms()) and not @has_reached(progress.bound())
  proved require progress.weight_left == 0 or progress.room_left == 0
  claim @is_back_at(old self) and @has_reached((old self).goal(progress, (old self).rooms()))

  proof @bound_holds(progress, @rooms())
  proof @rest_is_excess(progress)
  @best = Branch { placed: @placed, excess_kg: progress.least_excess_kg() }

  // Topping up is slow where many bags are left over, and can't beat a fallback that's full.
  if @fallback.unused == 0 { return }
  topped_up = top_up(@placed, @weights, @capacities)
  if topped_up.unused < @fallback.unused {
    @earlier.push(@fallback.packing)
    @fallback = topped_up
  }
}
