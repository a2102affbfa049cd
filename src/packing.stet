// Shares bags out among separate pools of kilograms, so that the excess is as small as it can be.
//
// This is a form of bin packing, so it takes a search. The search fills one pool at a time, and
// drops any branch that can't save a whole kilogram on the best packing so far. It only proposes:
// any packing at all gives a valid bill.
part proofs/steps

import ./tariff { Kg }

pub data SearchTooLong { max_steps: Size }

SearchTooLong is Shown {
  fn text(self) -> Text {
    "the cheapest assignment wasn't found within the limit of {@max_steps} steps"
  }
}

// One pool needs no search. With more, each step tries a new way to put some of the bags in pools.
pub spec fn are_enough_steps(steps: Int, bag_count: Int, pool_count: Int) -> Bool {
  pool_count <= 1 or (pool_count + 1).power(bag_count) <= steps
}

// Returns a pool for each weight, such that the total excess, rounded up to a kilogram, is least.
// The weights have to come heaviest first.
pub fn pack(weights: [Kg], capacities: [Kg], max_steps: Size) -> List<Size> {
  require capacities.size > 0
  claim if succeeds {
    every pool in result { pool < capacities.size }
  }

  claim if are_enough_steps(max_steps, weights.size, capacities.count(room => room > 0)) {
    succeeds
  }

  largest_first = pools_by_size(capacities)
  if capacities.count(room => room > 0) <= 1 { return List.filled(weights.size, largest_first[0]) }

  var search = Search {
    weights,
    capacities,
    largest_first,
    max_steps,
    placed: List.filled(weights.size, none),
    is_opened: List.filled(capacities.size, false),
  }

  prove search.pools_left() == capacities.count(room => room > 0)
  prove unplaced(search.placed) == weights.size
  proof ways_of_opening(search.pools_left(), weights.size)

  search.open_pool(Progress { excess: 0, weight_left: weights.sum(), room_left: capacities.sum() })
  best = search.best else panic("the first branch always ends in a packing")

  // A bag that was left over is all excess wherever it goes.
  best.placed.map(pool => pool else search.largest_first[0])
}

fn pools_by_size(capacities: [Kg]) -> List<Size> {
  claim lists_each_pool(result, capacities.size)
  claim result.count(pool => capacities.get(pool) is some(room) and room > 0)
    == capacities.count(room => room > 0)

  pools = List.filled_by(capacities.size, pool => Size(pool))
  prove pools.map(pool => capacities.get(pool) is some(room) and room > 0)
    == capacities.map(room => room > 0)
  pools.sorted_by(pool => -capacities[pool])
}

type Search {
  weights: [Kg],
  capacities: [Kg],
  largest_first: List<Size>,
  max_steps: Size,
  placed: List<Size?>,  // each bag's pool, on the current branch
  is_opened: List<Bool>,
  steps: Size = 0,
  best: Packing? = none,

  // The least excess with which each set of bags has been put in each set of pools.
  seen: Map<List<u64>, Kg> = Map(),
}
  claim @placed.size == @weights.size and @is_opened.size == @capacities.size
  claim lists_each_pool(@largest_first, @capacities.size)
  claim are_below(@placed, @capacities.size)
  claim if @best is some(best) { are_below(best.placed, @capacities.size) }

spec fn are_below(placed: [Size?], pool_count: Int) -> Bool {
  every choice in placed {
    if choice is some(pool) { pool < pool_count }
  }
}

spec fn lists_each_pool(pools: [Size], pool_count: Int) -> Bool {
  pools.all_distinct(pool => pool) and every pool in pools { pool < pool_count }
}

// The search leaves the current branch as it found it.
spec fn Search.is_back_at(self, before: Search) -> Bool {
  @placed == before.placed and @is_opened == before.is_opened
}

type Packing { placed: List<Size?>, excess_kg: Int }

// `room_left` counts the open pool and those that aren't opened yet.
type Progress { excess: Kg, weight_left: Kg, room_left: Kg }

// No packing that goes on from here is charged for fewer kilograms than this.
fn Progress.least_excess_kg(self) -> Int {
  (@excess + max(@weight_left - @room_left, 0)).to_int(:ceiling)
}

fn Search.is_hopeless(self, progress: Progress) -> Bool {
  @best is some(best) and progress.least_excess_kg() >= best.excess_kg
}

// Goes on to another pool, unless the search has already used these bags and pools with no more
// excess.
fn Search.open_pool(edit self, progress: Progress) {
  claim if succeeds { @is_back_at(old self) }
  claim @took_at_most((old self).ways_to_open() - 1, old self, succeeds)

  if @is_hopeless(progress) { return }
  used = key_of(@placed, @is_opened)
  if @seen.get(used) is some(earlier) and earlier <= progress.excess { return }

  @choose_pool(progress)
  @seen[used] = progress.excess
}

// Either way of choosing the pool reaches a best packing, so the test between them only affects the
// speed. A large pool can be filled in so many ways that it's better left until the small ones have
// shown what they waste.
fn Search.choose_pool(edit self, progress: Progress) {
  claim if succeeds { @is_back_at(old self) }
  claim @took_at_most((old self).ways_to_open() - 1, old self, succeeds)

  proof ways_of_opening(@pools_left(), unplaced(@placed))
  bag = @placed.find(none) else return @keep(progress)
  pools = @largest_first.filter(pool => not @is_opened[pool] and @capacities[pool] > 0)
  smallest = pools.last() else return @keep(progress)

  if @capacities[pools[0]] > @capacities[smallest] * 2 {
    proof @one_pool_fewer(smallest)
    @is_opened[smallest] = true
    @fill(smallest, @capacities[smallest], 0, progress)
    @is_opened[smallest] = false
  } else {
    @open_with(bag, pools, progress)
  }
}

// Tries the heaviest bag that's left in each of the pools. Leaving it over instead never helps.
fn Search.open_with(edit self, bag: Size, pools: [Size], progress: Progress) {
  proved require @placed.find(none) == bag
  proved require pools.size <= @pools_left() and every pool in pools { @is_waiting(pool) }
  claim if succeeds { @is_back_at(old self) }
  claim @took_at_most((old self).ways_to_open() - 1, old self, succeeds)

  spec share = ways(@pools_left() - 1, unplaced(@placed) - 1, 0)
  proof first_unplaced(@placed, bag)
  proof ways_of_opening(@pools_left(), unplaced(@placed))
  proof scaling_keeps_order(pools.size, @pools_left(), share)

  var tried: Kg? = none
  for at, pool in pools {
    invariant @is_back_at(old self) and @steps <= old @steps + at * share

    proof scaling_keeps_order(at, pools.size, share)
    proof @one_pool_fewer(pool)
    room = @capacities[pool]
    if tried == room { continue }
    tried = room

    @is_opened[pool] = true
    @place(bag, pool, room, progress)
    @is_opened[pool] = false

    // The bag would only overflow a smaller pool by more.
    if room <= @weights[bag] { return }
  }
}

// Puts the bag in a pool that has `room` left, searches on from there, and takes it out again.
fn Search.place(edit self, bag: Size, pool: Size, room: Kg, progress: Progress) {
  proved require pool < @capacities.size and bag < @placed.size and @placed[bag] is none
  claim if succeeds { @is_back_at(old self) }
  claim @took_at_most((old self).ways_to_place(bag), old self, succeeds)

  proof @ways_after_placing(bag, pool)
  if @is_hopeless(progress) { return }
  if @steps == @max_steps { fail SearchTooLong { max_steps: @max_steps } }
  @steps += 1

  weight = @weights[bag]
  covered = min(weight, room)
  @placed[bag] = pool
  @fill(pool, room - covered, bag + 1, Progress {
    excess: progress.excess + weight - covered,
    weight_left: progress.weight_left - weight,
    room_left: progress.room_left - covered,
  })

  @placed[bag] = none
}

// Tries each way to finish the pool with the bags from `first` on.
fn Search.fill(edit self, pool: Size, room: Kg, first: Size, progress: Progress) {
  proved require pool < @capacities.size and first <= @placed.size
  claim if succeeds { @is_back_at(old self) }
  claim @took_at_most((old self).ways_to_fill(first) - 1, old self, succeeds)

  proof @filling_includes_opening(first)
  if room == 0 { return @open_pool(progress) }

  var tried: Kg? = none, lightest_overflowing: Size? = none

  // The bags that this pool passes over have only the later pools to go to.
  var passed_over = Progress { ..progress, weight_left: 0, room_left: progress.room_left - room }
  for bag in 0..@weights.size {
    invariant @is_back_at(old self)
    invariant if lightest_overflowing is some(it) { it < @placed.size and @placed[it] is none }
    invariant @steps + @ways_kept_for(lightest_overflowing) + @ways_to_fill(max(bag, first))
      <= old @steps + (old self).ways_to_fill(first)

    proof @ways_of_passing(bag)
    if @placed[bag] is not none { continue }
    weight = @weights[bag]
    if bag >= first and tried != weight {
      if @is_hopeless(passed_over) { break }
      tried = weight
      if weight > room { lightest_overflowing = bag } else { @place(bag, pool, room, progress) }
    }

    passed_over.weight_left += weight
  }

  proof @filling_includes_opening(@placed.size)

  // Room is only worth giving up if no bag fits in it.
  if not @has_bag_within(room) {
    @open_pool(Progress { ..progress, room_left: progress.room_left - room })
  }

  if lightest_overflowing is some(bag) { @place(bag, pool, room, progress) }
}

fn Search.has_bag_within(self, room: Kg) -> Bool {
  @placed.find_last_where(pool => pool is none) is some(lightest) and @weights[lightest] <= room
}

// Has a bit for each bag that's placed, and then one for each pool that's opened. A BitSet would
// do, but proofs can't tell what its key holds.
fn key_of(placed: [Size?], is_opened: [Bool]) -> List<u64> {
  claim every bag, pool in placed { is_set(result, bag) == (pool is not none) }
  claim every pool, opened in is_opened { is_set(result, placed.size + pool) == opened }

  var words = List.filled((placed.size + is_opened.size).ceil_div(64), u64(0))
  spec size = words.size
  for bag, pool in placed {
    invariant words.size == size and every bit in 0..size * 64 {
      is_set(words, bit) == (bit < bag and placed[bit] is not none)
    }

    if pool is not none { set_bit(edit words, bag) }
  }

  for pool, opened in is_opened {
    invariant words.size == size and every bit in 0..size * 64 {
      is_set(words, bit)
        == if bit < placed.size {
          placed[bit] is not none
        } else {
          bit < placed.size + pool and is_opened[bit - placed.size]
        }
    }

    if opened { set_bit(edit words, placed.size + pool) }
  }

  words
}

spec fn is_set(words: [u64], bit: Int) -> Bool {
  opaque

  bit >= 0 and words.get(bit / 64) is some(word) and ((word >> (bit % 64)) & 1) == 1
}

inline fn set_bit(edit words: [u64], bit: Size) {
  claim every other in 0..words.size * 64 {
    is_set(words, other) == (other == bit or is_set(old words, other))
  }

  words[bit / 64] |= u64(1) << (bit % 64)
}

// Keeps the current branch, which has run out of bags or of room, as the best so far.
fn Search.keep(edit self, progress: Progress) {
  @best = Packing { placed: @placed, excess_kg: progress.least_excess_kg() }
}
