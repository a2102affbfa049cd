// Shares bags out among separate pools of kilograms, so that the excess is as small as it can be.
//
// This is a form of bin packing, so it takes a search. The search fills one pool at a time, and
// drops any branch that can't save a whole kilogram on the best packing so far. It only proposes:
// any packing at all gives a valid bill.
import bitset { BitSet }
import ./tariff { Kg }

pub data SearchTooLong { max_steps: Size }

SearchTooLong is Shown {
  fn text(self) -> Text {
    "the cheapest assignment wasn't found within the limit of {@max_steps} steps"
  }
}

// Returns a pool for each weight, such that the total excess, rounded up to a kilogram, is least.
// The weights have to come heaviest first.
pub fn pack(weights: [Kg], capacities: [Kg], max_steps: Size) -> List<Size> {
  require capacities.size > 0
  claim if succeeds {
    every pool in result { pool < capacities.size }
  }

  pools = List.filled_by(capacities.size, pool => Size(pool))
  var search = Search {
    weights,
    capacities,
    largest_first: pools.sorted_by(pool => -capacities[pool]),
    max_steps,
    placed: List.filled(weights.size, none),
    is_opened: List.filled(capacities.size, false),
  }

  search.open_pool(Progress { excess: 0, weight_left: weights.sum(), room_left: capacities.sum() })
  best = search.best else panic("the first branch always ends in a packing")

  // A bag that was left over is all excess wherever it goes.
  best.placed.map(pool => pool else search.largest_first[0])
}

type Search {
  weights: [Kg],
  capacities: [Kg],
  largest_first: List<Size>,
  max_steps: Size,
  placed: List<Size?>,  // each bag's pool, on the current branch
  is_opened: List<Bool>,
  steps: Size = 0,
  best: Packing? = none,

  // The least excess with which each set of bags has been put in each set of pools.
  seen: Map<List<u64>, Kg> = Map(),
}
  claim are_below(@placed, @capacities.size)
  claim if @best is some(best) { are_below(best.placed, @capacities.size) }

spec fn are_below(placed: [Size?], pool_count: Int) -> Bool {
  every choice in placed {
    if choice is some(pool) { pool < pool_count }
  }
}

type Packing { placed: List<Size?>, excess_kg: Int }

// `room_left` counts the open pool and those that aren't opened yet.
type Progress { excess: Kg, weight_left: Kg, room_left: Kg }

// No packing that goes on from here is charged for fewer kilograms than this.
fn Progress.least_excess_kg(self) -> Int {
  (@excess + max(@weight_left - @room_left, 0)).to_int(:ceiling)
}

fn Search.is_hopeless(self, progress: Progress) -> Bool {
  @best is some(best) and progress.least_excess_kg() >= best.excess_kg
}

// Starts on another pool. Either way of choosing it reaches a best packing, so the test between
// them only affects the speed. A large pool can be filled in so many ways that it's better left
// until the small ones have shown what they waste.
fn Search.open_pool(edit self, progress: Progress) {
  if @is_hopeless(progress) or not @note_visit(progress.excess) { return }
  bag = @placed.find(none) else return @keep(progress)
  pools = @largest_first.filter(pool => not @is_opened[pool] and @capacities[pool] > 0)
  smallest = pools.last() else return @keep(progress)

  if @capacities[pools[0]] > @capacities[smallest] * 2 {
    @is_opened[smallest] = true
    @fill(smallest, @capacities[smallest], 0, progress)
    @is_opened[smallest] = false
  } else {
    @open_with(bag, pools, progress)
  }
}

// Tries the heaviest bag that's left in each of the pools. Leaving it over instead never helps.
fn Search.open_with(edit self, bag: Size, pools: [Size], progress: Progress) {
  var tried: Kg? = none
  for pool in pools {
    room = @capacities[pool]
    if tried == room { continue }
    tried = room

    @is_opened[pool] = true
    @place(bag, pool, room, progress)
    @is_opened[pool] = false

    // The bag would only overflow a smaller pool by more.
    if room <= @weights[bag] { return }
  }
}

// Puts the bag in a pool that has `room` left, searches on from there, and takes it out again.
fn Search.place(edit self, bag: Size, pool: Size, room: Kg, progress: Progress) {
  proved require pool < @capacities.size

  if @is_hopeless(progress) { return }
  if @steps == @max_steps { fail SearchTooLong { max_steps: @max_steps } }
  @steps += 1

  weight = @weights[bag]
  covered = min(weight, room)
  @placed[bag] = pool
  @fill(pool, room - covered, bag + 1, Progress {
    excess: progress.excess + weight - covered,
    weight_left: progress.weight_left - weight,
    room_left: progress.room_left - covered,
  })

  @placed[bag] = none
}

// Tries each way to finish the pool with the bags from `first` on.
fn Search.fill(edit self, pool: Size, room: Kg, first: Size, progress: Progress) {
  proved require pool < @capacities.size

  if room == 0 { return @open_pool(progress) }

  var tried: Kg? = none, lightest_overflowing: Size? = none

  // The bags that this pool passes over have only the later pools to go to.
  var passed_over = Progress { ..progress, weight_left: 0, room_left: progress.room_left - room }
  for bag in 0..@weights.size {
    if @placed[bag] is not none { continue }
    weight = @weights[bag]
    if bag >= first and tried != weight {
      if @is_hopeless(passed_over) { break }
      tried = weight
      if weight > room { lightest_overflowing = bag } else { @place(bag, pool, room, progress) }
    }

    passed_over.weight_left += weight
  }

  // Room is only worth giving up if no bag fits in it.
  if not @has_bag_within(room) {
    @open_pool(Progress { ..progress, room_left: progress.room_left - room })
  }

  if lightest_overflowing is some(bag) { @place(bag, pool, room, progress) }
}

fn Search.has_bag_within(self, room: Kg) -> Bool {
  @placed.find_last_where(pool => pool is none) is some(lightest) and @weights[lightest] <= room
}

// Returns false if the search has already used these bags and pools with no more excess.
fn Search.note_visit(edit self, excess: Kg) -> Bool {
  var used = BitSet.new()
  for bag, pool in @placed {
    if pool is not none { used.add(bag) }
  }

  for pool, is_opened in @is_opened {
    if is_opened { used.add(@placed.size + pool) }
  }

  if @seen.get(used.key()) is some(earlier) and earlier <= excess { return false }
  @seen[used.key()] = excess
  true
}

// Keeps the current branch, which has run out of bags or of room, as the best so far.
fn Search.keep(edit self, progress: Progress) {
  @best = Packing { placed: @placed, excess_kg: progress.least_excess_kg() }
}
