import random

fn excess_kg(weights: [Kg], capacities: [Kg], packing: [Size]) -> Int {
  var room = copy capacities
  for bag, pool in packing { room[pool] -= weights[bag] }
  room.sum(left => max(-left, 0)).to_int(:ceiling)
}

fn finished(weights: [Kg], capacities: [Kg], max_steps: Size) -> List<Size> {
  packed = pack(weights, capacities, max_steps)
  expect packed.is_finished
  packed.packing
}

fn packed_excess_kg(weights: [Kg], capacities: [Kg]) -> Int {
  excess_kg(weights, capacities, finished(weights, capacities, 1_000_000))
}

// Tries every subset of the bags in every pool. A set of bags is a number, with a bit for each.
fn least_excess_kg(weights: [Kg], capacities: [Kg]) -> Int {
  var weight_of: List<Kg> = [0]
  for weight in weights { weight_of += weight_of.map(others => others + weight) }

  var least = weight_of.map(weight => max(weight - capacities[0], 0))
  for capacity in capacities[1..] {
    least = List.filled_by(least.size, bags => {
      var best = least[bags], inside = bags
      while inside > 0 {
        best = min(best, least[bags - inside] + max(weight_of[inside] - capacity, 0))
        inside = (inside - 1) & bags
      }

      best
    })
  }

  least[least.size - 1].to_int(:ceiling)
}

test "an exact fit is found where heaviest into emptiest misses it" {
  expect packed_excess_kg([15, 15, 10, 10, 10], [30, 30]) == 0
}

test "a pool is overfilled if that wastes less than leaving its room" {
  expect packed_excess_kg([19, 19, 11, 11], [29, 29]) == 2
}

test "there may be no bags, or no room" {
  expect finished([], [20], 0).is_empty()
  expect finished([9, 8], [0, 0], 0) == [0, 0]
}

test "a search that runs out of steps says so, and still packs every bag" {
  steps = each(0..5)
  expect pack([15, 15, 10, 10, 10], [30, 30], steps)
    == Packed { packing: [0, 1, 0, 1, 0], is_finished: false, steps }
  expect pack([15, 15, 10, 10, 10], [30, 30], 99).steps == 5
  expect finished([15, 15, 10, 10, 10], [30, 30], 5) == [0, 0, 1, 1, 1]
}

// The bags weigh about as much as the pools hold, which is where a wrong shortcut would show.
// Coarse weights give ties and exact fits.
test "no packing has less excess" {
  var rng = random.new(each(0..8))
  grain = each(1, 10, 50)
  for _ in 0..100 {
    capacities = List.filled_by(1 + rng.below(5), _ => Kg(5 * rng.below(8)))
    count = 1 + rng.below(10)
    spread = 1 + 2 * capacities.sum().units / count / grain
    weights = List
      .filled_by(count, _ => Kg.units(grain * (1 + rng.below(spread))))
      .sorted_by(weight => -weight)

    expect packed_excess_kg(weights, capacities) == least_excess_kg(weights, capacities)
  }
}

// These have more bags than the models can check, and so the search finds many packings in turn.
test "another step never adds to the excess" {
  var rng = random.new(each(0..8))
  for _ in 0..20 {
    weights = List.filled_by(12, _ => Kg.units(100 + rng.below(220))).sorted_by(weight => -weight)
    capacities = List.filled_by(5, _ => Kg(25 + rng.below(40)))
    excesses = List.filled_by(100, max_steps => {
      excess_kg(weights, capacities, pack(weights, capacities, max_steps).packing)
    })

    expect excesses.reversed().is_sorted()
  }
}

// That a higher limit never costs more, once bags are moved and swapped, rests on this.
test "a search that's stopped lists what each lower limit would return" {
  var rng = random.new(each(0..8))
  weights = List.filled_by(12, _ => Kg.units(100 + rng.below(220))).sorted_by(weight => -weight)
  capacities = List.filled_by(5, _ => Kg(25 + rng.below(40)))
  var returned = List<List<Size>>()
  for max_steps in 0..300 {
    packed = pack(weights, capacities, max_steps)
    if packed.is_finished { break }
    returned.push(packed.packing)
    expect returned.all(packing => packing == packed.packing or packed.earlier.has(packing))
  }
}

test "a search that's stopped returns a better packing that it found on the way" {
  weights: List<Kg> = [15, 15, 10, 10, 10, 7]
  capacities: List<Kg> = [30, 30, 4]
  expect excess_kg(weights, capacities, pack(weights, capacities, 0).packing) == 7
  stopped = pack(weights, capacities, 5)
  expect not stopped.is_finished and excess_kg(weights, capacities, stopped.packing) == 3
}

test "the key tells apart bags and pools past the first 64" {
  var placed = List<Size?>.filled(70, none), is_opened = List.filled(60, false)
  placed[63] = 0
  placed[64] = 0
  is_opened[59] = true
  expect key_of(placed, is_opened) == [1 << 63, 1, 2]
}

// Filling the large pool first would try every subset of the bags.
test "one small pool beside a large one takes few steps" {
  weights = List.filled_by(27, at => Kg.units(200 - at))
  capacities: List<Kg> = [weights.sum() - 10, 10]
  expect excess_kg(weights, capacities, finished(weights, capacities, 1000)) == 8
}

test "one pool takes no steps, however full it is" {
  weights = List.filled_by(300, at => Kg.units(320 - at))
  capacities = [Kg.units(each(1, 25_000, 51_149, 51_150, 99_999))]
  expect finished(weights, capacities, 0).all(pool => pool == 0)
}
