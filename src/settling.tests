import random

fn excess_of(weights: [Kg], capacities: [Kg], packing: [Size]) -> Kg {
  var room = copy capacities
  for bag, pool in packing { room[pool] -= weights[bag] }
  room.sum(left => max(-left, 0))
}

test "a bag moves to a pool with room, even one that it overfills by less" {
  expect settle([20, 10], [20, each(10, 0.1)], [0, 0]) == [0, 1]
}

test "two bags are swapped, even to save a tenth of a kilogram" {
  expect settle([10.1, 10], [10, 10.1], [0, 1]) == [1, 0]
}

test "a change that saves nothing isn't made" {
  expect settle([20, 10], [15, 15], [0, 1]) == [0, 1]
  expect settle([20, 10], [10, 5], [1, 0]) == [1, 0]
  expect settle([], [10], []).is_empty()
}

// Coarse weights give ties and exact fits.
test "from any packing, the excess doesn't grow, and then no move or swap lowers it" {
  var rng = random.new(each(0..4))
  grain = each(1, 10, 50)
  for _ in 0..100 {
    capacities = List.filled_by(1 + rng.below(6), _ => Kg(5 * rng.below(8)))
    weights = List.filled_by(rng.below(12), _ => Kg.units(grain * (1 + rng.below(200 / grain))))
    start = weights.map(_ => Size(rng.below(capacities.size)))
    packing = settle(weights, capacities, start)
    least = excess_of(weights, capacities, packing)
    expect least <= excess_of(weights, capacities, start)

    for bag in 0..weights.size {
      for pool in 0..capacities.size {
        var moved = copy packing
        moved[bag] = pool
        expect excess_of(weights, capacities, moved) >= least
      }

      for other in 0..bag {
        var swapped = copy packing
        swapped.swap(bag, other)
        expect excess_of(weights, capacities, swapped) >= least
      }
    }
  }
}
