// What bags cost by piece, from their weights alone, and why lighter ones cost no more. Weights are
// in tenths of a kilogram, heaviest first.
part of by_piece

// How many of the bags have to be heavy, for a party that has so many extra pieces.
spec fn Pieces.shortage(self, weights: [Int], extra_count: Int) -> Int {
  claim result >= 0
  claim every at, weight in weights { at + 1 - @count_allowing(weight, extra_count) <= result }
  claim result == 0
    or any at, weight in weights { at + 1 - @count_allowing(weight, extra_count) == result }

  last = weights.size - 1
  if last < 0 { return 0 }
  max(
    @shortage(weights[..last], extra_count),
    weights.size - @count_allowing(weights[last], extra_count),
  )
}

spec fn Pieces.fees_with(self, weights: [Int], extra_count: Int) -> Int {
  opaque

  @shared_fees(extra_count) + @rates.heavy_fee.units * @shortage(weights, extra_count)
}

spec fn Pieces.extras_needed(self, weights: [Int]) -> Int {
  max(weights.size - @allowances.size, 0)
}

spec fn Pieces.least_up_to(self, weights: [Int], most: Int) -> Int {
  decreases max(most, 0)
  claim every count in @extras_needed(weights)..(most + 1) { result <= @fees_with(weights, count) }

  if most <= @extras_needed(weights) { return @fees_with(weights, most) }
  min(@least_up_to(weights, most - 1), @fees_with(weights, most))
}

// The list has each allowance's limit, largest first.
pub spec fn Pieces.is_largest_first(self, limits: [Kg]) -> Bool {
  opaque

  is_permutation(limits, @allowances.map(allowance => Kg(allowance.kg)))
    and every at, limit in limits {
      every earlier in 0..at { limits[earlier] >= limit }
    }
}

proof fn Pieces.first_limits_allow(self, limits: [Kg], count: Int, kg: Kg) {
  require @is_largest_first(limits), 0 <= count <= limits.size
  require count == 0 or limits[count - 1] >= kg, count == limits.size or limits[count] < kg
  claim @allowing(kg.units).size == count

  prove limits[..count].count(limit => limit >= kg) == count
  prove limits[count..].count(limit => limit >= kg) == 0
}

// No number of extra pieces that's enough for some heavier bags beats the least for these.
proof fn Pieces.least_is_below(self, weights: [Int], heavier: [Int], extra_count: Int) {
  require is_no_heavier(weights, heavier), extra_count >= @extras_needed(heavier)
  claim @least(weights) <= @fees_with(heavier, extra_count)

  count = min(extra_count, weights.size)
  prove every at, weight in weights {
    at + 1 - @count_allowing(weight, count) <= @shortage(heavier, extra_count)
  } by {
    prove @allowing(heavier[at]).size <= @allowing(weight).size
    prove at + 1 - @count_allowing(heavier[at], extra_count) <= @shortage(heavier, extra_count)
  }

  prove @least(weights) <= @fees_with(weights, count)
}

proof fn Pieces.lighter_up_to(self, weights: [Int], heavier: [Int], most: Int) {
  require is_no_heavier(weights, heavier), most >= @extras_needed(heavier)
  claim @least(weights) <= @least_up_to(heavier, most)

  @least_is_below(weights, heavier, most)
  if most > @extras_needed(heavier) { @lighter_up_to(weights, heavier, most - 1) }
}

pub proof fn Pieces.lighter_cost_no_more(self, weights: [Int], heavier: [Int]) {
  require is_no_heavier(weights, heavier)
  claim @least(weights) <= @least(heavier)

  @lighter_up_to(weights, heavier, heavier.size)
}
