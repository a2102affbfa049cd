// Prices ordinary bags, by piece or by weight. The search for the cheapest ways tries many sets of
// them, so a set is first priced from its weights alone, in a time that hardly grows with the
// number of allowances. Only the set that's chosen is charged bag by bag.
import ./by_piece { Pieces }
import ./by_weight { Kilograms, Settled, pool_count }
import ./charge {
  Charge, Sizes, charges_each_once, cost, held_by_travelers, is_heaviest_first, is_no_heavier,
  size_cost, sizes_in, weights_of,
}
import ./packing { are_enough_steps, fewer_need_no_more_steps, has_pool_for_each }
import ./party { Allowance, Bag, Traveler }
import ./proofs/packings { are_amounts }
import ./sharing { Sharing }
import ./tariff { Kg, Money, Tariff, tenths }

pub type Rules = by_piece(Pieces) | by_weight(Kilograms)

// The rules, with what's worked out from them once for all the sets.
pub type Ordinary = by_piece(ByPiece) | by_weight(ByWeight)

pub type ByPiece { pieces: Pieces, limits: List<Kg> }
  claim held_by_travelers(@pieces.allowances, @pieces.traveler_count)
  claim @pieces.is_largest_first(@limits)

pub type ByWeight { kilograms: Kilograms, capacities: List<Kg> }
  claim held_by_travelers(@kilograms.allowances, @kilograms.is_pooled.size)
  claim @kilograms.are_capacities(@capacities)

pub spec fn Ordinary.rules(self) -> Rules {
  match self {
    :by_piece(it) => :by_piece(it.pieces)
    :by_weight(it) => :by_weight(it.kilograms)
  }
}

// The claims don't share this with the code, so that they'd catch it passing on a wrong value.
pub spec fn rules_for(tariff: Tariff, travelers: [Traveler], held: [Allowance]) -> Rules {
  require travelers.size > 0

  sizes = sizes_in(tariff)
  match tariff.pricing {
    :by_piece(rates) =>
      :by_piece(Pieces { allowances: held, traveler_count: travelers.size, rates, sizes })
    :by_weight(rates) => {
      is_pooled = travelers.map(traveler => rates.pooling_fares.has(traveler.fare))
      :by_weight(Kilograms { allowances: held, is_pooled, fee_per_kg: rates.fee_per_kg, sizes })
    }
  }
}

// The charges are one way to share out the bags, at the tariff's prices. It needn't be a good one.
pub spec fn Rules.permits(self, charges: [Charge], bags: [Bag]) -> Bool {
  opaque

  match self {
    :by_piece(pieces) => pieces.permits(charges, bags)
    :by_weight(kilograms) => kilograms.permits(charges, bags)
  }
}

pub spec fn Rules.is_bill_for(self, charges: [Charge], bags: [Bag]) -> Bool {
  opaque

  match self {
    :by_piece(pieces) => pieces.is_bill_for(charges, bags)
    :by_weight(kilograms) => kilograms.is_bill_for(charges, bags)
  }
}

// By piece there's no excess weight to save.
pub spec fn Rules.has_no_easy_saving(self, charges: [Charge], bags: [Bag]) -> Bool {
  opaque

  if self is :by_weight(kilograms) { kilograms.has_no_easy_saving(charges, bags) } else { true }
}

pub spec fn Rules.sizes(self) -> Sizes {
  match self {
    :by_piece(pieces) => pieces.sizes
    :by_weight(kilograms) => kilograms.sizes
  }
}

pub spec fn Rules.traveler_count(self) -> Int {
  match self {
    :by_piece(pieces) => pieces.traveler_count
    :by_weight(kilograms) => kilograms.is_pooled.size
  }
}

// How many separate pools of kilograms the party has. By piece there are none.
pub spec fn Rules.pools(self) -> Int {
  if self is :by_weight(kilograms) { pool_count(kilograms.is_pooled) } else { 0 }
}

// The least that bags of these weights can cost, in cents, apart from size.
pub spec fn Rules.least(self, weights: [Int]) -> Int {
  opaque

  match self {
    :by_piece(pieces) => pieces.least(weights)
    :by_weight(kilograms) => kilograms.least(weights)
  }
}

// The same, if all fares pooled.
pub spec fn Rules.pooled_cost_before_size(self, weights: [Int]) -> Int {
  opaque

  match self {
    :by_piece(pieces) => pieces.least(weights)
    :by_weight(kilograms) => kilograms.pooled_cost_before_size(weights)
  }
}

// What the bags would cost, in cents, by piece or if all fares pooled.
pub spec fn Rules.pooled_cost_with_size(self, bags: [Bag]) -> Int {
  match self {
    :by_piece(pieces) => pieces.least(weights_of(bags)) + size_cost(bags, pieces.sizes)
    :by_weight(kilograms) => kilograms.pooled_cost_with_size(bags)
  }
}

// By weight, there's a pool for each of so many bags. By piece, no packing is needed.
pub spec fn Rules.is_packed(self, packing: List<Size>?, bag_count: Int) -> Bool {
  :by_weight(kilograms) = self else return true
  packing is some(it) and has_pool_for_each(it, bag_count, kilograms.is_pooled.size)
}

// What bags of these weights cost with this packing, in cents, apart from size.
pub spec fn Rules.fees_for(self, weights: [Int], packing: List<Size>?) -> Int {
  opaque

  match self {
    :by_piece(pieces) => pieces.least(weights)
    :by_weight(kilograms) => kilograms.fees_for(weights, packing else [])
  }
}

// Bags of these weights can be charged for the sharing's fees.
pub spec fn Rules.is_sharing_of(self, sharing: Sharing, weights: [Int]) -> Bool {
  opaque

  match self {
    :by_piece(pieces) => sharing.fees.units == pieces.least(weights)
    :by_weight(kilograms) => kilograms.is_sharing_of(sharing, weights)
  }
}

pub spec fn Rules.is_settled(self, weights: [Int], packing: List<Size>?) -> Bool {
  opaque

  if self is :by_weight(kilograms) { kilograms.is_settled(weights, packing else []) } else { true }
}

// Each is above zero, and they're heaviest first.
pub spec fn are_weights(weights: [Int]) -> Bool {
  every at, weight in weights {
    weight > 0 and every earlier in 0..at { weights[earlier] >= weight }
  }
}

pub fn Ordinary.new(tariff: Tariff, travelers: [Traveler], allowances: [Allowance]) -> Ordinary {
  proved require travelers.size > 0 and held_by_travelers(allowances, travelers.size)
  claim identical(result.rules(), rules_for(tariff, travelers, allowances))

  sizes = Sizes.new(tariff)
  match tariff.pricing {
    :by_piece(rates) => {
      pieces = Pieces { allowances, traveler_count: travelers.size, rates, sizes }
      :by_piece(ByPiece { limits: pieces.largest_first(), pieces })
    }
    :by_weight(rates) => {
      is_pooled = travelers.map(traveler => rates.pooling_fares.has(traveler.fare))
      kilograms = Kilograms { allowances, is_pooled, fee_per_kg: rates.fee_per_kg, sizes }
      :by_weight(ByWeight { capacities: kilograms.capacities(), kilograms })
    }
  }
}

// What the weights would cost by piece, or if all fares pooled. That takes no search, and no way to
// share them out costs less.
pub fn Ordinary.pooled_fees_before_size(self, weights: [Kg]) -> Money {
  proved require are_weights(tenths(weights))
  claim result.units == @rules().pooled_cost_before_size(tenths(weights))
  claim result.units <= @rules().least(tenths(weights))

  match self {
    :by_piece(ByPiece { pieces, limits }) => pieces.least_fees(weights, limits)
    :by_weight(ByWeight { kilograms, capacities }) => {
      proof kilograms.pooling_costs_no_more(tenths(weights))
      kilograms.pooled_fees_before_size(weights, capacities)
    }
  }
}

// Whether `max_steps` is enough to try every way to share out so many bags.
pub fn Ordinary.is_sure_to_finish(self, bag_count: Size, max_steps: Size) -> Bool {
  claim if are_enough_steps(max_steps, bag_count, @rules().pools()) { result }
  claim result == are_enough_steps(max_steps, bag_count, @pools_with_capacity())

  pools = if self is :by_weight(it) { it.capacities.count(capacity => capacity > 0) } else { 0 }
  proof fewer_need_no_more_steps(max_steps, bag_count, bag_count, pools, @rules().pools())
  pools <= 1 or ((pools + 1).checked_pow(bag_count) is some(ways) and ways <= max_steps)
}

pub spec fn Ordinary.pools_with_capacity(self) -> Int {
  claim 0 <= result <= @rules().pools()

  if self is :by_weight(it) { it.capacities.count(capacity => capacity > 0) } else { 0 }
}

// Returns the cheapest way to share out the weights that can be found within `max_steps`.
pub fn Ordinary.share(self, weights: [Kg], max_steps: Size) -> Sharing {
  proved require are_weights(tenths(weights))
  claim @rules().is_sharing_of(result, tenths(weights)) and result.floor <= result.fees
  claim @rules().pooled_cost_before_size(tenths(weights))
    <= result.floor.units
    <= @rules().least(tenths(weights))
  claim every packing.pack(_, _, _) returned packed {
    if packed.is_finished { result.floor == result.fees }
  }

  claim if are_enough_steps(max_steps, weights.size, @pools_with_capacity()) {
    result.floor == result.fees
  }

  match self {
    :by_piece(ByPiece { pieces, limits }) => {
      fees = pieces.least_fees(weights, limits)
      Sharing { fees, floor: fees, packed: none }
    }
    :by_weight(ByWeight { kilograms, capacities }) =>
      kilograms.share(weights, capacities, max_steps)
  }
}

// Moves and swaps bags from this start, until none of that lowers the excess weight.
pub fn Ordinary.settled(self, weights: [Kg], start: List<Size>) -> Settled {
  proved require self is :by_weight(_)
  proved require are_weights(tenths(weights)) and @rules().is_packed(start, weights.size)
  claim @rules().is_packed(result.packing, weights.size)
  claim result.fees.units == @rules().fees_for(tenths(weights), result.packing)
  claim result.fees.units <= @rules().fees_for(tenths(weights), start)
  claim @rules().is_settled(tenths(weights), result.packing)

  :by_weight(ByWeight { kilograms, capacities }) = self else panic("pieces aren't settled")
  kilograms.settled(weights, capacities, start)
}

// Returns a charge for each bag. By weight, that takes a packing of them.
pub fn Ordinary.charges(self, bags: [Bag], packing: List<Size>?) -> List<Charge> {
  proved require is_heaviest_first(bags) and @rules().is_packed(packing, bags.size)
  claim @rules().is_bill_for(result, bags) and @rules().permits(result, bags)
  claim charges_each_once(result, bags, @rules().traveler_count())
  claim every charge in result { charge.way is :ordinary }
  claim cost(result)
    <= @rules().fees_for(weights_of(bags), packing) + size_cost(bags, @rules().sizes())
  claim if @rules().is_settled(weights_of(bags), packing) {
    @rules().has_no_easy_saving(result, bags)
  }

  match self {
    :by_piece(ByPiece { pieces, .. }) => pieces.charges(bags)
    :by_weight(ByWeight { kilograms, .. }) =>
      kilograms.charges(bags, packing else panic("kilograms are always packed"))
  }
}

pub proof fn Ordinary.least_is_least(self, charges: [Charge], bags: [Bag]) {
  require @rules().permits(charges, bags), is_heaviest_first(bags)
  claim @rules().least(weights_of(bags)) + size_cost(bags, @rules().sizes()) <= cost(charges)

  match self {
    :by_piece(ByPiece { pieces, .. }) => pieces.least_is_least(charges, bags)
    :by_weight(ByWeight { kilograms, .. }) => kilograms.least_is_least(charges, bags)
  }
}

pub proof fn Ordinary.lighter_cost_no_more(self, weights: [Int], heavier: [Int]) {
  require are_amounts(heavier), is_no_heavier(weights, heavier)
  claim @rules().least(weights) <= @rules().least(heavier)
  claim @rules().pooled_cost_before_size(weights) <= @rules().pooled_cost_before_size(heavier)

  match self {
    :by_piece(ByPiece { pieces, .. }) => pieces.lighter_cost_no_more(weights, heavier)
    :by_weight(ByWeight { kilograms, .. }) => kilograms.lighter_cost_no_more(weights, heavier)
  }
}

pub proof fn Ordinary.pooled_costs_differ_by_size(self, bags: [Bag]) {
  claim @rules().pooled_cost_with_size(bags)
    == @rules().pooled_cost_before_size(weights_of(bags)) + size_cost(bags, @rules().sizes())

  if self is :by_weight(ByWeight { kilograms, .. }) { kilograms.pooled_costs_differ_by_size(bags) }
}
