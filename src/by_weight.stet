// Prices bags by weight. Each bag draws on the kilograms that its traveler may use, and the party
// pays for those that nothing covers.
part proofs/cheapest_kilograms

import ./charge {
  Charge, Cover, Sizes, charges_each_once, cost, held_by_travelers, is_no_heavier, pays_for_size,
  size_cost, weights_of,
}
import ./packing {
  are_enough_steps, are_packings, can_be_packed, has_pool_for_each, numbers, rooms_left_by,
}
import ./party { Allowance, Bag }
import ./proofs/changes { is_settled, swapped }
import ./proofs/packings { are_amounts, is_packing, load, overflow }
import ./settling { settle }
import ./sharing { Sharing }
import ./tariff { Kg, Money, Price, tenths }

// The kilograms that a party can use. `is_pooled` has an item for each traveler.
pub data Kilograms {
  allowances: List<Allowance>,
  is_pooled: List<Bool>,
  fee_per_kg: Price,
  sizes: Sizes,
}

// The terms for claims count tenths of a kilogram.
pub spec fn drawn_by(covers: [Cover], allowance: Int) -> Int {
  covers.sum(cover => if cover.allowance == allowance { cover.kg.units } else { 0 })
}

pub spec fn drawn(charges: [Charge], allowance: Int) -> Int {
  charges.sum(charge => drawn_by(charge.covers, allowance))
}

pub spec fn uncovered(charge: Charge) -> Int {
  charge.bag.kg.units - charge.covers.sum(cover => cover.kg.units)
}

pub spec fn no_kg_is_spent_twice(charges: [Charge], allowances: [Allowance]) -> Bool {
  every at, allowance in allowances { drawn(charges, at) <= allowance.kg.units }
}

// What the tariff charges for this much excess, which it rounds up to a kilogram.
pub spec fn excess_fee(fee_per_kg: Price, excess: Int) -> Int {
  opaque

  fee_per_kg.units * excess.ceil_div(10)
}

// The party pays for exactly the weight that nothing covers.
pub spec fn pays_for_excess(charges: [Charge], fee_per_kg: Price) -> Bool {
  charges.sum(charge => charge.weight_fee.units)
    == excess_fee(fee_per_kg, charges.sum(charge => uncovered(charge)))
}

// Each bag pays what it adds to the fee for the bags before it.
pub spec fn pays_for_kg_started(charges: [Charge], fee_per_kg: Price) -> Bool {
  every at, charge in charges {
    before = charges[..at].sum(earlier => uncovered(earlier))
    charge.weight_fee.units
      == excess_fee(fee_per_kg, before + uncovered(charge)) - excess_fee(fee_per_kg, before)
  }
}

// No bag pays for more than its own excess, so one that's fully covered pays nothing.
pub spec fn pays_only_for_itself(charge: Charge, fee_per_kg: Price) -> Bool {
  charge.weight_fee.units <= excess_fee(fee_per_kg, uncovered(charge))
}

// A bag has excess weight only if all that its traveler may use is spent.
pub spec fn nothing_usable_is_left(
  charges: [Charge],
  allowances: [Allowance],
  is_pooled: [Bool],
) -> Bool {
  every charge in charges {
    every at, allowance in allowances {
      if uncovered(charge) > 0 and may_share(is_pooled, charge.traveler, allowance.traveler) {
        drawn(charges, at) == allowance.kg.units
      }
    }
  }
}

// An allowance is drawn on only once those before it in its pool are spent.
pub spec fn pools_are_spent_in_order(
  charges: [Charge],
  allowances: [Allowance],
  is_pooled: [Bool],
) -> Bool {
  every j, later in allowances {
    every i in 0..j {
      if drawn(charges, j) > 0 and may_share(is_pooled, allowances[i].traveler, later.traveler) {
        drawn(charges, i) == allowances[i].kg.units
      }
    }
  }
}

pub spec fn may_share(is_pooled: [Bool], a: Int, b: Int) -> Bool {
  a == b or (is_pooled.get(a) == true and is_pooled.get(b) == true)
}

// The bag draws no more than it weighs, and only on allowances that its traveler may use.
pub spec fn is_weight_charge(charge: Charge, allowances: [Allowance], is_pooled: [Bool]) -> Bool {
  charge.way is :ordinary
    and charge.extra_fee == 0
    and charge.heavy_fee == 0
    and charge.weight_fee >= 0
    and uncovered(charge) >= 0
    and every cover in charge.covers {
      cover.kg > 0
        and cover.allowance < allowances.size
        and may_share(is_pooled, charge.traveler, allowances[cover.allowance].traveler)
    }
}

// What one traveler gives to a bag, from all of their allowances.
pub spec fn given_by(covers: [Cover], allowances: [Allowance], traveler: Int) -> Int {
  covers.sum(cover => {
    if allowances.get(cover.allowance)?.traveler == traveler { cover.kg.units } else { 0 }
  })
}

// Nobody who holds an allowance gives more to the bag than this traveler.
pub spec fn gives_most(covers: [Cover], allowances: [Allowance], traveler: Int) -> Bool {
  every other in allowances {
    given_by(covers, allowances, other.traveler) <= given_by(covers, allowances, traveler)
  }
}

// The charges are one way to share out the bags, at the tariff's prices. It needn't be a good one.
pub spec fn Kilograms.permits(self, charges: [Charge], bags: [Bag]) -> Bool {
  opaque

  charges_each_once(charges, bags, @is_pooled.size)
    and no_kg_is_spent_twice(charges, @allowances)
    and pays_for_excess(charges, @fee_per_kg)
    and every charge in charges {
      is_weight_charge(charge, @allowances, @is_pooled) and pays_for_size(charge, @sizes)
    }
}

pub spec fn Kilograms.is_bill_for(self, charges: [Charge], bags: [Bag]) -> Bool {
  opaque

  @permits(charges, bags)
    and nothing_usable_is_left(charges, @allowances, @is_pooled)
    and pools_are_spent_in_order(charges, @allowances, @is_pooled)
    and pays_for_kg_started(charges, @fee_per_kg)
    and every charge in charges {
      gives_most(charge.covers, @allowances, charge.traveler)
        and pays_only_for_itself(charge, @fee_per_kg)
    }
}

// The rival gives the bags to the same travelers, but for one that's handed over or two that are
// swapped.
pub spec fn is_move_or_swap(charges: [Charge], rival: [Charge]) -> Bool {
  any a in 0..charges.size {
    any b in 0..charges.size { differs_by(charges, rival, a, b) }
  }
}

// Bags `a` and `b` are swapped, or if they're the same bag, it may go to anyone.
spec fn differs_by(charges: [Charge], rival: [Charge], a: Int, b: Int) -> Bool {
  require 0 <= a < charges.size, 0 <= b < charges.size

  rival.size == charges.size
    and (a == b
      or (rival[a].traveler == charges[b].traveler and rival[b].traveler == charges[a].traveler))
    and every at, charge in charges { at == a or at == b or rival[at].traveler == charge.traveler }
}

// No move or swap leaves less weight uncovered, however the allowances are then spent.
pub spec fn Kilograms.has_no_easy_saving(self, charges: [Charge], bags: [Bag]) -> Bool {
  opaque

  every rival: List<Charge> {
    if @permits(rival, bags) and is_move_or_swap(charges, rival) {
      charges.sum(charge => uncovered(charge)) <= rival.sum(charge => uncovered(charge))
    }
  }
}

// Those who pool share one pool, and each of the others has their own.
pub spec fn pool_count(is_pooled: [Bool]) -> Int {
  is_pooled.count(pools => not pools) + Int(is_pooled.has(true))
}

// A pool has the number of its first traveler.
spec fn pool_of(is_pooled: [Bool], traveler: Int) -> Int {
  if is_pooled.get(traveler) == true { is_pooled.find(true) else traveler } else { traveler }
}

// What the bags would cost if everybody pooled, in cents. `pooled_cost_is_paid` shows that it is.
pub spec fn Kilograms.pooled_cost_with_size(self, bags: [Bag]) -> Int {
  shortfall = bags.sum(bag => bag.kg.units) - @allowances.sum(allowance => allowance.kg.units)
  excess_fee(@fee_per_kg, max(shortfall, 0)) + size_cost(bags, @sizes)
}

// The next three are in cents, and leave out the fees for size.
pub spec fn Kilograms.pooled_cost_before_size(self, weights: [Int]) -> Int {
  excess_fee(@fee_per_kg, max(weights.sum() - @capacity_tenths().sum(), 0))
}

// The least that bags of these weights can cost, as `least_is_least` shows.
pub spec fn Kilograms.least(self, weights: [Int]) -> Int {
  excess_fee(@fee_per_kg, packings.least(weights, @capacity_tenths()))
}

pub spec fn Kilograms.fees_for(self, weights: [Int], packing: [Size]) -> Int {
  excess_fee(@fee_per_kg, packings.excess(weights, @capacity_tenths(), numbers(packing)))
}

pub spec fn Kilograms.is_settled(self, weights: [Int], packing: [Size]) -> Bool {
  is_settled(weights, @capacity_tenths(), numbers(packing))
}

// The sharing has packings for bags of these weights, and the fees of its best one.
pub spec fn Kilograms.is_sharing_of(self, sharing: Sharing, weights: [Int]) -> Bool {
  sharing.packed is some(packed)
    and has_pool_for_each(packed.packing, weights.size, @is_pooled.size)
    and are_packings(packed.earlier, weights.size, @is_pooled.size)
    and sharing.fees.units == @fees_for(weights, packed.packing)
}

pub spec fn Kilograms.are_capacities(self, capacities: [Kg]) -> Bool {
  capacities.size == @is_pooled.size > 0
    and tenths(capacities) == @capacity_tenths()
    and (every capacity in capacities { capacity >= 0 })
    and capacities.count(capacity => capacity > 0) <= pool_count(@is_pooled)
}

// Returns the cheapest way to share out the weights that can be found within `max_steps`.
pub fn Kilograms.share(self, weights: [Kg], capacities: [Kg], max_steps: Size) -> Sharing {
  proved require @are_capacities(capacities) and can_be_packed(weights, capacities)
  claim @is_sharing_of(result, tenths(weights))
  claim @pooled_cost_before_size(tenths(weights)) <= result.floor.units <= @least(tenths(weights))
  claim result.floor <= result.fees
  claim every packing.pack(_, _, _) returned packed {
    if packed.is_finished { result.floor == result.fees }
  }

  claim if are_enough_steps(max_steps, weights.size, capacities.count(capacity => capacity > 0)) {
    result.floor == result.fees
  }

  packed = packing.pack(weights, capacities, max_steps)
  proof @pooling_costs_no_more(tenths(weights))
  proof @packing_costs_no_less(tenths(weights), numbers(packed.packing))
  fees = @weight_fee(0, excess_of(weights, capacities, packed.packing))
  floor = if packed.is_finished { fees } else { @pooled_fees_before_size(weights, capacities) }
  Sharing { fees, floor, packed }
}

// A packing whose excess no move or swap lowers, and its fees before size.
pub data Settled { packing: List<Size>, excess: Kg, fees: Money }

pub fn Kilograms.settled(self, weights: [Kg], capacities: [Kg], start: [Size]) -> Settled {
  proved require @are_capacities(capacities) and can_be_packed(weights, capacities)
  proved require has_pool_for_each(start, weights.size, @is_pooled.size)
  claim has_pool_for_each(result.packing, weights.size, @is_pooled.size)
  claim result.fees.units == @fees_for(tenths(weights), result.packing)
  claim result.fees.units <= @fees_for(tenths(weights), start)
  claim @is_settled(tenths(weights), result.packing)

  packing = settle(weights, capacities, start)
  excess = excess_of(weights, capacities, packing)
  Settled { packing, excess, fees: @weight_fee(0, excess) }
}

// What the weights would cost if everybody pooled.
pub fn Kilograms.pooled_fees_before_size(self, weights: [Kg], capacities: [Kg]) -> Money {
  proved require @are_capacities(capacities)
  claim result.units == @pooled_cost_before_size(tenths(weights))

  @weight_fee(0, max(weights.sum() - capacities.sum(), 0))
}

fn excess_of(weights: [Kg], capacities: [Kg], packing: [Size]) -> Kg {
  proved require has_pool_for_each(packing, weights.size, capacities.size)
  claim result.units == packings.excess(tenths(weights), tenths(capacities), numbers(packing))

  rooms = rooms_left_by(weights, capacities, packing)
  rooms.sum(room => max(-room, 0))
}

// All the kilograms of each pool, by its number. A number that no pool has gets 0, so the shared
// kilograms are counted once.
pub fn Kilograms.capacities(self) -> List<Kg> {
  claim result.size == @is_pooled.size and every capacity in result { capacity >= 0 }
  claim every pool, capacity in result { capacity.units == @capacity_in(@allowances, pool) }
  claim result.count(capacity => capacity > 0) <= pool_count(@is_pooled)
  claim if result.size > 0 { @are_capacities(result) }

  var capacities = List.filled(@is_pooled.size, Kg(0))
  first_pooled = @is_pooled.find(true)
  for done, allowance in @allowances {
    invariant every at, capacity in capacities {
      capacity >= 0 and capacity.units == @capacity_in(@allowances[..done], at)
    }

    owner = allowance.traveler
    pool = if @is_pooled[owner] and first_pooled is some(first) { first } else { owner }
    capacities[pool] += allowance.kg
  }

  proof only_pools_have_capacity(capacities, @is_pooled)
  capacities
}

// Returns a charge for each bag, which come to no more than the packing's fees and those for size.
pub fn Kilograms.charges(self, bags: [Bag], packing: [Size]) -> List<Charge> {
  proved require held_by_travelers(@allowances, @is_pooled.size)
  proved require has_pool_for_each(packing, bags.size, @is_pooled.size)
  claim @is_bill_for(result, bags)
  claim cost(result) <= @fees_for(weights_of(bags), packing) + size_cost(bags, @sizes)
  claim if @is_settled(weights_of(bags), packing) { @has_no_easy_saving(result, bags) } by {
    @settled_has_no_easy_saving(result, bags, packing)
  }

  charges = @bill(bags, packing)
  proof @bill_costs_no_more(charges, bags, packing)
  charges
}

// Charges for each bag, drawing on the pool that it's packed in.
fn Kilograms.bill(self, bags: [Bag], packing: [Size]) -> List<Charge> {
  proved require held_by_travelers(@allowances, @is_pooled.size)
  proved require every pool in packing { pool < @is_pooled.size }
  claim @is_bill_for(result, bags)
  claim @stays_in_pools(result, numbers(packing))

  var left = @allowances.map(allowance => Kg(allowance.kg))
  var charges = List<Charge>(), excess = Kg(0)
  for at, bag in bags {
    invariant charges_each_once(charges, bags[..at], @is_pooled.size)
    invariant every i, allowance in @allowances {
      left[i] >= 0 and left[i].units + drawn(charges, i) == allowance.kg.units
    }

    invariant every charge in charges {
      every i, allowance in @allowances {
        if uncovered(charge) > 0 and may_share(@is_pooled, charge.traveler, allowance.traveler) {
          left[i] == 0
        }
      }
    }

    invariant pools_are_spent_in_order(charges, @allowances, @is_pooled)
    invariant excess.units == charges.sum(charge => uncovered(charge)) and excess >= 0
    invariant pays_for_excess(charges, @fee_per_kg)
    invariant every charge in charges {
      is_weight_charge(charge, @allowances, @is_pooled) and pays_for_size(charge, @sizes)
    }

    invariant pays_for_kg_started(charges, @fee_per_kg)

    covers = @draw(edit left, packing[at], bag.kg)

    own_excess = bag.kg - covers.sum(cover => cover.kg)
    charges.push(Charge {
      bag,
      traveler: @largest_giver(covers) else packing[at],
      covers,
      weight_fee: @weight_fee(excess, own_excess),
      oversize_fee: @sizes.fee_for(bag),
    })

    excess += own_excess
  }

  charges
}

// The party's excess is rounded up once, so a bag pays for the kilograms that its own excess
// starts.
fn Kilograms.weight_fee(self, earlier: Kg, own: Kg) -> Money {
  proved require earlier >= 0 and own >= 0
  claim result.units
    == excess_fee(@fee_per_kg, earlier.units + own.units) - excess_fee(@fee_per_kg, earlier.units)
  claim 0 <= result.units <= excess_fee(@fee_per_kg, own.units)

  @fee_per_kg * ((earlier + own).to_int(:ceiling) - earlier.to_int(:ceiling))
}

// Takes up to `wanted` from what's left of the allowances that the traveler may use, in order.
fn Kilograms.draw(self, edit left: List<Kg>, traveler: Size, wanted: Kg) -> List<Cover> {
  proved require wanted >= 0 and left.size == @allowances.size
  claim left.size == (old left).size
  claim every i, kg in left { kg.units + drawn_by(result, i) == (old left)[i].units }
  claim every i, kg in left {
    if (old left)[i] >= 0 { kg >= 0 }
  }

  claim every i, kg in left { kg <= (old left)[i] }
  claim if result.sum(cover => cover.kg.units) < wanted.units {
    every i, allowance in @allowances {
      if may_share(@is_pooled, traveler, allowance.traveler) { left[i] <= 0 }
    }
  }

  claim every j, later in @allowances {
    every i in 0..j {
      if left[j] < (old left)[j]
          and may_share(@is_pooled, @allowances[i].traveler, later.traveler) {
        left[i] <= 0
      }
    }
  }

  claim result.sum(cover => cover.kg.units) <= wanted.units
  claim every cover in result {
    cover.kg > 0
      and cover.allowance < @allowances.size
      and may_share(@is_pooled, traveler, @allowances[cover.allowance].traveler)
  }

  var covers = List<Cover>(), remaining = wanted
  for at, allowance in @allowances {
    invariant remaining >= 0
      and remaining.units + covers.sum(cover => cover.kg.units) == wanted.units

    kg = min(remaining, left[at])
    if kg > 0 and @may_use(traveler, allowance) {
      covers.push(Cover { allowance: at, kg })
      left[at] -= kg
      remaining -= kg
    }
  }

  covers
}

fn Kilograms.may_use(self, traveler: Size, allowance: Allowance) -> Bool {
  traveler == allowance.traveler or (@is_pooled[traveler] and @is_pooled[allowance.traveler])
}

// The traveler who gives the most to a bag in all, if anyone gives any. A tie goes to the first.
fn Kilograms.largest_giver(self, covers: [Cover]) -> Size? {
  proved require every cover in covers { cover.kg > 0 }
  claim (result is none) == covers.is_empty()
  claim if result is some(giver) {
    (any cover in covers { @allowances[cover.allowance].traveler == giver })
      and gives_most(covers, @allowances, giver)
  }

  var given = List.filled(@is_pooled.size, Kg(0))
  for at, cover in covers {
    invariant every traveler, kg in given {
      kg.units == given_by(covers[..at], @allowances, traveler)
    }

    given[@allowances[cover.allowance].traveler] += cover.kg
  }

  largest = try covers.max_by(cover => given[@allowances[cover.allowance].traveler])
  @allowances[largest.allowance].traveler
}
