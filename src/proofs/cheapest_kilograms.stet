// Why no rival bill by weight is cheaper. Any bill packs the bags into the pools, and leaves at
// least that packing's excess uncovered. Ours leaves no more than the excess of a best packing,
// if the search finished. If it didn't, no bill is cheaper than pooling would be.
part of by_weight

spec fn excesses_of(charges: [Charge]) -> List<Int> { charges.map(charge => uncovered(charge)) }

spec fn Kilograms.packing_of(self, charges: [Charge]) -> List<Int> {
  charges.map(charge => pool_of(@is_pooled, charge.traveler))
}

spec fn Kilograms.capacity_in(self, allowances: [Allowance], pool: Int) -> Int {
  allowances.sum(allowance => if pool_of(@is_pooled, allowance.traveler) == pool {
    allowance.kg.units
  } else {
    0
  })
}

spec fn Kilograms.capacity_tenths(self) -> List<Int> {
  range_list(0, @is_pooled.size).map(pool => @capacity_in(@allowances, pool))
}

// Each bag belongs to someone in the pool that it was packed in.
spec fn Kilograms.stays_in_pools(self, charges: [Charge], packing: [Int]) -> Bool {
  charges.size <= packing.size and every at, charge in charges {
    pool_of(@is_pooled, charge.traveler) == pool_of(@is_pooled, packing[at])
  }
}

spec fn Kilograms.is_in_pool(self, allowance: Int, pool: Int) -> Bool {
  @allowances.get(allowance) is some(it) and pool_of(@is_pooled, it.traveler) == pool
}

spec fn Kilograms.drawn_from_pool_by(self, covers: [Cover], pool: Int) -> Int {
  range_list(0, @allowances.size)
    .sum(at => if @is_in_pool(at, pool) { drawn_by(covers, at) } else { 0 })
}

spec fn Kilograms.drawn_from_pool(self, charges: [Charge], pool: Int) -> Int {
  range_list(0, @allowances.size)
    .sum(at => if @is_in_pool(at, pool) { drawn(charges, at) } else { 0 })
}

proof fn only_pools_have_capacity(capacities: [Kg], is_pooled: [Bool]) {
  require capacities.size == is_pooled.size
  require every at, capacity in capacities { capacity == 0 or pool_of(is_pooled, at) == at }
  claim capacities.count(capacity => capacity > 0) <= pool_count(is_pooled)

  last = capacities.size - 1
  if last >= 0 {
    only_pools_have_capacity(capacities[..last], is_pooled[..last])
  }
}

proof fn sharing_is_having_one_pool(is_pooled: [Bool]) {
  claim every a in 0..is_pooled.size {
    0 <= pool_of(is_pooled, a) < is_pooled.size
      and pool_of(is_pooled, pool_of(is_pooled, a)) == pool_of(is_pooled, a)
      and every b in 0..is_pooled.size {
        may_share(is_pooled, a, b) == (pool_of(is_pooled, a) == pool_of(is_pooled, b))
      }
  }
}

proof fn Kilograms.covers_come_from_one_pool(self, covers: [Cover], own: Int, pool: Int) {
  require every cover in covers { @is_in_pool(cover.allowance, own) }
  claim @drawn_from_pool_by(covers, pool)
    == if pool == own { covers.sum(cover => cover.kg.units) } else { 0 }

  last = covers.size - 1
  if last >= 0 {
    @covers_come_from_one_pool(covers[..last], own, pool)
    sum_differs_at(
      range_list(0, @allowances.size),
      covers[last].allowance,
      at => if @is_in_pool(at, pool) { drawn_by(covers, at) } else { 0 },
      at => if @is_in_pool(at, pool) { drawn_by(covers[..last], at) } else { 0 },
    )
  }
}

proof fn Kilograms.load_is_drawn_or_uncovered(self, charges: [Charge], bags: [Bag], pool: Int) {
  require charges_each_once(charges, bags, @is_pooled.size)
  require every charge in charges { is_weight_charge(charge, @allowances, @is_pooled) }

  spec packing = @packing_of(charges)
  claim load(weights_of(bags), packing, pool)
    == @drawn_from_pool(charges, pool) + load(excesses_of(charges), packing, pool)

  last = charges.size - 1
  if last >= 0 {
    @load_is_drawn_or_uncovered(charges[..last], bags[..last], pool)
    packings.load_with_last(weights_of(bags), packing, pool)
    prove packing[..last] == @packing_of(charges[..last])
    prove weights_of(bags)[..last] == weights_of(bags[..last])
    prove excesses_of(charges)[..last] == excesses_of(charges[..last])
    @covers_come_from_one_pool(charges[last].covers, packing[last], pool)
    @one_more_charge(charges, pool)
  }
}

proof fn Kilograms.one_more_charge(self, charges: [Charge], pool: Int) {
  require charges.size > 0

  spec last = charges.size - 1
  claim @drawn_from_pool(charges, pool)
    == @drawn_from_pool(charges[..last], pool) + @drawn_from_pool_by(charges[last].covers, pool)
}

proof fn Kilograms.pool_is_not_overdrawn(self, charges: [Charge], pool: Int) {
  require no_kg_is_spent_twice(charges, @allowances)
  claim @drawn_from_pool(charges, pool) <= @capacity_in(@allowances, pool)
  claim if (every at, allowance in @allowances {
    not @is_in_pool(at, pool) or drawn(charges, at) == allowance.kg.units
  }) {
    @drawn_from_pool(charges, pool) == @capacity_in(@allowances, pool)
  }
}

proof fn Kilograms.overflow_is_uncovered(self, charges: [Charge], bags: [Bag], pool: Int) {
  require @permits(charges, bags),
    held_by_travelers(@allowances, @is_pooled.size),
    0 <= pool < @is_pooled.size

  spec packing = @packing_of(charges)
  spec over = overflow(weights_of(bags), @capacity_tenths(), packing, pool)
  claim over <= load(excesses_of(charges), packing, pool)
  claim if nothing_usable_is_left(charges, @allowances, @is_pooled) {
    over == load(excesses_of(charges), packing, pool)
  }

  @load_is_drawn_or_uncovered(charges, bags, pool)
  @pool_is_not_overdrawn(charges, pool)
  packings.load_is_an_amount(excesses_of(charges), packing, pool)
  if not charges.any(
    charge => uncovered(charge) > 0 and pool_of(@is_pooled, charge.traveler) == pool
  ) {
    packings.load_is_zero(excesses_of(charges), packing, pool)
  }
}

proof fn Kilograms.excess_is_uncovered(self, charges: [Charge], bags: [Bag]) {
  require @permits(charges, bags), held_by_travelers(@allowances, @is_pooled.size)

  spec packing = @packing_of(charges)
  spec excess = packings.excess(weights_of(bags), @capacity_tenths(), packing)
  claim is_packing(packing, bags.size, @is_pooled.size)
  claim excess <= charges.sum(charge => uncovered(charge))
  claim if nothing_usable_is_left(charges, @allowances, @is_pooled) {
    excess == charges.sum(charge => uncovered(charge))
  }

  pools = range_list(0, @is_pooled.size)
  packings.loads_add_up(excesses_of(charges), packing, @is_pooled.size)
  prove every pool in pools {
    overflow(weights_of(bags), @capacity_tenths(), packing, pool)
      <= load(excesses_of(charges), packing, pool)
  } by {
    @overflow_is_uncovered(charges, bags, pool)
  }

  if nothing_usable_is_left(charges, @allowances, @is_pooled) {
    prove every pool in pools {
      overflow(weights_of(bags), @capacity_tenths(), packing, pool)
        == load(excesses_of(charges), packing, pool)
    } by {
      @overflow_is_uncovered(charges, bags, pool)
    }
  }
}

proof fn Kilograms.bill_is_as_good_as_packing(
  self,
  charges: [Charge],
  bags: [Bag],
  packing: [Int],
) {
  require @is_bill_for(charges, bags), held_by_travelers(@allowances, @is_pooled.size)
  require is_packing(packing, bags.size, @is_pooled.size), @stays_in_pools(charges, packing)
  claim charges.sum(charge => uncovered(charge))
    <= packings.excess(weights_of(bags), @capacity_tenths(), packing)

  sharing_is_having_one_pool(@is_pooled)
  @excess_is_uncovered(charges, bags)

  packings.leave_pools_without_capacity(
    weights_of(bags),
    @capacity_tenths(),
    packing,
    @packing_of(charges),
    bags.size,
  )
}

proof fn Kilograms.cost_by_kind(self, charges: [Charge], bags: [Bag]) {
  require charges_each_once(charges, bags, @is_pooled.size)
  require every charge in charges {
    charge.way is :ordinary
      and charge.extra_fee == 0
      and charge.heavy_fee == 0
      and pays_for_size(charge, @sizes)
  }

  claim cost(charges) == charges.sum(charge => charge.weight_fee.units) + size_cost(bags, @sizes)

  last = charges.size - 1
  if last >= 0 { @cost_by_kind(charges[..last], bags[..last]) }
}

proof fn more_excess_costs_more(fee_per_kg: Price, less: Int, more: Int) {
  require less.ceil_div(10) <= more.ceil_div(10)
  claim excess_fee(fee_per_kg, less) <= excess_fee(fee_per_kg, more)
}

proof fn Kilograms.bill_costs_no_more(self, charges: [Charge], bags: [Bag], packing: [Size]) {
  require @is_bill_for(charges, bags), held_by_travelers(@allowances, @is_pooled.size)
  require has_pool_for_each(packing, bags.size, @is_pooled.size)
  require @stays_in_pools(charges, numbers(packing))
  claim cost(charges) <= @fees_for(weights_of(bags), packing) + size_cost(bags, @sizes)

  @bill_is_as_good_as_packing(charges, bags, numbers(packing))
  @cost_by_kind(charges, bags)
  more_excess_costs_more(
    @fee_per_kg,
    charges.sum(charge => uncovered(charge)),
    packings.excess(weights_of(bags), @capacity_tenths(), numbers(packing)),
  )
}

// A rival that moves or swaps bags between travelers does the same between their pools.
proof fn Kilograms.change_saves_nothing(
  self,
  charges: [Charge],
  bags: [Bag],
  packing: [Int],
  rival: [Charge],
) {
  require @is_bill_for(charges, bags), held_by_travelers(@allowances, @is_pooled.size)
  require is_packing(packing, bags.size, @is_pooled.size), @stays_in_pools(charges, packing)
  require is_settled(weights_of(bags), @capacity_tenths(), packing)
  require @permits(rival, bags), is_move_or_swap(charges, rival)
  claim charges.sum(charge => uncovered(charge)) <= rival.sum(charge => uncovered(charge))

  spec weights = weights_of(bags)
  spec changed = @packing_of(rival)
  @bill_is_as_good_as_packing(charges, bags, packing)
  @excess_is_uncovered(rival, bags)
  sharing_is_having_one_pool(@is_pooled)
  if packing.find_where(pool => pool_of(@is_pooled, pool) != pool) is some(bag) {
    // A shared pool's kilograms are all counted for its first traveler, so the others have none.
    prove @capacity_tenths()[packing[bag]] == 0
    changes.stranded_is_least(weights, @capacity_tenths(), packing, bag, changed)
  } else {
    prove every a in 0..bags.size {
      every b in 0..bags.size {
        if differs_by(charges, rival, a, b) {
          packings.excess(weights, @capacity_tenths(), packing)
            <= packings.excess(weights, @capacity_tenths(), changed)
        }
      }
    } by {
      if differs_by(charges, rival, a, b) {
        if a == b {
          prove changed == packing.with_item_at(a, changed[a])
        } else {
          prove changed == swapped(packing, a, b)
        }
      }
    }
  }
}

proof fn Kilograms.settled_has_no_easy_saving(
  self,
  charges: [Charge],
  bags: [Bag],
  packing: [Size],
) {
  require @is_bill_for(charges, bags), held_by_travelers(@allowances, @is_pooled.size)
  require has_pool_for_each(packing, bags.size, @is_pooled.size)
  require @stays_in_pools(charges, numbers(packing)), @is_settled(weights_of(bags), packing)
  claim @has_no_easy_saving(charges, bags)

  prove every rival: List<Charge> {
    if @permits(rival, bags) and is_move_or_swap(charges, rival) {
      charges.sum(charge => uncovered(charge)) <= rival.sum(charge => uncovered(charge))
    }
  } by {
    @change_saves_nothing(charges, bags, numbers(packing), rival)
  }
}

pub proof fn Kilograms.least_is_least(self, charges: [Charge], bags: [Bag]) {
  require @permits(charges, bags), held_by_travelers(@allowances, @is_pooled.size)
  claim @least(weights_of(bags)) + size_cost(bags, @sizes) <= cost(charges)

  @excess_is_uncovered(charges, bags)
  packings.least_is_least(weights_of(bags), @capacity_tenths(), @packing_of(charges))
  @cost_by_kind(charges, bags)
  more_excess_costs_more(
    @fee_per_kg,
    packings.least(weights_of(bags), @capacity_tenths()),
    charges.sum(charge => uncovered(charge)),
  )
}

proof fn Kilograms.packing_costs_no_less(self, weights: [Int], packing: [Int]) {
  require is_packing(packing, weights.size, @is_pooled.size)

  spec excess = packings.excess(weights, @capacity_tenths(), packing)
  claim @least(weights) <= excess_fee(@fee_per_kg, excess)
  claim if excess.ceil_div(10) <= packings.least(weights, @capacity_tenths()).ceil_div(10) {
    @least(weights) == excess_fee(@fee_per_kg, excess)
  }

  packings.least_is_least(weights, @capacity_tenths(), packing)
}

pub proof fn Kilograms.lighter_cost_no_more(self, weights: [Int], heavier: [Int]) {
  require are_amounts(heavier), is_no_heavier(weights, heavier), @is_pooled.size > 0
  claim @least(weights) <= @least(heavier)
    and @pooled_cost_before_size(weights) <= @pooled_cost_before_size(heavier)

  packings.lighter_have_no_more_excess(weights, heavier, @capacity_tenths())

  prove weights.sum() <= heavier[..weights.size].sum() <= heavier.sum()
}

proof fn Kilograms.capacities_add_up(self, allowances: [Allowance]) {
  require held_by_travelers(allowances, @is_pooled.size)
  claim range_list(0, @is_pooled.size).sum(pool => @capacity_in(allowances, pool))
    == allowances.sum(allowance => allowance.kg.units)

  last = allowances.size - 1
  if last >= 0 {
    @capacities_add_up(allowances[..last])
    sum_differs_at(
      range_list(0, @is_pooled.size),
      pool_of(@is_pooled, allowances[last].traveler),
      pool => @capacity_in(allowances, pool),
      pool => @capacity_in(allowances[..last], pool),
    )
  }
}

// However the bags are shared out, what they weigh beyond all of the allowances is paid for.
pub proof fn Kilograms.pooling_costs_no_more(self, weights: [Int]) {
  require are_amounts(weights), @is_pooled.size > 0
  claim @pooled_cost_before_size(weights) <= @least(weights)

  packings.excess_is_within(weights, @capacity_tenths(), packings.best(weights, @capacity_tenths()))
}

pub proof fn Kilograms.pooled_costs_differ_by_size(self, bags: [Bag]) {
  require held_by_travelers(@allowances, @is_pooled.size)
  claim @pooled_cost_with_size(bags)
    == @pooled_cost_before_size(weights_of(bags)) + size_cost(bags, @sizes)

  @capacities_add_up(@allowances)
}

// A party that does all pool is billed exactly `pooled_cost_with_size`.
pub proof fn Kilograms.pooled_cost_is_paid(self, charges: [Charge], bags: [Bag]) {
  require @is_bill_for(charges, bags), held_by_travelers(@allowances, @is_pooled.size)
  require @is_pooled.size > 0, every pools in @is_pooled { pools }
  claim cost(charges) == @pooled_cost_with_size(bags)

  packing = @packing_of(charges)
  pools = range_list(0, @is_pooled.size)
  prove @is_pooled.find(true) == 0
  prove every pool in packing { pool == 0 }
  @excess_is_uncovered(charges, bags)
  prove every pool in 1..@is_pooled.size { load(weights_of(bags), packing, pool) == 0 }

  prove load(weights_of(bags), packing, 0) == weights_of(bags).sum()
  prove @capacity_in(@allowances, 0) == @allowances.sum(allowance => allowance.kg.units)
  prove packings.excess(weights_of(bags), @capacity_tenths(), packing)
    == overflow(weights_of(bags), @capacity_tenths(), packing, 0)
  @cost_by_kind(charges, bags)
}
