// Why no rival bill with n extra pieces is cheaper than the one that `charges_with` makes for n: it
// has at least the shortage of heavy bags, which ours has at most, and its extra fees come to no
// less.
part of by_piece

spec fn extras_in(charges: [Charge]) -> Int { charges.count(charge => charge.covers.is_empty()) }

spec fn extra_cost(charges: [Charge]) -> Int { charges.sum(charge => charge.extra_fee.units) }

// What the bag's piece allows, in tenths of a kilogram.
spec fn Pieces.limit_for(self, charge: Charge) -> Int {
  cover = charge.covers.first() else return @rates.extra_kg.units
  allowance = @allowances.get(cover.allowance) else return 0
  allowance.kg.units
}

spec fn Pieces.heavy_in(self, charges: [Charge]) -> Int {
  charges.count(charge => charge.bag.kg.units > @limit_for(charge))
}

// The allowances that carry this weight.
spec fn Pieces.allowing(self, weight: Int) -> List<Int> {
  range_list(0, @allowances.size)
    .filter(at => @allowances.get(at) is some(it) and it.kg.units >= weight)
}

// How many pieces carry this weight, for a party that has so many extra ones.
spec fn Pieces.count_allowing(self, weight: Int, extra_count: Int) -> Int {
  @allowing(weight).size + if @rates.extra_kg.units >= weight { extra_count } else { 0 }
}

proof fn Pieces.allowances_are_limited(self, charges: [Charge], bags: [Bag], weight: Int) {
  require @permits(charges, bags)
  claim charges.count(charge => not charge.covers.is_empty() and @limit_for(charge) >= weight)
    <= @allowing(weight).size

  covered = charges.filter(charge => not charge.covers.is_empty() and @limit_for(charge) >= weight)
  prove every charge in covered { @allowing(weight).has(first_allowance(charge)) } by {
    prove range_list(0, @allowances.size)[first_allowance(charge)] == first_allowance(charge)
  }

  pigeonhole(covered, charge => first_allowance(charge), @allowing(weight))
}

proof fn Pieces.pieces_are_limited(self, charges: [Charge], bags: [Bag], weight: Int) {
  require @permits(charges, bags)
  claim charges.count(charge => @limit_for(charge) >= weight)
    <= @count_allowing(weight, extras_in(charges))
  claim bags.size - @allowances.size <= extras_in(charges) <= bags.size

  @allowances_are_limited(charges, bags, weight)
  @allowances_are_limited(charges, bags, 0)
}

spec fn first_allowance(charge: Charge) -> Int {
  if charge.covers.first() is some(cover) { cover.allowance } else { -1 }
}

proof fn Pieces.limits_allowing(self, limits: [Limit], weight: Int) {
  require limits.size >= @allowances.size
  require every piece, limit in limits {
    limit == if piece < @allowances.size { @allowances[piece].kg } else { @rates.extra_kg }
  }

  claim range_list(0, limits.size)
      .count(piece => limits.get(piece) is some(limit) and limit.units >= weight)
    == @count_allowing(weight, limits.size - @allowances.size)

  range_list_join(0, @allowances.size, limits.size)
  count_same(
    range_list(0, @allowances.size),
    piece => limits.get(piece) is some(limit) and limit.units >= weight,
    at => @allowances.get(at) is some(it) and it.kg.units >= weight,
  )
}

// Take the last heavy bag. Each piece that fits it holds an earlier bag that isn't heavy.
proof fn Pieces.heavy_is_within_shortage(
  self,
  charges: [Charge],
  bags: [Bag],
  limits: [Limit],
  chosen: [Size],
) {
  require charges_each_once(charges, bags, @traveler_count)
  require is_heavy_only_if_crowded_out(chosen, bags, limits)
  require limits.size >= @allowances.size
  require every piece, limit in limits {
    limit == if piece < @allowances.size { @allowances[piece].kg } else { @rates.extra_kg }
  }

  require every at, charge in charges { @limit_for(charge) == limits[chosen[at]].units }
  claim @heavy_in(charges) <= @shortage(weights_of(bags), limits.size - @allowances.size)

  if charges.find_last_where(charge => charge.bag.kg.units > @limit_for(charge)) is some(last) {
    weight = bags[last].kg.units
    fitting = range_list(0, limits.size)
      .filter(piece => limits.get(piece) is some(limit) and limit.units >= weight)
    within = range_list(0, last + 1)
      .filter(at => charges.get(at) is some(charge) and charge.bag.kg.units <= @limit_for(charge))
    pigeonhole(fitting, piece => piece, within.map(at => if chosen.get(at) is some(piece) {
      Int(piece)
    } else {
      -1
    }))

    @limits_allowing(limits, weight)
    @others_are_within(charges, last + 1)
    prove @heavy_in(charges[last + 1..]) == 0
    prove weights_of(bags)[last] == weight
  }
}

proof fn Pieces.others_are_within(self, charges: [Charge], count: Int) {
  require 0 <= count <= charges.size
  claim range_list(0, count)
      .count(at => charges.get(at) is some(charge) and charge.bag.kg.units <= @limit_for(charge))
    == count - @heavy_in(charges[..count])

  if count > 0 { @others_are_within(charges, count - 1) }
}

proof fn Pieces.heavy_or_allowed(self, charges: [Charge], count: Int, weight: Int) {
  require 0 <= count <= charges.size, every at in 0..count { charges[at].bag.kg.units >= weight }
  claim count <= @heavy_in(charges) + charges.count(charge => @limit_for(charge) >= weight)

  if count > 0 { @heavy_or_allowed(charges[1..], count - 1, weight) }
}

// What one traveler pays for so many extra pieces.
spec fn Pieces.own_fees(self, count: Int) -> Int {
  range_list(0, count).sum(earlier => listed_fee(@rates, earlier))
}

// What the party pays for so many extra pieces, if they go round the travelers.
spec fn Pieces.shared_fees(self, count: Int) -> Int {
  range_list(0, count).sum(extra => @fee(extra))
}

proof fn Pieces.extra_cost_of_pieces(self, charges: [Charge], chosen: [Size]) {
  require @are_charges_on(charges, chosen)
  claim extra_cost(charges) == @extras(chosen).sum(extra => @fee(extra))

  last = charges.size - 1
  if last >= 0 { @extra_cost_of_pieces(charges[..last], chosen[..last]) }
}

proof fn Pieces.extra_fees_are_at_most(self, charges: [Charge], chosen: [Size], extra_count: Int) {
  require @are_charges_on(charges, chosen), has_no_gaps(@extras(chosen)), extra_count >= 0
  require chosen.all_distinct(piece => piece)
  require every piece in chosen { piece < @allowances.size + extra_count }
  claim extra_cost(charges) <= @shared_fees(extra_count)

  extras = @extras(chosen)
  @extra_cost_of_pieces(charges, chosen)
  @extras_are_chosen(chosen)
  pigeonhole_in_range(extras, it => it, 0, extra_count)
  permutation_sum(extras, range_list(0, extras.size), extra => @fee(extra))
  range_list_join(0, extras.size, extra_count)
  prove range_list(extras.size, extra_count).sum(extra => @fee(extra)) >= 0
}

// The fees never fall, so a traveler who has more or fewer than `round` extra pieces saves nothing
// on paying the next fee for each of the difference.
proof fn Pieces.uneven_fees_save_nothing(self, count: Int, round: Int) {
  require count >= 0, round >= 0
  decreases max(count - round, round - count)
  claim @own_fees(count) >= @own_fees(round) + (count - round) * listed_fee(@rates, round)

  if count > round {
    @uneven_fees_save_nothing(count - 1, round)
    prove listed_fee(@rates, count - 1) >= listed_fee(@rates, round)
  } else if count < round {
    @uneven_fees_save_nothing(count + 1, round)
    prove listed_fee(@rates, count) <= listed_fee(@rates, round)
  }
}

proof fn Pieces.shared_fees_by_rounds(self, count: Int) {
  require count >= 0

  spec round = count / @traveler_count
  claim @shared_fees(count)
    == @traveler_count * @own_fees(round) + (count % @traveler_count) * listed_fee(@rates, round)

  if count > 0 {
    @shared_fees_by_rounds(count - 1)
    next_in_round(count - 1, @traveler_count)
    before = (count - 1) / @traveler_count
    prove @shared_fees(count) == @shared_fees(count - 1) + listed_fee(@rates, before)
    prove @own_fees(before + 1) == @own_fees(before) + listed_fee(@rates, before)
  }
}

// The extra pieces of the first `travelers` travelers.
spec fn extras_of_first(charges: [Charge], travelers: Int) -> List<Charge> {
  charges.filter(charge => charge.covers.is_empty() and charge.traveler < travelers)
}

proof fn one_more_traveler(charges: [Charge], traveler: Int) {
  claim extras_of_first(charges, traveler + 1).size
    == extras_of_first(charges, traveler).size + extra_fees_of(charges, traveler).size
  claim extra_cost(extras_of_first(charges, traveler + 1))
    == extra_cost(extras_of_first(charges, traveler)) + extra_fees_of(charges, traveler).sum()
}

proof fn Pieces.first_travelers_pay(self, charges: [Charge], travelers: Int, round: Int) {
  require travelers >= 0, round >= 0
  require every traveler in 0..travelers { pays_fees_in_turn(charges, traveler, @rates) }

  spec extras = extras_of_first(charges, travelers)
  claim extra_cost(extras)
    >= travelers * @own_fees(round) + (extras.size - travelers * round) * listed_fee(@rates, round)

  if travelers > 0 {
    paid = extra_fees_of(charges, travelers - 1)
    @first_travelers_pay(charges, travelers - 1, round)
    one_more_traveler(charges, travelers - 1)
    prove paid.sum() == @own_fees(paid.size) by {
      prove pays_fees_in_turn(charges, travelers - 1, @rates)
      permutation_sum(
        paid,
        range_list(0, paid.size).map(earlier => listed_fee(@rates, earlier)),
        it => it,
      )
    }

    @uneven_fees_save_nothing(paid.size, round)
  }
}

proof fn Pieces.extra_fees_are_at_least(self, charges: [Charge], bags: [Bag]) {
  require @permits(charges, bags)
  claim extra_cost(charges) >= @shared_fees(extras_in(charges))

  count = extras_in(charges)
  extras = extras_of_first(charges, @traveler_count)
  prove extras.size == count
  @first_travelers_pay(charges, @traveler_count, count / @traveler_count)
  @shared_fees_by_rounds(count)
}

proof fn Pieces.cost_by_kind(self, charges: [Charge], bags: [Bag]) {
  require charges_each_once(charges, bags, @traveler_count)
  require every charge in charges {
    is_piece_charge(charge, @allowances, @rates) and pays_for_size(charge, @sizes)
  }

  claim cost(charges)
    == extra_cost(charges) + @rates.heavy_fee.units * @heavy_in(charges) + size_cost(bags, @sizes)

  last = charges.size - 1
  if last >= 0 { @cost_by_kind(charges[..last], bags[..last]) }
}

pub proof fn Pieces.least_is_least(self, charges: [Charge], bags: [Bag]) {
  require @permits(charges, bags), is_heaviest_first(bags)
  claim @least(weights_of(bags)) + size_cost(bags, @sizes) <= cost(charges)

  weights = weights_of(bags)
  extra_count = extras_in(charges)
  prove every at, weight in weights {
    at + 1 - @count_allowing(weight, extra_count) <= @heavy_in(charges)
  } by {
    @pieces_are_limited(charges, bags, weight)
    @heavy_or_allowed(charges, at + 1, weight)
  }

  @pieces_are_limited(charges, bags, 0)
  @extra_fees_are_at_least(charges, bags)
  @cost_by_kind(charges, bags)
  prove @least(weights) <= @fees_with(weights, extra_count)
}
