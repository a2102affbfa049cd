// Prices bags by the piece. Each bag takes one allowance or one extra piece, and pays the heavy fee
// if it weighs more than that allows.
part proofs/extra_fees, proofs/piece_fees, proofs/cheapest_pieces

import ./charge {
  Charge, Cover, Sizes, charges_each_once, cost, held_by_travelers, is_heaviest_first,
  is_no_heavier, pays_for_size, size_cost, total, weights_of,
}
import ./party { Allowance, Bag }
import ./tariff { Kg, Limit, Money, PieceRates, tenths }

// The pieces that a party can use. They're numbered from 0: first the allowances, and then extra
// pieces without end. Those go round the travelers in turn, which puts the cheapest first.
pub data Pieces {
  allowances: List<Allowance>,
  traveler_count: Int where it > 0,
  rates: PieceRates,
  sizes: Sizes,
}

// No two bags are covered by the same allowance.
pub spec fn no_piece_is_shared(charges: [Charge]) -> Bool {
  every i, first in charges {
    every j, second in charges {
      if i != j {
        every a in first.covers {
          every b in second.covers { a.allowance != b.allowance }
        }
      }
    }
  }
}

// The bag is on one of its own traveler's allowances or else pays for an extra piece, and it pays
// the heavy fee exactly when it's over what that allows.
pub spec fn is_piece_charge(charge: Charge, allowances: [Allowance], rates: PieceRates) -> Bool {
  if charge.way is not :ordinary or charge.weight_fee != 0 or charge.covers.size > 1 {
    return false
  }

  cover = charge.covers.first() else {
    return (any fee in rates.extra_fees { charge.extra_fee == fee })
      and charge.heavy_fee == if charge.bag.kg > rates.extra_kg { rates.heavy_fee } else { 0 }
  }

  allowance = allowances.get(cover.allowance) else return false
  allowance.traveler == charge.traveler
    and cover.kg == min(charge.bag.kg, allowance.kg)
    and charge.extra_fee == 0
    and charge.heavy_fee == if charge.bag.kg > allowance.kg { rates.heavy_fee } else { 0 }
}

// The tariff's fee for an extra piece, to a traveler who has `earlier` of them.
pub spec fn listed_fee(rates: PieceRates, earlier: Int) -> Int {
  fees = rates.extra_fees
  (fees.get(earlier) else fees[fees.size - 1]).units
}

pub spec fn extra_fees_of(charges: [Charge], traveler: Int) -> List<Int> {
  charges
    .filter(charge => charge.covers.is_empty() and charge.traveler == traveler)
    .map(charge => charge.extra_fee.units)
}

// A traveler with n extra pieces pays each of the tariff's first n fees once.
pub spec fn pays_fees_in_turn(charges: [Charge], traveler: Int, rates: PieceRates) -> Bool {
  opaque

  paid = extra_fees_of(charges, traveler)
  is_permutation(paid, range_list(0, paid.size).map(earlier => listed_fee(rates, earlier)))
}

// No bag passes over an earlier allowance that would cover as much of it, and leaves that unused.
pub spec fn takes_earliest_allowances(charges: [Charge], allowances: [Allowance]) -> Bool {
  opaque

  every charge in charges {
    every cover in charge.covers {
      every at, allowance in allowances {
        if at < cover.allowance and allowance.kg >= cover.kg {
          any other in charges { other.covers.first()?.allowance == at }
        }
      }
    }
  }
}

// The charges are one way to share out the bags, at the tariff's prices. It needn't be a good one.
pub spec fn Pieces.permits(self, charges: [Charge], bags: [Bag]) -> Bool {
  opaque

  charges_each_once(charges, bags, @traveler_count)
    and no_piece_is_shared(charges)
    and (every traveler in 0..@traveler_count { pays_fees_in_turn(charges, traveler, @rates) })
    and every charge in charges {
      is_piece_charge(charge, @allowances, @rates) and pays_for_size(charge, @sizes)
    }
}

pub spec fn Pieces.is_bill_for(self, charges: [Charge], bags: [Bag]) -> Bool {
  @permits(charges, bags) and takes_earliest_allowances(charges, @allowances)
}

// The least that bags of these weights can cost, in cents, apart from size. `charges` claims that
// they can cost this, and `least_is_least` that they can't cost less.
pub spec fn Pieces.least(self, weights: [Int]) -> Int {
  opaque

  @least_up_to(weights, weights.size)
}

// Lists the allowances' limits.
pub fn Pieces.largest_first(self) -> List<Kg> {
  claim @is_largest_first(result)

  @allowances.map(allowance => Kg(allowance.kg)).sorted_by(kg => -kg)
}

// What the cheapest charges for bags of these weights come to, apart from size.
//
// The first n bags each weigh at least as much as the nth. If fewer than n pieces take that weight,
// the rest of those bags are heavy, and no more bags need be heavy than the worst such shortage.
pub fn Pieces.least_fees(self, weights: [Kg], largest_first: [Kg]) -> Money {
  proved require @is_largest_first(largest_first)
  claim result.units == @least(tenths(weights))

  var shortage = 0, shortage_over_extra_kg = 0
  for at, kg in weights {
    invariant every extra_count in 0..(weights.size + 1) {
      @shortage(tenths(weights)[..at], extra_count)
        == max(shortage - extra_count, shortage_over_extra_kg)
    }

    fitting = largest_first.partition_point(limit => limit >= kg)
    proof @first_limits_allow(largest_first, fitting, kg)
    lacking = at + 1 - fitting
    shortage = max(shortage, lacking)
    if kg > @rates.extra_kg {
      shortage_over_extra_kg = max(shortage_over_extra_kg, lacking)
    }
  }

  needed = max(weights.size - @allowances.size, 0)
  var extra_fees = Money(0), least: Money? = none
  for extra_count in 0..(weights.size + 1) {
    invariant extra_fees.units == @shared_fees(extra_count)
    invariant if least is some(it) {
      extra_count > needed and it.units == @least_up_to(tenths(weights), extra_count - 1)
    } else {
      extra_count <= needed
    }

    fees = extra_fees + @rates.heavy_fee * max(shortage - extra_count, shortage_over_extra_kg)
    if extra_count >= needed { least = min(least else fees, fees) }
    extra_fees += @rates.extra_fee(extra_count / @traveler_count)
  }

  least else panic("an extra piece for each bag is enough")
}

// Returns the cheapest charges for the bags.
pub fn Pieces.charges(self, bags: [Bag]) -> List<Charge> {
  proved require held_by_travelers(@allowances, @traveler_count), is_heaviest_first(bags)
  claim @is_bill_for(result, bags)
  claim cost(result) == @least(weights_of(bags)) + size_cost(bags, @sizes)
  claim every rival: List<Charge> {
    if @permits(rival, bags) { cost(result) <= cost(rival) }
  }

  // Buying an extra piece can cost less than the heavy fee that it saves, so try each number of
  // them. A tie goes to the fewest.
  needed = max(bags.size - @allowances.size, 0)
  var cheapest = @charges_with(bags, needed)
  for extra_count in (needed + 1)..(bags.size + 1) {
    invariant cost(cheapest)
      <= @least_up_to(weights_of(bags), extra_count - 1) + size_cost(bags, @sizes)

    candidate = @charges_with(bags, extra_count)
    if total(candidate) < total(cheapest) { cheapest = candidate }
  }

  prove every rival: List<Charge> {
    if @permits(rival, bags) {
      @least(weights_of(bags)) + size_cost(bags, @sizes) <= cost(rival)
    }
  } by {
    @least_is_least(rival, bags)
  }

  // Our own bill is one of those rivals, so it costs exactly the least.
  proof @least_is_least(cheapest, bags)
  cheapest
}

// Charges for the bags, using at most `extra_count` extra pieces.
fn Pieces.charges_with(self, bags: [Bag], extra_count: Size) -> List<Charge> {
  proved require held_by_travelers(@allowances, @traveler_count), is_heaviest_first(bags)
  claim @is_bill_for(result, bags)
  claim cost(result) <= @fees_with(weights_of(bags), extra_count) + size_cost(bags, @sizes)

  limits = List.filled_by(@allowances.size + extra_count, piece => @limit(piece))
  chosen = choose_pieces(bags, limits)
  charges = List.filled_by(bags.size, at => @charge(bags[at], chosen[at]))

  prove @are_charges_on(charges, chosen)
  proof @extras_have_no_gaps(bags, limits, chosen)
  prove every traveler in 0..@traveler_count { pays_fees_in_turn(charges, traveler, @rates) } by {
    @fees_are_paid_in_turn(charges, chosen, traveler)
  }

  prove every at, charge in charges {
    charge.covers.first()?.allowance == chosen[at] or chosen[at] >= @allowances.size
  }

  prove takes_earliest_allowances(charges, @allowances)
  prove cost(charges) <= @fees_with(weights_of(bags), extra_count) + size_cost(bags, @sizes) by {
    @heavy_is_within_shortage(charges, bags, limits, chosen)
    @extra_fees_are_at_most(charges, chosen, extra_count)
    @cost_by_kind(charges, bags)
  }

  charges
}

fn Pieces.limit(self, piece: Size) -> Limit {
  if piece < @allowances.size { @allowances[piece].kg } else { @rates.extra_kg }
}

fn Pieces.charge(self, bag: Bag, piece: Size) -> Charge {
  heavy_fee = if bag.kg > @limit(piece) { @rates.heavy_fee } else { 0 }
  oversize_fee = @sizes.fee_for(bag)
  if @allowances.get(piece) is some(allowance) {
    cover = Cover { allowance: piece, kg: min(bag.kg, allowance.kg) }
    return Charge { bag, traveler: allowance.traveler, covers: [cover], heavy_fee, oversize_fee }
  }

  extra = piece - @allowances.size
  extra_fee = @rates.extra_fee(extra / @traveler_count)
  Charge { bag, traveler: extra % @traveler_count, covers: [], extra_fee, heavy_fee, oversize_fee }
}

// Gives each bag its own piece, with as few bags as possible over their piece's limit.
//
// A piece that fits one bag fits all the lighter ones after it, so a bag loses them nothing by
// taking the first that fits. The bags that fit nowhere wait, and take what the others leave.
fn choose_pieces(bags: [Bag], limits: [Limit]) -> List<Size> {
  claim result.size == bags.size
  claim result.all_distinct(piece => piece)
  claim takes_earliest_pieces(result, bags, limits)
  claim is_heavy_only_if_crowded_out(result, bags, limits)

  var is_taken = List.filled(limits.size, false)
  var chosen = List<Size?>()
  for at, bag in bags {
    invariant chosen.size == at
      and is_taken.size == limits.size
      and are_taken_once(chosen, is_taken)
    invariant every i, choice in chosen {
      if choice is some(piece) {
        bags[i].kg <= limits[piece]
      } else {
        is_crowded_out(i, chosen, bags, limits)
      }
    }

    chosen.push(take_first(edit is_taken, piece => bag.kg <= limits[piece]))
  }

  for at in 0..chosen.size {
    invariant chosen.size == bags.size
      and is_taken.size == limits.size
      and are_taken_once(chosen, is_taken)
    invariant nothing_is_passed_over(chosen, is_taken, bags, limits)
    invariant every i, choice in chosen {
      (choice is some(piece) and bags[i].kg <= limits[piece])
        or is_crowded_out(i, chosen, bags, limits)
    }

    if chosen[at] is none { chosen[at] = take_first(edit is_taken, _ => true) }
  }

  chosen.map(piece => piece else panic("there's a piece for each bag"))
}

spec fn takes_earliest_pieces(chosen: [Size], bags: [Bag], limits: [Limit]) -> Bool {
  chosen.size == bags.size and every at, piece in chosen {
    piece < limits.size and every earlier in 0..piece {
      if limits[earlier] >= min(bags[at].kg, limits[piece]) {
        any other in chosen { other == earlier }
      }
    }
  }
}

// A bag is heavy only if each piece that fits it has gone to an earlier bag, which it also fits.
spec fn is_heavy_only_if_crowded_out(chosen: [Size], bags: [Bag], limits: [Limit]) -> Bool {
  chosen.size == bags.size and every at, piece in chosen {
    piece < limits.size and every other, limit in limits {
      if limits[piece] < bags[at].kg <= limit {
        any earlier in 0..at { chosen[earlier] == other and bags[earlier].kg <= limit }
      }
    }
  }
}

spec fn is_crowded_out(at: Int, chosen: [Size?], bags: [Bag], limits: [Limit]) -> Bool {
  0 <= at < chosen.size <= bags.size and every other, limit in limits {
    if bags[at].kg <= limit {
      any earlier in 0..at { chosen[earlier] == other and bags[earlier].kg <= limit }
    }
  }
}

spec fn are_taken_once(chosen: [Size?], is_taken: [Bool]) -> Bool {
  (every i, choice in chosen {
    if choice is some(piece) {
      piece < is_taken.size and is_taken[piece] and every j in 0..i { chosen[j] != choice }
    }
  })
    and every piece in 0..is_taken.size {
      if is_taken[piece] {
        any choice in chosen { choice == piece }
      }
    }
}

spec fn nothing_is_passed_over(
  chosen: [Size?],
  is_taken: [Bool],
  bags: [Bag],
  limits: [Limit],
) -> Bool {
  chosen.size <= bags.size and is_taken.size == limits.size and every at, choice in chosen {
    if choice is some(piece) {
      piece < limits.size and every earlier in 0..piece {
        if limits[earlier] >= min(bags[at].kg, limits[piece]) { is_taken[earlier] }
      }
    }
  }
}

fn take_first(edit is_taken: List<Bool>, suits: fn(Size) -> Bool) -> Size? {
  claim if result is some(piece) {
    piece < is_taken.size
      and not (old is_taken)[piece]
      and is_taken == (old is_taken).with_item_at(piece, true)
      and suits(piece)
  } else {
    is_taken == old is_taken
  }

  claim every earlier in 0..(result else is_taken.size) { is_taken[earlier] or not suits(earlier) }

  for piece in 0..is_taken.size {
    if not is_taken[piece] and suits(piece) {
      is_taken[piece] = true
      return piece
    }
  }

  none
}
