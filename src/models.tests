// Slow, plain ways to price a party, which other tests compare quotes with. They're written from
// the rules alone, and call none of the library's code.
import baggage {
  Bag, Kg, Limit, Money, Party, PieceRates, Quote, SpecialItem, Tariff, Traveler, WeightRates,
}

// ---- Ordinary bags. These models know nothing of kinds or the tolerance.

pub fn limits_of(tariff: Tariff, traveler: Traveler) -> List<Limit> {
  var limits = tariff.fares.get(traveler.fare) else panic("the fare was drawn from the tariff")
  if traveler.membership is some(name) {
    limits += tariff.memberships.get(name) else panic("so was the membership")
  }

  limits + traveler.prepaid
}

// The least that one traveler can pay for these bags, having bought `extras` pieces already.
fn piece_fees(rates: PieceRates, limits: [Limit], bags: [Bag], extras: Int) -> Money {
  [bag, ..] = bags else return 0
  var least: Money = rates.extra_fees[min(extras, rates.extra_fees.size - 1)]
  if bag.kg > rates.extra_kg { least += rates.heavy_fee }
  least += piece_fees(rates, limits, bags[1..], extras + 1)

  for at, limit in limits {
    var fees = piece_fees(rates, limits[..at] + limits[at + 1..], bags[1..], extras)
    if bag.kg > limit { fees += rates.heavy_fee }
    least = min(least, fees)
  }

  least
}

// What the party pays if each traveler carries the bags in their list.
pub fn price(tariff: Tariff, travelers: [Traveler], carried: [List<Bag>]) -> Money {
  var fees = Money(0)
  for bags in carried {
    fees += tariff.oversize.fee * bags.count(bag => bag.size_cm > tariff.oversize.over_cm)
  }

  match tariff.pricing {
    :by_piece(rates) => for at, traveler in travelers {
      fees += piece_fees(rates, limits_of(tariff, traveler), carried[at], 0)
    }
    :by_weight(rates) => {
      loads = carried.map(bags => bags.sum(bag => bag.kg.units))
      fees += rates.fee_per_kg * ((excess_tenths(tariff, travelers, loads) + 9) / 10)
    }
  }

  fees
}

// The party's excess weight before it's rounded, if each traveler carries so many tenths.
fn excess_tenths(tariff: Tariff, travelers: [Traveler], loads: [Int]) -> Int {
  :by_weight(rates) = tariff.pricing else panic("only kilograms are in excess")
  var pooled = 0, separate = 0
  for at, traveler in travelers {
    over = loads[at] - limits_of(tariff, traveler).sum(limit => limit.units)
    if rates.pooling_fares.has(traveler.fare) { pooled += over } else { separate += max(over, 0) }
  }

  separate + max(pooled, 0)
}

// The bags that the quote gives to each traveler.
pub fn carried_in(result: Quote, party: Party) -> List<List<Bag>> {
  List.filled_by(party.travelers.size, at => {
    result.charges.filter(charge => charge.traveler == at).map(charge => charge.bag)
  })
}

pub fn cheapest(tariff: Tariff, travelers: [Traveler], bags: [Bag], carried: [List<Bag>]) -> Money {
  [bag, ..] = bags else return price(tariff, travelers, carried)
  prices = List.filled_by(travelers.size, at => {
    var next = copy carried
    next[at].push(bag)
    cheapest(tariff, travelers, bags[1..], next)
  })

  prices.min() else panic("a party has a traveler")
}

// Gives the same price as `cheapest`, and is quick enough for a larger party. It tries every set of
// bags for one traveler after another. A set of bags is a number, with a bit for each.
pub fn cheapest_by_sets(tariff: Tariff, travelers: [Traveler], bags: [Bag]) -> Money {
  var sets: List<List<Bag>> = [[]]
  for bag in bags { sets += sets.map(others => others + [bag]) }

  for_size = tariff.oversize.fee * bags.count(bag => bag.size_cm > tariff.oversize.over_cm)
  match tariff.pricing {
    :by_piece(rates) => {
      cents = travelers.map(traveler => {
        sets.map(set => piece_fees(rates, limits_of(tariff, traveler), set, 0).units)
      })

      for_size + Money.units(least_split(cents))
    }
    :by_weight(rates) => {
      var pools: List<Int> = [0]  // The first is the shared one.
      for traveler in travelers {
        tenths = limits_of(tariff, traveler).sum(limit => limit.units)
        if rates.pooling_fares.has(traveler.fare) { pools[0] += tenths } else { pools.push(tenths) }
      }

      excess = pools.map(pool => sets.map(set => max(set.sum(bag => bag.kg.units) - pool, 0)))
      for_size + rates.fee_per_kg * ((least_split(excess) + 9) / 10)
    }
  }
}

// The least cost of splitting all the bags among carriers, given what each set costs each carrier.
fn least_split(costs: [List<Int>]) -> Int {
  var least = costs[0]
  for cost in costs[1..] {
    least = List.filled_by(least.size, set => {
      var best = least[set], carried = set
      while carried > 0 {
        best = min(best, least[set - carried] + cost[carried])
        carried = (carried - 1) & set
      }

      best
    })
  }

  least[least.size - 1]
}

// What the party would pay if all of their fares pooled.
pub fn pooled_price(tariff: Tariff, travelers: [Traveler], bags: [Bag]) -> Money {
  :by_weight(rates) = tariff.pricing else panic("only kilograms are pooled")
  all_pool = WeightRates { ..rates, pooling_fares: tariff.fares.keys() }
  carried = List.filled_by(travelers.size, at => if at == 0 { copy bags } else { [] })
  price(Tariff { ..tariff, pricing: :by_weight(all_pool) }, travelers, carried)
}

// ---- Special items and the tolerance

fn terms_of(tariff: Tariff, bag: Bag) -> SpecialItem {
  kind = bag.kind else return SpecialItem {}
  tariff.special_items.get(kind) else panic("the kind was drawn from the tariff")
}

pub fn size_fees(tariff: Tariff, bags: [Bag]) -> Money {
  tariff.oversize.fee
    * bags.count(bag => bag.size_cm > (terms_of(tariff, bag).over_cm else tariff.oversize.over_cm))
}

// The models of ordinary bags would hold an item to the tariff's size limit. So they're given a bag
// that's never oversized, and `size_fees` is added to their price.
fn shrunk(bag: Bag) -> Bag { Bag { ..bag, size_cm: 1 } }

// The bag as if it weighed the tolerance less, but never less than 0.1 kg.
pub fn as_priced(tariff: Tariff, bag: Bag) -> Bag {
  tenths = bag.kg.units - tariff.tolerance_kg.units
  Bag { ..bag, kg: Kg.units(if tenths < 1 { 1 } else { tenths }) }
}

// Each place is a traveler and a source, in the order in which they're taken.
fn places_for(item: SpecialItem, travelers: [Traveler]) -> List<(Int, Str)> {
  all = List.filled_by(travelers.size, at => at)
  by_fare = all.filter(at => item.free_fares.has(travelers[at].fare))
  by_membership =
    all.filter(at => travelers[at].membership is some(name) and item.free_memberships.has(name))
  by_fare.map(at => (at, "fare"[..])) + by_membership.map(at => (at, "membership"[..]))
}

// Tries all three ways for each of the bags, whatever it weighs, and leaves out the fees for size.
pub fn cheapest_ways(
  tariff: Tariff,
  travelers: [Traveler],
  bags: [Bag],
  ordinary: [Bag] = [],
  free: [Bag] = [],
) -> Money {
  [bag, ..] = bags else return cheapest_by_sets(tariff, travelers, ordinary)
  item = terms_of(tariff, bag)
  var least = cheapest_ways(tariff, travelers, bags[1..], ordinary + [shrunk(bag)], free)
  if item.fee is some(fee) {
    least = min(least, fee + cheapest_ways(tariff, travelers, bags[1..], ordinary, free))
  }

  if free.count(other => other.kind == bag.kind) < places_for(item, travelers).size {
    least = min(least, cheapest_ways(tariff, travelers, bags[1..], ordinary, free + [bag]))
  }

  least
}

// What the party pays if the bags travel as the quote says, which has to follow the rules.
pub fn price_of_ways(tariff: Tariff, travelers: [Traveler], result: Quote) -> Money {
  var carried = List.filled(travelers.size, List<Bag>()), flat_fees = List<Money>()
  for at, charge in result.charges {
    item = terms_of(tariff, charge.bag)
    earlier = result.charges[..at].count(other => other.bag.kind == charge.bag.kind)
    place = places_for(item, travelers).get(earlier)
    match charge.way {
      :free_place(source) => expect place == (Int(charge.traveler), source.name)
      :flat_fee(fee) => {
        expect place is none and item.fee == fee
        expect charge.traveler == flat_fees.size % travelers.size
        flat_fees.push(fee)
      }
      :ordinary => {
        expect place is none and item.fee != 0
        carried[charge.traveler].push(shrunk(as_priced(tariff, charge.bag)))
      }
    }
  }

  price(tariff, travelers, carried)
    + flat_fees.sum()
    + size_fees(tariff, result.charges.map(charge => charge.bag))
}

// ---- Moves and swaps

// Lists each way to lower the quote's excess by handing over one ordinary bag, or swapping two.
pub fn easy_savings(tariff: Tariff, travelers: [Traveler], result: Quote) -> List<Text> {
  ordinary = result.charges.filter(charge => charge.way is :ordinary)
  tenths = ordinary.map(charge => as_priced(tariff, charge.bag).kg.units)
  var loads = List.filled(travelers.size, 0), savings = List<Text>()
  for at, charge in ordinary { loads[charge.traveler] += tenths[at] }

  excess = excess_tenths(tariff, travelers, loads)
  for at, charge in ordinary {
    moves = List.filled_by(travelers.size, to => (to, 0, "to {travelers[to].name}"))
    swaps = List.filled_by(ordinary.size, other => {
      (Int(ordinary[other].traveler), tenths[other], "for {ordinary[other].bag.tag}")
    })

    for (to, in_return, how) in moves + swaps {
      var after = copy loads
      after[charge.traveler] -= tenths[at] - in_return
      after[to] += tenths[at] - in_return
      if excess_tenths(tariff, travelers, after) < excess { savings.push("{charge.bag.tag} {how}") }
    }
  }

  savings
}
