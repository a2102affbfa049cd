// Compares quotes with a model that tries every way to share out the bags. The model is written
// from the rules alone, and calls none of the library's code.
import baggage {
  Bag, Kg, Limit, Money, Oversize, Party, PieceRates, Price, Quote, SpecialItem, Tariff, Traveler,
  WeightRates, quote,
}
import random { Rng }
import ./samples

fn limits_of(tariff: Tariff, traveler: Traveler) -> List<Limit> {
  var limits = tariff.fares.get(traveler.fare) else panic("the fare was drawn from the tariff")
  if traveler.membership is some(name) {
    limits += tariff.memberships.get(name) else panic("so was the membership")
  }

  limits + traveler.prepaid
}

// The least that one traveler can pay for these bags, having bought `extras` pieces already.
fn piece_fees(rates: PieceRates, limits: [Limit], bags: [Bag], extras: Int) -> Money {
  [bag, ..] = bags else return 0
  var least: Money = rates.extra_fees[min(extras, rates.extra_fees.size - 1)]
  if bag.kg > rates.extra_kg { least += rates.heavy_fee }
  least += piece_fees(rates, limits, bags[1..], extras + 1)

  for at, limit in limits {
    var fees = piece_fees(rates, limits[..at] + limits[at + 1..], bags[1..], extras)
    if bag.kg > limit { fees += rates.heavy_fee }
    least = min(least, fees)
  }

  least
}

// What the party pays if each traveler carries the bags in their list.
fn price(tariff: Tariff, travelers: [Traveler], carried: [List<Bag>]) -> Money {
  var fees = Money(0)
  for bags in carried {
    fees += tariff.oversize.fee * bags.count(bag => bag.size_cm > tariff.oversize.over_cm)
  }

  match tariff.pricing {
    :by_piece(rates) => for at, traveler in travelers {
      fees += piece_fees(rates, limits_of(tariff, traveler), carried[at], 0)
    }
    :by_weight(rates) => {
      loads = carried.map(bags => bags.sum(bag => bag.kg.units))
      fees += rates.fee_per_kg * ((excess_tenths(tariff, travelers, loads) + 9) / 10)
    }
  }

  fees
}

// The party's excess weight before it's rounded, if each traveler carries so many tenths.
fn excess_tenths(tariff: Tariff, travelers: [Traveler], loads: [Int]) -> Int {
  :by_weight(rates) = tariff.pricing else panic("only kilograms are in excess")
  var pooled = 0, separate = 0
  for at, traveler in travelers {
    over = loads[at] - limits_of(tariff, traveler).sum(limit => limit.units)
    if rates.pooling_fares.has(traveler.fare) { pooled += over } else { separate += max(over, 0) }
  }

  separate + max(pooled, 0)
}

fn cheapest(tariff: Tariff, travelers: [Traveler], bags: [Bag], carried: [List<Bag>]) -> Money {
  [bag, ..] = bags else return price(tariff, travelers, carried)
  prices = List.filled_by(travelers.size, at => {
    var next = copy carried
    next[at].push(bag)
    cheapest(tariff, travelers, bags[1..], next)
  })

  prices.min() else panic("a party has a traveler")
}

// Gives the same price as `cheapest`, and is quick enough for a larger party. It tries every set of
// bags for one traveler after another. A set of bags is a number, with a bit for each.
fn cheapest_by_sets(tariff: Tariff, travelers: [Traveler], bags: [Bag]) -> Money {
  var sets: List<List<Bag>> = [[]]
  for bag in bags { sets += sets.map(others => others + [bag]) }

  size_fees = tariff.oversize.fee * bags.count(bag => bag.size_cm > tariff.oversize.over_cm)
  match tariff.pricing {
    :by_piece(rates) => {
      cents = travelers.map(traveler => {
        sets.map(set => piece_fees(rates, limits_of(tariff, traveler), set, 0).units)
      })

      size_fees + Money.units(least_split(cents))
    }
    :by_weight(rates) => {
      var pools: List<Int> = [0]  // The first is the shared one.
      for traveler in travelers {
        tenths = limits_of(tariff, traveler).sum(limit => limit.units)
        if rates.pooling_fares.has(traveler.fare) { pools[0] += tenths } else { pools.push(tenths) }
      }

      excess = pools.map(pool => sets.map(set => max(set.sum(bag => bag.kg.units) - pool, 0)))
      size_fees + rates.fee_per_kg * ((least_split(excess) + 9) / 10)
    }
  }
}

// The least cost of splitting all the bags among carriers, given what each set costs each carrier.
fn least_split(costs: [List<Int>]) -> Int {
  var least = costs[0]
  for cost in costs[1..] {
    least = List.filled_by(least.size, set => {
      var best = least[set], carried = set
      while carried > 0 {
        best = min(best, least[set - carried] + cost[carried])
        carried = (carried - 1) & set
      }

      best
    })
  }

  least[least.size - 1]
}

// Few values are drawn, and close together, so that ties and near misses are common.
fn pick<T: Copy>(edit rng: Rng, choices: [T]) -> T { choices[rng.below(choices.size)] }

fn draw_limits(edit rng: Rng, most: Int) -> List<Limit> {
  List.filled_by(rng.below(most + 1), _ => pick<Limit>(edit rng, [10, 15, 23, 32]))
}

fn draw_price(edit rng: Rng) -> Price { pick<Price>(edit rng, [0, 30, 60, 60.01, 75, 200]) }

fn draw_tariff(edit rng: Rng, is_by_piece: Bool) -> Tariff {
  piece_rates = PieceRates {
    extra_fees: List.filled_by(1 + rng.below(3), _ => draw_price(edit rng)).sorted(),
    extra_kg: pick<Limit>(edit rng, [15, 23, 32]),
    heavy_fee: draw_price(edit rng),
  }

  pooling_fares =
    pick<List<Text>>(edit rng, [[], ["a"], ["a"], ["a", "b"], ["b", "c"], ["a", "b", "c"]])
  weight_rates = WeightRates { fee_per_kg: draw_price(edit rng), pooling_fares }
  Tariff {
    currency: "EUR",
    max_kg: 32,
    fares: Map.of_pairs([
      ("a", draw_limits(edit rng, 2)),
      ("b", draw_limits(edit rng, 2)),
      ("c", draw_limits(edit rng, 1)),
    ]),
    memberships: Map.of_pairs([("gold", draw_limits(edit rng, 1))]),
    oversize: Oversize { over_cm: 158, fee: draw_price(edit rng) },
    pricing: if is_by_piece { :by_piece(piece_rates) } else { :by_weight(weight_rates) },
  }
}

fn draw_party(edit rng: Rng, traveler_count: Size, bag_count: Size) -> Party {
  travelers = List.filled_by(traveler_count, at => Traveler {
    name: "T{at}",
    fare: pick<Str>(edit rng, ["a", "b", "c"]),
    membership: if rng.below(3) == 0 { "gold" } else { none },
    prepaid: if rng.below(3) == 0 { draw_limits(edit rng, 2) } else { [] },
  })

  bags = List.filled_by(bag_count, at => Bag {
    tag: "B{at}",
    kg: pick<Kg>(edit rng, [0.1, 7.7, 10, 12.4, 15, 15.1, 19.6, 23, 23.1, 28.3, 32, 32.1]),
    size_cm: pick<Int>(edit rng, [100, 158, 159]),
  })

  Party { travelers, bags }
}

// The bags that the quote gives to each traveler.
fn carried_in(result: Quote, party: Party) -> List<List<Bag>> {
  List.filled_by(party.travelers.size, at => {
    result.charges.filter(charge => charge.traveler == at).map(charge => charge.bag)
  })
}

test "a quote is the cheapest that there is, in any order of weighing" {
  var rng = random.new(each(0..10))
  is_by_piece = each(true, false)
  for _ in 0..100 {
    tariff = draw_tariff(edit rng, is_by_piece)
    traveler_count = 1 + rng.below(3)
    bag_count = rng.below(7)
    var party = draw_party(edit rng, traveler_count, bag_count)
    result = quote(tariff, party)

    accepted = party.bags.filter(bag => bag.kg <= 32)
    nothing_carried = List.filled(party.travelers.size, List<Bag>())
    expect result.total == cheapest(tariff, party.travelers, accepted, nothing_carried)
    expect result.total == cheapest_by_sets(tariff, party.travelers, accepted)
    expect result.total == price(tariff, party.travelers, carried_in(result, party))
    expect result.charges.size == accepted.size and result.floor == result.total

    rng.shuffle(edit party.bags)
    expect quote(tariff, party) == result
  }
}

test "a quote for a family with seven to nine bags is the cheapest" {
  var rng = random.new(each(0..10))
  is_by_piece = each(true, false)
  for _ in 0..20 {
    tariff = draw_tariff(edit rng, is_by_piece)
    traveler_count = 2 + rng.below(5)
    bag_count = 7 + rng.below(3)
    party = draw_party(edit rng, traveler_count, bag_count)
    result = quote(tariff, party)

    accepted = party.bags.filter(bag => bag.kg <= 32)
    expect result.total == cheapest_by_sets(tariff, party.travelers, accepted)
    expect result.total == price(tariff, party.travelers, carried_in(result, party))
    expect result.charges.size == accepted.size and result.floor == result.total
  }
}

// What the party would pay if all of their fares pooled.
fn pooled_price(tariff: Tariff, travelers: [Traveler], bags: [Bag]) -> Money {
  :by_weight(rates) = tariff.pricing else panic("only kilograms are pooled")
  all_pool = WeightRates { ..rates, pooling_fares: tariff.fares.keys() }
  carried = List.filled_by(travelers.size, at => if at == 0 { copy bags } else { [] })
  price(Tariff { ..tariff, pricing: :by_weight(all_pool) }, travelers, carried)
}

test "wherever the search stops, the price is sound, the floor holds, and going on costs no more" {
  var rng = random.new(each(0..4)), above_cheapest = 0
  for _ in 0..400 {
    tariff = draw_tariff(edit rng, is_by_piece: false)
    traveler_count = 2 + rng.below(5)
    bag_count = 4 + rng.below(6)
    var party = draw_party(edit rng, traveler_count, bag_count)
    accepted = party.bags.filter(bag => bag.kg <= 32)
    least = cheapest_by_sets(tariff, party.travelers, accepted)
    pooled = pooled_price(tariff, party.travelers, accepted)

    var earlier = quote(tariff, party, 0).total
    for max_steps in List.filled_by(40, at => Size(at)) + [60, 100, 300, 1000, 1_000_000] {
      result = quote(tariff, party, max_steps)
      expect pooled <= result.floor <= least <= result.total <= earlier
      expect result.total == price(tariff, party.travelers, carried_in(result, party))
      expect result.charges.size == accepted.size

      rng.shuffle(edit party.bags)
      expect quote(tariff, party, max_steps) == result
      earlier = result.total
      if result.total > least { above_cheapest += 1 }
    }

    expect earlier == least
  }

  expect above_cheapest > 0  // Otherwise no search was stopped where it mattered.
}

fn terms_of(tariff: Tariff, bag: Bag) -> SpecialItem {
  kind = bag.kind else return SpecialItem {}
  tariff.special_items.get(kind) else panic("the kind was drawn from the tariff")
}

fn size_fees(tariff: Tariff, bags: [Bag]) -> Money {
  tariff.oversize.fee
    * bags.count(bag => bag.size_cm > (terms_of(tariff, bag).over_cm else tariff.oversize.over_cm))
}

// The older models would hold an item to the tariff's size limit, so size is kept from them.
fn shrunk(bag: Bag) -> Bag { Bag { ..bag, size_cm: 1 } }

// The bag as if it weighed the tolerance less, but never less than 0.1 kg.
fn as_priced(tariff: Tariff, bag: Bag) -> Bag {
  tenths = bag.kg.units - tariff.tolerance_kg.units
  Bag { ..bag, kg: Kg.units(if tenths < 1 { 1 } else { tenths }) }
}

// Each place is a traveler and a source, in the order in which they're taken.
fn places_for(item: SpecialItem, travelers: [Traveler]) -> List<(Int, Str)> {
  all = List.filled_by(travelers.size, at => at)
  by_fare = all.filter(at => item.free_fares.has(travelers[at].fare))
  by_membership =
    all.filter(at => travelers[at].membership is some(name) and item.free_memberships.has(name))
  by_fare.map(at => (at, "fare"[..])) + by_membership.map(at => (at, "membership"[..]))
}

// Tries all three ways for each of the bags, whatever it weighs, and leaves out the fees for size.
fn cheapest_ways(
  tariff: Tariff,
  travelers: [Traveler],
  bags: [Bag],
  ordinary: [Bag] = [],
  free: [Bag] = [],
) -> Money {
  [bag, ..] = bags else return cheapest_by_sets(tariff, travelers, ordinary)
  item = terms_of(tariff, bag)
  var least = cheapest_ways(tariff, travelers, bags[1..], ordinary + [shrunk(bag)], free)
  if item.fee is some(fee) {
    least = min(least, fee + cheapest_ways(tariff, travelers, bags[1..], ordinary, free))
  }

  if free.count(other => other.kind == bag.kind) < places_for(item, travelers).size {
    least = min(least, cheapest_ways(tariff, travelers, bags[1..], ordinary, free + [bag]))
  }

  least
}

// What the party pays if the bags travel as the quote says, which has to follow the rules.
fn price_of_ways(tariff: Tariff, travelers: [Traveler], result: Quote) -> Money {
  var carried = List.filled(travelers.size, List<Bag>()), flat_fees = List<Money>()
  for at, charge in result.charges {
    item = terms_of(tariff, charge.bag)
    earlier = result.charges[..at].count(other => other.bag.kind == charge.bag.kind)
    place = places_for(item, travelers).get(earlier)
    match charge.way {
      :free_place(source) => expect place == (Int(charge.traveler), source.name)
      :flat_fee(fee) => {
        expect place is none and item.fee == fee
        expect charge.traveler == flat_fees.size % travelers.size
        flat_fees.push(fee)
      }
      :ordinary => {
        expect place is none and item.fee != 0
        carried[charge.traveler].push(shrunk(as_priced(tariff, charge.bag)))
      }
    }
  }

  price(tariff, travelers, carried)
    + flat_fees.sum()
    + size_fees(tariff, result.charges.map(charge => charge.bag))
}

fn draw_item(edit rng: Rng) -> SpecialItem {
  SpecialItem {
    fee: if rng.below(6) == 0 { none } else { draw_price(edit rng) },
    over_cm: if rng.below(2) == 0 { none } else { 158 + rng.below(2) },
    free_fares: pick<List<Text>>(edit rng, [[], [], [], ["a"], ["b", "c"]]),
    free_memberships: pick<List<Text>>(edit rng, [[], ["gold"]]),
  }
}

// About two in three of the bags are items, of three kinds.
fn draw_with_items(edit rng: Rng, is_by_piece: Bool) -> (Tariff, Party) {
  var tariff = draw_tariff(edit rng, is_by_piece)
  for kind in ["x", "y", "z"] { tariff.special_items[kind] = draw_item(edit rng) }

  traveler_count = 1 + rng.below(4)
  bag_count = 2 + rng.below(6)
  var party = draw_party(edit rng, traveler_count, bag_count)
  for edit bag in party.bags {
    if rng.below(3) > 0 { bag.kind = pick<Text>(edit rng, ["x", "x", "y", "z"]) }
  }

  (tariff, party)
}

test "with items, a quote is the cheapest over all three ways, and naming one never costs more" {
  var rng = random.new(each(0..10))
  is_by_piece = each(true, false)
  for _ in 0..100 {
    (tariff, party) = draw_with_items(edit rng, is_by_piece)
    result = quote(tariff, party)
    accepted = party.bags.filter(bag => bag.kg <= 32)
    expect result.total
      == cheapest_ways(tariff, party.travelers, accepted) + size_fees(tariff, accepted)
    expect result.total == price_of_ways(tariff, party.travelers, result)
    expect result.charges.size == accepted.size and result.floor == result.total

    var changed = copy party
    rng.shuffle(edit changed.bags)
    expect quote(tariff, changed) == result

    changed.bags[0].kind = none
    expect result.total <= quote(tariff, changed).total
  }
}

test "with items, wherever the search stops, the floor holds and going on costs no more" {
  var rng = random.new(each(0..4)), warnings = 0
  is_by_piece = each(true, false)
  for _ in 0..100 {
    (tariff, party) = draw_with_items(edit rng, is_by_piece)
    accepted = party.bags.filter(bag => bag.kg <= 32)
    least = cheapest_ways(tariff, party.travelers, accepted) + size_fees(tariff, accepted)
    others = accepted.filter(bag => bag.kind is none)
    others_alone = if is_by_piece {
      cheapest_by_sets(tariff, party.travelers, others)
    } else {
      pooled_price(tariff, party.travelers, others)
    }

    var earlier = quote(tariff, party, 0).total
    for max_steps in List.filled_by(40, at => Size(at)) + [60, 100, 300, 1000, 1_000_000] {
      result = quote(tariff, party, max_steps)
      expect others_alone <= result.floor <= least <= result.total <= earlier
      expect result.total == price_of_ways(tariff, party.travelers, result)
      expect result.charges.size == accepted.size
      earlier = result.total
      if result.floor < result.total { warnings += 1 }
    }

    expect earlier == least
  }

  expect warnings > 0  // Otherwise no search was stopped.
}

test "with a tolerance, a quote is the cheapest for lighter bags, and a larger one costs no more" {
  var rng = random.new(each(0..4)), savings = 0
  is_by_piece = each(true, false)
  has_items = each(true, false)
  for _ in 0..40 {
    (exact, drawn) = draw_with_items(edit rng, is_by_piece)
    var party = copy drawn
    for edit bag in party.bags {
      bag.kg += pick<Kg>(edit rng, [0, 0, 0.4, 0.5, 2])
      if not has_items { bag.kind = none }
    }

    untouched = quote(exact, party)
    var earlier = untouched.total
    for tenths in [1, 4, 5, 6, 20] {
      tariff = Tariff { ..exact, tolerance_kg: Kg.units(tenths) }
      priced = party.bags.filter(bag => bag.kg <= 32).map(bag => as_priced(tariff, bag))
      result = quote(tariff, party)
      expect result.total
        == cheapest_ways(tariff, party.travelers, priced) + size_fees(tariff, priced)
      expect result.total == price_of_ways(tariff, party.travelers, result)
      expect result.floor == result.total and result.total <= earlier
      expect result.refused == untouched.refused
      expect result.charges.map(charge => charge.bag) == untouched.charges.map(charge => charge.bag)

      stopped = quote(tariff, party, rng.below(30))
      expect stopped.floor <= result.total <= stopped.total
      expect stopped.total == price_of_ways(tariff, party.travelers, stopped)

      rng.shuffle(edit party.bags)
      expect quote(tariff, party) == result
      if result.total < earlier { savings += 1 }
      earlier = result.total
    }
  }

  expect savings > 0  // Otherwise no tolerance mattered.
}

// Lists each way to lower the quote's excess by handing over one ordinary bag, or swapping two.
fn easy_savings(tariff: Tariff, travelers: [Traveler], result: Quote) -> List<Text> {
  ordinary = result.charges.filter(charge => charge.way is :ordinary)
  tenths = ordinary.map(charge => as_priced(tariff, charge.bag).kg.units)
  var loads = List.filled(travelers.size, 0), savings = List<Text>()
  for at, charge in ordinary { loads[charge.traveler] += tenths[at] }

  excess = excess_tenths(tariff, travelers, loads)
  for at, charge in ordinary {
    moves = List.filled_by(travelers.size, to => (to, 0, "to {travelers[to].name}"))
    swaps = List.filled_by(ordinary.size, other => {
      (Int(ordinary[other].traveler), tenths[other], "for {ordinary[other].bag.tag}")
    })

    for (to, in_return, how) in moves + swaps {
      var after = copy loads
      after[charge.traveler] -= tenths[at] - in_return
      after[to] += tenths[at] - in_return
      if excess_tenths(tariff, travelers, after) < excess { savings.push("{charge.bag.tag} {how}") }
    }
  }

  savings
}

fn unpooled_tariff() -> Tariff {
  samples.tariff_with(:by_weight(WeightRates { fee_per_kg: 12.50 }))
}

fn group_of(economy: Size, business: Size, saver: Size) -> List<Traveler> {
  fares = List<Text>.filled(economy, "economy")
    + List<Text>.filled(business, "business")
    + List<Text>.filled(saver, "saver")
  List.filled_by(fares.size, at => Traveler { name: "T{at + 1}", fare: fares[at] })
}

test "a group of 16 doesn't pay for a swap, in either order of weighing" {
  set_time_limit(120s)
  bags = samples.bags([
    22.8, 22.4, 22.2, 21.4, 21.3, 20.9, 20.8, 19.9, 19.3, 18.7, 17.3, 16.7, 16.6, 16.6, 15.7, 15.7,
    15.3, 13.6, 12.5, 12.5, 12.4, 12.3, 11.9, 11.5, 11.4, 11.0, 10.6, 10.6, 9.5,
  ])

  travelers = group_of(economy: 10, business: 3, saver: 3)
  result = quote(unpooled_tariff(), Party { travelers, bags })
  expect easy_savings(unpooled_tariff(), travelers, result) == []
  expect 50 <= result.total <= 112.50
  expect quote(unpooled_tariff(), Party { travelers, bags: bags.reversed() }) == result
}

test "a ski club of 20 doesn't pay for a swap" {
  set_time_limit(120s)
  suitcases = samples.bags([
    32, 32, 29.5, 29.3, 28.7, 28.6, 28, 27.9, 27.9, 26.6, 26.5, 26.5, 22.8, 22, 21.7, 18, 17.2,
    17.1, 17, 16.7, 15.6, 15.1, 14.3, 12.8, 10.3, 8.7,
  ])

  skis = samples.bags([
    9, 9, 8.6, 8.3, 7.6, 7.6, 7.5, 6.7, 6.4, 6.4, 6.2, 6.2, 5.9, 5.3, 5.1, 5.1, 4.7, 4.6, 4.6, 4.5,
  ]).map(bag => Bag { ..bag, tag: "skis {bag.tag}", size_cm: 215, kind: "skis" })
  var travelers = group_of(economy: 12, business: 6, saver: 2)
  travelers[12].prepaid = [5]

  tariff = samples.with_items(unpooled_tariff())
  result = quote(tariff, Party { travelers, bags: suitcases + skis })
  expect result.floor == result.total or easy_savings(tariff, travelers, result) == []
  expect result.total <= 125
}

// A group whose bags weigh about as much as its allowances, which is where searches are stopped.
// Few fares pool, and the lighter bags may be items with flat fees that are close to their price.
fn draw_tight_group(edit rng: Rng, has_items: Bool) -> (Tariff, Party) {
  pooling_fares = pick<List<Text>>(edit rng, [[], [], ["saver"], ["light", "business"]])
  var tariff = samples.tariff_with(:by_weight(WeightRates { fee_per_kg: 12.50, pooling_fares }))
  tariff.tolerance_kg = pick<Kg>(edit rng, [0, 0, 0.5])
  for kind in ["x", "y", "z"] {
    tariff.special_items[kind] = SpecialItem { fee: Money(5 + rng.below(60)) }
  }

  travelers = List.filled_by(5 + rng.below(10), at => Traveler {
    name: "T{at}",
    fare: pick<Str>(edit rng, ["light", "saver", "economy", "economy", "economy", "business"]),
    prepaid: if rng.below(3) == 0 { [Kg(1 + rng.below(10))] } else { [] },
  })

  var bags = List<Bag>()
  var tenths = travelers.sum(traveler => limits_of(tariff, traveler).sum(limit => limit.units))
  while tenths > 0 {
    var bag = Bag { tag: "B{bags.size}", kg: Kg.units(90 + rng.below(140)), size_cm: 150 }
    if has_items and rng.below(3) == 0 {
      bag = Bag {
        ..bag,
        kg: Kg.units(40 + rng.below(60)),
        kind: pick<Text>(edit rng, ["x", "y", "z"]),
      }
    }

    tenths -= bag.kg.units
    bags.push(bag)
  }

  (tariff, Party { travelers, bags })
}

test "wherever a group's search stops, no move or swap saves, and going on costs no more" {
  var rng = random.new(each(0..8)), warnings = 0
  has_items = each(true, false)
  for _ in 0..25 {
    (tariff, party) = draw_tight_group(edit rng, has_items)
    var earlier = quote(tariff, party, 0).total
    for max_steps in List.filled_by(16, at => Size(at * at * at)) {
      result = quote(tariff, party, max_steps)
      expect result.floor <= result.total <= earlier
      expect result.total == price_of_ways(tariff, party.travelers, result)
      earlier = result.total
      if result.floor < result.total {
        expect easy_savings(tariff, party.travelers, result) == []
        warnings += 1
      }
    }
  }

  expect warnings > 0  // Otherwise no search was stopped.
}

// More steps improve this party's first choice of flat fees. A later choice then no longer looks
// the cheapest, but it still is once bags are swapped.
test "a higher limit doesn't lose a saving that a lower one found by swapping" {
  var tariff = unpooled_tariff()
  tariff.special_items["x"] = SpecialItem { fee: 40 }
  tariff.special_items["y"] = SpecialItem { fee: 30 }
  var bags = samples.bags([26.9, 25.8, 24.1, 21, 20.7, 19.6, 17.5, 9.9, 10.6, 8.7, 6.2, 6.1])
  for at, kind in ["x", "y", "x", "y"] { bags[8 + at].kind = Text(kind) }

  party = Party { travelers: group_of(economy: 5, business: 1, saver: 1), bags }
  totals = List.filled_by(40, at => quote(tariff, party, at * 50).total)
  expect totals.reversed().is_sorted() and totals[39] < totals[0]
}

test "no move or swap saves for the largest group" {
  set_time_limit(120s)
  var rng = random.new(1)
  travelers = group_of(economy: 20, business: 70, saver: 9)
  bags = samples.bags(List.filled_by(300, _ => Kg.units(139 + rng.below(61))))
  result = quote(unpooled_tariff(), Party { travelers, bags }, max_steps: 10_000)
  expect result.floor < result.total and easy_savings(unpooled_tariff(), travelers, result) == []
}
