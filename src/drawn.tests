// Quotes parties that are drawn at random, and compares the quotes with the models or each other.
import baggage { Bag, Kg, Party, Tariff, Traveler, quote }
import random
import ./generators { draw_items, draw_party, draw_tariff, draw_tight_group, draw_with_items, pick }
import ./models {
  as_priced, carried_in, cheapest, cheapest_by_sets, cheapest_ways, easy_savings, pooled_price,
  price, price_of_ways, size_fees,
}
import ./samples { piece_tariff, travelers_on, weight_tariff }

// ---- Searches that finish

test "a quote is the cheapest that there is, in any order of weighing" {
  var rng = random.new(each(0..10))
  is_by_piece = each(true, false)
  for _ in 0..100 {
    tariff = draw_tariff(edit rng, is_by_piece)
    traveler_count = 1 + rng.below(3)
    bag_count = rng.below(7)
    var party = draw_party(edit rng, traveler_count, bag_count)
    result = quote(tariff, party)

    accepted = party.bags.filter(bag => bag.kg <= 32)
    nothing_carried = List.filled(party.travelers.size, List<Bag>())
    expect result.total == cheapest(tariff, party.travelers, accepted, nothing_carried)
    expect result.total == cheapest_by_sets(tariff, party.travelers, accepted)
    expect result.total == price(tariff, party.travelers, carried_in(result, party))
    expect result.charges.size == accepted.size and result.floor == result.total

    rng.shuffle(edit party.bags)
    expect quote(tariff, party) == result
  }
}

test "a quote for a family with seven to nine bags is the cheapest" {
  var rng = random.new(each(0..10))
  is_by_piece = each(true, false)
  for _ in 0..20 {
    tariff = draw_tariff(edit rng, is_by_piece)
    traveler_count = 2 + rng.below(5)
    bag_count = 7 + rng.below(3)
    party = draw_party(edit rng, traveler_count, bag_count)
    result = quote(tariff, party)

    accepted = party.bags.filter(bag => bag.kg <= 32)
    expect result.total == cheapest_by_sets(tariff, party.travelers, accepted)
    expect result.total == price(tariff, party.travelers, carried_in(result, party))
    expect result.charges.size == accepted.size and result.floor == result.total
  }
}

test "with items, a quote is the cheapest over all three ways, and naming one never costs more" {
  var rng = random.new(each(0..10))
  is_by_piece = each(true, false)
  for _ in 0..100 {
    (tariff, party) = draw_with_items(edit rng, is_by_piece)
    result = quote(tariff, party)
    accepted = party.bags.filter(bag => bag.kg <= 32)
    expect result.total
      == cheapest_ways(tariff, party.travelers, accepted) + size_fees(tariff, accepted)
    expect result.total == price_of_ways(tariff, party.travelers, result)
    expect result.charges.size == accepted.size and result.floor == result.total

    var changed = copy party
    rng.shuffle(edit changed.bags)
    expect quote(tariff, changed) == result

    changed.bags[0].kind = none
    expect result.total <= quote(tariff, changed).total
  }
}

test "with a tolerance, a quote is the cheapest for lighter bags, and a larger one costs no more" {
  var rng = random.new(each(0..4)), savings = 0
  is_by_piece = each(true, false)
  has_items = each(true, false)
  for _ in 0..40 {
    (exact, drawn) = draw_with_items(edit rng, is_by_piece)
    var party = copy drawn
    for edit bag in party.bags {
      bag.kg += pick<Kg>(edit rng, [0, 0, 0.4, 0.5, 2])
      if not has_items { bag.kind = none }
    }

    untouched = quote(exact, party)
    var earlier = untouched.total
    for tenths in [1, 4, 5, 6, 20] {
      tariff = Tariff { ..exact, tolerance_kg: Kg.units(tenths) }
      priced = party.bags.filter(bag => bag.kg <= 32).map(bag => as_priced(tariff, bag))
      result = quote(tariff, party)
      expect result.total
        == cheapest_ways(tariff, party.travelers, priced) + size_fees(tariff, priced)
      expect result.total == price_of_ways(tariff, party.travelers, result)
      expect result.floor == result.total and result.total <= earlier
      expect result.refused == untouched.refused
      expect result.charges.map(charge => charge.bag) == untouched.charges.map(charge => charge.bag)

      stopped = quote(tariff, party, rng.below(30))
      expect stopped.floor <= result.total <= stopped.total
      expect stopped.total == price_of_ways(tariff, party.travelers, stopped)

      rng.shuffle(edit party.bags)
      expect quote(tariff, party) == result
      if result.total < earlier { savings += 1 }
      earlier = result.total
    }
  }

  expect savings > 0  // Otherwise no tolerance mattered.
}

test "forty items of three kinds get no warning, by piece or if everybody pools" {
  var tariff = each(piece_tariff(), weight_tariff()), rng = random.new(1)
  weighed = draw_items(edit rng, edit tariff, 40, 3)
  travelers = travelers_on(List.filled(each(1, 15, 99), "economy"))
  result = quote(tariff, Party { travelers, bags: weighed })
  expect result.floor == result.total
}

test "a small family gets no warning, even if each bag is of another kind" {
  var tariff = each(piece_tariff(), weight_tariff()), rng = random.new(each(0..3))
  (traveler_count, bag_count) = each((9, 7), (4, 10), (2, 14))
  weighed = draw_items(edit rng, edit tariff, bag_count, bag_count)
  travelers = travelers_on(List.filled(traveler_count, "saver"))
    .map(traveler => Traveler { ..traveler, prepaid: [Kg(1 + rng.below(200 / traveler_count))] })
  result = quote(tariff, Party { travelers, bags: weighed })
  expect result.floor == result.total
}

// ---- Searches that are stopped

test "wherever the search stops, the price is sound, the floor holds, and going on costs no more" {
  var rng = random.new(each(0..4)), above_cheapest = 0
  for _ in 0..400 {
    tariff = draw_tariff(edit rng, is_by_piece: false)
    traveler_count = 2 + rng.below(5)
    bag_count = 4 + rng.below(6)
    var party = draw_party(edit rng, traveler_count, bag_count)
    accepted = party.bags.filter(bag => bag.kg <= 32)
    least = cheapest_by_sets(tariff, party.travelers, accepted)
    pooled = pooled_price(tariff, party.travelers, accepted)

    var earlier = quote(tariff, party, 0).total
    for max_steps in List.filled_by(40, at => Size(at)) + [60, 100, 300, 1000, 1_000_000] {
      result = quote(tariff, party, max_steps)
      expect pooled <= result.floor <= least <= result.total <= earlier
      expect result.total == price(tariff, party.travelers, carried_in(result, party))
      expect result.charges.size == accepted.size

      rng.shuffle(edit party.bags)
      expect quote(tariff, party, max_steps) == result
      earlier = result.total
      if result.total > least { above_cheapest += 1 }
    }

    expect earlier == least
  }

  expect above_cheapest > 0  // Otherwise no search was stopped where it mattered.
}

test "with items, wherever the search stops, the floor holds and going on costs no more" {
  var rng = random.new(each(0..4)), warnings = 0
  is_by_piece = each(true, false)
  for _ in 0..100 {
    (tariff, party) = draw_with_items(edit rng, is_by_piece)
    accepted = party.bags.filter(bag => bag.kg <= 32)
    least = cheapest_ways(tariff, party.travelers, accepted) + size_fees(tariff, accepted)
    others = accepted.filter(bag => bag.kind is none)
    others_alone = if is_by_piece {
      cheapest_by_sets(tariff, party.travelers, others)
    } else {
      pooled_price(tariff, party.travelers, others)
    }

    var earlier = quote(tariff, party, 0).total
    for max_steps in List.filled_by(40, at => Size(at)) + [60, 100, 300, 1000, 1_000_000] {
      result = quote(tariff, party, max_steps)
      expect others_alone <= result.floor <= least <= result.total <= earlier
      expect result.total == price_of_ways(tariff, party.travelers, result)
      expect result.charges.size == accepted.size
      earlier = result.total
      if result.floor < result.total { warnings += 1 }
    }

    expect earlier == least
  }

  expect warnings > 0  // Otherwise no search was stopped.
}

test "wherever a group's search stops, no move or swap saves, and going on costs no more" {
  var rng = random.new(each(0..8)), warnings = 0
  has_items = each(true, false)
  for _ in 0..25 {
    (tariff, party) = draw_tight_group(edit rng, has_items)
    var earlier = quote(tariff, party, 0).total
    for max_steps in List.filled_by(16, at => Size(at * at * at)) {
      result = quote(tariff, party, max_steps)
      expect result.floor <= result.total <= earlier
      expect result.total == price_of_ways(tariff, party.travelers, result)
      earlier = result.total
      if result.floor < result.total {
        expect easy_savings(tariff, party.travelers, result) == []
        warnings += 1
      }
    }
  }

  expect warnings > 0  // Otherwise no search was stopped.
}

// These are too large for the model, and run out of steps both for choices and for packings.
test "with items and separate pools, a higher limit never costs more" {
  var rng = random.new(each(0..4)), improvements = 0
  for _ in 0..5 {
    var tariff = weight_tariff()
    weighed = draw_items(edit rng, edit tariff, 14, 4)
    travelers = travelers_on(List.filled(5, "saver"))
      .map(traveler => Traveler { ..traveler, prepaid: [Kg(20 + rng.below(30))] })
    party = Party { travelers, bags: weighed }
    quotes = List.filled_by(60, at => quote(tariff, party, at * at * at))
    totals = quotes.map(quoted => quoted.total)
    expect totals.reversed().is_sorted() and quotes.all(quoted => quoted.floor <= totals[59])
    if totals[59] < totals[0] { improvements += 1 }
  }

  expect improvements > 0
}
