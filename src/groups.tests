// Particular groups that don't pool, and whose searches are stopped.
import baggage { Bag, Kg, Party, SpecialItem, Traveler, quote }
import random
import ./models { easy_savings }
import ./samples { travelers_on, unpooled_tariff }

fn group_of(economy: Size, business: Size, saver: Size) -> List<Traveler> {
  travelers_on(
    List.filled(economy, "economy")
      + List.filled(business, "business")
      + List.filled(saver, "saver")
  )
}

test "a group of 16 doesn't pay for a swap, in either order of weighing" {
  set_time_limit(120s)
  bags = samples.bags([
    22.8, 22.4, 22.2, 21.4, 21.3, 20.9, 20.8, 19.9, 19.3, 18.7, 17.3, 16.7, 16.6, 16.6, 15.7, 15.7,
    15.3, 13.6, 12.5, 12.5, 12.4, 12.3, 11.9, 11.5, 11.4, 11.0, 10.6, 10.6, 9.5,
  ])

  travelers = group_of(economy: 10, business: 3, saver: 3)
  result = quote(unpooled_tariff(), Party { travelers, bags })
  expect easy_savings(unpooled_tariff(), travelers, result) == []
  expect 50 <= result.total <= 112.50
  expect quote(unpooled_tariff(), Party { travelers, bags: bags.reversed() }) == result
}

test "a ski club of 20 doesn't pay for a swap" {
  set_time_limit(120s)
  suitcases = samples.bags([
    32, 32, 29.5, 29.3, 28.7, 28.6, 28, 27.9, 27.9, 26.6, 26.5, 26.5, 22.8, 22, 21.7, 18, 17.2,
    17.1, 17, 16.7, 15.6, 15.1, 14.3, 12.8, 10.3, 8.7,
  ])

  skis = samples.bags([
    9, 9, 8.6, 8.3, 7.6, 7.6, 7.5, 6.7, 6.4, 6.4, 6.2, 6.2, 5.9, 5.3, 5.1, 5.1, 4.7, 4.6, 4.6, 4.5,
  ]).map(bag => Bag { ..bag, tag: "skis {bag.tag}", size_cm: 215, kind: "skis" })
  var travelers = group_of(economy: 12, business: 6, saver: 2)
  travelers[12].prepaid = [5]

  tariff = samples.with_items(unpooled_tariff())
  result = quote(tariff, Party { travelers, bags: suitcases + skis })
  expect result.floor == result.total or easy_savings(tariff, travelers, result) == []
  expect result.total <= 125
}

// More steps improve this party's first choice of flat fees. A later choice then no longer looks
// the cheapest, but it still is once bags are swapped.
test "a higher limit doesn't lose a saving that a lower one found by swapping" {
  var tariff = unpooled_tariff()
  tariff.special_items["x"] = SpecialItem { fee: 40 }
  tariff.special_items["y"] = SpecialItem { fee: 30 }
  var bags = samples.bags([26.9, 25.8, 24.1, 21, 20.7, 19.6, 17.5, 9.9, 10.6, 8.7, 6.2, 6.1])
  for at, kind in ["x", "y", "x", "y"] { bags[8 + at].kind = Text(kind) }

  party = Party { travelers: group_of(economy: 5, business: 1, saver: 1), bags }
  totals = List.filled_by(40, at => quote(tariff, party, at * 50).total)
  expect totals.reversed().is_sorted() and totals[39] < totals[0]
}

test "no move or swap saves for the largest group" {
  set_time_limit(120s)
  var rng = random.new(1)
  travelers = group_of(economy: 20, business: 70, saver: 9)
  bags = samples.bags(List.filled_by(300, _ => Kg.units(139 + rng.below(61))))
  result = quote(unpooled_tariff(), Party { travelers, bags }, max_steps: 10_000)
  expect result.floor < result.total and easy_savings(unpooled_tariff(), travelers, result) == []
}
