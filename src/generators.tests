// Draws tariffs and parties at random, for the tests in drawn.tests.
import baggage {
  Bag, Kg, Limit, Money, Oversize, Party, PieceRates, Price, SpecialItem, Tariff, Traveler,
  WeightRates,
}
import random { Rng }
import ./models { limits_of }
import ./samples

// Few values are drawn, and close together, so that ties and near misses are common.
pub fn pick<T: Copy>(edit rng: Rng, choices: [T]) -> T { choices[rng.below(choices.size)] }

fn draw_limits(edit rng: Rng, most: Int) -> List<Limit> {
  List.filled_by(rng.below(most + 1), _ => pick<Limit>(edit rng, [10, 15, 23, 32]))
}

fn draw_price(edit rng: Rng) -> Price { pick<Price>(edit rng, [0, 30, 60, 60.01, 75, 200]) }

pub fn draw_tariff(edit rng: Rng, is_by_piece: Bool) -> Tariff {
  piece_rates = PieceRates {
    extra_fees: List.filled_by(1 + rng.below(3), _ => draw_price(edit rng)).sorted(),
    extra_kg: pick<Limit>(edit rng, [15, 23, 32]),
    heavy_fee: draw_price(edit rng),
  }

  pooling_fares =
    pick<List<Text>>(edit rng, [[], ["a"], ["a"], ["a", "b"], ["b", "c"], ["a", "b", "c"]])
  weight_rates = WeightRates { fee_per_kg: draw_price(edit rng), pooling_fares }
  Tariff {
    currency: "EUR",
    max_kg: 32,
    fares: Map.of_pairs([
      ("a", draw_limits(edit rng, 2)),
      ("b", draw_limits(edit rng, 2)),
      ("c", draw_limits(edit rng, 1)),
    ]),
    memberships: Map.of_pairs([("gold", draw_limits(edit rng, 1))]),
    oversize: Oversize { over_cm: 158, fee: draw_price(edit rng) },
    pricing: if is_by_piece { :by_piece(piece_rates) } else { :by_weight(weight_rates) },
  }
}

pub fn draw_party(edit rng: Rng, traveler_count: Size, bag_count: Size) -> Party {
  travelers = List.filled_by(traveler_count, at => Traveler {
    name: "T{at}",
    fare: pick<Str>(edit rng, ["a", "b", "c"]),
    membership: if rng.below(3) == 0 { "gold" } else { none },
    prepaid: if rng.below(3) == 0 { draw_limits(edit rng, 2) } else { [] },
  })

  bags = List.filled_by(bag_count, at => Bag {
    tag: "B{at}",
    kg: pick<Kg>(edit rng, [0.1, 7.7, 10, 12.4, 15, 15.1, 19.6, 23, 23.1, 28.3, 32, 32.1]),
    size_cm: pick<Int>(edit rng, [100, 158, 159]),
  })

  Party { travelers, bags }
}

fn draw_item(edit rng: Rng) -> SpecialItem {
  SpecialItem {
    fee: if rng.below(6) == 0 { none } else { draw_price(edit rng) },
    over_cm: if rng.below(2) == 0 { none } else { 158 + rng.below(2) },
    free_fares: pick<List<Text>>(edit rng, [[], [], [], ["a"], ["b", "c"]]),
    free_memberships: pick<List<Text>>(edit rng, [[], ["gold"]]),
  }
}

// About two in three of the bags are items, of three kinds.
pub fn draw_with_items(edit rng: Rng, is_by_piece: Bool) -> (Tariff, Party) {
  var tariff = draw_tariff(edit rng, is_by_piece)
  for kind in ["x", "y", "z"] { tariff.special_items[kind] = draw_item(edit rng) }

  traveler_count = 1 + rng.below(4)
  bag_count = 2 + rng.below(6)
  var party = draw_party(edit rng, traveler_count, bag_count)
  for edit bag in party.bags {
    if rng.below(3) > 0 { bag.kind = pick<Text>(edit rng, ["x", "x", "y", "z"]) }
  }

  (tariff, party)
}

// A group whose bags weigh about as much as its allowances, which is where searches are stopped.
// Few fares pool, and the lighter bags may be items with flat fees that are close to their price.
pub fn draw_tight_group(edit rng: Rng, has_items: Bool) -> (Tariff, Party) {
  pooling_fares = pick<List<Text>>(edit rng, [[], [], ["saver"], ["light", "business"]])
  var tariff = samples.tariff_with(:by_weight(WeightRates { fee_per_kg: 12.50, pooling_fares }))
  tariff.tolerance_kg = pick<Kg>(edit rng, [0, 0, 0.5])
  for kind in ["x", "y", "z"] {
    tariff.special_items[kind] = SpecialItem { fee: Money(5 + rng.below(60)) }
  }

  travelers = List.filled_by(5 + rng.below(10), at => Traveler {
    name: "T{at}",
    fare: pick<Str>(edit rng, ["light", "saver", "economy", "economy", "economy", "business"]),
    prepaid: if rng.below(3) == 0 { [Kg(1 + rng.below(10))] } else { [] },
  })

  var bags = List<Bag>()
  var tenths = travelers.sum(traveler => limits_of(tariff, traveler).sum(limit => limit.units))
  while tenths > 0 {
    var bag = Bag { tag: "B{bags.size}", kg: Kg.units(90 + rng.below(140)), size_cm: 150 }
    if has_items and rng.below(3) == 0 {
      bag = Bag {
        ..bag,
        kg: Kg.units(40 + rng.below(60)),
        kind: pick<Text>(edit rng, ["x", "y", "z"]),
      }
    }

    tenths -= bag.kg.units
    bags.push(bag)
  }

  (tariff, Party { travelers, bags })
}

// Each bag weighs 10 to 32 kg, and they're dealt out to the kinds in turn.
pub fn draw_items(edit rng: Rng, edit tariff: Tariff, count: Size, kinds: Int) -> List<Bag> {
  for kind in 0..kinds {
    tariff.special_items["kind {kind}"] = SpecialItem { fee: Money(40 + rng.below(200)) }
  }

  List.filled_by(count, at => Bag {
    tag: "B{at}",
    kg: Kg.units(100 + rng.below(221)),
    size_cm: 150,
    kind: "kind {at % kinds}",
  })
}
