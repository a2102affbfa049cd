// The tariffs, travelers and bags that the other tests share.
import ./party { Allowance, Bag, Traveler, Weight }
import ./tariff { Limit, Oversize, PieceRates, Pricing, SpecialItem, Tariff, WeightRates }

pub fn piece_rates() -> PieceRates {
  PieceRates { extra_fees: [60, 90, 150], extra_kg: 23, heavy_fee: 75 }
}

pub fn tariff_with(take pricing: Pricing) -> Tariff {
  Tariff {
    currency: "EUR",
    max_kg: 32,
    fares: Map.of_pairs([
      ("light", []),
      ("saver", [15]),
      ("economy", [23]),
      ("business", [32, 32]),
    ]),
    memberships: Map.of_pairs([("gold", [20])]),
    oversize: Oversize { over_cm: 158, fee: 100 },
    pricing,
  }
}

pub fn piece_tariff() -> Tariff { tariff_with(:by_piece(piece_rates())) }

pub fn weight_tariff() -> Tariff {
  tariff_with(:by_weight(WeightRates { fee_per_kg: 12.50, pooling_fares: ["economy", "business"] }))
}

pub fn unpooled_tariff() -> Tariff { tariff_with(:by_weight(WeightRates { fee_per_kg: 12.50 })) }

// Adds skis, strollers and wheelchairs, and a fare for infants.
pub fn with_items(tariff: Tariff) -> Tariff {
  var fares = copy tariff.fares
  fares["infant"] = []
  special_items: Map<Text, SpecialItem> = Map.of_pairs([
    ("skis", SpecialItem { fee: 50, over_cm: 300, free_memberships: ["gold"] }),
    ("stroller", SpecialItem { over_cm: 200, free_fares: ["infant"] }),
    ("wheelchair", SpecialItem { fee: 0, over_cm: 300 }),
  ])

  Tariff { ..tariff, fares, special_items }
}

// A traveler on each of the fares, named T1, T2 and so on.
pub fn travelers_on(fares: [Str]) -> List<Traveler> {
  List.filled_by(fares.size, at => Traveler { name: "T{at + 1}", fare: fares[at] })
}

// Bags of an ordinary size, tagged B1, B2 and so on.
pub fn bags(weights: [Weight]) -> List<Bag> {
  List.filled_by(weights.size, at => Bag { tag: "B{at + 1}", kg: weights[at], size_cm: 150 })
}

// Each inner list is what one traveler's fare grants.
pub fn allowances(held: [List<Limit>]) -> List<Allowance> {
  var all = List<Allowance>()
  for traveler, limits in held {
    for kg in limits { all.push(Allowance { traveler, source: :fare, kg }) }
  }

  all
}
