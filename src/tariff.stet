// What the airline supplies: allowances by fare and membership, and its charges.
import json { Json }
import ./labels

pub type Money = Decimal(2)
pub type Kg = Decimal(1)

// Claims count weights in tenths of a kilogram.
pub spec fn tenths(amounts: [Kg]) -> List<Int> { amounts.map(amount => amount.units) }

// These two ranges are far beyond any airline's. They keep a party's sums from overflowing.
pub type Price = Money where 0 <= it <= 1_000_000_000
pub type Limit = Kg where 0 < it <= 1000

// How much too high a scale may read.
pub type Tolerance = Kg where 0 <= it <= 2

// A bag's length, width and height, added up.
pub type Cm = Int where it > 0

// Fares and memberships each grant a list of allowances. By piece, an allowance carries one bag of
// up to its weight. By weight, its kilograms can be spread over any number of bags.
pub data Tariff {
  currency: Text,
  max_kg: Limit,  // the absolute limit for one bag
  fares: Map<Text, List<Limit>>,
  memberships: Map<Text, List<Limit>> = Map(),
  oversize: Oversize,
  pricing: Pricing,
  special_items: Map<Text, SpecialItem> = Map(),  // by kind, such as "skis"
  tolerance_kg: Tolerance = 0,  // taken off each accepted bag's weight before it's priced
}
  where pricing.pools_only(fares), "pooling_fares names a fare that isn't in fares",
    special_items.all((_, item) => item.free_fares.all(fare => fares.has(fare))),
    "free_fares names a fare that isn't in fares",
    special_items.all((_, item) => item.free_memberships.all(name => memberships.has(name))),
    "free_memberships names a membership that isn't in memberships",
    special_items.all((_, item) => (item.over_cm else oversize.over_cm) >= oversize.over_cm),
    "a special item's over_cm is below the tariff's",
    labels.first_repeat(special_items.keys()) is none,
    "two special items have names that read the same",
    special_items.all((kind, _) => not labels.is_blank_or_padded(kind)),
    "a special item's name is blank, or has space at an end"

pub Tariff is Json

pub data Oversize { over_cm: Cm, fee: Price }

// The terms for one kind of special item. An item may also travel as an ordinary bag.
pub data SpecialItem {
  fee: Price? = none,   // a flat fee, which uses no allowance and covers any weight
  over_cm: Cm? = none,  // in place of the tariff's, however the item travels

  // A traveler has a free place for one item if their fare is listed, and another if their
  // membership is.
  free_fares: List<Text> = [],
  free_memberships: List<Text> = [],
}

pub type Pricing = by_piece(PieceRates) | by_weight(WeightRates)

pub data PieceRates {
  extra_fees: ExtraFees,
  extra_kg: Limit,   // what an extra piece may weigh before it's heavy
  heavy_fee: Price,  // for a bag that weighs more than its piece allows
}

// The fees for one traveler's first extra piece, their second, and so on. The last one repeats.
pub type ExtraFees = List<Price>
  where it.size > 0 and it.is_sorted(), "needs at least one fee, and none below the one before it"

pub data WeightRates {
  fee_per_kg: Price,
  pooling_fares: List<Text> = [],  // Travelers on these fares share their kilograms.
}

// A misspelled fare would otherwise stop its travelers from pooling, and nobody would be told.
fn Pricing.pools_only(self, fares: Map<Text, List<Limit>>) -> Bool {
  match self {
    :by_piece(_) => true
    :by_weight(rates) => rates.pooling_fares.all(fare => fares.has(fare))
  }
}

pub fn Tariff.accepts(self, kg: Kg) -> Bool { kg <= @max_kg }

pub fn Oversize.fee_for(self, size_cm: Cm) -> Price {
  if size_cm > @over_cm { @fee } else { 0 }
}

// The fee for another extra piece, to a traveler who already has `earlier` of them.
pub fn PieceRates.extra_fee(self, earlier: Size) -> Price {
  @extra_fees[min(earlier, @extra_fees.size - 1)]
}
