// What one accepted bag costs, whose it is, and which allowances covered it.
import ./party { Allowance, Bag, Source }
import ./tariff { Kg, Money, Oversize, Price, SpecialItem, Tariff }

pub data Charge {
  bag: Bag,        // with the scale's reading
  traveler: Size,  // a position in the party's travelers
  way: Way = :ordinary,
  covers: List<Cover>,
  extra_fee: Money = 0,   // by piece, if no allowance covers the bag
  heavy_fee: Money = 0,   // by piece, if the bag weighs more than its piece allows
  weight_fee: Money = 0,  // by weight, for kilograms that no allowance covers
  oversize_fee: Money = 0,
}

// How a bag travels. Only a special item has a choice, and only an ordinary bag has covers, or fees
// for its piece or its weight.
pub type Way =
  | ordinary
  | free_place(Source)  // from its own traveler's fare or membership
  | flat_fee(Price)

// This much of a bag's priced weight went on the allowance at this position in the party's
// allowances.
pub data Cover { allowance: Size, kg: Kg }

// What the tariff says about size, for ordinary bags and for each kind of special item.
pub data Sizes { oversize: Oversize, special_items: Map<Text, SpecialItem> = Map() }

pub fn Sizes.new(tariff: Tariff) -> Sizes {
  Sizes { oversize: tariff.oversize, special_items: tariff.special_items }
}

pub fn Sizes.fee_for(self, bag: Bag) -> Price {
  claim result.units == size_fee(bag, self)

  if bag.kind is some(kind) and @special_items.get(kind)?.over_cm is some(over_cm) {
    return Oversize { ..@oversize, over_cm }.fee_for(bag.size_cm)
  }

  @oversize.fee_for(bag.size_cm)
}

pub fn Charge.amount(self) -> Money {
  flat_fee: Money = if @way is :flat_fee(fee) { fee } else { 0 }
  flat_fee + @extra_fee + @heavy_fee + @weight_fee + @oversize_fee
}

pub fn total(charges: [Charge]) -> Money {
  claim result.units == cost(charges)

  charges.sum(charge => charge.amount())
}

// The terms below are for claims.

// There's one charge for each bag, and it names one of the travelers.
pub spec fn charges_each_once(charges: [Charge], bags: [Bag], traveler_count: Int) -> Bool {
  charges.size == bags.size
    and every at, charge in charges { charge.bag == bags[at] and charge.traveler < traveler_count }
}

pub spec fn held_by_travelers(allowances: [Allowance], traveler_count: Int) -> Bool {
  every allowance in allowances { allowance.traveler < traveler_count }
}

pub spec fn sizes_in(tariff: Tariff) -> Sizes {
  Sizes { oversize: tariff.oversize, special_items: tariff.special_items }
}

// In cents. A bag is oversized above its kind's limit, or the tariff's if there's no such limit.
pub spec fn size_fee(bag: Bag, sizes: Sizes) -> Int {
  opaque

  own_limit = if bag.kind is some(kind) { sizes.special_items.get(kind)?.over_cm } else { none }
  if bag.size_cm > (own_limit else sizes.oversize.over_cm) { sizes.oversize.fee.units } else { 0 }
}

pub spec fn pays_for_size(charge: Charge, sizes: Sizes) -> Bool {
  charge.oversize_fee.units == size_fee(charge.bag, sizes)
}

pub spec fn is_heaviest_first(bags: [Bag]) -> Bool {
  opaque

  every i, bag in bags {
    every j in 0..i { bags[j].kg >= bag.kg }
  }
}

// Each of the others is like the bag in its place, but may weigh more. They're heaviest first.
pub spec fn are_alike_or_heavier(others: [Bag], bags: [Bag]) -> Bool {
  others.size == bags.size and is_heaviest_first(others) and every at, bag in bags {
    others[at].kind == bag.kind and others[at].size_cm == bag.size_cm and others[at].kg >= bag.kg
  }
}

pub spec fn flat_fee_of(charge: Charge) -> Int {
  if charge.way is :flat_fee(fee) { fee.units } else { 0 }
}

pub spec fn bags_of(charges: [Charge]) -> List<Bag> { charges.map(charge => charge.bag) }

pub spec fn ordinary_in(charges: [Charge]) -> List<Charge> {
  charges.filter(charge => charge.way is :ordinary)
}

// In tenths of a kilogram.
pub spec fn weights_of(bags: [Bag]) -> List<Int> { bags.map(bag => bag.kg.units) }

// Each of the weights can take the place of a different one of the others, which is no lighter.
pub spec fn is_no_heavier(weights: [Int], others: [Int]) -> Bool {
  weights.size <= others.size and every at, weight in weights { weight <= others[at] }
}

// All the fees, in cents.
pub spec fn cost(charges: [Charge]) -> Int {
  charges.sum(charge => {
    flat_fee_of(charge)
      + charge.extra_fee.units
      + charge.heavy_fee.units
      + charge.weight_fee.units
      + charge.oversize_fee.units
  })
}

// The fees for size, which are the same however the bags are shared out.
pub spec fn size_cost(bags: [Bag], sizes: Sizes) -> Int { bags.sum(bag => size_fee(bag, sizes)) }
