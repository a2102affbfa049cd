// Prices ordinary bags, by piece or by weight. The search for the cheapest ways tries many sets of
// them, so a set is first priced from its weights alone, in a time that hardly grows with the
// number of allowances. Only the set that's chosen is charged bag by bag.
import ./by_piece { Pieces }
import ./by_weight { Kilograms }
import ./charge { Charge, Sharing, Sizes }
import ./party { Allowance, Bag, Traveler }
import ./tariff { Kg, Money, Tariff }

pub type Rules = by_piece(Pieces) | by_weight(Kilograms)

pub type Ordinary {
  pub readonly rules: Rules,

  // By piece, the allowances' limits, largest first. By weight, each traveler's kilograms to fill.
  rooms: List<Kg>,
}

pub fn Ordinary.new(tariff: Tariff, travelers: [Traveler], allowances: [Allowance]) -> Ordinary {
  sizes = Sizes { oversize: tariff.oversize, special_items: tariff.special_items }
  match tariff.pricing {
    :by_piece(rates) => {
      pieces = Pieces { allowances, traveler_count: travelers.size, rates, sizes }
      Ordinary { rooms: pieces.largest_first(), rules: :by_piece(pieces) }
    }
    :by_weight(rates) => {
      is_pooled = travelers.map(traveler => rates.pooling_fares.has(traveler.fare))
      kilograms = Kilograms { allowances, is_pooled, fee_per_kg: rates.fee_per_kg, sizes }
      Ordinary { rooms: kilograms.capacities(), rules: :by_weight(kilograms) }
    }
  }
}

// No way to share out the weights costs less. It takes no search, since it lets everybody pool.
pub fn Ordinary.quick_floor(self, weights: [Kg]) -> Money {
  match @rules {
    :by_piece(pieces) => pieces.least_fees(weights, @rooms)
    :by_weight(kilograms) => kilograms.pooled_fees(weights, @rooms)
  }
}

// Whether `max_steps` is enough to try every way to share out so many bags.
pub fn Ordinary.is_sure_to_finish(self, bag_count: Size, max_steps: Size) -> Bool {
  pools = if @rules is :by_weight(_) { @rooms.count(room => room > 0) } else { 0 }
  pools <= 1 or ((pools + 1).checked_pow(bag_count) is some(ways) and ways <= max_steps)
}

// Returns the cheapest way to share out the weights that can be found within `max_steps`.
pub fn Ordinary.share(self, weights: [Kg], max_steps: Size) -> Sharing {
  match @rules {
    :by_piece(pieces) => {
      fees = pieces.least_fees(weights, @rooms)
      Sharing { fees, floor: fees }
    }
    :by_weight(kilograms) => kilograms.share(weights, @rooms, max_steps)
  }
}

// Returns a charge for each bag, given a sharing of their weights.
pub fn Ordinary.charges(self, bags: [Bag], sharing: Sharing) -> List<Charge> {
  match @rules {
    :by_piece(pieces) => pieces.charges(bags)
    :by_weight(kilograms) => kilograms.bill(bags, sharing.holders)
  }
}
