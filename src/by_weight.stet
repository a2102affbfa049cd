// Prices bags by weight. Each bag draws on the kilograms that its traveler may use, and the party
// pays for those that nothing covers.
import ./charge { Charge, Cover }
import ./packing
import ./party { Allowance, Bag }
import ./tariff { Kg, Oversize, Price }

// The kilograms that a party can use. `is_pooled` has an item for each traveler.
pub data Kilograms {
  allowances: List<Allowance>,
  is_pooled: List<Bool>,
  fee_per_kg: Price,
  oversize: Oversize,
}

// Returns the cheapest charges for the bags, which have to come heaviest first.
pub fn Kilograms.charges(self, bags: [Bag], max_steps: Size) -> List<Charge> {
  holders = packing.pack(bags.map(bag => Kg(bag.kg)), @capacities(), max_steps)
  @bill(bags, holders)
}

// The kilograms that each traveler has to fill. The shared ones are all counted for the first
// traveler who shares them, so that they're counted once.
fn Kilograms.capacities(self) -> List<Kg> {
  var capacities = List.filled(@is_pooled.size, Kg(0))
  first_pooled = @is_pooled.find(true)
  for allowance in @allowances {
    owner = allowance.traveler
    holder = if @is_pooled[owner] and first_pooled is some(first) { first } else { owner }
    capacities[holder] += allowance.kg
  }

  capacities
}

// Charges for each bag, drawing on what its holder may use.
fn Kilograms.bill(self, bags: [Bag], holders: [Size]) -> List<Charge> {
  var left = @allowances.map(allowance => Kg(allowance.kg))
  var charges = List<Charge>(), excess = Kg(0)
  for at, bag in bags {
    covers = @draw(edit left, holders[at], bag.kg)

    // The party's excess is rounded up once, so a bag pays for the kilograms that it starts.
    paid_kg = excess.to_int(:ceiling)
    excess += bag.kg - covers.sum(cover => cover.kg)
    charges.push(Charge {
      bag,
      traveler: @largest_giver(covers) else holders[at],
      covers,
      weight_fee: @fee_per_kg * (excess.to_int(:ceiling) - paid_kg),
      oversize_fee: @oversize.fee_for(bag.size_cm),
    })
  }

  charges
}

// Takes up to `wanted` from what's left of the allowances that the traveler may use, in order.
fn Kilograms.draw(self, edit left: List<Kg>, traveler: Size, wanted: Kg) -> List<Cover> {
  var covers = List<Cover>(), uncovered = wanted
  for at, allowance in @allowances {
    kg = min(uncovered, left[at])
    if kg > 0 and @may_use(traveler, allowance) {
      covers.push(Cover { allowance: at, kg })
      left[at] -= kg
      uncovered -= kg
    }
  }

  covers
}

fn Kilograms.may_use(self, traveler: Size, allowance: Allowance) -> Bool {
  traveler == allowance.traveler or (@is_pooled[traveler] and @is_pooled[allowance.traveler])
}

// The traveler whose allowance covers most of a bag, if any does.
fn Kilograms.largest_giver(self, covers: [Cover]) -> Size? {
  largest = try covers.max_by(cover => cover.kg)
  @allowances[largest.allowance].traveler
}
