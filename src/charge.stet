// What one accepted bag costs, whose it is, and which allowances covered it.
import ./party { Bag }
import ./tariff { Kg, Money }

pub data Charge {
  bag: Bag,
  traveler: Size,  // a position in the party's travelers
  covers: List<Cover>,
  extra_fee: Money = 0,   // by piece, if no allowance covers the bag
  heavy_fee: Money = 0,   // by piece, if the bag weighs more than its piece allows
  weight_fee: Money = 0,  // by weight, for kilograms that no allowance covers
  oversize_fee: Money = 0,
}

// This much of a bag's weight went on the allowance at this position in the party's allowances.
pub data Cover { allowance: Size, kg: Kg }

pub fn Charge.amount(self) -> Money { @extra_fee + @heavy_fee + @weight_fee + @oversize_fee }

pub fn total(charges: [Charge]) -> Money { charges.sum(charge => charge.amount()) }
