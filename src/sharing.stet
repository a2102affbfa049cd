// What a search finds for one set of ordinary bags.
import ./packing { Packed }
import ./tariff { Money }

// The prices leave out the fees for size, which are the same however the bags are shared out.
pub data Sharing {
  fees: Money,
  floor: Money,     // No other way costs less.
  packed: Packed?,  // By piece there's none, since there are no pools to pack.
}

pub fn Sharing.packing(self) -> List<Size>? { @packed?.packing }
