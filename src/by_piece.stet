// Prices bags by the piece. Each bag takes one allowance or one extra piece, and pays the heavy fee
// if it weighs more than that allows.
import ./charge { Charge, Cover, total }
import ./party { Allowance, Bag }
import ./tariff { Limit, Oversize, PieceRates }

// The pieces that a party can use. They're numbered from 0: first the allowances, and then extra
// pieces without end. Those go round the travelers in turn, which puts the cheapest first.
pub data Pieces {
  allowances: List<Allowance>,
  traveler_count: Int where it > 0,
  rates: PieceRates,
  oversize: Oversize,
}

// Returns the cheapest charges for the bags, which have to come heaviest first.
pub fn Pieces.charges(self, bags: [Bag]) -> List<Charge> {
  // Buying an extra piece can cost less than the heavy fee that it saves, so try each number of
  // them. A tie goes to the fewest.
  needed = max(bags.size - @allowances.size, 0)
  var cheapest = @charges_with(bags, needed)
  for extra_count in (needed + 1)..=bags.size {
    candidate = @charges_with(bags, extra_count)
    if total(candidate) < total(cheapest) { cheapest = candidate }
  }

  cheapest
}

// Charges for the bags, using at most `extra_count` extra pieces.
fn Pieces.charges_with(self, bags: [Bag], extra_count: Size) -> List<Charge> {
  limits = List.filled_by(@allowances.size + extra_count, piece => @limit(piece))
  chosen = choose_pieces(bags, limits)
  List.filled_by(bags.size, at => @charge(bags[at], chosen[at]))
}

fn Pieces.limit(self, piece: Size) -> Limit {
  if piece < @allowances.size { @allowances[piece].kg } else { @rates.extra_kg }
}

fn Pieces.charge(self, bag: Bag, piece: Size) -> Charge {
  heavy_fee = if bag.kg > @limit(piece) { @rates.heavy_fee } else { 0 }
  oversize_fee = @oversize.fee_for(bag.size_cm)
  if @allowances.get(piece) is some(allowance) {
    cover = Cover { allowance: piece, kg: min(bag.kg, allowance.kg) }
    return Charge { bag, traveler: allowance.traveler, covers: [cover], heavy_fee, oversize_fee }
  }

  extra = piece - @allowances.size
  extra_fee = @rates.extra_fee(extra / @traveler_count)
  Charge { bag, traveler: extra % @traveler_count, covers: [], extra_fee, heavy_fee, oversize_fee }
}

// Gives each bag its own piece, with as few bags as possible over their piece's limit.
//
// A piece that fits one bag fits all the lighter ones after it, so a bag loses them nothing by
// taking the first that fits. The bags that fit nowhere wait, and take what the others leave.
fn choose_pieces(bags: [Bag], limits: [Limit]) -> List<Size> {
  var is_taken = List.filled(limits.size, false)
  fitting = bags.map(bag => take_first(edit is_taken, piece => bag.kg <= limits[piece]))
  fitting.map(piece => {
    piece else take_first(edit is_taken, _ => true) else panic("there's a piece for each bag")
  })
}

fn take_first(edit is_taken: List<Bool>, suits: fn(Size) -> Bool) -> Size? {
  for piece in 0..is_taken.size {
    if not is_taken[piece] and suits(piece) {
      is_taken[piece] = true
      return piece
    }
  }

  none
}
