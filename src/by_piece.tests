import random
import ./party { Weight }
import ./samples { bags }

fn pieces(held: [List<Limit>]) -> Pieces {
  Pieces {
    allowances: samples.allowances(held),
    traveler_count: held.size,
    rates: samples.piece_rates(),
    sizes: Sizes { oversize: samples.piece_tariff().oversize },
  }
}

test "the heavy bag goes to the traveler whose allowance takes it" {
  charges = pieces([[23], [32]]).charges(bags([30, 23]))
  expect charges.map(charge => charge.traveler) == [1, 0]
  expect charges.map(charge => charge.covers)
    == [[Cover { allowance: 1, kg: 30 }], [Cover { allowance: 0, kg: 23 }]]
  expect total(charges) == 0
}

test "a bag that's heavy anywhere leaves the larger allowance to one that fits it" {
  charges = pieces([[23], [15]]).charges(bags([30, 20]))
  expect charges.map(charge => charge.traveler) == [1, 0]
  expect charges.map(charge => charge.heavy_fee) == [75, 0]
}

test "everyone gets a first extra piece before anyone pays for a second" {
  charges = pieces([[], []]).charges(bags([9, 8, 7, 6, 5, 4, 3]))
  expect charges.map(charge => charge.traveler) == [0, 1, 0, 1, 0, 1, 0]
  expect charges.map(charge => charge.extra_fee) == [60, 60, 90, 90, 150, 150, 150]
}

test "each extra fee is paid once, though a heavy bag that's listed first may pay a later one" {
  charges = pieces([[]]).charges(bags([30, 20, 10]))
  expect charges.map(charge => charge.extra_fee) == [150, 60, 90]
}

test "an extra piece is bought only while it costs less than the heavy fee" {
  charges = pieces([[15, 15]]).charges(bags([20, 19]))
  expect charges.map(charge => (charge.extra_fee, charge.heavy_fee)) == [(60, 0), (0, 75)]
}

test "an extra piece isn't bought if it costs the same as the heavy fee" {
  rates = PieceRates { ..samples.piece_rates(), heavy_fee: 60 }
  charges = Pieces { ..pieces([[15]]), rates }.charges(bags([20]))
  expect charges.map(charge => (charge.extra_fee, charge.heavy_fee)) == [(0, 60)]
}

test "one bag can be extra, heavy and oversized" {
  trunk = Bag { tag: "trunk", kg: 23.1, size_cm: 159 }
  expect pieces([[]]).charges([trunk]) == [
    Charge { bag: trunk, traveler: 0, covers: [], extra_fee: 60, heavy_fee: 75, oversize_fee: 100 },
  ]
}

test "a later allowance is left unused if an earlier one does as well" {
  expect pieces([[23, 15]]).charges(bags([each(10, 30)]))[0].covers[0].allowance == 0
}

test "the fees that are worked out from the weights alone are those that the bags are charged" {
  var rng = random.new(each(0..4))
  for _ in 0..200 {
    held = List.filled_by(1 + rng.below(4), _ => {
      List.filled_by(rng.below(4), _ => Limit(Kg(20 + rng.below(7))))
    })

    weights = List.filled_by(rng.below(14), _ => Kg(20 + rng.below(7))).sorted().reversed()
    party = pieces(held)
    expect party.least_fees(weights, party.largest_first())
      == total(party.charges(bags(weights.map(kg => Weight(kg)))))
  }
}
