import ./charge { total }
import ./samples { bags }
import ./tariff { Limit }

fn charges_for(held: [List<Limit>], is_pooled: [Bool], bags: [Bag]) -> List<Charge> {
  kilograms = Kilograms {
    allowances: samples.allowances(held),
    is_pooled,
    fee_per_kg: 10,
    sizes: Sizes { oversize: samples.piece_tariff().oversize },
  }

  sharing = kilograms.share(bags.map(bag => Kg(bag.kg)), kilograms.capacities(), 1000)
  charges = kilograms.bill(bags, sharing.packing() else panic("kilograms are packed"))
  expect sharing.floor == charges.sum(charge => charge.weight_fee) and sharing.fees == sharing.floor
  charges
}

test "a pooled bag draws on several allowances, and belongs to the one who gives most" {
  charges = charges_for([[20], [20]], [true, true], bags([28, 12]))
  expect charges.map(charge => charge.covers) == [
    [Cover { allowance: 0, kg: 20 }, Cover { allowance: 1, kg: 8 }],
    [Cover { allowance: 1, kg: 12 }],
  ]

  expect charges.map(charge => charge.traveler) == [0, 1]
  expect total(charges) == 0
}

test "a pooled bag belongs to the one who gives most from all of their allowances" {
  expect charges_for([[10, 10], [12]], [true, true], bags([32]))[0].traveler == 0
  expect charges_for([[12], [10, 10]], [true, true], bags([32]))[0].traveler == 1
}

test "of two who give as much, the bag belongs to the one whose allowance is spent first" {
  expect charges_for([[], [8, 8], [16]], [true, true, true], bags([32]))[0].traveler == 1
}

test "it takes two to pool" {
  charges = charges_for([[20], [20]], [each(false, true), false], bags([28, 12]))
  expect charges.map(charge => charge.weight_fee) == [80, 0]
}

test "a traveler who doesn't pool still carries bags beside those who do" {
  charges = charges_for([[15], [20], [15]], [true, false, true], bags([30, 12, 8]))
  expect charges.map(charge => charge.traveler) == [0, 1, 1]
  expect total(charges) == 0
}

test "a traveler's own allowances combine without pooling" {
  expect total(charges_for([[20, 10]], [false], bags([30]))) == 0
}

test "the party's excess is rounded up once" {
  charges = charges_for([[20], [20], [20]], [false, false, false], bags([20.5, 20.4, 20.2]))
  expect charges.map(charge => charge.weight_fee) == [10, 0, 10]
}

test "a bag that's fully covered pays nothing, wherever it's listed" {
  charges =
    charges_for([[30], [20], [10], [5]], [false, false, false, false], bags([30, 22.5, 10, 7]))
  expect charges.map(charge => charge.weight_fee) == [0, 30, 0, 20]
}

test "with no allowance every kilogram is paid for, and so is size" {
  trunk = Bag { tag: "trunk", kg: 9, size_cm: 159 }
  expect charges_for([[]], [true], [trunk])
    == [Charge { bag: trunk, traveler: 0, covers: [], weight_fee: 90, oversize_fee: 100 }]
}
