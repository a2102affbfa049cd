import ./samples

test "fares are spent first, then memberships, then prepaid extras" {
  travelers = [
    Traveler { name: "Ann", fare: "economy", membership: "gold", prepaid: [10] },
    Traveler { name: "Bob", fare: "light" },
    Traveler { name: "Cy", fare: "business" },
  ]

  expect allowances(samples.piece_tariff(), travelers) == [
    Allowance { traveler: 0, source: :fare, kg: 23 },
    Allowance { traveler: 2, source: :fare, kg: 32 },
    Allowance { traveler: 2, source: :fare, kg: 32 },
    Allowance { traveler: 0, source: :membership, kg: 20 },
    Allowance { traveler: 0, source: :prepaid, kg: 10 },
  ]
}

test "a fare or a membership that the tariff lacks isn't taken for no allowance" {
  tariff = samples.piece_tariff()
  expect allowances(tariff, [Traveler { name: "Ann", fare: "first" }]) fails :fare("first")
  expect allowances(tariff, [
    Traveler { name: "Ann", fare: "light", membership: "tin" },
  ]) fails :membership("tin")
}

test "equal allowances are each listed" {
  ann = Traveler { name: "Ann", fare: "business", prepaid: [32, 32] }
  expect allowances(samples.piece_tariff(), [ann]).map(allowance => allowance.source)
    == [:fare, :fare, :prepaid, :prepaid]
}
