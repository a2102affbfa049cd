import ./src/samples { bags, piece_tariff, travelers_on, unpooled_tariff, weight_tariff }
import ./src/tariff { Kg }

fn family() -> Party {
  Party {
    travelers: [
      Traveler { name: "Ann", fare: "economy", membership: "gold" },
      Traveler { name: "Bob", fare: "economy", prepaid: [23] },
      Traveler { name: "Cy", fare: "saver" },
    ],
    bags: bags([18, 27.5, 22, 33, 12, 21, 9.4]),
  }
}

fn party_of(names: [Str], tags: [Str], kg: Weight = 20) -> Party {
  Party {
    travelers: names.map(name => Traveler { name, fare: "economy" }),
    bags: tags.map(tag => Bag { tag, kg, size_cm: 150 }),
  }
}

// Items of an ordinary size, tagged by their kind and weight.
fn items(kind: Str, weights: [Weight]) -> List<Bag> {
  weights.map(kg => Bag { tag: "{kind} {kg}", kg, size_cm: 150, kind: Text(kind) })
}

fn allowing(tolerance_kg: Tolerance, tariff: Tariff) -> Tariff { Tariff { ..tariff, tolerance_kg } }

// Lists whose allowance each cover is on, and where it comes from.
fn spent(quoted: Quote) -> List<Text> {
  quoted.charges.flat_map(charge => charge.covers).map(cover => {
    allowance = quoted.allowances[cover.allowance]
    "{allowance.traveler} {allowance.source.name} {cover.kg}"
  })
}

fn ways_in(quoted: Quote) -> List<(Size, Way)> {
  quoted.charges.map(charge => (charge.traveler, charge.way))
}

// ---- Prices and refusals

test "a family's seven bags, by piece" {
  result = quote(piece_tariff(), family())
  expect result.refused.map(bag => bag.tag) == ["B4"]
  expect result.charges.map(charge => charge.bag.tag) == ["B2", "B3", "B6", "B1", "B5", "B7"]
  expect result.total == 135  // Six bags on five pieces, and one is heavy: 60 + 75.
}

test "a family's seven bags, by weight" {
  // 109.9 kg are accepted, and the allowances come to 104. That's 6 kg to pay for.
  expect quote(weight_tariff(), family()).total == 75
}

test "no bags cost nothing" {
  party = Party { travelers: travelers_on(["light"]), bags: [] }
  expect quote(each(piece_tariff(), weight_tariff()), party).total == 0
}

test "a bag over the absolute limit is refused with allowance to spare, and costs nothing" {
  trunk = Bag { tag: "trunk", kg: each(32.1, 5000), size_cm: 300 }
  party = Party { travelers: travelers_on(["business", "business"]), bags: [trunk] }
  result = quote(each(piece_tariff(), weight_tariff()), party)
  expect result.refused == [trunk] and result.charges.is_empty() and result.total == 0
}

test "prepaid kilograms are spent last in their pool, but not last in the party" {
  bo = Traveler { name: "Bo", fare: "economy" }
  pooling = Traveler { name: "Ann", fare: "economy", prepaid: [20] }
  expect spent(quote(weight_tariff(), Party { travelers: [pooling, bo], bags: bags([30]) }))
    == ["0 fare 23.0", "1 fare 7.0"]

  alone = Traveler { ..pooling, fare: "saver" }
  expect spent(quote(weight_tariff(), Party { travelers: [alone, bo], bags: bags([20]) }))
    == ["0 fare 15.0", "0 prepaid 5.0"]
}

// ---- The order of the bags

test "bags that weigh the same are charged alike in either order" {
  tariff = each(piece_tariff(), weight_tariff())
  party = Party { travelers: travelers_on(["economy"]), bags: bags([20, 20, 20]) }
  expect quote(tariff, party) == quote(tariff, Party { ..party, bags: party.bags.reversed() })
}

test "charged and refused bags are listed heaviest first, then largest first, then by tag" {
  weighed = [
    ("b", 20, 150),
    ("z", 40, 100),
    ("a", 20, 150),
    ("c", 20, 151),
    ("y", 40, 100),
    ("d", 21, 90),
    ("x", 33, 200),
  ].map(((tag, kg, size_cm)) => Bag { tag, kg: Kg(kg), size_cm })
  party = Party { travelers: travelers_on(["economy"]), bags: weighed }
  result = quote(each(piece_tariff(), weight_tariff()), party)
  expect result.charges.map(charge => charge.bag.tag) == ["d", "c", "a", "b"]
  expect result.refused.map(bag => bag.tag) == ["y", "z", "x"]
}

// ---- Who gets a quote

test "a party that can't be right is rejected" {
  tariff = piece_tariff()
  Party { travelers, bags: weighed } = family()
  expect quote(tariff, Party { travelers: [], bags: weighed }) fails BadParty.no_travelers
  expect quote(tariff, Party {
    travelers: travelers + [travelers[1]],
    bags: weighed,
  }) fails BadParty.repeated_name("Bob")

  expect quote(tariff, Party { travelers, bags: weighed + bags([40]) }) fails BadParty.repeated_tag(
    "B1"
  )
}

test "a party may be as large as the limits, and no larger" {
  tariff = weight_tariff()
  travelers = travelers_on(List.filled(100, "economy"))
  weighed = bags(List.filled(301, 1))
  expect quote(tariff, Party { travelers: travelers[..99], bags: weighed[..300] }).total == 0
  expect quote(tariff, Party { travelers, bags: [] }) fails BadParty.too_many_travelers
  expect quote(tariff, Party {
    travelers: travelers[..1],
    bags: weighed,
  }) fails BadParty.too_many_bags
}

// ---- Names and tags

test "a blank or padded name or tag is rejected, even on a bag that would be refused" {
  tariff = each(piece_tariff(), weight_tariff())
  pad = each(" ", "\t", "\r", "\n", "\u{a0}", "\u{b}", "\u{c}")
  bad: Text = each("", "{pad}", "{pad}x", "x{pad}")
  expect quote(tariff, party_of(["x", bad], ["x"])) fails BadParty.blank_or_padded_name(name)
    and name == bad
  expect quote(
    tariff,
    party_of(["x"], ["x", bad], each(20, 33)),
  ) fails BadParty.blank_or_padded_tag(tag) and tag == bad
}

test "a tab inside a name reads as a space" {
  party = party_of(["Ann Lee", "Ann\tLee"], [])
  expect quote(piece_tariff(), party) fails BadParty.repeated_name("Ann\tLee")
}

test "spaces inside and capitals are kept as they are" {
  other = each("ann lee", "Ann  Lee", "Ann\t Lee", "Zoë")
  result = quote(piece_tariff(), party_of(["Ann Lee", other], ["Ann Lee", other]))
  expect result.total == 0 and result.charges.any(charge => charge.bag.tag == other)
}

test "accents, capitals and alphabets tell names and tags apart, and nothing is rewritten" {
  party = party_of(["Zo\u{eb}", "Zoe", "zoe\u{308}"], ["red\u{200e}", "A1", "\u{410}1"])
  result = quote(piece_tariff(), party)
  expect result.total == 0
  expect result.charges.map(charge => charge.bag.tag) == ["A1", "red\u{200e}", "\u{410}1"]
}

test "a fare or a membership may still be blank or padded" {
  var tariff = piece_tariff()
  tariff.memberships[""] = [23]
  tariff = Tariff { ..tariff, fares: Map.of_pairs([("economy ", [23])]) }
  ann = Traveler { name: "Ann", fare: "economy ", membership: "" }
  expect quote(tariff, Party { travelers: [ann], bags: bags([20, 20]) }).total == 0
}

// ---- Special items

test "an item is oversized above its kind's limit, or the tariff's if its kind has none" {
  var tariff = samples.with_items(each(piece_tariff(), weight_tariff()))
  tariff.special_items["bike"] = SpecialItem {}
  (kind, limit) = each(("skis", 300), ("stroller", 200), ("wheelchair", 300), ("bike", 158))
  over = each(0, 1)
  item = Bag { tag: "item", kg: 9, size_cm: limit + over, kind }
  result =
    quote(tariff, Party { travelers: travelers_on([each("economy", "infant")]), bags: [item] })
  expect result.charges[0].oversize_fee == if over > 0 { 100 } else { 0 }
}

test "the heaviest items take the free places, from fares and then from memberships" {
  var tariff = samples.with_items(each(piece_tariff(), weight_tariff()))
  tariff.special_items["cot"] = SpecialItem {
    free_fares: ["light", "light"],
    free_memberships: ["gold"],
  }

  travelers = [
    Traveler { name: "Ann", fare: "infant", membership: "gold" },
    Traveler { name: "Bob", fare: "light", membership: "gold" },
    Traveler { name: "Cy", fare: "light" },
  ]

  result = quote(tariff, Party { travelers, bags: items("cot", [5, 33, 7, 32, 6, 8]) })
  expect result.total == 0 and result.refused.size == 1
  expect ways_in(result) == [
    (1, :free_place(:fare)),
    (2, :free_place(:fare)),
    (0, :free_place(:membership)),
    (1, :free_place(:membership)),
    (0, :ordinary),
  ]
}

test "items with a flat fee of 0 go round the travelers together, and use no allowance" {
  var tariff = samples.with_items(each(piece_tariff(), weight_tariff()))
  tariff.special_items["cane"] = SpecialItem { fee: 0 }
  weighed = items("wheelchair", [30, 10]) + items("cane", [20]) + bags([15])
  result = quote(tariff, Party { travelers: travelers_on(["business", "light"]), bags: weighed })
  expect ways_in(result)
    == [(0, :flat_fee(0)), (1, :flat_fee(0)), (0, :ordinary), (0, :flat_fee(0))]
  expect spent(result) == ["0 fare 15.0"]
}

test "a ski club pays for every pair by piece, and by weight for those that don't fit" {
  skis = List.filled_by(20, at => Bag { tag: "skis {at}", kg: 6, size_cm: 215, kind: "skis" })
  club = Party {
    travelers: travelers_on(List.filled(20, "economy")),
    bags: bags(List.filled(20, 20)) + skis,
  }

  by_piece = quote(samples.with_items(piece_tariff()), club)
  expect by_piece.total == 1000 and by_piece.floor == 1000
  expect ways_in(by_piece)[20..] == List.filled_by(20, at => (Size(at), Way.flat_fee(50)))

  by_weight = quote(samples.with_items(weight_tariff()), club)
  expect by_weight.total == 500 and by_weight.floor == 500
  expect by_weight.charges.count(charge => charge.way == :flat_fee(50)) == 10
}

test "items that a shared pool would take pay their fee, if they overfill separate ones" {
  skis = List.filled_by(40, at => Bag { tag: "skis {at}", kg: 20, size_cm: 215, kind: "skis" })
  party = Party { travelers: travelers_on(List.filled(40, "saver")), bags: skis }
  expect quote(samples.with_items(weight_tariff()), party, max_steps: 0).total == 2000
}

// ---- The tolerance

test "a bag is priced at the tolerance less, and comes back with the weight that it had" {
  party = Party { travelers: travelers_on(["business"]), bags: bags([23.5, 0.7, 0.6, 0.5, 0.1]) }
  result = quote(allowing(0.5, weight_tariff()), party)
  expect result.charges.map(charge => charge.bag) == party.bags
  expect spent(result) == ["0 fare 23.0", "0 fare 0.2", "0 fare 0.1", "0 fare 0.1", "0 fare 0.1"]
}

test "a bag that reads over the absolute limit is refused, whatever the tolerance" {
  party = Party { travelers: travelers_on(["business"]), bags: bags([32.1, 32]) }
  result = quote(allowing(each(0.1, 0.5, 2), each(piece_tariff(), weight_tariff())), party)
  expect result.refused == party.bags[..1]
  expect result.charges.map(charge => charge.bag) == party.bags[1..]
}

test "bags that are priced alike are still listed, and take free places, by their readings" {
  tariff = allowing(2, samples.with_items(each(piece_tariff(), weight_tariff())))
  weighed = [
    Bag { tag: "a", kg: 1, size_cm: 160, kind: "stroller" },
    Bag { tag: "b", kg: 2, size_cm: 150, kind: "stroller" },
  ]

  result = quote(tariff, Party { travelers: travelers_on(["infant"]), bags: weighed })
  expect result.charges.map(charge => charge.bag) == weighed.reversed()
  expect ways_in(result) == [(0, :free_place(:fare)), (0, :ordinary)]
}

// ---- The floor, and the limit on steps

test "the floor is the total, even where pooling would have cost less" {
  party = Party { travelers: travelers_on(["saver", "saver"]), bags: bags([25, 4]) }
  by_weight = quote(weight_tariff(), party)
  expect by_weight.total == 125 and by_weight.floor == 125

  by_piece = quote(piece_tariff(), party, max_steps: 0)
  expect by_piece.total == 75 and by_piece.floor == 75
}

test "a party that all pools needs no search" {
  party = Party { travelers: travelers_on(["economy", "business"]), bags: bags([32, 30, 28]) }
  result = quote(weight_tariff(), party, max_steps: 0)
  expect result.total == 37.50 and result.floor == 37.50
}

// Handing B3 to T1 would leave 3.4 kg in place of 3.7, which are both charged as 4.
test "a quote without the warning is left as the search found it" {
  party = Party { travelers: travelers_on(["economy", "saver"]), bags: bags([20.9, 13.2, 5.5]) }
  result = quote(unpooled_tariff(), party)
  expect result.total == 50 and result.floor == 50
  expect result.charges.map(charge => charge.traveler) == [0, 1, 1]
}

test "a search that reaches its limit gives a whole quote, with the pooled price as its floor" {
  result = quote(weight_tariff(), family(), max_steps: each(0, 1))
  expect result.charges.size == 6 and result.refused.size == 1
  expect result.floor == 75 and result.total >= 75  // The refused bag adds nothing to the floor.
}

test "the floor of a stopped search allows for the scale too" {
  party = Party { travelers: travelers_on(["saver", "saver"]), bags: bags([25, 7]) }
  result = quote(allowing(0.5, weight_tariff()), party, max_steps: 0)
  expect result.floor == 12.50 and result.total == 125
}

test "a party with too many kinds to try still pays the lowest fees, and may be warned" {
  var tariff = each(piece_tariff(), weight_tariff()), weighed = List<Bag>()
  for number in 1..=40 {
    tariff.special_items["kind {number}"] = SpecialItem { fee: Money(number) }
    weighed += items("kind {number}", [23])
  }

  // Ten don't fit, and those should be the ten with the lowest fees.
  party = Party { travelers: travelers_on(List.filled(30, "economy")), bags: weighed }
  result = quote(tariff, party, max_steps: each(0, 10_000))
  expect result.total == 55 and result.floor == 0
}
