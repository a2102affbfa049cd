// Why saying what a bag is can't raise the cheapest price. The bag could still travel just as it
// did, and its kind's size limit is no lower than the tariff's.
part of baggage

spec fn renamed(charge: Charge, tag: Text, kind: Text, sizes: Sizes) -> Charge {
  opaque

  claim result
    == Charge { ..charge, bag: with_kind(charge.bag, tag, kind), oversize_fee: result.oversize_fee }
  claim pays_for_size(result, sizes)

  bag = with_kind(charge.bag, tag, kind)
  Charge { ..charge, bag, oversize_fee: Money.units(size_fee(bag, sizes)) }
}

proof fn naming_keeps_the_order(
  unnamed: [Bag],
  named: [Bag],
  unnamed_in_order: [Bag],
  named_in_order: [Bag],
  tag: Text,
  kind: Text,
) {
  require named == unnamed.map(bag => with_kind(bag, tag, kind)),
    unnamed.all_distinct(bag => bag.tag)
  require is_permutation(unnamed_in_order, unnamed), is_in_receipt_order(unnamed_in_order)
  require is_permutation(named_in_order, named), is_in_receipt_order(named_in_order)

  spec mapped = unnamed_in_order.map(bag => with_kind(bag, tag, kind))
  claim named_in_order == mapped

  there_is_one_order(mapped, named_in_order)
}

proof fn naming_keeps_the_accepted(bags: [Bag], max_kg: Limit, tag: Text, kind: Text) {
  claim bags.map(bag => with_kind(bag, tag, kind)).filter(bag => bag.kg <= max_kg)
    == bags.filter(bag => bag.kg <= max_kg).map(bag => with_kind(bag, tag, kind))

  if bags.size > 0 {
    naming_keeps_the_accepted(bags[..bags.size - 1], max_kg, tag, kind)
  }
}

proof fn renaming_keeps_extra_fees(
  charges: [Charge],
  tag: Text,
  kind: Text,
  sizes: Sizes,
  traveler: Int,
) {
  spec after = charges.map(charge => renamed(charge, tag, kind, sizes))
  claim extra_fees_of(after, traveler) == extra_fees_of(charges, traveler)

  last = charges.size - 1
  if last >= 0 {
    renaming_keeps_extra_fees(charges[..last], tag, kind, sizes, traveler)
  }
}

proof fn renaming_keeps_a_piece_bill(pieces: Pieces, charges: [Charge], tag: Text, kind: Text) {
  require pieces.permits(charges, bags_of(charges))

  spec after = charges.map(charge => renamed(charge, tag, kind, pieces.sizes))
  claim pieces.permits(after, bags_of(after))

  prove every traveler in 0..pieces.traveler_count {
    extra_fees_of(after, traveler) == extra_fees_of(charges, traveler)
  } by {
    renaming_keeps_extra_fees(charges, tag, kind, pieces.sizes, traveler)
  }
}

proof fn renaming_keeps_a_weight_bill(
  kilograms: Kilograms,
  charges: [Charge],
  tag: Text,
  kind: Text,
) {
  require kilograms.permits(charges, bags_of(charges))

  spec after = charges.map(charge => renamed(charge, tag, kind, kilograms.sizes))
  claim kilograms.permits(after, bags_of(after))

  prove after.sum(charge => uncovered(charge)) == charges.sum(charge => uncovered(charge))
}

proof fn renaming_keeps_a_bill(
  tariff: Tariff,
  travelers: [Traveler],
  held: [Allowance],
  charges: [Charge],
  tag: Text,
  kind: Text,
) {
  require travelers.size <= 99, held.size <= Size.max_items()
  require permits(tariff, travelers, held, charges, bags_of(charges))

  spec sizes = sizes_in(tariff)
  spec after = charges.map(charge => renamed(charge, tag, kind, sizes))
  claim permits(
    tariff,
    travelers,
    held,
    after,
    bags_of(charges).map(bag => with_kind(bag, tag, kind)),
  )
  claim cost(after) <= cost(charges)

  ordinary = ordinary_in(charges)
  prove ordinary_in(after) == ordinary.map(charge => renamed(charge, tag, kind, sizes))
  match rules_for(tariff, travelers, held) {
    :by_piece(pieces) => renaming_keeps_a_piece_bill(pieces, ordinary, tag, kind)
    :by_weight(kilograms) => renaming_keeps_a_weight_bill(kilograms, ordinary, tag, kind)
  }

  prove follows_item_rules(charges, tariff, travelers)
  prove every charge in charges { charge.way is :ordinary or charge.bag.kind is not none }
  prove follows_item_rules(after, tariff, travelers)
  prove every charge in ordinary { pays_for_size(charge, sizes) }
  prove every charge in charges { pays_for_size(charge, sizes) }
  prove every charge in charges {
    size_fee(with_kind(charge.bag, tag, kind), sizes) <= size_fee(charge.bag, sizes)
  }
}
