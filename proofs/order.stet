// Why the order of weighing is forgotten: bags with different tags can be sorted in only one way.
part of baggage

spec fn place_in_order(bag: Bag) -> (Int, Int, Str) { (-bag.kg.units, -bag.size_cm, bag.tag[..]) }

spec fn is_in_receipt_order(bags: [Bag]) -> Bool {
  every j, later in bags {
    every i in 0..j { place_in_order(bags[i]) <= place_in_order(later) }
  }
}

proof fn there_is_one_order(a: [Bag], b: [Bag]) {
  require is_permutation(a, b), is_in_receipt_order(a), is_in_receipt_order(b)
  require a.all_distinct(bag => bag.tag)
  claim a == b

  permutation_sorted(b, a, (x, y) => place_in_order(x) < place_in_order(y))
}
