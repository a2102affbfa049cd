// Why each traveler's extra pieces pay the tariff's fees in turn: the extra pieces that are taken
// are the first few, and those go round the travelers.
part of by_piece

// The extra pieces among those that were chosen, numbered from 0.
spec fn Pieces.extras(self, chosen: [Size]) -> List<Int> {
  chosen.filter(piece => piece >= @allowances.size).map(piece => piece - @allowances.size)
}

spec fn has_no_gaps(numbers: [Int]) -> Bool {
  opaque

  is_permutation(numbers, range_list(0, numbers.size))
}

spec fn Pieces.owner(self, extra: Int) -> Int {
  opaque

  extra % @traveler_count
}

spec fn Pieces.fee(self, extra: Int) -> Int {
  opaque

  listed_fee(@rates, extra / @traveler_count)
}

// Each charge is for the piece at the same position.
spec fn Pieces.are_charges_on(self, charges: [Charge], chosen: [Size]) -> Bool {
  charges.size == chosen.size and every at, charge in charges {
    extra = chosen[at] - @allowances.size
    if extra < 0 {
      not charge.covers.is_empty() and charge.extra_fee == 0
    } else {
      charge.covers.is_empty()
        and charge.traveler == @owner(extra)
        and charge.extra_fee.units == @fee(extra)
    }
  }
}

proof fn count_when_distinct(numbers: [Int], n: Int) {
  require numbers.all_distinct(it => it)
  claim numbers.count_of(n) == Int(numbers.has(n))

  if numbers.size > 0 { count_when_distinct(numbers[..numbers.size - 1], n) }
}

proof fn no_gaps_if_none_is_skipped(numbers: [Int]) {
  require numbers.all_distinct(it => it)
  require every n in numbers {
    n >= 0 and every lower in 0..n { numbers.has(lower) }
  }

  claim has_no_gaps(numbers)

  prove every n in numbers { n < numbers.size } by {
    pigeonhole(range_list(0, n + 1), it => it, numbers)
  }

  pigeonhole_in_range(numbers, it => it, 0, numbers.size)
  all = range_list(0, numbers.size)
  prove every n in numbers + all { numbers.count_of(n) == all.count_of(n) } by {
    count_when_distinct(numbers, n)
    prove all.has(n) by { prove all[n] == n }
  }
}

proof fn Pieces.extras_are_chosen(self, chosen: [Size]) {
  require chosen.all_distinct(piece => piece)
  claim @extras(chosen).all_distinct(it => it)
  claim every extra in @extras(chosen) {
    extra >= 0 and any piece in chosen { piece == extra + @allowances.size }
  }

  claim every piece in chosen {
    if piece >= @allowances.size { @extras(chosen).has(piece - @allowances.size) }
  }
}

proof fn Pieces.extras_have_no_gaps(self, bags: [Bag], limits: [Limit], chosen: [Size]) {
  require chosen.all_distinct(piece => piece), takes_earliest_pieces(chosen, bags, limits)
  require every piece in @allowances.size..limits.size { limits[piece] == @rates.extra_kg }
  claim has_no_gaps(@extras(chosen))

  prove every extra in @extras(chosen) {
    every lower in 0..extra { @extras(chosen).has(lower) }
  } by {
    prove limits[lower + @allowances.size] == limits[extra + @allowances.size]
  }

  no_gaps_if_none_is_skipped(@extras(chosen))
}

spec fn Pieces.fees_among(self, extras: [Int], traveler: Int) -> List<Int> {
  extras.filter(extra => @owner(extra) == traveler).map(extra => @fee(extra))
}

proof fn Pieces.fees_of_pieces(self, charges: [Charge], chosen: [Size], traveler: Int) {
  require @are_charges_on(charges, chosen)
  claim extra_fees_of(charges, traveler) == @fees_among(@extras(chosen), traveler)

  last = charges.size - 1
  if last >= 0 {
    @fees_of_pieces(charges[..last], chosen[..last], traveler)
    prove chosen == chosen[..last] + [chosen[last]]
    prove charges == charges[..last] + [charges[last]]
  }
}

proof fn Pieces.first_extras_go_round(self, count: Int, traveler: Int) {
  require count >= 0, 0 <= traveler < @traveler_count

  spec held = count / @traveler_count + Int(traveler < count % @traveler_count)
  claim @fees_among(range_list(0, count), traveler)
    == range_list(0, held).map(earlier => listed_fee(@rates, earlier))

  if count > 0 {
    @first_extras_go_round(count - 1, traveler)
    next_in_round(count - 1, @traveler_count)
    prove @fees_among(range_list(0, count), traveler)
      == @fees_among(range_list(0, count - 1), traveler) + @fees_among([count - 1], traveler)
  }
}

proof fn next_in_round(n: Int, round: Int) {
  require n >= 0, round > 0
  claim if n % round == round - 1 {
    (n + 1) % round == 0 and (n + 1) / round == n / round + 1
  } else {
    (n + 1) % round == n % round + 1 and (n + 1) / round == n / round
  }
}

proof fn Pieces.fees_are_paid_in_turn(self, charges: [Charge], chosen: [Size], traveler: Int) {
  require @are_charges_on(charges, chosen), has_no_gaps(@extras(chosen))
  require 0 <= traveler < @traveler_count
  claim pays_fees_in_turn(charges, traveler, @rates)

  extras = @extras(chosen)
  in_order = range_list(0, extras.size)
  @fees_of_pieces(charges, chosen, traveler)
  @first_extras_go_round(extras.size, traveler)
  permutation_map(
    extras.filter(extra => @owner(extra) == traveler),
    in_order.filter(extra => @owner(extra) == traveler),
    extra => @fee(extra),
  )
}
