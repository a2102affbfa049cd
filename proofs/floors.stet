// Why a floor that holds for each of the search's choices holds for every bill.
part of baggage

proof fn floor_holds(
  tariff: Tariff,
  travelers: [Traveler],
  held: [Allowance],
  lineup: Lineup,
  ordinary: Ordinary,
  floor: Int,
) {
  require 0 < travelers.size <= 99, held.size <= Size.max_items(), lineup.is_for(tariff, travelers)
  require identical(ordinary.rules(), rules_for(tariff, travelers, held))
  require covers_the_rest(floor, lineup, ordinary)
  require every apart: List<Size> {
    if lineup.is_choice(apart) { floor <= least_with(lineup, ordinary, apart) }
  }

  spec bags = lineup.bags()
  spec with_size = floor + size_cost(bags, lineup.sizes)
  claim with_size >= ordinary.rules().pooled_cost_with_size(without_items(bags))
  claim every rival: List<Charge> {
    if is_bill_for_heavier(tariff, travelers, held, rival, bags) { with_size <= cost(rival) }
  } by {
    a_choice_is_no_dearer(tariff, travelers, held, lineup, ordinary, rival)
  }

  others = without_items(bags)
  lineup.other_bags_stay_ordinary(tariff, travelers, lineup.most())
  ordinary.lighter_cost_no_more(weights_of(others), lineup.weights(lineup.most()))
  ordinary.pooled_costs_differ_by_size(others)
}

proof fn a_choice_is_no_dearer(
  tariff: Tariff,
  travelers: [Traveler],
  held: [Allowance],
  lineup: Lineup,
  ordinary: Ordinary,
  rival: [Charge],
) {
  require 0 < travelers.size <= 99, held.size <= Size.max_items(), lineup.is_for(tariff, travelers)
  require identical(ordinary.rules(), rules_for(tariff, travelers, held))
  require is_bill_for_heavier(tariff, travelers, held, rival, lineup.bags())

  spec apart = lineup.choice_like(rival)
  claim lineup.is_choice(apart)
  claim least_with(lineup, ordinary, apart) + size_cost(lineup.bags(), lineup.sizes) <= cost(rival)

  kept = ordinary_in(rival)
  lineup.a_choice_does_as_well(rival, tariff, travelers)
  ordinary.lighter_cost_no_more(lineup.weights(apart), weights_of(bags_of(kept)))
  ordinary.least_is_least(kept, bags_of(kept))
  cost_by_way(rival, lineup.sizes)
  prove size_cost(bags_of(rival), lineup.sizes) == size_cost(lineup.bags(), lineup.sizes)
}
