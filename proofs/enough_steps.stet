// Why the default limit on steps is enough for the parties that `quote` promises no warning.
part of baggage

proof fn steps_are_enough(tariff: Tariff, party: Party, lineup: Lineup, max_steps: Int) {
  require party.travelers.size <= 99, lineup.is_for(tariff, party.travelers)

  // The lineup has the accepted bags, which may be fewer than the party's.
  require lineup.entries.size <= party.bags.size
  require every bag in lineup.bags() {
    any weighed in party.bags { weighed.kind == bag.kind }
  }

  spec pools = pools_in(tariff, party.travelers)
  spec is_full = is_searched_in_full(lineup, pools, max_steps)
  claim if has_no_items(party.bags) { has_one_choice(lineup) } by {
    lineup.no_items_have_one_choice(tariff, party.travelers)
  }

  claim if has_no_items(party.bags) and are_enough_steps(max_steps, party.bags.size, pools) {
    is_full
  }

  claim if is_small_family(party) and max_steps >= default_max_steps { is_full }
  claim every kinds: List<Text> {
    if has_few_kinds(party.bags, kinds) and pools <= 1 and max_steps >= default_max_steps {
      is_full
    }
  } by {
    lineup.few_kinds_have_few_choices(tariff, party.travelers, kinds)
  }

  // A choice takes a step for each bag and each traveler, and so at most 40 + 99.
  prove if max_steps >= default_max_steps and lineup.entries.size <= 40 {
    max_steps / (lineup.entries.size + lineup.traveler_count) >= most_choices_of_three_kinds
  }

  fewer_need_no_more_steps(max_steps, lineup.entries.size, party.bags.size, pools, pools)
  families_have_enough_steps(max_steps, party, pools)
  lineup.few_bags_have_few_choices()
}

proof fn families_have_enough_steps(max_steps: Int, party: Party, pools: Int) {
  require 0 <= pools <= party.travelers.size
  claim if is_small_family(party) and max_steps >= default_max_steps {
    are_enough_steps(max_steps, party.bags.size, pools)
  }

  bags = party.bags.size
  if pools <= 9 and bags <= 7 { fewer_need_no_more_steps(max_steps, bags, 7, pools, 9) }
  if pools <= 4 and bags <= 10 { fewer_need_no_more_steps(max_steps, bags, 10, pools, 4) }
  if pools <= 2 and bags <= 14 { fewer_need_no_more_steps(max_steps, bags, 14, pools, 2) }
}
