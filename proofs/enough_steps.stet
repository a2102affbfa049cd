// Why the default limit on steps is enough for the parties that `quote` promises no warning.
part of baggage

proof fn families_have_enough_steps(max_steps: Int, party: Party, pools: Int) {
  require 0 <= pools <= party.travelers.size
  claim if is_small_family(party) and max_steps >= default_max_steps {
    are_enough_steps(max_steps, party.bags.size, pools)
  }

  bags = party.bags.size
  if pools <= 9 and bags <= 7 { fewer_need_no_more_steps(max_steps, bags, 7, pools, 9) }
  if pools <= 4 and bags <= 10 { fewer_need_no_more_steps(max_steps, bags, 10, pools, 4) }
  if pools <= 2 and bags <= 14 { fewer_need_no_more_steps(max_steps, bags, 14, pools, 2) }
}
