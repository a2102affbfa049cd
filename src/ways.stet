// Chooses which special items pay their flat fee, so that the whole party pays least.
//
// A choice says how many of each kind are set apart from the ordinary bags. The search tries every
// choice, unless it runs out of steps. All prices here leave out the fees for size.
part shortlist

import ./by_weight { Settled }
import ./charge { Charge, bags_of, charges_each_once, cost, ordinary_in, size_cost }
import ./ordinary { Ordinary }
import ./packing { are_enough_steps, fewer_need_no_more_steps }
import ./sharing { Sharing }
import ./special_items { Group, Lineup, cost_by_way }
import ./tariff { Kg, Money }

// A choice, and a way to share out the ordinary bags that it leaves.
data Plan { apart: List<Size>, flat_fees: Money, sharing: Sharing }

fn Plan.fees(self) -> Money { @flat_fees + @sharing.fees }

// No plan with the same choice costs less.
fn Plan.floor(self) -> Money { @flat_fees + @sharing.floor }

// How the party's bags are to travel.
pub data Chosen {
  apart: List<Size>,
  packing: List<Size>?,  // of the ordinary bags, by weight
  fees: Money,
  floor: Money,  // No plan costs less.
}

type OutOfSteps {}

// The least that the party can pay with this choice, in cents.
pub spec fn least_with(lineup: Lineup, ordinary: Ordinary, apart: [Size]) -> Int {
  lineup.flat(apart) + ordinary.rules().least(lineup.weights(apart))
}

spec fn is_plan(plan: Plan, lineup: Lineup, ordinary: Ordinary) -> Bool {
  lineup.is_choice(plan.apart)
    and plan.flat_fees.units == lineup.flat(plan.apart)
    and ordinary.rules().is_sharing_of(plan.sharing, lineup.weights(plan.apart))
}

// It's a choice and a packing for these bags, and its fees are theirs.
pub spec fn is_sound(chosen: Chosen, lineup: Lineup, ordinary: Ordinary) -> Bool {
  weights = lineup.weights(chosen.apart)
  lineup.is_choice(chosen.apart)
    and ordinary.rules().is_packed(chosen.packing, weights.size)
    and chosen.fees.units
      == lineup.flat(chosen.apart) + ordinary.rules().fees_for(weights, chosen.packing)
}

pub spec fn is_settled(chosen: Chosen, lineup: Lineup, ordinary: Ordinary) -> Bool {
  ordinary.rules().is_settled(lineup.weights(chosen.apart), chosen.packing)
}

pub spec fn has_one_choice(lineup: Lineup) -> Bool {
  every group in lineup.groups { group.fewest() == group.most() }
}

// The limit is enough for any one packing, and to try every choice.
pub spec fn is_searched_in_full(lineup: Lineup, pools: Int, max_steps: Int) -> Bool {
  are_enough_steps(max_steps, lineup.entries.size, pools)
    and (has_one_choice(lineup)
      or lineup.choices_from(0) <= max_steps / (lineup.entries.size + lineup.traveler_count))
}

// The amount is at least what the bags that have to be ordinary would cost, if all fares pooled.
pub spec fn covers_the_rest(amount: Int, lineup: Lineup, ordinary: Ordinary) -> Bool {
  amount >= ordinary.rules().pooled_cost_before_size(lineup.weights(lineup.most()))
}

// Returns the cheapest way that can be found within `max_steps`. If that's above the floor, its
// packing is settled, so that no move or swap lowers its excess.
//
// The limit holds for two things separately: the steps that the packings take in all, and the
// choices that are tried, at a step for each bag and each traveler. So a hard packing doesn't keep
// other choices from being tried. A higher limit never costs more, as shortlist.stet explains. That
// needs the guess, and so the order of the choices, to be the same whatever the limit.
pub fn choose(lineup: Lineup, ordinary: Ordinary, max_steps: Size) -> Chosen {
  claim is_sound(result, lineup, ordinary) and covers_the_rest(result.floor.units, lineup, ordinary)
  claim every apart: List<Size> {
    if lineup.is_choice(apart) { result.floor.units <= least_with(lineup, ordinary, apart) }
  }

  claim result.floor == result.fees or is_settled(result, lineup, ordinary)
  claim if has_one_choice(lineup) {
    every packing.pack(_, _, _) returned packed {
      if packed.is_finished { result.floor == result.fees }
    }
  }

  claim if is_searched_in_full(lineup, ordinary.rules().pools(), max_steps) {
    result.floor == result.fees
  }

  fewest = lineup.groups.map(group => group.fewest_apart())
  most = lineup.groups.map(group => group.most_apart())
  prove most == lineup.most() and (fewest == most) == has_one_choice(lineup)
  proof fewer_need_no_more_steps(
    max_steps,
    lineup.entries.size,
    lineup.entries.size,
    ordinary.pools_with_capacity(),
    ordinary.rules().pools(),
  )
  if fewest == most {
    plan = plan_for(lineup, ordinary, fewest, max_steps)
    return Shortlist.new(plan).conclude(lineup, ordinary, plan.floor())
  }

  guess = first_guess(lineup, ordinary)
  var search = Search {
    lineup,
    ordinary,
    counts: List.filled_by(fewest.size, at => nearest_first(lineup.groups[at], guess.apart[at])),
    floor: guess.fees(),
    shortlist: Shortlist.new(guess),
    choices_left: max_steps / (lineup.entries.size + lineup.traveler_count),
    steps_left: max_steps,
    is_small: ordinary.is_sure_to_finish(lineup.entries.size, max_steps),
  }

  var apart = copy fewest
  search.try_from(0, edit apart) catch _ {
    prove every other: List<Size> {
      if lineup.is_choice(other) {
        ordinary.rules().least(lineup.weights(most)) <= least_with(lineup, ordinary, other)
      }
    } by {
      lineup.most_apart_leaves_least(other)
      ordinary.lighter_cost_no_more(lineup.weights(most), lineup.weights(other))
    }

    floor = ordinary.pooled_fees_before_size(lineup.ordinary_weights(most))
    return search.shortlist.conclude(lineup, ordinary, floor)
  }

  search.shortlist.conclude(lineup, ordinary, search.floor)
}

// Returns a charge for each of the lineup's bags.
pub fn Chosen.charges(self, lineup: Lineup, ordinary: Ordinary) -> List<Charge> {
  spec rules = ordinary.rules()
  proved require is_sound(self, lineup, ordinary)
  proved require rules.traveler_count() == lineup.traveler_count
    and identical(rules.sizes(), lineup.sizes)
  spec kept = ordinary_in(result)
  claim bags_of(result) == lineup.bags()
    and charges_each_once(result, lineup.bags(), lineup.traveler_count)
  claim lineup.are_items_charged(result)
  claim rules.permits(kept, bags_of(kept)) and rules.is_bill_for(kept, bags_of(kept))
  claim cost(result) <= @fees.units + size_cost(lineup.bags(), lineup.sizes)
  claim if is_settled(self, lineup, ordinary) { rules.has_no_easy_saving(kept, bags_of(kept)) }

  ordinary_charges = ordinary.charges(lineup.ordinary_bags(@apart), @packing)
  charges = lineup.charges(@apart, ordinary_charges)
  proof cost_by_way(charges, lineup.sizes)
  charges
}

// A party with many kinds has too many choices to try, and its price then rests on this. It finds
// the best number to set apart for one kind at a time, cheapest fee first. A second round takes
// back what the later kinds have made needless.
fn first_guess(lineup: Lineup, ordinary: Ordinary) -> Plan {
  claim is_plan(result, lineup, ordinary)
  claim covers_the_rest(result.flat_fees.units + result.sharing.fees.units, lineup, ordinary)

  groups = lineup.groups
  cheapest_first =
    List.filled_by(groups.size, at => Size(at)).sorted_by(at => groups[at].fee else 0)
  var best = plan_for(lineup, ordinary, groups.map(group => group.fewest_apart()), 0)
  for at in cheapest_first + cheapest_first.reversed() {
    invariant is_plan(best, lineup, ordinary)
      and covers_the_rest(best.flat_fees.units + best.sharing.fees.units, lineup, ordinary)

    for count in groups[at].counts_apart() {
      invariant is_plan(best, lineup, ordinary)
        and covers_the_rest(best.flat_fees.units + best.sharing.fees.units, lineup, ordinary)

      var apart = copy best.apart
      apart[at] = count
      plan = plan_for(lineup, ordinary, apart, 0)
      if plan.fees() < best.fees() { best = plan }
    }
  }

  best
}

fn plan_for(lineup: Lineup, ordinary: Ordinary, apart: [Size], max_steps: Size) -> Plan {
  proved require lineup.is_choice(apart)
  spec floor = result.flat_fees.units + result.sharing.floor.units
  claim is_plan(result, lineup, ordinary) and result.sharing.floor <= result.sharing.fees
  claim covers_the_rest(floor, lineup, ordinary) and floor <= least_with(lineup, ordinary, apart)
  claim every packing.pack(_, _, _) returned packed {
    if packed.is_finished { result.sharing.floor == result.sharing.fees }
  }

  claim if are_enough_steps(max_steps, lineup.entries.size, ordinary.pools_with_capacity()) {
    result.sharing.floor == result.sharing.fees
  }

  spec pools = ordinary.pools_with_capacity()
  proof fewer_need_no_more_steps(
    max_steps,
    lineup.weights(apart).size,
    lineup.entries.size,
    pools,
    pools,
  )
  proof lineup.most_apart_leaves_least(apart)
  proof ordinary.lighter_cost_no_more(lineup.weights(lineup.most()), lineup.weights(apart))
  sharing = ordinary.share(lineup.ordinary_weights(apart), max_steps)
  Plan { apart, flat_fees: lineup.flat_fees(apart), sharing }
}

type Search {
  lineup: read Lineup,
  ordinary: read Ordinary,
  counts: List<List<Size>>,  // each group's numbers to set apart, in the order of trying
  shortlist: Shortlist,
  floor: Money,  // No plan for a choice that has been tried costs less.
  choices_left: Size,
  steps_left: Size,

  // The party has so few bags that any one packing is sure to finish within the limit, so packings
  // don't use the steps up. That's what makes a small family sure of the cheapest price.
  is_small: Bool,
}
  claim @shortlist.has_only_plans(@lineup, @ordinary)
    and covers_the_rest(@floor.units, @lineup, @ordinary)
  claim @floor.units <= @shortlist.best.flat_fees.units + @shortlist.best.sharing.fees.units
  claim @counts.size == @lineup.groups.size
    and every at, group in @lineup.groups { lists_counts(@counts[at], group) }

  claim if @is_small {
    are_enough_steps(@steps_left, @lineup.entries.size, @ordinary.pools_with_capacity())
      and @floor.units == @shortlist.best.flat_fees.units + @shortlist.best.sharing.fees.units
  }

spec fn lists_counts(counts: [Size], group: Group) -> Bool {
  opaque

  counts.size == group.choices()
    and (every count in counts { group.fewest() <= count <= group.most() })
    and every count in group.fewest()..(group.most() + 1) {
      any listed in counts { listed == count }
    }
}

// A call tried so many choices, and gave up only if it didn't have that many left.
spec fn Search.tried(self, choices: Int, before: Search, has_finished: Bool) -> Bool {
  if has_finished {
    @choices_left == before.choices_left - choices
  } else {
    before.choices_left < choices
  }
}

spec fn agree_before(a: [Size], b: [Size], group: Int) -> Bool {
  a.size == b.size and every at, count in a { at >= group or b[at] == count }
}

// The guess is tried first, so that its packing is searched before the steps can run out.
fn nearest_first(group: Group, guess: Size) -> List<Size> {
  claim lists_counts(result, group)

  counts = group.counts_apart()
  prove every count in group.fewest()..(group.most() + 1) {
    counts[count - group.fewest()] == count
  }

  counts.sorted_by(count => (count - guess).abs())
}

// Tries each choice that agrees with `apart` on the groups before this one.
fn Search.try_from(edit self, group: Size, edit apart: List<Size>) {
  proved require @lineup.is_choice(apart) and group <= apart.size
  claim @lineup.is_choice(apart) and agree_before(apart, old apart, group) and @floor <= old @floor
  claim @tried(@lineup.choices_from(group), old self, succeeds)
  claim if succeeds {
    every other: List<Size> {
      if @lineup.is_choice(other) and agree_before(other, old apart, group) {
        @floor.units <= least_with(@lineup, @ordinary, other)
      }
    }
  }

  if group == apart.size { return @try_choice(apart) }

  spec later = @lineup.choices_from(group + 1)
  prove lists_counts(@counts[group], @lineup.groups[group])
  for at in 0..@counts[group].size {
    invariant @lineup.is_choice(apart)
      and agree_before(apart, old apart, group)
      and @floor <= old @floor
    invariant @choices_left == old @choices_left - at * later
    invariant every other: List<Size> {
      if @lineup.is_choice(other)
          and agree_before(other, old apart, group)
          and @counts[group][..at].has(other[group]) {
        @floor.units <= least_with(@lineup, @ordinary, other)
      }
    }

    apart[group] = @counts[group][at]
    @try_from(group + 1, edit apart)
  }

  prove every other: List<Size> {
    if @lineup.is_choice(other) { @counts[group].has(other[group]) }
  }
}

fn Search.try_choice(edit self, apart: [Size]) {
  proved require @lineup.is_choice(apart)
  claim @floor <= old @floor and @tried(1, old self, succeeds)
  claim if succeeds { @floor.units <= least_with(@lineup, @ordinary, apart) }

  if @choices_left == 0 { fail OutOfSteps {} }
  @choices_left -= 1

  at_least =
    @lineup.flat_fees(apart) + @ordinary.pooled_fees_before_size(@lineup.ordinary_weights(apart))
  if at_least >= @shortlist.best.fees() { return }

  plan = plan_for(@lineup, @ordinary, apart, @steps_left)
  @shortlist.offer(plan, had_steps: @steps_left > 0)
  @floor = min(@floor, plan.floor())
  if not @is_small and plan.sharing.packed is some(packed) { @steps_left -= packed.steps }
}
