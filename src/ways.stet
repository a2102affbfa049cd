// Chooses which special items pay their flat fee, so that the whole party pays least.
//
// A choice says how many of each kind are set apart from the ordinary bags. The search tries every
// choice, unless it runs out of steps. All prices here leave out the fees for size.
import ./charge { Sharing }
import ./ordinary { Ordinary }
import ./special_items { Lineup }
import ./tariff { Money }

// A choice, and a way to share out the ordinary bags that it leaves.
pub data Plan { apart: List<Size>, flat_fees: Money, sharing: Sharing }

fn Plan.fees(self) -> Money { @flat_fees + @sharing.fees }

// No plan with the same choice costs less.
fn Plan.floor(self) -> Money { @flat_fees + @sharing.floor }

// No plan costs less than `floor`.
pub data Chosen { plan: Plan, floor: Money }

type OutOfSteps {}

// Returns the cheapest plan that can be found within `max_steps`.
//
// That limits two things separately: the steps that the packings take in all, and the choices that
// are tried, at a step for each bag. So a hard packing doesn't keep other choices from being tried.
// The choices come in the same order whatever the limit, so a higher one never costs more.
pub fn choose(lineup: Lineup, ordinary: Ordinary, max_steps: Size) -> Chosen {
  fewest = lineup.groups.map(group => group.fewest_apart())
  most = lineup.groups.map(group => group.most_apart())
  if fewest == most {
    plan = plan_for(lineup, ordinary, fewest, max_steps)
    return Chosen { floor: plan.floor(), plan }
  }

  guess = plan_for(lineup, ordinary, fewest, 0)
  var search = Search {
    lineup,
    ordinary,
    counts: lineup.groups.map(group => group.counts_apart()),
    floor: guess.fees(),
    best: guess,
    choices_left: max_steps / lineup.entries.size,
    steps_left: max_steps,
    is_small: ordinary.is_sure_to_finish(lineup.entries.size, max_steps),
  }

  var apart = copy fewest
  search.try_from(0, edit apart) catch _ {
    return Chosen { plan: search.best, floor: ordinary.quick_floor(lineup.ordinary_weights(most)) }
  }

  Chosen { plan: search.best, floor: search.floor }
}

fn plan_for(lineup: Lineup, ordinary: Ordinary, apart: [Size], max_steps: Size) -> Plan {
  sharing = ordinary.share(lineup.ordinary_weights(apart), max_steps)
  Plan { apart, flat_fees: lineup.flat_fees(apart), sharing }
}

type Search {
  lineup: read Lineup,
  ordinary: read Ordinary,
  counts: List<List<Size>>,  // for each group, the numbers to set apart, in the order of trying
  best: Plan,
  floor: Money,  // No plan for a choice that has been tried costs less.
  choices_left: Size,
  steps_left: Size,

  // A party with so few bags that any one packing fits in the limit has all of it for each. That
  // is how a small family is sure of the cheapest price, and it hasn't many choices to try.
  is_small: Bool,
}

// Tries each choice that agrees with `apart` on the groups before this one.
fn Search.try_from(edit self, group: Size, edit apart: List<Size>) {
  if group == apart.size { return @try_choice(apart) }

  for at in 0..@counts[group].size {
    apart[group] = @counts[group][at]
    @try_from(group + 1, edit apart)
  }
}

fn Search.try_choice(edit self, apart: [Size]) {
  if @choices_left == 0 { fail OutOfSteps {} }
  @choices_left -= 1

  at_least = @lineup.flat_fees(apart) + @ordinary.quick_floor(@lineup.ordinary_weights(apart))
  if at_least >= @best.fees() { return }

  plan = plan_for(@lineup, @ordinary, apart, @steps_left)
  if not @is_small { @steps_left -= plan.sharing.steps }
  @floor = min(@floor, plan.floor())
  if plan.fees() < @best.fees() { @best = plan }
}
