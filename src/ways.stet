// Chooses which special items pay their flat fee, so that the whole party pays least.
//
// A choice says how many of each kind are set apart from the ordinary bags. The search tries every
// choice, unless it runs out of steps. All prices here leave out the fees for size.
import ./charge { Sharing }
import ./ordinary { Ordinary }
import ./special_items { Lineup }
import ./tariff { Money }

// A choice, and a way to share out the ordinary bags that it leaves.
pub data Plan { apart: List<Size>, flat_fees: Money, sharing: Sharing }

fn Plan.fees(self) -> Money { @flat_fees + @sharing.fees }

// No plan with the same choice costs less.
fn Plan.floor(self) -> Money { @flat_fees + @sharing.floor }

// No plan costs less than `floor`.
pub data Chosen { plan: Plan, floor: Money }

type OutOfSteps {}

// Returns the cheapest plan that can be found within `max_steps`.
//
// That limits two things separately: the steps that the packings take in all, and the choices that
// are tried, at a step for each bag and each traveler. So a hard packing doesn't keep other choices
// from being tried. They come in the same order whatever the limit, so a higher one never costs
// more.
pub fn choose(lineup: Lineup, ordinary: Ordinary, max_steps: Size) -> Chosen {
  fewest = lineup.groups.map(group => group.fewest_apart())
  most = lineup.groups.map(group => group.most_apart())
  if fewest == most {
    plan = plan_for(lineup, ordinary, fewest, max_steps)
    return Chosen { floor: plan.floor(), plan }
  }

  guess = first_guess(lineup, ordinary)
  var search = Search {
    lineup,
    ordinary,
    counts: List.filled_by(lineup.groups.size, at => {
      lineup.groups[at].counts_apart().sorted_by(count => (count - guess.apart[at]).abs())
    }),
    floor: guess.fees(),
    best: guess,
    choices_left: max_steps / (lineup.entries.size + lineup.traveler_count),
    steps_left: max_steps,
    is_small: ordinary.is_sure_to_finish(lineup.entries.size, max_steps),
  }

  var apart = copy fewest
  search.try_from(0, edit apart) catch _ {
    return Chosen { plan: search.best, floor: ordinary.quick_floor(lineup.ordinary_weights(most)) }
  }

  Chosen { plan: search.best, floor: search.floor }
}

// A party with many kinds has too many choices to try, and its price then rests on this. It finds
// the best number to set apart for one kind at a time, cheapest fee first. A second round takes
// back what the later kinds have made needless.
fn first_guess(lineup: Lineup, ordinary: Ordinary) -> Plan {
  groups = lineup.groups
  cheapest_first =
    List.filled_by(groups.size, at => Size(at)).sorted_by(at => groups[at].fee else 0)
  var best = plan_for(lineup, ordinary, groups.map(group => group.fewest_apart()), 0)
  for at in cheapest_first + cheapest_first.reversed() {
    for count in groups[at].counts_apart() {
      var apart = copy best.apart
      apart[at] = count
      plan = plan_for(lineup, ordinary, apart, 0)
      if plan.fees() < best.fees() { best = plan }
    }
  }

  best
}

fn plan_for(lineup: Lineup, ordinary: Ordinary, apart: [Size], max_steps: Size) -> Plan {
  sharing = ordinary.share(lineup.ordinary_weights(apart), max_steps)
  Plan { apart, flat_fees: lineup.flat_fees(apart), sharing }
}

type Search {
  lineup: read Lineup,
  ordinary: read Ordinary,
  // for each group, the numbers to set apart, nearest the first guess first
  counts: List<List<Size>>,
  best: Plan,
  floor: Money,  // No plan for a choice that has been tried costs less.
  choices_left: Size,
  steps_left: Size,

  // A party with so few bags that any one packing fits in the limit has all of it for each. That
  // is how a small family is sure of the cheapest price, and it hasn't many choices to try.
  is_small: Bool,
}

// Tries each choice that agrees with `apart` on the groups before this one.
fn Search.try_from(edit self, group: Size, edit apart: List<Size>) {
  if group == apart.size { return @try_choice(apart) }

  for at in 0..@counts[group].size {
    apart[group] = @counts[group][at]
    @try_from(group + 1, edit apart)
  }
}

fn Search.try_choice(edit self, apart: [Size]) {
  if @choices_left == 0 { fail OutOfSteps {} }
  @choices_left -= 1

  at_least = @lineup.flat_fees(apart) + @ordinary.quick_floor(@lineup.ordinary_weights(apart))
  if at_least >= @best.fees() { return }

  plan = plan_for(@lineup, @ordinary, apart, @steps_left)
  if not @is_small { @steps_left -= plan.sharing.steps }
  @floor = min(@floor, plan.floor())
  if plan.fees() < @best.fees() { @best = plan }
}
