// The plans that are settled when the search can't show that its best one is the cheapest, and why
// a higher limit on steps never gives a higher total. That rule is only tested.
//
// To settle a packing is to move and swap its bags while that saves. A worse start may end better,
// so settling only the best packing could lose a saving that a lower limit had found. Instead,
// every start that a lower limit settles is either settled again, or can't beat the best plan:
//
// 1. Choices are tried in one order whatever the limit, and so are the branches of each packing.
//    With a higher limit, each choice is reached with at least as many steps left, and with a best
//    plan that's at least as cheap.
// 2. A choice is skipped only if its pooled price doesn't beat the best plan, and a plan that meets
//    its own floor is the cheapest for its choice. Settling can't gain anything on either.
// 3. Any other plan that had steps is kept, along with each packing that its search would have
//    returned with fewer steps, or with none. Those are `Packed.earlier`.
// 4. Once the steps are spent, there may be too many plans to settle. So a plan that had no steps
//    is kept only if it beats the earlier ones that had none. A higher limit can only take some of
//    those away, so the plan is kept again, unless 2 or 3 covers it. That wouldn't be so if it had
//    to beat the best plan, which more steps improve.
//
// Settling a start always gives the same packing, so the cheapest of them all can only get cheaper.
part of ways

type Shortlist {
  best: Plan,         // the cheapest before settling
  plans: List<Plan>,  // to settle, in the order in which they were found
  least_without_steps: Money,
}

spec fn Shortlist.has_only_plans(self, lineup: Lineup, ordinary: Ordinary) -> Bool {
  is_plan(@best, lineup, ordinary) and every plan in @plans { is_plan(plan, lineup, ordinary) }
}

// Where other plans follow, the first is the guess, which had no steps.
fn Shortlist.new(first: Plan) -> Shortlist {
  Shortlist { best: first, plans: [first], least_without_steps: first.fees() }
}

fn Shortlist.offer(edit self, plan: Plan, had_steps: Bool) {
  if plan.fees() < @best.fees() { @best = plan }
  if plan.fees() == plan.floor() { return }
  if not had_steps {
    if plan.fees() >= @least_without_steps { return }
    @least_without_steps = plan.fees()
  }

  @plans.push(plan)
}

// Takes the best plan as it is if that meets the floor, or if it's by piece and so has nothing to
// settle. Otherwise it settles every start, and takes the cheapest.
fn Shortlist.conclude(self, lineup: Lineup, ordinary: Ordinary, floor: Money) -> Chosen {
  proved require @has_only_plans(lineup, ordinary)
  spec best_fees = @best.flat_fees.units + @best.sharing.fees.units
  claim is_sound(result, lineup, ordinary) and result.floor == floor
  claim result.fees.units <= best_fees
  claim if best_fees == floor.units {
    result.apart == @best.apart
      and result.packing == @best.sharing.packed?.packing
      and result.fees == floor
  } else {
    is_settled(result, lineup, ordinary)
  }

  if @best.fees() == floor or ordinary is :by_piece(_) {
    return Chosen {
      apart: @best.apart,
      packing: @best.sharing.packing(),
      fees: @best.fees(),
      floor,
    }
  }

  var finalists = List<Finalist>()
  for position, plan in [@best] + @plans.filter(plan => plan != @best) {
    invariant are_settled(finalists, lineup, ordinary, floor)

    weights = lineup.ordinary_weights(plan.apart)
    packed = plan.sharing.packed else panic("kilograms are always packed")
    for at, start in [packed.packing] + packed.earlier {
      invariant if position == 0 and at == 0 {
        finalists.is_empty()
      } else {
        finalists.size > 0 and finalists[0].chosen.fees.units <= best_fees
      }

      Settled { packing, excess, fees } = ordinary.settled(weights, start)
      chosen = Chosen { apart: plan.apart, packing, fees: plan.flat_fees + fees, floor }
      finalists.push(Finalist { chosen, position, excess })
    }
  }

  // A tie goes to the first plan, and then to its packing with the least excess.
  cheapest = finalists.min_by(it => (it.chosen.fees, it.position, it.excess))
  cheapest?.chosen else panic("the best plan has a start")
}

// What a start settles to. `position` is its plan's, among those that are settled.
type Finalist { chosen: Chosen, position: Size, excess: Kg }

spec fn are_settled(
  finalists: [Finalist],
  lineup: Lineup,
  ordinary: Ordinary,
  floor: Money,
) -> Bool {
  every it in finalists {
    is_sound(it.chosen, lineup, ordinary)
      and is_settled(it.chosen, lineup, ordinary)
      and it.chosen.floor == floor
  }
}
