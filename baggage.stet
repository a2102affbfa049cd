// The library's entry point: `quote` gives a party one price for its bags. After it come the types
// that a caller needs, more claims about `quote`, and the terms that the claims use.
pub module

part proofs/enough_steps, proofs/floors, proofs/naming, proofs/order

import ./src/by_piece { Pieces, extra_fees_of }
import ./src/by_weight { Kilograms, pool_count, uncovered }
import ./src/charge {
  Sizes, are_alike_or_heavier, bags_of, charges_each_once, cost, is_heaviest_first, ordinary_in,
  pays_for_size, size_cost, size_fee, sizes_in, total, weights_of,
}
import ./src/labels { appearance, first_repeat, is_blank_or_padded, is_nonempty_and_unpadded }
import ./src/ordinary { Ordinary, rules_for }
import ./src/packing { are_enough_steps, fewer_need_no_more_steps }
import ./src/party {
  allowances, are_kinds_in_tariff, check_kinds, is_in_spending_order, is_in_tariff,
  lists_entitlements,
}
import ./src/special_items {
  Lineup, are_of_kinds, cost_by_way, follows_item_rules, most_choices_of_three_kinds, without_items,
}
import ./src/tariff
import ./src/ways { covers_the_rest, has_one_choice, is_searched_in_full, least_with }

// Chooses a way for each special item, and assigns the party's bags to its travelers, as cheaply as
// possible. A bag is refused by the scale's reading, but priced at the tariff's tolerance less.
//
// Where items have flat fees, or kilograms aren't all pooled, that takes a search. If it needs more
// than `max_steps`, this returns the cheapest assignment that it found. Only then can the quote's
// floor be below its total, and then no one move or swap lowers its excess weight. The default is
// always enough for a small family.
pub fn quote(tariff: Tariff, party: Party, max_steps: Size = default_max_steps) -> Quote
    fails BadParty | NotInTariff {
  // Every valid party gets a quote, with its own allowances, and each bag charged or refused.
  claim succeeds == is_valid(tariff, party.travelers, party.bags)
  claim if succeeds { result.allowances == allowances(tariff, party.travelers) }
  claim if succeeds {
    lists_entitlements(result.allowances, tariff, party.travelers)
      and is_in_spending_order(result.allowances)
  }

  claim if succeeds { accounts_for(result, party.bags, tariff.max_kg) }
  claim if succeeds {
    bags_of(result.charges) == heaviest_first(party.bags).filter(bag => bag.kg <= tariff.max_kg)
  }

  // The prices are the tariff's.
  claim if succeeds {
    follows_tariff(result, tariff, party.travelers) and adds_up(result)
  }

  // Nothing costs less than the floor, even with heavier bags. `nothing_costs_less_than_the_floor`
  // says the same of just these bags.
  claim if succeeds { floor_holds_if_heavier(result, tariff, party.travelers) }
  claim if succeeds {
    result.floor <= result.total and floor_covers_other_bags(result, tariff, party.travelers)
  }

  claim if succeeds and result.floor < result.total {
    has_no_easy_saving(result, tariff, party.travelers)
  }

  // In each of these cases the total meets the floor, so it's the cheapest.
  claim if succeeds and has_no_items(party.bags) {
    every packing.pack(_, _, _) returned packed {
      if packed.is_finished { result.floor == result.total }
    }
  }

  claim if succeeds and has_no_items(party.bags) and needs_no_packing(tariff, party.travelers) {
    result.floor == result.total
  }

  claim if succeeds
      and has_no_items(party.bags)
      and are_enough_steps(max_steps, party.bags.size, pools_in(tariff, party.travelers)) {
    result.floor == result.total
  }

  claim if succeeds and is_small_family(party) and max_steps >= default_max_steps {
    result.floor == result.total
  }

  claim if succeeds
      and needs_no_packing(tariff, party.travelers)
      and max_steps >= default_max_steps {
    every kinds: List<Text> {
      if has_few_kinds(party.bags, kinds) { result.floor == result.total }
    }
  }

  bags = heaviest_first(party.bags)
  check_party(party.travelers, bags)
  held = allowances(tariff, party.travelers)
  check_kinds(tariff, bags)

  accepted = bags.filter(bag => tariff.accepts(bag.kg))
  refused = bags.filter(bag => not tariff.accepts(bag.kg))
  priced = accepted.map(bag => bag.lightened(tariff.tolerance_kg))

  lineup = Lineup.new(tariff, party.travelers, priced)
  ordinary = Ordinary.new(tariff, party.travelers, held)
  chosen = ways.choose(lineup, ordinary, max_steps)
  charges = chosen.charges(lineup, ordinary)

  proof steps_are_enough(tariff, party, lineup, max_steps)
  proof lineup.charges_follow_item_rules(charges, tariff, party.travelers)
  proof floor_holds(tariff, party.travelers, held, lineup, ordinary, chosen.floor.units)

  quoted = Quote {
    allowances: held,
    charges: with_readings(charges, accepted),
    refused,
    total: total(charges),
    floor: chosen.floor + lineup.size_fees(),
  }

  prove bags_of(quoted.charges) == accepted
  prove priced_charges(quoted, tariff) == charges
  quoted
}

// Bags with different tags never tie, so the order of weighing is forgotten here.
fn heaviest_first(bags: [Bag]) -> List<Bag> {
  claim is_permutation(result, bags) and is_in_receipt_order(result)

  bags.sorted_by(bag => (-bag.kg.units, -bag.size_cm, bag.tag[..]))
}

// A traveler who was listed twice would get their allowances twice, and a bag that was weighed
// twice would be charged twice. Padding would hide such a repeat, as in "red" and "red ".
fn check_party(travelers: [Traveler], bags: [Bag]) {
  claim succeeds == is_party(travelers, bags)

  if travelers.is_empty() { fail BadParty.no_travelers }
  if travelers.size > max_travelers { fail BadParty.too_many_travelers }
  if bags.size > max_bags { fail BadParty.too_many_bags }
  if first_repeat(travelers.map(traveler => traveler.name)) is some(name) {
    fail BadParty.repeated_name(name)
  }

  if first_repeat(bags.map(bag => bag.tag)) is some(tag) { fail BadParty.repeated_tag(tag) }
  if travelers.first_where(traveler => is_blank_or_padded(traveler.name)) is some(traveler) {
    fail BadParty.blank_or_padded_name(traveler.name)
  }

  if bags.first_where(bag => is_blank_or_padded(bag.tag)) is some(bag) {
    fail BadParty.blank_or_padded_tag(bag.tag)
  }
}

// Puts the bags back into their charges, with the weights that the scale gave them.
fn with_readings(charges: [Charge], weighed: [Bag]) -> List<Charge> {
  proved require charges.size == weighed.size

  List.filled_by(charges.size, at => Charge { ..charges[at], bag: weighed[at] })
}

// ---- Types and limits

// `charges` and `refused` both list the heaviest bag first.
pub data Quote {
  allowances: List<Allowance>,  // all that the party holds, used or not
  charges: List<Charge>,
  refused: List<Bag>,
  total: Money,
  floor: Money,  // No way of sharing out the bags costs less. It's never above the total.
}

pub type BadParty =
  | no_travelers
  | too_many_travelers
  | too_many_bags
  | repeated_name(Text)
  | repeated_tag(Text)
  | blank_or_padded_name(Text)
  | blank_or_padded_tag(Text)

BadParty is Shown {
  fn text(self) -> Text {
    match self {
      :no_travelers => "the party has no travelers"
      :too_many_travelers => "the party has more than {max_travelers} travelers"
      :too_many_bags => "the party has more than {max_bags} bags"
      :repeated_name(name) => "two travelers are named \"{name}\""
      :repeated_tag(tag) => "two bags are tagged \"{tag}\""
      :blank_or_padded_name(name) => "the name \"{name}\" is blank, or has space at an end"
      :blank_or_padded_tag(tag) => "the tag \"{tag}\" is blank, or has space at an end"
    }
  }
}

// What the airline supplies.
pub type Tariff = tariff.Tariff
pub type Pricing = tariff.Pricing
pub type PieceRates = tariff.PieceRates
pub type ExtraFees = tariff.ExtraFees
pub type WeightRates = tariff.WeightRates
pub type Oversize = tariff.Oversize
pub type SpecialItem = tariff.SpecialItem
pub type Money = tariff.Money
pub type Price = tariff.Price
pub type Kg = tariff.Kg
pub type Limit = tariff.Limit
pub type Tolerance = tariff.Tolerance
pub type Cm = tariff.Cm

// What the party brings.
pub type Party = party.Party
pub type Traveler = party.Traveler
pub type Bag = party.Bag
pub type Weight = party.Weight

// The parts of a quote, and the failure besides BadParty.
pub type Allowance = party.Allowance
pub type Source = party.Source
pub type Charge = charge.Charge
pub type Way = charge.Way
pub type Cover = charge.Cover
pub type NotInTariff = party.NotInTariff

// The search is meant for a small party. These are generous bounds on that.
pub const max_travelers = 99
pub const max_bags = 300

pub const default_max_steps = 10_000_000

// ---- More claims about `quote`

// No way to send and share out the accepted bags costs less than a quote's floor. So a quote whose
// total meets its floor is the cheapest.
pub proof fn nothing_costs_less_than_the_floor(tariff: Tariff, party: Party, max_steps: Size) {
  claim if quote(tariff, party, max_steps) returns quoted {
    none_is_below_floor(quoted, tariff, party.travelers)
  }
}

// The order of weighing changes nothing in a quote, and so it doesn't change the total.
pub proof fn order_is_ignored(tariff: Tariff, a: Party, b: Party, max_steps: Size) {
  require a.travelers == b.travelers and is_permutation(a.bags, b.bags)
  claim if quote(tariff, a, max_steps) returns first { quote(tariff, b, max_steps) == first }

  if a.bags.all_distinct(bag => bag.tag) {
    there_is_one_order(heaviest_first(a.bags), heaviest_first(b.bags))
  }
}

// A caller who sets no limit on steps always gets the cheapest price for a small family.
pub proof fn small_family_pays_least(tariff: Tariff, party: Party) {
  require is_valid(tariff, party.travelers, party.bags) and is_small_family(party)
  claim not (quote(tariff, party) fails _)
  claim if quote(tariff, party) returns quoted { quoted.floor == quoted.total }
}

// With no tolerance, the claims on prices are about the bags just as they were weighed.
pub proof fn no_tolerance_changes_no_weight(quoted: Quote, tariff: Tariff) {
  require tariff.tolerance_kg == 0
  claim priced_charges(quoted, tariff) == quoted.charges
}

// A larger tolerance never costs more, unless the floor is then below the total.
pub proof fn tolerance_never_costs_more(
  strict: Tariff,
  lenient: Tariff,
  party: Party,
  max_steps: Size,
) {
  require identical(lenient, Tariff { ..strict, tolerance_kg: lenient.tolerance_kg })
  require strict.tolerance_kg <= lenient.tolerance_kg
  claim if quote(strict, party, max_steps) returns before
      and quote(lenient, party, max_steps) returns after {
    after.floor <= before.total
  }

  if quote(strict, party, max_steps) returns before
      and quote(lenient, party, max_steps) returns after {
    bill = priced_charges(before, strict)
    prove after.allowances == before.allowances
    prove bags_of(after.charges) == bags_of(before.charges)
    prove are_alike_or_heavier(bags_of(bill), bags_of(priced_charges(after, lenient)))
    prove permits(lenient, party.travelers, after.allowances, bill, bags_of(bill))
  }
}

// Saying what a bag is never costs more, unless the floor is then below the total.
pub proof fn naming_never_costs_more(
  tariff: Tariff,
  unnamed: Party,
  named: Party,
  tag: Text,
  kind: Text,
  max_steps: Size,
) {
  require named.travelers == unnamed.travelers
  require named.bags == unnamed.bags.map(bag => with_kind(bag, tag, kind))
  claim if quote(tariff, unnamed, max_steps) returns before
      and quote(tariff, named, max_steps) returns after {
    after.floor <= before.total
  }

  if quote(tariff, unnamed, max_steps) returns before
      and quote(tariff, named, max_steps) returns after {
    in_order = heaviest_first(unnamed.bags)
    naming_keeps_the_order(
      unnamed.bags,
      named.bags,
      in_order,
      heaviest_first(named.bags),
      tag,
      kind,
    )
    naming_keeps_the_accepted(in_order, tariff.max_kg, tag, kind)
    prove bags_of(after.charges) == bags_of(before.charges).map(bag => with_kind(bag, tag, kind))
    bill = priced_charges(before, tariff)
    prove bags_of(priced_charges(after, tariff))
      == bags_of(bill).map(bag => with_kind(bag, tag, kind))
    renaming_keeps_a_bill(tariff, named.travelers, before.allowances, bill, tag, kind)
  }
}

// ---- The terms that the claims use

// Every bag is charged once or refused once, and its weight alone decides which.
pub spec fn accounts_for(quoted: Quote, bags: [Bag], max_kg: Limit) -> Bool {
  is_permutation(quoted.charges.map(charge => charge.bag) + quoted.refused, bags)
    and (every charge in quoted.charges { charge.bag.kg <= max_kg })
    and every bag in quoted.refused { bag.kg > max_kg }
}

// The bag as if it weighed the tolerance less, but at least a tenth of a kilogram.
pub spec fn as_priced(bag: Bag, tolerance: Tolerance) -> Bag {
  Bag { ..bag, kg: Kg.units(max(bag.kg.units - tolerance.units, 1)) }
}

// The quote's charges, each with its bag as priced. The claims on prices are about these.
pub spec fn priced_charges(quoted: Quote, tariff: Tariff) -> List<Charge> {
  claim cost(result) == cost(quoted.charges)

  quoted.charges.map(charge => Charge { ..charge, bag: as_priced(charge.bag, tariff.tolerance_kg) })
}

// The charges are one way to send the bags and share them out, at the tariff's prices, with no
// allowance or free place used twice. It needn't be a good one.
pub spec fn permits(
  tariff: Tariff,
  travelers: [Traveler],
  held: [Allowance],
  charges: [Charge],
  bags: [Bag],
) -> Bool {
  opaque

  ordinary = ordinary_in(charges)
  travelers.size > 0
    and charges_each_once(charges, bags, travelers.size)
    and follows_item_rules(charges, tariff, travelers)
    and rules_for(tariff, travelers, held).permits(ordinary, bags_of(ordinary))
}

// The quote is such a way, and its ordinary bags spend the allowances as they should.
pub spec fn follows_tariff(quoted: Quote, tariff: Tariff, travelers: [Traveler]) -> Bool {
  charges = priced_charges(quoted, tariff)
  ordinary = ordinary_in(charges)
  travelers.size > 0
    and permits(tariff, travelers, quoted.allowances, charges, bags_of(charges))
    and rules_for(tariff, travelers, quoted.allowances).is_bill_for(ordinary, bags_of(ordinary))
}

// No way to send and share out the accepted bags, at the tariff's prices, costs less than the
// floor.
pub spec fn none_is_below_floor(quoted: Quote, tariff: Tariff, travelers: [Traveler]) -> Bool {
  bags = bags_of(priced_charges(quoted, tariff))
  every rival: List<Charge> {
    if permits(tariff, travelers, quoted.allowances, rival, bags) {
      quoted.floor.units <= cost(rival)
    }
  }
}

// The charges are one way to send and share out bags that are like these, but may weigh more.
pub spec fn is_bill_for_heavier(
  tariff: Tariff,
  travelers: [Traveler],
  held: [Allowance],
  charges: [Charge],
  bags: [Bag],
) -> Bool {
  permits(tariff, travelers, held, charges, bags_of(charges))
    and are_alike_or_heavier(bags_of(charges), bags)
}

// Nothing would cost less than the floor even if the bags were priced as heavier, which is why a
// larger tolerance can't cost more. Bags are compared place by place, so they have to be in order.
pub spec fn floor_holds_if_heavier(quoted: Quote, tariff: Tariff, travelers: [Traveler]) -> Bool {
  claim if result { none_is_below_floor(quoted, tariff, travelers) }

  bags = bags_of(priced_charges(quoted, tariff))
  is_heaviest_first(bags) and every rival: List<Charge> {
    if is_bill_for_heavier(tariff, travelers, quoted.allowances, rival, bags) {
      quoted.floor.units <= cost(rival)
    }
  }
}

// The floor is at least what the bags other than special items would cost alone, by piece or if
// all of the party's fares pooled.
pub spec fn floor_covers_other_bags(quoted: Quote, tariff: Tariff, travelers: [Traveler]) -> Bool {
  others = without_items(bags_of(priced_charges(quoted, tariff)))
  travelers.size > 0
    and quoted.floor.units
      >= rules_for(tariff, travelers, quoted.allowances).pooled_cost_with_size(others)
}

// By weight, neither handing an ordinary bag to another traveler, nor swapping two, lowers the
// party's excess before it's rounded.
pub spec fn has_no_easy_saving(quoted: Quote, tariff: Tariff, travelers: [Traveler]) -> Bool {
  ordinary = ordinary_in(priced_charges(quoted, tariff))
  travelers.size > 0
    and rules_for(tariff, travelers, quoted.allowances)
      .has_no_easy_saving(ordinary, bags_of(ordinary))
}

pub spec fn adds_up(quoted: Quote) -> Bool { quoted.total.units == cost(quoted.charges) }

pub spec fn is_valid(tariff: Tariff, travelers: [Traveler], bags: [Bag]) -> Bool {
  is_party(travelers, bags)
    and are_kinds_in_tariff(tariff, bags)
    and every traveler in travelers { is_in_tariff(tariff, traveler) }
}

// The limits are written out, so that the claims would catch a slip in the code's constants.
pub spec fn is_party(travelers: [Traveler], bags: [Bag]) -> Bool {
  opaque

  1 <= travelers.size <= 99
    and bags.size <= 300
    and travelers.all_distinct(traveler => appearance(traveler.name))
    and bags.all_distinct(bag => appearance(bag.tag))
    and (every traveler in travelers { is_nonempty_and_unpadded(appearance(traveler.name)) })
    and every bag in bags { is_nonempty_and_unpadded(appearance(bag.tag)) }
}

// How many separate pools of kilograms the party has. By piece there are none.
pub spec fn pools_in(tariff: Tariff, travelers: [Traveler]) -> Int {
  :by_weight(rates) = tariff.pricing else return 0
  pool_count(travelers.map(traveler => rates.pooling_fares.has(traveler.fare)))
}

// The tariff is by piece, or everybody pools.
pub spec fn needs_no_packing(tariff: Tariff, travelers: [Traveler]) -> Bool {
  :by_weight(rates) = tariff.pricing else return true
  every traveler in travelers { rates.pooling_fares.has(traveler.fare) }
}

pub spec fn has_no_items(bags: [Bag]) -> Bool {
  every bag in bags { bag.kind is none }
}

pub spec fn has_few_kinds(bags: [Bag], kinds: [Text]) -> Bool {
  bags.size <= 40 and kinds.size <= 3 and are_of_kinds(bags, kinds)
}

// Each of these has (travelers + 1) ^ bags within the default number of steps.
pub spec fn is_small_family(party: Party) -> Bool {
  travelers = party.travelers.size
  bags = party.bags.size
  (travelers <= 9 and bags <= 7)
    or (travelers <= 4 and bags <= 10)
    or (travelers <= 2 and bags <= 14)
}

// The bag with this tag is said to be of this kind, if it had none.
pub spec fn with_kind(bag: Bag, tag: Text, kind: Text) -> Bag {
  if bag.tag == tag and bag.kind is none { Bag { ..bag, kind } } else { bag }
}
