// The library's entry point: `quote` gives a party one price for its bags.
pub module

import ./src/by_piece { Pieces }
import ./src/by_weight { Kilograms, pool_count }
import ./src/charge { Sizes, cost, is_heaviest_first, total }
import ./src/ordinary { Ordinary }
import ./src/packing { are_enough_steps, fewer_need_no_more_steps }
import ./src/party {
  allowances, are_kinds_in_tariff, check_kinds, is_in_spending_order, is_in_tariff,
  lists_entitlements,
}
import ./src/special_items { Lineup }
import ./src/tariff
import ./src/ways { Chosen }

// What the airline supplies.
pub type Tariff = tariff.Tariff
pub type Pricing = tariff.Pricing
pub type PieceRates = tariff.PieceRates
pub type ExtraFees = tariff.ExtraFees
pub type WeightRates = tariff.WeightRates
pub type Oversize = tariff.Oversize
pub type SpecialItem = tariff.SpecialItem
pub type Money = tariff.Money
pub type Price = tariff.Price
pub type Kg = tariff.Kg
pub type Limit = tariff.Limit
pub type Cm = tariff.Cm

// What the party brings.
pub type Party = party.Party
pub type Traveler = party.Traveler
pub type Bag = party.Bag
pub type Weight = party.Weight

// The parts of a quote, and the failure besides BadParty.
pub type Allowance = party.Allowance
pub type Source = party.Source
pub type Charge = charge.Charge
pub type Way = charge.Way
pub type Cover = charge.Cover
pub type NotInTariff = party.NotInTariff

// The search is meant for a small party. These are generous bounds on that.
pub const max_travelers = 99
pub const max_bags = 300

pub const default_max_steps = 10_000_000

// `charges` and `refused` both list the heaviest bag first.
pub data Quote {
  allowances: List<Allowance>,  // all that the party holds, used or not
  charges: List<Charge>,
  refused: List<Bag>,
  total: Money,
  floor: Money,  // No way of sharing out the bags costs less. It's never above the total.
}

pub type BadParty =
  | no_travelers
  | too_many_travelers
  | too_many_bags
  | repeated_name(Text)
  | repeated_tag(Text)
  | blank_or_padded_name(Text)
  | blank_or_padded_tag(Text)

BadParty is Shown {
  fn text(self) -> Text {
    match self {
      :no_travelers => "the party has no travelers"
      :too_many_travelers => "the party has more than {max_travelers} travelers"
      :too_many_bags => "the party has more than {max_bags} bags"
      :repeated_name(name) => "two travelers are named \"{name}\""
      :repeated_tag(tag) => "two bags are tagged \"{tag}\""
      :blank_or_padded_name(name) => "the name \"{name}\" is blank, or has space at an end"
      :blank_or_padded_tag(tag) => "the tag \"{tag}\" is blank, or has space at an end"
    }
  }
}

// Every bag is charged once or refused once, and its weight alone decides which.
pub spec fn accounts_for(quoted: Quote, bags: [Bag], max_kg: Limit) -> Bool {
  is_permutation(quoted.charges.map(charge => charge.bag) + quoted.refused, bags)
    and (every charge in quoted.charges { charge.bag.kg <= max_kg })
    and every bag in quoted.refused { bag.kg > max_kg }
}

// Each charge names a traveler, no allowance is used twice, and the fees are the tariff's.
pub spec fn follows_tariff(quoted: Quote, tariff: Tariff, travelers: [Traveler]) -> Bool {
  bags = quoted.charges.map(charge => charge.bag)
  travelers.size > 0 and match tariff.pricing {
    :by_piece(rates) =>
      pieces(tariff, rates, travelers, quoted.allowances).is_bill_for(quoted.charges, bags)
    :by_weight(rates) =>
      kilograms(tariff, rates, travelers, quoted.allowances).is_bill_for(quoted.charges, bags)
  }
}

// No way to share out the accepted bags, at the tariff's prices, costs less than the floor.
pub spec fn none_is_below_floor(quoted: Quote, tariff: Tariff, travelers: [Traveler]) -> Bool {
  held = quoted.allowances
  bags = quoted.charges.map(charge => charge.bag)
  travelers.size > 0 and every rival: List<Charge> {
    is_permitted = match tariff.pricing {
      :by_piece(rates) => pieces(tariff, rates, travelers, held).permits(rival, bags)
      :by_weight(rates) => kilograms(tariff, rates, travelers, held).permits(rival, bags)
    }

    if is_permitted { quoted.floor.units <= cost(rival) }
  }
}

// The claims don't share these three with the code, so that they'd catch it passing on a wrong
// value.
spec fn pieces(
  tariff: Tariff,
  rates: PieceRates,
  travelers: [Traveler],
  held: [Allowance],
) -> Pieces {
  require travelers.size > 0

  Pieces { allowances: held, traveler_count: travelers.size, rates, sizes: sizes_in(tariff) }
}

spec fn kilograms(
  tariff: Tariff,
  rates: WeightRates,
  travelers: [Traveler],
  held: [Allowance],
) -> Kilograms {
  is_pooled = travelers.map(traveler => rates.pooling_fares.has(traveler.fare))
  Kilograms { allowances: held, is_pooled, fee_per_kg: rates.fee_per_kg, sizes: sizes_in(tariff) }
}

spec fn sizes_in(tariff: Tariff) -> Sizes {
  Sizes { oversize: tariff.oversize, special_items: tariff.special_items }
}

// By weight, the floor is at least what the party would pay if all of their fares pooled.
pub spec fn floor_is_not_below_pooling(
  quoted: Quote,
  tariff: Tariff,
  travelers: [Traveler],
) -> Bool {
  :by_weight(rates) = tariff.pricing else return true
  bags = quoted.charges.map(charge => charge.bag)
  quoted.floor.units >= kilograms(tariff, rates, travelers, quoted.allowances).pooled_cost(bags)
}

pub spec fn adds_up(quoted: Quote) -> Bool { quoted.total.units == cost(quoted.charges) }

pub spec fn is_valid(tariff: Tariff, travelers: [Traveler], bags: [Bag]) -> Bool {
  is_party(travelers, bags)
    and are_kinds_in_tariff(tariff, bags)
    and every traveler in travelers { is_in_tariff(tariff, traveler) }
}

// The limits are written out, so that the claims would catch a slip in the code's constants.
pub spec fn is_party(travelers: [Traveler], bags: [Bag]) -> Bool {
  opaque

  1 <= travelers.size <= 99
    and bags.size <= 300
    and travelers.all_distinct(traveler => traveler.name)
    and bags.all_distinct(bag => bag.tag)
    and (every traveler in travelers { is_label(traveler.name) })
    and every bag in bags { is_label(bag.tag) }
}

// A name or a tag isn't empty, and neither of its ends is a space, a tab or part of a line break.
pub spec fn is_label(text: Str) -> Bool {
  text.size > 0 and every end in [text[0], text[text.size - 1]] {
    end != ' ' and end != '\t' and end != '\r' and end != '\n'
  }
}

// How many separate pools of kilograms the party has. By piece there are none.
pub spec fn pools_in(tariff: Tariff, travelers: [Traveler]) -> Int {
  :by_weight(rates) = tariff.pricing else return 0
  pool_count(travelers.map(traveler => rates.pooling_fares.has(traveler.fare)))
}

pub spec fn everybody_pools(tariff: Tariff, travelers: [Traveler]) -> Bool {
  tariff.pricing is :by_weight(rates)
    and every traveler in travelers { rates.pooling_fares.has(traveler.fare) }
}

// Each of these has (travelers + 1) ^ bags within the default number of steps.
pub spec fn is_small_family(party: Party) -> Bool {
  travelers = party.travelers.size
  bags = party.bags.size
  (travelers <= 9 and bags <= 7)
    or (travelers <= 4 and bags <= 10)
    or (travelers <= 2 and bags <= 14)
}

// Chooses a way for each special item, and assigns the party's bags to its travelers, as cheaply as
// possible.
//
// Where items have flat fees, or kilograms aren't all pooled, that takes a search. If it needs more
// than `max_steps`, this returns the cheapest assignment that it found. Only then can the quote's
// floor be below its total. The default is always enough for a small family.
pub fn quote(tariff: Tariff, party: Party, max_steps: Size = default_max_steps) -> Quote
    fails BadParty | NotInTariff {
  claim if succeeds { result.allowances == allowances(tariff, party.travelers) }
  claim if succeeds {
    lists_entitlements(result.allowances, tariff, party.travelers)
      and is_in_spending_order(result.allowances)
  }

  claim if succeeds { accounts_for(result, party.bags, tariff.max_kg) }
  claim if succeeds {
    follows_tariff(result, tariff, party.travelers) and adds_up(result)
  }

  claim if succeeds { none_is_below_floor(result, tariff, party.travelers) }
  claim if succeeds {
    result.floor <= result.total and floor_is_not_below_pooling(result, tariff, party.travelers)
  }

  claim succeeds == is_valid(tariff, party.travelers, party.bags)
  claim if succeeds {
    every packing.pack(_, _, _) returned packed {
      if packed.is_finished { result.floor == result.total }
    }
  }

  claim if succeeds
      and (tariff.pricing is :by_piece(_) or everybody_pools(tariff, party.travelers)) {
    result.floor == result.total
  }

  claim if succeeds
      and are_enough_steps(max_steps, party.bags.size, pools_in(tariff, party.travelers)) {
    result.floor == result.total
  }

  claim if succeeds and is_small_family(party) and max_steps >= default_max_steps {
    result.floor == result.total
  }

  proof families_have_enough_steps(max_steps, party, pools_in(tariff, party.travelers))
  quote_in_order(tariff, party.travelers, heaviest_first(party.bags), max_steps)
}

// The order of weighing changes nothing in a quote, and so it doesn't change the total.
pub proof fn order_is_ignored(tariff: Tariff, a: Party, b: Party, max_steps: Size) {
  require a.travelers == b.travelers and is_permutation(a.bags, b.bags)
  claim if quote(tariff, a, max_steps) returns first { quote(tariff, b, max_steps) == first }
}

// A caller who sets no limit on steps always gets the cheapest price for a small family.
pub proof fn small_family_pays_least(tariff: Tariff, party: Party) {
  require is_valid(tariff, party.travelers, party.bags) and is_small_family(party)
  claim not (quote(tariff, party) fails _)
  claim if quote(tariff, party) returns quoted { quoted.floor == quoted.total }
}

proof fn families_have_enough_steps(max_steps: Int, party: Party, pools: Int) {
  require 0 <= pools <= party.travelers.size
  claim if is_small_family(party) and max_steps >= default_max_steps {
    are_enough_steps(max_steps, party.bags.size, pools)
  }

  bags = party.bags.size
  if pools <= 9 and bags <= 7 { fewer_need_no_more_steps(max_steps, bags, 7, pools, 9) }
  if pools <= 4 and bags <= 10 { fewer_need_no_more_steps(max_steps, bags, 10, pools, 4) }
  if pools <= 2 and bags <= 14 { fewer_need_no_more_steps(max_steps, bags, 14, pools, 2) }
}

// Bags with different tags never tie, so the order of weighing is forgotten here.
fn heaviest_first(bags: [Bag]) -> List<Bag> {
  bags.sorted_by(bag => (-bag.kg.units, -bag.size_cm, bag.tag[..]))
}

fn quote_in_order(tariff: Tariff, travelers: [Traveler], bags: [Bag], max_steps: Size) -> Quote {
  proved require is_heaviest_first(bags)
  claim if succeeds { result.allowances == allowances(tariff, travelers) }
  claim if succeeds { accounts_for(result, bags, tariff.max_kg) }
  claim if succeeds {
    follows_tariff(result, tariff, travelers) and adds_up(result)
  }

  claim if succeeds { none_is_below_floor(result, tariff, travelers) }
  claim if succeeds {
    result.floor <= result.total and floor_is_not_below_pooling(result, tariff, travelers)
  }

  claim succeeds == is_valid(tariff, travelers, bags)
  claim if succeeds {
    every packing.pack(_, _, _) returned packed {
      if packed.is_finished { result.floor == result.total }
    }
  }

  claim if succeeds and are_enough_steps(max_steps, bags.size, pools_in(tariff, travelers)) {
    result.floor == result.total
  }

  check_party(travelers, bags)
  held = allowances(tariff, travelers)
  check_kinds(tariff, bags)
  accepted = bags.filter(bag => tariff.accepts(bag.kg))
  refused = bags.filter(bag => not tariff.accepts(bag.kg))
  spec pools = pools_in(tariff, travelers)
  proof fewer_need_no_more_steps(max_steps, accepted.size, bags.size, pools, pools)

  lineup = Lineup.new(tariff, travelers, accepted)
  ordinary = Ordinary.new(tariff, travelers, held)
  Chosen { plan, floor } = ways.choose(lineup, ordinary, max_steps)
  ordinary_charges = ordinary.charges(lineup.ordinary_bags(plan.apart), plan.sharing)
  charges = lineup.charges(plan.apart, ordinary_charges)
  prove charges.map(charge => charge.bag) == accepted

  Quote {
    allowances: held,
    charges,
    refused,
    total: total(charges),
    floor: floor + lineup.size_fees(),
  }
}

// A traveler who was listed twice would get their allowances twice, and a bag that was weighed
// twice would be charged twice. Padding would hide such a repeat, as in "red" and "red ".
fn check_party(travelers: [Traveler], bags: [Bag]) {
  claim succeeds == is_party(travelers, bags)

  if travelers.is_empty() { fail BadParty.no_travelers }
  if travelers.size > max_travelers { fail BadParty.too_many_travelers }
  if bags.size > max_bags { fail BadParty.too_many_bags }
  if first_repeat(travelers.map(traveler => traveler.name)) is some(name) {
    fail BadParty.repeated_name(name)
  }

  if first_repeat(bags.map(bag => bag.tag)) is some(tag) { fail BadParty.repeated_tag(tag) }
  if travelers.first_where(traveler => is_blank_or_padded(traveler.name)) is some(traveler) {
    fail BadParty.blank_or_padded_name(traveler.name)
  }

  if bags.first_where(bag => is_blank_or_padded(bag.tag)) is some(bag) {
    fail BadParty.blank_or_padded_tag(bag.tag)
  }
}

const padding = ascii_set(" \t\r\n")

fn is_blank_or_padded(text: Str) -> Bool {
  claim result == not is_label(text)

  text.is_empty() or padding.has(text[0]) or padding.has(text[text.size - 1])
}

fn first_repeat(names: [Text]) -> Text? {
  claim (result is none) == names.all_distinct(name => name)

  for at, name in names {
    if names[..at].has(name) { return name }
  }

  none
}
