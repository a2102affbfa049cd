// The library's entry point: `quote` gives a party one price for its bags.
import ./by_piece { Pieces }
import ./by_weight { Kilograms }
import ./charge { Charge, total }
import ./party { Allowance, Bag, Party, Traveler, allowances }
import ./tariff { Money, Tariff }

// The search is meant for a small party. These are generous bounds on that.
pub const max_travelers = 99
pub const max_bags = 300

pub const default_max_steps = 10_000_000

// `charges` and `refused` both list the heaviest bag first.
pub data Quote {
  allowances: List<Allowance>,  // all that the party holds, used or not
  charges: List<Charge>,
  refused: List<Bag>,
  total: Money,
}

pub type BadParty =
  | no_travelers
  | too_many_travelers
  | too_many_bags
  | repeated_name(Text)
  | repeated_tag(Text)

BadParty is Shown {
  fn text(self) -> Text {
    match self {
      :no_travelers => "the party has no travelers"
      :too_many_travelers => "the party has more than {max_travelers} travelers"
      :too_many_bags => "the party has more than {max_bags} bags"
      :repeated_name(name) => "two travelers are named \"{name}\""
      :repeated_tag(tag) => "two bags are tagged \"{tag}\""
    }
  }
}

// Assigns the party's bags to its travelers as cheaply as possible.
//
// Where kilograms aren't all pooled that takes a search, and if it needs more than `max_steps`,
// this fails and doesn't guess.
pub fn quote(tariff: Tariff, party: Party, max_steps: Size = default_max_steps) -> Quote {
  quote_in_order(tariff, party.travelers, heaviest_first(party.bags), max_steps)
}

// Different bags never tie, so the order of weighing is forgotten here.
fn heaviest_first(bags: [Bag]) -> List<Bag> {
  bags.sorted_by(bag => (-bag.kg.units, -bag.size_cm, bag.tag[..]))
}

fn quote_in_order(tariff: Tariff, travelers: [Traveler], bags: [Bag], max_steps: Size) -> Quote {
  check_party(travelers, bags)
  held = allowances(tariff, travelers)
  accepted = bags.filter(bag => tariff.accepts(bag.kg))
  refused = bags.filter(bag => not tariff.accepts(bag.kg))
  oversize = tariff.oversize
  charges = match tariff.pricing {
    :by_piece(rates) => {
      Pieces { allowances: held, traveler_count: travelers.size, rates, oversize }.charges(accepted)
    }
    :by_weight(rates) => {
      is_pooled = travelers.map(traveler => rates.pooling_fares.has(traveler.fare))
      kilograms = Kilograms { allowances: held, is_pooled, fee_per_kg: rates.fee_per_kg, oversize }
      kilograms.charges(accepted, max_steps)
    }
  }

  Quote { allowances: held, charges, refused, total: total(charges) }
}

// A traveler who was listed twice would get their allowances twice, and a bag that was weighed
// twice would be charged twice.
fn check_party(travelers: [Traveler], bags: [Bag]) {
  if travelers.is_empty() { fail BadParty.no_travelers }
  if travelers.size > max_travelers { fail BadParty.too_many_travelers }
  if bags.size > max_bags { fail BadParty.too_many_bags }
  if first_repeat(travelers.map(traveler => traveler.name)) is some(name) {
    fail BadParty.repeated_name(name)
  }

  if first_repeat(bags.map(bag => bag.tag)) is some(tag) { fail BadParty.repeated_tag(tag) }
}

fn first_repeat(names: [Text]) -> Text? {
  for at, name in names {
    if names[..at].has(name) { return name }
  }

  none
}
