// Who is traveling, what they put on the scale, and the allowances that they hold.
import json { Json }
import ./tariff { Cm, Kg, Limit, Tariff, Tolerance }

pub data Party { travelers: List<Traveler>, bags: List<Bag> }
pub Party is Json

pub data Traveler {
  name: Text,
  fare: Text,
  membership: Text? = none,
  prepaid: List<Limit> = [],  // allowances that were bought ahead, written as a fare's are
}

// This has no upper end, since a bag that's too heavy is refused, and isn't a mistake in the input.
pub type Weight = Kg where it > 0

// A bag that has a `kind` is a special item, of one of the tariff's kinds.
pub data Bag { tag: Text, kg: Weight, size_cm: Cm, kind: Text? = none }

const lightest: Weight = 0.1

// The bag as it's priced, allowing for a scale that reads too high.
pub fn Bag.lightened(self, tolerance: Tolerance) -> Bag {
  Bag { ..self, kg: max(@kg - tolerance, lightest) }
}

pub type Source = fare | membership | prepaid

// `traveler` is a position in the party's travelers.
pub data Allowance { traveler: Size, source: Source, kg: Limit }

pub type NotInTariff = fare(Text) | membership(Text) | kind(Text)

NotInTariff is Shown {
  fn text(self) -> Text {
    match self {
      :fare(name) => "the tariff has no fare \"{name}\""
      :membership(name) => "the tariff has no membership \"{name}\""
      :kind(name) => "the tariff has no special item \"{name}\""
    }
  }
}

pub spec fn is_in_tariff(tariff: Tariff, traveler: Traveler) -> Bool {
  tariff.fares.has(traveler.fare)
    and if traveler.membership is some(name) { tariff.memberships.has(name) } else { true }
}

pub spec fn are_kinds_in_tariff(tariff: Tariff, bags: [Bag]) -> Bool {
  every bag in bags {
    if bag.kind is some(kind) { tariff.special_items.has(kind) }
  }
}

pub fn check_kinds(tariff: Tariff, bags: [Bag]) {
  claim succeeds == are_kinds_in_tariff(tariff, bags)

  for bag in bags {
    if bag.kind is some(kind) and not tariff.special_items.has(kind) { fail NotInTariff.kind(kind) }
  }
}

// What a traveler is entitled to from one source.
pub spec fn entitlement(tariff: Tariff, traveler: Traveler, source: Source) -> List<Limit> {
  if source == :prepaid { return traveler.prepaid }
  if source == :fare { return tariff.fares.get(traveler.fare) else [] }
  if traveler.membership is some(name) { tariff.memberships.get(name) else [] } else { [] }
}

pub spec fn listed_for(held: [Allowance], traveler: Int, source: Source) -> List<Limit> {
  held.filter(it => it.traveler == traveler and it.source == source).map(it => it.kg)
}

// The list has all that each traveler is entitled to, once, and nothing else.
pub spec fn lists_entitlements(held: [Allowance], tariff: Tariff, travelers: [Traveler]) -> Bool {
  (every allowance in held { allowance.traveler < travelers.size }) and every source: Source {
    every at, traveler in travelers {
      listed_for(held, at, source) == entitlement(tariff, traveler, source)
    }
  }
}

// Fares come first, then memberships, and prepaid allowances last.
pub spec fn is_in_spending_order(held: [Allowance]) -> Bool {
  every i, later in held {
    every earlier in held[..i] {
      earlier.source == later.source or earlier.source == :fare or later.source == :prepaid
    }
  }
}

// Lists the travelers' allowances in the order in which they're spent.
//
// That order only chooses among allowances that a bag could take at the same price, and by weight
// only within the bag's pool. So a prepaid allowance may be spent while a free one is left
// elsewhere.
pub fn allowances(tariff: Tariff, travelers: [Traveler]) -> List<Allowance> {
  claim succeeds == every traveler in travelers { is_in_tariff(tariff, traveler) }
  claim if succeeds {
    lists_entitlements(result, tariff, travelers) and is_in_spending_order(result)
  }

  granted_by(tariff, travelers, :fare)
    + granted_by(tariff, travelers, :membership)
    + granted_by(tariff, travelers, :prepaid)
}

fn granted_by(tariff: Tariff, travelers: [Traveler], source: Source) -> List<Allowance> {
  claim if succeeds {
    every allowance in result {
      allowance.traveler < travelers.size and allowance.source == source
    }
  }

  claim if succeeds {
    every at, traveler in travelers {
      listed_for(result, at, source) == entitlement(tariff, traveler, source)
    }
  }

  var held = List<Allowance>()
  for at, traveler in travelers {
    invariant every allowance in held { allowance.traveler < at and allowance.source == source }
    invariant every i in 0..at {
      listed_for(held, i, source) == entitlement(tariff, travelers[i], source)
    }

    held += granted(tariff, traveler, source).map(kg => Allowance { traveler: at, source, kg })
  }

  held
}

fn granted(tariff: Tariff, traveler: Traveler, source: Source) -> List<Limit> {
  match source {
    :fare => tariff.fares.get(traveler.fare) else fail NotInTariff.fare(traveler.fare)
    :membership => {
      name = traveler.membership else return []
      tariff.memberships.get(name) else fail NotInTariff.membership(name)
    }
    :prepaid => traveler.prepaid
  }
}
