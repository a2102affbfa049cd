// Who is traveling, what they put on the scale, and the allowances that they hold.
import json { Json }
import ./tariff { Cm, Kg, Limit, Tariff }

pub data Party { travelers: List<Traveler>, bags: List<Bag> }
pub Party is Json

pub data Traveler {
  name: Text,
  fare: Text,
  membership: Text? = none,
  prepaid: List<Limit> = [],  // allowances that were bought ahead, written as a fare's are
}

// This has no upper end, since a bag that's too heavy is refused, and isn't a mistake in the input.
pub type Weight = Kg where it > 0

pub data Bag { tag: Text, kg: Weight, size_cm: Cm }

pub type Source = fare | membership | prepaid

// `traveler` is a position in the party's travelers.
pub data Allowance { traveler: Size, source: Source, kg: Limit }

pub type NotInTariff = fare(Text) | membership(Text)

NotInTariff is Shown {
  fn text(self) -> Text {
    match self {
      :fare(name) => "the tariff has no fare \"{name}\""
      :membership(name) => "the tariff has no membership \"{name}\""
    }
  }
}

pub spec fn is_in_tariff(tariff: Tariff, traveler: Traveler) -> Bool {
  tariff.fares.has(traveler.fare)
    and if traveler.membership is some(name) { tariff.memberships.has(name) } else { true }
}

// Lists the travelers' allowances in the order in which they're spent. Prepaid ones come after
// everyone's free ones, so that they're left unused if the party can do without them.
pub fn allowances(tariff: Tariff, travelers: [Traveler]) -> List<Allowance> {
  claim if (every traveler in travelers { is_in_tariff(tariff, traveler) }) { succeeds }
  claim if succeeds {
    every allowance in result { allowance.traveler < travelers.size }
  }

  var held = List<Allowance>()
  for source in Source.all {
    for at, traveler in travelers {
      for kg in granted(tariff, traveler, source) {
        held.push(Allowance { traveler: at, source, kg })
      }
    }
  }

  held
}

fn granted(tariff: Tariff, traveler: Traveler, source: Source) -> List<Limit> {
  match source {
    :fare => tariff.fares.get(traveler.fare) else fail NotInTariff.fare(traveler.fare)
    :membership => {
      name = traveler.membership else return []
      tariff.memberships.get(name) else fail NotInTariff.membership(name)
    }
    :prepaid => traveler.prepaid
  }
}
