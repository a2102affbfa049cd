#!/bin/sh
# Adds the library to a new project, as a kiosk's programmer would, and calls it from there. It
# starts in an empty folder.
set -eu
project=$(cd "$(dirname "$0")/.." && pwd)

stet new kiosk tool empty
cd kiosk
stet add "$project" airline/baggage

# README.md's example is called just as it's shown there, with two of the example tariffs.
sed -n '/^```stet$/,/^```$/p' "$project/README.md" | grep -v '^```' > src/readme.stet
cp "$project/examples/by_piece.json" "$project/examples/by_weight.json" src

cat > src/main.stet <<'END'
import airline/baggage {
  BadParty, Bag, NotInTariff, Oversize, Party, SpecialItem, Tariff, Traveler, WeightRates,
}
import json
import ./readme { price_for_ann }

const piece_json: Str = embed "by_piece.json"
const weight_json: Str = embed "by_weight.json"

// A tariff by weight, whose one fare doesn't pool.
fn tariff_allowing(economy_kg: baggage.Limit) -> Tariff {
  Tariff {
    currency: "EUR",
    max_kg: 32,
    fares: Map.of_pairs([("economy", [economy_kg])]),
    oversize: Oversize { over_cm: 158, fee: 100 },
    pricing: :by_weight(WeightRates { fee_per_kg: 12.50 }),
  }
}

// Ann travels on `fare`, and Bob on economy.
fn price(fare: Str, tags: [Str], max_steps: Size = baggage.default_max_steps) -> Text {
  party = Party {
    travelers: [Traveler { name: "Ann", fare }, Traveler { name: "Bob", fare: "economy" }],
    bags: tags.map(tag => Bag { tag, kg: 24.5, size_cm: 150 }),
  }

  quote = baggage.quote(tariff_allowing(23), party, max_steps) catch e {
    return match e {
      BadParty(_) => "bad party"
      NotInTariff(_) => "not in the tariff"
    }
  }

  amounts = quote.charges.map(charge => charge.amount().text())
  "{amounts.join(" + ")} = {quote.total}, floor {quote.floor}"
}

// Says how each of three pairs of skis travels.
fn ways_of_skis() -> Text {
  tariff = Tariff {
    ..tariff_allowing(10),
    special_items: Map.of_pairs([("skis", SpecialItem { fee: 50, free_fares: ["economy"] })]),
  }

  party = Party {
    travelers: [Traveler { name: "Ann", fare: "economy" }],
    bags: ["a", "b", "c"].map(tag => Bag { tag, kg: 9, size_cm: 150, kind: "skis" }),
  }

  ways = baggage.quote(tariff, party).charges.map(charge => describe(charge.way))
  ways.join(", ")
}

// Ann's bag is over her allowance by the scale, but within the tolerance.
fn bag_within(tolerance_kg: baggage.Tolerance) -> Text {
  tariff = Tariff { ..tariff_allowing(23), tolerance_kg }
  party = Party {
    travelers: [Traveler { name: "Ann", fare: "economy" }],
    bags: [Bag { tag: "red", kg: 23.4, size_cm: 150 }],
  }

  charge = baggage.quote(tariff, party).charges[0]
  "{charge.bag.kg} kg, {charge.covers[0].kg} covered, pays {charge.amount()}"
}

fn describe(way: baggage.Way) -> Text {
  match way {
    :free_place(source) => "free by {source.name}"
    :flat_fee(fee) => "flat {fee}"
    :ordinary => "ordinary"
  }
}

fn main() {
  Console.print(price("economy", ["red", "blue"]))
  Console.print(price("economy", ["red", "red"]))
  Console.print(price("first", ["red", "blue"]))
  Console.print(price("economy", ["red"], max_steps: 0))
  Console.print(ways_of_skis())
  Console.print(bag_within(0.5))
  for example in [piece_json, weight_json] {
    Console.print("Ann pays {price_for_ann(json.decode_strict<Tariff>(example))}")
  }
}
END

stet build src/main.stet --dev -o kiosk
./kiosk > out
diff - out <<'END'
25.00 + 12.50 = 37.50, floor 37.50
bad party
not in the tariff
25.00 = 25.00, floor 0.00
free by fare, flat 50.00, ordinary
23.4 kg, 22.9 covered, pays 0.00
Ann pays 75.00
Ann pays 25.00
END
