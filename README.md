# Excess baggage charges

This library gives a traveling party one price for its bags, as an airport kiosk needs. It takes the airline's tariff and the bags on the scale, assigns the bags to the party's allowances as cheaply as possible, and prices what's left over. It returns a charge for each bag and the allowances that covered it. A small command drives it.

## Price a family's bags

The airline's tariff is in examples/by_piece.json:

    {
      "currency": "EUR",
      "max_kg": 32,
      "fares": { "light": [], "saver": [15], "economy": [23], "business": [32, 32] },
      "memberships": { "gold": [20] },
      "oversize": { "over_cm": 158, "fee": 100 },
      "pricing": {
        "by_piece": { "extra_fees": [60, 90, 150], "extra_kg": 23, "heavy_fee": 75 }
      }
    }

The party is in examples/family.json:

    {
      "travelers": [
        { "name": "Ann", "fare": "economy", "membership": "gold" },
        { "name": "Bob", "fare": "economy", "prepaid": [23] },
        { "name": "Cy", "fare": "saver" }
      ],
      "bags": [
        { "tag": "red", "kg": 18, "size_cm": 150 },
        { "tag": "blue", "kg": 27.5, "size_cm": 155 },
        { "tag": "green", "kg": 22, "size_cm": 150 },
        { "tag": "trunk", "kg": 33, "size_cm": 190 },
        { "tag": "skis", "kg": 12, "size_cm": 215 },
        { "tag": "black", "kg": 21, "size_cm": 148 },
        { "tag": "duffel", "kg": 9.4, "size_cm": 120 }
      ]
    }

Build the command in this folder, and give it the two files:

    stet build
    tmp/main examples/by_piece.json examples/family.json

It prints this receipt:

    Bag       kg  Traveler  Covered by              Fees                                EUR
    blue    27.5  Ann       -                       extra piece 60.00 + heavy 75.00  135.00
    green   22.0  Ann       Ann's fare 22.0         -                                  0.00
    black   21.0  Bob       Bob's fare 21.0         -                                  0.00
    red     18.0  Ann       Ann's membership 18.0   -                                  0.00
    skis    12.0  Cy        Cy's fare 12.0          oversize 100.00                  100.00
    duffel   9.4  Bob       Bob's prepaid 9.4       -                                  0.00
    trunk   33.0  REFUSED   over the 32.0 kg limit
    Total                                                                            235.00

The command exits with 0 when it prints a receipt, even one with a refused bag or a warning. It exits with 1 if the party can't be quoted, with 2 for a wrong option or file, and with 3 if the receipt couldn't be written.

## Call the library

In your own project, run `stet add DIR airline/baggage`, where DIR is this folder. Then call `quote`, which is at the top of baggage.stet. That module has every type that you need.

```stet
import airline/baggage { Bag, Money, Party, Tariff, Traveler }

pub fn price_for_ann(tariff: Tariff) -> Money {
  party = Party {
    travelers: [Traveler { name: "Ann", fare: "economy" }],
    bags: [Bag { tag: "red", kg: 24.5, size_cm: 150 }],
  }

  baggage.quote(tariff, party).total
}
```

With the tariff above, this returns 75.00. `quote` fails with `BadParty` or `NotInTariff` if the party is invalid. Each of a quote's `charges` has the `bag` as you gave it, its `traveler`, the allowances that cover it, and an `amount()` with all of its fees. Its `way` is `:ordinary`, `:free_place(source)` or `:flat_fee(fee)`. If you display a quote yourself, warn the party when its `floor` is below its `total`, as the receipt does.

## What a tariff means

A traveler holds the allowances of their fare, their membership and their `prepaid` list, and they're spent in that order. Each is a weight in kilograms. A bag over `max_kg` is refused. One whose `size_cm` (length + width + height) is above `oversize.over_cm` pays `oversize.fee`. A tariff has one of two pricings.

- **By piece,** an allowance carries one bag. A traveler pays `extra_fees` for their first extra piece, their second and so on. Those fees can't fall, and the last one repeats. A bag pays `heavy_fee` if it's over its allowance, or is an extra piece over `extra_kg`.
- **By weight,** as in examples/by_weight.json, an allowance can be spread over any of its traveler's bags, and travelers on `pooling_fares` share theirs. The whole party's excess is rounded up to a kilogram once, and pays `fee_per_kg`.

### Special items

A tariff may list kinds of `special_items`, as examples/special_items.json does, and a bag with `"kind": "skis"` is then one of them. examples/ski_trip.json is such a party. Each of a kind's four fields is optional. The quote chooses whichever of these ways is cheapest for the whole party.

- An item may take a free place. A traveler has one for the kind if their fare is in `free_fares`, and another if their membership is in `free_memberships`.
- It may pay its kind's flat `fee`.
- It may travel as an ordinary bag, unless that fee is 0.

In the first two ways it uses no allowance, and pays nothing for a piece or for its weight. However it travels, it's refused over `max_kg`. Its size limit is its kind's `over_cm` if there is one, which can't be below the tariff's.

### Allowing for the scale

A tariff may give a `tolerance_kg` from 0 to 2, which is 0 if it's left out. Every accepted bag is then priced as if it weighed that much less, but at least 0.1 kg. A bag is still refused by the scale's reading. The receipt's kg column has the reading, "Covered by" has the kilograms that were priced, and a tolerance above 0 gets a line after the total.

## Limits

### Parties and names

A party has from 1 to 99 travelers, and up to 300 bags. Every fare, membership and kind that a party or a tariff mentions has to be in the tariff, with exactly that spelling.

Each traveler needs a different name, each bag a different tag, and each kind a different name. None may be empty, or have a space at either end. They're judged by how they read, but are never rewritten. Invisible characters that Unicode calls default ignorable are left out, all white space counts as a plain space, and the spellings of an accented letter are the same.

Some look-alikes still get through. Letters of different alphabets are different, as are capitals and accents, so "A1" with a Latin A and "А1" with a Cyrillic one are two tags. Control characters other than white space count as ordinary characters, so two tags that differ only in those are accepted, though the receipt may show them alike. A tag of just the blank braille character U+2800 is accepted too, though it looks empty.

### The warning

Finding the cheapest price takes a search if kilograms aren't all pooled, or if items have flat fees. After ten million steps it stops, and quotes the cheapest way that it has found. `--max-steps` sets another limit, as does `max_steps` in the library. Each quote has a floor, which no way of sending the bags can beat. If the floor is below the total, the receipt ends with a warning:

    This may not be the cheapest price. None is below 225.00 EUR.

At the default limit a small family never gets it, as "What's proved" says. A group that doesn't pool can, if its bags nearly fill its allowances. That's rare up to 18 bags, and common for the largest groups. So can a party whose items have too many choices to try, which takes more than 14 bags, and more than 40 if the items are of up to three kinds.

With the warning, the party may be paying more than it has to, though the floor can also be far below the cheapest price. By weight, no single move or swap of ordinary bags would help, but a longer chain of changes or other flat fees might. Adding a prepaid allowance or a tolerance can then even raise the total. A higher limit often lets the search finish, and never gives a higher total.

### Time and memory

A search that reaches the default limit takes about 2 seconds for a group of 16. For the largest parties it takes up to about 13, or 17 on a busy machine. It often needs under 20 MB, but some parties take 125 MB, and as much as 460 MB has been seen. Time grows in proportion to the limit, and memory can too: ten times the default has taken 130 seconds for one party, and 1.1 GB for another. These are measurements, and not bounds.

## What's proved

These are claims about `quote`, in baggage.stet, and `stet prove` checks them. Where they speak of prices, a bag weighs its reading less the tolerance. They cover calls that end, and don't rule out a panic. They say nothing about the files or the receipt, or about how far a total with the warning is above the cheapest price.

Of every quote, even one whose search was stopped:
- A party gets a quote exactly when it's valid, as "Parties and names" says. Working out how a name or tag reads is only tested.
- Each bag is charged once, to one traveler, or refused once, and comes back with the weight that it had. It's refused exactly when its reading is over `max_kg`.
- Weighing the bags in another order gives the same quote.
- The quote lists each of the travelers' allowances once, in the order of spending, and no others.
- A bag pays the oversize fee exactly when it's above its size limit. The total is the sum of all the fees.
- The party can't pay less than the floor, and the floor is never above the total. So a quote without the warning is the cheapest.
- The floor is at least what the party would pay without its special items, oversize fees included, by piece or if all of its fares pooled.
- With the same limit on steps, neither a larger tolerance nor giving a bag a `kind` costs more, unless the new quote has the warning. Even then, its floor isn't above the old total.
- An item on a free place belongs to a traveler who has that place, and no place carries two. A flat fee is the one for the item's kind. Neither way uses an allowance, or pays for a piece or for weight.

Of the ordinary bags, by piece:
- No allowance covers two bags. A bag is on one of its own traveler's allowances, or else on an extra piece, and pays the heavy fee exactly when it's over that piece's limit.
- A traveler with n extra pieces pays each of the first n extra fees once.
- No bag takes an allowance while an earlier one that would cover as much of it goes unused.

Of the ordinary bags, by weight:
- No allowance gives more kilograms than it has, and none covers another traveler's bag unless both fares pool.
- No bag has excess while an allowance that its traveler may use has kilograms left, and each pool spends its allowances in order.
- The weight fees add up to the party's excess, rounded up, at the tariff's rate. Each bag pays what it adds to that sum, and never more than the fee for its own excess alone.
- Nobody gives more kilograms to a bag than the traveler it belongs to.
- If the quote has the warning, neither handing one bag to another traveler, nor swapping two, lowers the party's excess before it's rounded.

There's no warning in any of these cases, where refused bags count too:
- The limit is at least the default, and there are up to nine travelers with up to seven bags, four with ten, or two with fourteen.
- The limit is at least the default, the tariff is by piece or everybody pools, and there are up to 40 bags, with items of up to three kinds.
- There are no special items, and the tariff is by piece, or everybody pools, or the search wasn't stopped.
- There are no special items, and the limit is at least (pools + 1) ^ bags. Those who pool are one pool, and each other traveler is another.

For other parties, it isn't proved that the search uses all of its steps before it stops.

## What's only tested

`stet test --scripts` runs the tests, which cover these things besides.
- Quotes are compared with slow models that share nothing with the code or its claims, for up to six travelers and nine bags, or four and seven with special items or a tolerance.
- A higher limit on steps never gives a higher total, for the reasons in src/shortlist.stet. A stopped search gives the cheapest way that it found. No bags are moved or swapped once it has met the floor.
- The largest party and prices don't overflow.
- Names, tags and kinds read as "Parties and names" says.
- The choices that leave the total alone are made as NOTES.md says, such as the order of the bags and who takes a free place. An item whose fee is 0 is never an ordinary bag.
- An invalid party gets the right error, the command reads its files and prints its receipt, and another project can call the library.

The ranges of weights, sizes, prices and the tolerance, and the other rules for a valid tariff, are checked whenever a tariff or a party is read or built. The proofs rely on those checks.
