# Excess baggage charges

A library that assigns a party's bags to their allowances as cheaply as possible, and prices what's left over, by piece or by pooled weight. It returns a charge for each bag and the allowances that covered it. A small command drives it.

## The command

    stet build
    tmp/main examples/by_piece.json examples/family.json

prints

    Bag       kg  Traveler  Covered by              Fees                                EUR
    blue    27.5  Ann       -                       extra piece 60.00 + heavy 75.00  135.00
    green   22.0  Ann       Ann's fare 22.0         -                                  0.00
    black   21.0  Bob       Bob's fare 21.0         -                                  0.00
    red     18.0  Ann       Ann's membership 18.0   -                                  0.00
    skis    12.0  Cy        Cy's fare 12.0          oversize 100.00                  100.00
    duffel   9.4  Bob       Bob's prepaid 9.4       -                                  0.00
    trunk   33.0  REFUSED   over the 32.0 kg limit
    Total                                                                            235.00

examples/by_weight.json prices the same family by weight. The command exits with 0 when it prints a receipt, even one with a refused bag, with 1 if the party can't be quoted, with 2 for a wrong option or file, and with 3 if the receipt couldn't be written.

## Tariffs and parties

A fare, a membership and a traveler's `prepaid` each give a list of allowances in kilograms, such as `[23, 23]`. The tariff's `pricing` says what they mean.

| Pricing | An allowance | What's left over pays |
|-|-|-|
| `by_piece` | carries one bag | `extra_fees` for a traveler's first extra piece, second and so on, where the last fee repeats. `heavy_fee` for a bag that's over its allowance, or on an extra piece over `extra_kg` |
| `by_weight` | can be spread over any of its traveler's bags, and is shared among travelers on `pooling_fares` | `fee_per_kg` |

Either way, a bag over `max_kg` is refused, and one whose `size_cm` (length + width + height) is above `oversize.over_cm` pays `oversize.fee`.

## The library

`quote` in src/baggage.stet is the entry point. From a file in src/:

```stet
import ./baggage
import ./party { Bag, Party, Traveler }
import ./tariff { Money, Tariff }

pub fn price_for_ann(tariff: Tariff) -> Money {
  party = Party {
    travelers: [Traveler { name: "Ann", fare: "economy" }],
    bags: [Bag { tag: "red", kg: 24.5, size_cm: 150 }],
  }

  baggage.quote(tariff, party).total
}
```

It fails with `BadParty`, `NotInTariff` or `SearchTooLong`. The last is possible because kilograms that aren't pooled have to be packed, which takes a search. After `max_steps` (`--max-steps`, ten million by default, or a few seconds) it gives up, and doesn't quote a price that may not be the cheapest. In trials, nine travelers with 18 bags always took under a second. With 27 bags that nearly matched their separate allowances, up to about one party in eight reached the limit, and so can larger groups.

## What's proved

For every quote that's returned:
- Each bag is charged once, to one traveler, or refused once. It's refused exactly when it's over the absolute limit.
- Weighing the bags in another order gives the same quote.
- By piece, no allowance covers two bags. A bag is on one of its own traveler's allowances, or else pays one of the extra fees. It pays the heavy fee exactly when it's over its piece's limit.
- By weight, no allowance gives more kilograms than it has, and none covers another traveler's bag unless both fares pool. No bag has excess while an allowance that its traveler may use has kilograms left. The weight fees add up to the party's excess, rounded up, at the tariff's rate.
- A bag pays the oversize fee exactly when it's oversized, and the total is the sum of all the fees.

A valid party is never turned away, unless it's priced by weight and the search runs out of steps. The proofs cover calls that return, and don't rule out a panic.

## What's only tested

- That the price is the cheapest, and that each extra piece pays the right one of the extra fees. Small parties are compared with a model that tries every assignment.
- Listing the party's allowances from its fares, memberships and prepaid extras.
- Rejecting an invalid party or tariff, reading the files and printing the receipt.
