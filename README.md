# Excess baggage charges

A library that assigns a party's bags to their allowances as cheaply as possible, and prices what's left over, by piece or by pooled weight. It returns a charge for each bag and the allowances that covered it. A small command drives it.

## The command

    stet build
    tmp/main examples/by_piece.json examples/family.json

prints

    Bag       kg  Traveler  Covered by              Fees                                EUR
    blue    27.5  Ann       -                       extra piece 60.00 + heavy 75.00  135.00
    green   22.0  Ann       Ann's fare 22.0         -                                  0.00
    black   21.0  Bob       Bob's fare 21.0         -                                  0.00
    red     18.0  Ann       Ann's membership 18.0   -                                  0.00
    skis    12.0  Cy        Cy's fare 12.0          oversize 100.00                  100.00
    duffel   9.4  Bob       Bob's prepaid 9.4       -                                  0.00
    trunk   33.0  REFUSED   over the 32.0 kg limit
    Total                                                                            235.00

examples/by_weight.json prices the same family by weight. The command exits with 0 when it prints a receipt, even one with a refused bag or a warning, with 1 if the party can't be quoted, with 2 for a wrong option or file, and with 3 if the receipt couldn't be written.

## Tariffs and parties

A fare, a membership and a traveler's `prepaid` each give a list of allowances in kilograms, such as `[23, 23]`. The tariff's `pricing` says what they mean.

| Pricing | An allowance | What's left over pays |
|-|-|-|
| `by_piece` | carries one bag | `extra_fees` for a traveler's first extra piece, second and so on, where the last fee repeats. `heavy_fee` for a bag that's over its allowance, or on an extra piece over `extra_kg` |
| `by_weight` | can be spread over any of its traveler's bags, and is shared among travelers on `pooling_fares` | `fee_per_kg` |

Either way, a bag over `max_kg` is refused, and one whose `size_cm` (length + width + height) is above `oversize.over_cm` pays `oversize.fee`.

Each traveler needs a different name, and each bag a different tag. None may be empty or padded, which is to begin or end with a space, a tab, a carriage return or a line feed. Nothing is trimmed.

## The library

`quote` in baggage.stet is the entry point, and that module has every type that a caller needs. In your own project, run `stet add DIR airline/baggage`, where DIR is this folder. Then:

```stet
import airline/baggage { Bag, Money, Party, Tariff, Traveler }

pub fn price_for_ann(tariff: Tariff) -> Money {
  party = Party {
    travelers: [Traveler { name: "Ann", fare: "economy" }],
    bags: [Bag { tag: "red", kg: 24.5, size_cm: 150 }],
  }

  baggage.quote(tariff, party).total
}
```

It fails with `BadParty` or `NotInTariff`. Every valid party gets a quote.

Kilograms that aren't pooled have to be packed, which takes a search. After `max_steps` (`--max-steps`, ten million by default, which takes from half a second to a few) it stops, and quotes the cheapest way that it has found. So each quote has a `floor`, and no way of sharing out the bags costs less than that. The floor is the total, unless the search was stopped. Then it's what the party would pay if all of their fares pooled. If that's below the total, the receipt ends with a line such as

    This may not be the cheapest price. None is below 225.00 EUR.

A caller with a display of its own should compare `floor` with `total`, and say the same.

The hard parties are those that don't pool, and whose bags are close in weight and nearly fill their allowances. In trials of these, none with up to 17 bags reached the limit. With 18 bags about one in 300 did, even with only four travelers. For nine travelers with 22 bags it was about one in 12, and 20 of 30 in a later trial with widely different allowances. It's common for the largest groups. A higher `max_steps` often lets the search finish, and never gives a higher total.

## What's proved

These are claims about `quote`, in baggage.stet. The longer arguments are in src/proofs/.

For every quote, even one whose search was stopped:
- Each bag is charged once, to one traveler, or refused once. It's refused exactly when it's over the absolute limit.
- Weighing the bags in another order gives the same quote.
- No way to share out the accepted bags, at the tariff's prices, costs less than the floor, and the floor is never above the total. So a quote whose floor equals its total is the cheapest. That holds both by piece and by weight.
- The quote lists each allowance from the travelers' fares, memberships and prepaid extras once, and no others. Fares come first, then memberships, then prepaid ones.
- A bag pays the oversize fee exactly when it's oversized, and the total is the sum of all the fees.

By piece:
- No allowance covers two bags. A bag is on one of its own traveler's allowances, or else on an extra piece. It pays the heavy fee exactly when it's over its piece's limit.
- A traveler with n extra pieces pays each of the first n extra fees once, where the last fee repeats.
- No bag takes an allowance while one that's listed earlier, and would cover as much of it, goes unused.

By weight:
- No allowance gives more kilograms than it has, and none covers another traveler's bag unless both fares pool.
- No bag has excess while an allowance that its traveler may use has kilograms left. Each pool spends its allowances in the order in which they're listed.
- The weight fees add up to the party's excess, rounded up, at the tariff's rate. Each bag pays for the kilograms of it that it starts, and never for more than its own excess rounded up. So a bag that's fully covered pays no weight fee.
- Nobody gives more kilograms to a bag than the traveler it belongs to.
- The floor is never below what the party would pay, oversize fees included, if all of their fares pooled.

On who gets a quote:
- An invalid party never does. That's one with no travelers, more than 99 travelers or 300 bags, a name or tag that's repeated, empty or padded, or a fare or membership that the tariff lacks.
- A valid party always does, whatever `max_steps` is.

On when the floor equals the total:
- It does by piece, if everybody pools, and whenever the search ends within its limit.
- It does if `max_steps` is at least (pools + 1) ^ bags, where those who pool count as one pool and each other traveler as another. So the default is enough for nine travelers with seven bags, four with ten, or two with fourteen.

The proofs cover calls that end, and don't rule out a panic or limit the time that a step takes. They stop at the `Quote`, so they say nothing about the files or the receipt.

## What's only tested

- That the claims describe the right prices. Parties of up to six travelers and nine bags are compared with models that share nothing with the code or its claims.
- That the largest party and prices don't overflow. For a few larger parties the search ends within the limit on steps, but not for all.
- That a stopped search gives the cheapest way that it found, and that a higher limit never gives a higher total.
- The choices that leave the total alone, apart from those above: the order in which bags are listed, which of a traveler's extra pieces pays which fee, who gets a bag when two give as much, and not buying an extra piece that saves nothing.
- Which error an invalid party gets, reading the files, printing the receipt and its warning, and that the command has the library's default limit on steps.
- That another project can add the library and call it.

## What's checked at run time

The ranges of weights, sizes and prices, that extra fees don't fall, and that pooling fares exist. They're tested when a tariff or a party is read or built, and the proofs rely on them.
