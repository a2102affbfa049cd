# Excess baggage charges

A library that assigns a party's bags to their allowances as cheaply as possible, and prices what's left over, by piece or by pooled weight. Special items, such as skis and strollers, may instead travel free or for a flat fee. It returns a charge for each bag and the allowances that covered it. A small command drives it.

## The command

    stet build
    tmp/main examples/by_piece.json examples/family.json

prints

    Bag       kg  Traveler  Covered by              Fees                                EUR
    blue    27.5  Ann       -                       extra piece 60.00 + heavy 75.00  135.00
    green   22.0  Ann       Ann's fare 22.0         -                                  0.00
    black   21.0  Bob       Bob's fare 21.0         -                                  0.00
    red     18.0  Ann       Ann's membership 18.0   -                                  0.00
    skis    12.0  Cy        Cy's fare 12.0          oversize 100.00                  100.00
    duffel   9.4  Bob       Bob's prepaid 9.4       -                                  0.00
    trunk   33.0  REFUSED   over the 32.0 kg limit
    Total                                                                            235.00

examples/by_weight.json prices the same family by weight. The command exits with 0 when it prints a receipt, even one with a refused bag or a warning, with 1 if the party can't be quoted, with 2 for a wrong option or file, and with 3 if the receipt couldn't be written.

## Tariffs and parties

A fare, a membership and a traveler's `prepaid` each give a list of allowances in kilograms, such as `[23, 23]`. The tariff's `pricing` says what they mean.

| Pricing | An allowance | What's left over pays |
|-|-|-|
| `by_piece` | carries one bag | `extra_fees` for a traveler's first extra piece, second and so on, where the last fee repeats. `heavy_fee` for a bag that's over its allowance, or on an extra piece over `extra_kg` |
| `by_weight` | can be spread over any of its traveler's bags, and is shared among travelers on `pooling_fares` | `fee_per_kg` |

Either way, a bag over `max_kg` is refused, and one whose `size_cm` (length + width + height) is above `oversize.over_cm` pays `oversize.fee`.

Each traveler needs a different name, and each bag a different tag. None may be empty, or padded with a space at either end. They're judged by how they read:
- The invisible characters that Unicode calls default ignorable, such as direction marks, are left out.
- Every Unicode white space character, such as a tab or a no-break space, counts as a plain space.
- An accented letter is the same whether it's one character or a letter with combining marks.

Capitals and accents tell names apart. So do letters of different alphabets that look alike, so "A1" with a Latin A and "А1" with a Cyrillic one are two tags. Nothing is trimmed or rewritten, and a caller gets back what it gave.

## Special items

A tariff may name kinds of special item, and a bag with `"kind": "skis"` is one. A kind's name has to meet the same rules as a tag, or the tariff is rejected, and a bag has to spell it exactly as the tariff does. Each of a kind's four fields is optional.

    "special_items": {
      "skis": { "fee": 50, "over_cm": 300, "free_memberships": ["gold"] },
      "stroller": { "over_cm": 200, "free_fares": ["infant"] },
      "wheelchair": { "fee": 0, "over_cm": 300 }
    }

An item travels in one of three ways, and the quote chooses the cheapest for the whole party.

| Way | Who has it | Whose the item is |
|-|-|-|
| A free place | A traveler has one for the kind if their fare is in `free_fares`, and another if their membership is in `free_memberships` | that traveler's |
| The flat `fee` | Any item of a kind that has one | the travelers', in turn |
| An ordinary bag | Any item, unless its flat fee is 0 | as for any bag |

In the first two it uses no allowance, pays nothing for its weight, and isn't an extra piece. However it travels, it's refused over `max_kg`, and pays the oversize fee above its kind's `over_cm`, or the tariff's if its kind has none.

    tmp/main examples/special_items.json examples/ski_trip.json

prints

    Bag      kg  Traveler  Covered by                        Fees                   EUR
    red    22.0  Ann       Ann's fare 22.0                   -                     0.00
    blue   21.0  Bob       Ann's fare 1.0 + Bob's fare 20.0  -                     0.00
    long   12.0  Ann       -                                 skis 50.00           50.00
    buggy   8.0  Cy        Cy's fare (stroller)              -                     0.00
    short   6.0  Bob       Bob's fare 3.0                    excess weight 37.50  37.50
    Total                                                                         87.50

## Allowing for the scale

A tariff may give `"tolerance_kg": 0.5`, from 0 to 2 with one decimal place. It's 0 if it's left out. Every accepted bag, special items included, is then priced as if it weighed that much less, but never less than 0.1 kg. A bag is still refused if the scale's reading is over `max_kg`.

The receipt's kg column has the reading, and "Covered by" has the kilograms that were priced. A tolerance above 0 adds a line after the total, before any warning:

    Bag      kg  Traveler  Covered by       Fees   EUR
    red    23.5  Ann       Ann's fare 23.0  -     0.00
    Total                                         0.00
    Prices allow 0.5 kg a bag for the scale.

## The library

`quote` in baggage.stet is the entry point, and that module has every type that a caller needs. In your own project, run `stet add DIR airline/baggage`, where DIR is this folder. Then:

```stet
import airline/baggage { Bag, Money, Party, Tariff, Traveler }

pub fn price_for_ann(tariff: Tariff) -> Money {
  party = Party {
    travelers: [Traveler { name: "Ann", fare: "economy" }],
    bags: [Bag { tag: "red", kg: 24.5, size_cm: 150 }],
  }

  baggage.quote(tariff, party).total
}
```

It fails with `BadParty` or `NotInTariff`. Every valid party gets a quote. Each charge's `way` is `:ordinary`, `:free_place(source)` or `:flat_fee(fee)`, and `amount()` includes the flat fee. Its `bag` has the weight that you gave, and its `covers` count the kilograms that were priced.

Kilograms that aren't pooled have to be packed, which takes a search. After `max_steps` (`--max-steps`, ten million by default) it stops, and quotes the cheapest way that it has found. So each quote has a `floor`, and no way of sharing out the bags costs less than that. The floor is the total, unless the search was stopped. Then, with no special items, it's what the party would pay if all of their fares pooled. If the floor is below the total, the receipt ends with a line such as

    This may not be the cheapest price. None is below 225.00 EUR.

A caller with a display of its own should compare `floor` with `total`, and say the same.

By weight, a receipt with this warning still keeps one simple rule. Neither handing one bag to another traveler, nor swapping two bags, lowers the party's excess weight before it's rounded. That covers every bag that travels as an ordinary one, special items included, at any `max_steps`. The rule says nothing of which items pay a flat fee, or of longer chains of changes, and either may still save money. With the warning, adding a prepaid allowance or a tolerance can also raise the total.

The hard parties are those that don't pool, and whose bags are close in weight and nearly fill their allowances. In trials of these, none with up to 17 bags reached the limit. With 18 bags about one in 300 did, even with only four travelers. For nine travelers with 22 bags it was about one in 12, and 20 of 30 in a later trial with widely different allowances. It's common for the largest groups. A higher `max_steps` often lets the search finish, and never gives a higher total.

Items with flat fees take a search too, even by piece, for how many of each kind should pay. It starts from a good guess, and has `max_steps` of its own, of which each choice takes one for every bag and every traveler. The default is enough for 40 bags of three kinds, or for 14 bags of any kinds. If it's stopped, the floor is what the bags that have to travel as ordinary ones would cost, by piece or pooled, with everybody's oversize fees. That may be far below the total, even where the total is the cheapest.

### Time and memory

A search that reaches the default limit takes about 2 seconds for a group of 16, and up to about 13 for the largest parties. On a busy machine it has taken 17. Time grows in proportion to `max_steps`, until the search finishes. So can memory, since the search remembers what it has tried, though how much depends on the party. Moving and swapping bags afterward adds a fraction of a second.

These are the slowest party, and one of the hungriest, that were found among some 10,000 large ones. Each has 99 travelers who don't pool. They're measurements, and not bounds: an earlier review saw about 460 MB.

| `max_steps` | The slowest, with 274 bags | The hungry one, with 247 bags |
|-|-|-|
| 1 million | 1.3 s, under 20 MB | 1.1 s, under 20 MB |
| 10 million, the default | 13 s, under 20 MB | 11 s, 125 MB |
| 100 million | 130 s, 56 MB | 115 s, 1.1 GB |

## What's proved

These are claims about `quote`, in baggage.stet. The longer arguments are in proofs/ and src/proofs/. Where they speak of prices, allowances or the floor, a bag weighs its reading less the tolerance, and at least 0.1 kg. With no tolerance, that's its reading. The warning is the receipt's line for a quote whose floor is below its total. Nothing is proved about how far such a total is above the cheapest price.

For every quote, even one whose search was stopped:
- Each bag is charged once, to one traveler, or refused once, and comes back with the weight that it had. It's refused exactly when that reading is over the absolute limit, whatever the tolerance.
- Weighing the bags in another order gives the same quote.
- The party can't pay less than the floor, however it sends its special items and shares out its bags. The floor is never above the total, so a quote without the warning is the cheapest.
- The floor is at least what the party would pay without its special items, oversize fees included. By weight, that's what it would pay if all of its fares pooled.
- With the same `max_steps`, a larger tolerance never costs more, unless the new quote has the warning. Even then, its floor isn't above the old total.
- The quote lists each allowance from the travelers' fares, memberships and prepaid extras once, and no others. Fares come first, then memberships, then prepaid ones.
- A bag pays the oversize fee exactly when it's above its size limit, which is its kind's if that has one. The total is the sum of all the fees.

Of special items:
- An item on a free place belongs to a traveler who has that place for its kind, and no place carries two. A flat fee is the one for the item's kind. Neither way uses an allowance, or pays for a piece or for weight.
- With the same `max_steps`, giving a bag a `kind` never costs more, unless the new quote has the warning. Even then, its floor isn't above the old total.

Of the bags that travel as ordinary ones, by piece:
- No allowance covers two bags. A bag is on one of its own traveler's allowances, or else on an extra piece. It pays the heavy fee exactly when it's over its piece's limit.
- A traveler with n extra pieces pays each of the first n extra fees once, where the last fee repeats.
- No bag takes an allowance while one that's listed earlier, and would cover as much of it, goes unused.

And by weight:
- No allowance gives more kilograms than it has, and none covers another traveler's bag unless both fares pool.
- No bag has excess while an allowance that its traveler may use has kilograms left. Each pool spends its allowances in the order in which they're listed.
- The weight fees add up to the party's excess, rounded up, at the tariff's rate. Going down the list of bags, each pays what it adds to that sum, which is never more than the fee for its own excess alone. So a bag that's fully covered pays no weight fee.
- Nobody gives more kilograms to a bag than the traveler it belongs to.
- If the quote has the warning, neither handing one of these bags to another traveler, nor swapping two, lowers the party's excess before it's rounded.

On who gets a quote:
- An invalid party never does. That's one with no travelers, more than 99 travelers or 300 bags, a name or tag that reads as repeated, empty or padded, or a fare, a membership or a kind that the tariff lacks. Working out how a name or tag reads is only tested.
- A valid party is never rejected, whatever `max_steps` is.

The floor equals the total, so there's no warning, in each of these cases. Refused bags count among the bags and items here.
- With at least the default `max_steps`, whatever the fares and items: up to nine travelers with up to seven bags in all, four with ten, or two with fourteen.
- With at least the default `max_steps`, by piece or if everybody pools: up to 40 bags, with items of up to three kinds.
- With no special items: by piece, if everybody pools, or if the search wasn't stopped.
- With no special items: if `max_steps` is at least (pools + 1) ^ bags, where those who pool count as one pool and each other traveler as another.

For other parties, it isn't proved that the search uses all of `max_steps` before it stops.

The proofs cover calls that end, and don't rule out a panic or limit the time that a step takes. They stop at the `Quote`, so they say nothing about the files or the receipt.

## What's only tested

- That the claims describe the right prices. Parties of up to six travelers and nine bags, or four and seven with special items or a tolerance, are compared with models that share nothing with the code or its claims.
- That the largest party and prices don't overflow. For a few larger parties the search ends within the limit on steps, but not for all.
- That a stopped search gives the cheapest way that it found, that a higher limit never gives a higher total, and that no bags are moved or swapped once the search has met the floor.
- How a name, a tag or a kind reads: which characters are left out, which are spaces, and which spellings of a letter are the same.
- That a kind's heaviest items take its free places, fares' first, that items with flat fees go round the travelers, and that one whose fee is 0 is never an ordinary bag.
- The other choices that leave the total alone: the order in which bags are listed, which of a traveler's extra pieces pays which fee, who gets a bag when two give as much, and not buying an extra piece that saves nothing.
- Which error an invalid party gets, reading the files, printing the receipt with its warning and its line on the scale, and that the command has the library's default limit on steps.
- That another project can add the library and call it.

## What's checked at run time

The ranges of weights, sizes, prices and the tolerance, that extra fees don't fall, that the fares and memberships named for pooling or free places exist, that no kind's size limit is below the tariff's, and that no kind's name reads as repeated, empty or padded. They're tested when a tariff or a party is read or built, and the proofs rely on them.
