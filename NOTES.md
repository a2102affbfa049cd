# Notes

## Open questions
SPEC.md is a brief, so these were decided here. Each says what the program does today.

- **Is the Kelvin sign the letter K?** Yes. Accented letters are compared in Unicode's normal form NFC, which also equates the few other characters that Unicode calls the same, such as the ohm sign and omega. Full-width letters and ligatures stay different.
- **Can one party mix pricing by piece and by weight?** No. A tariff uses one of the two, as a route does.
- **What does pooling mean by piece?** Bags come to the scale with no owner, so any bag may go to any traveler, whatever the fare. Two pieces never combine to carry one heavier bag. Only kilograms are pooled.
- **Who permits pooling?** The tariff lists the fares that pool. All travelers on those fares share one pool, including their membership and prepaid kilograms.
- **How is excess weight rounded?** The whole party's excess is added up, and then rounded up to a kilogram, once.
- **How small is a small party?** Up to 99 travelers and 300 bags.
- **May a later extra piece cost less than an earlier one?** No. Such a tariff is rejected.

## Rules that must always hold
1. Every bag that I put on the scale is either refused or belongs to exactly one of us, and is charged once.
2. No allowance is used twice: a piece carries one bag, and a kilogram is spent once. A free place carries one item, of its own kind, which belongs to the traveler who has the place.
3. The order in which we weigh our bags never changes the total.
4. A bag that the scale reads as over the absolute weight limit is refused, whatever allowance remains and whatever the tolerance. No other bag is.
5. Nobody's allowance covers another traveler's bag, unless both of their fares permit pooling.
6. If our quote's floor equals its total, we couldn't have paid less by sharing out the bags in another way, or by sending our special items in other ways. So a receipt without the warning is the cheapest.
7. The total is the sum of the bags' charges, and each charge is what the tariff says.
8. With no special items, the floor always equals the total by piece, or if we all pool. With the default limit on steps, it does in those two cases for up to 40 bags with items of up to three kinds. With that limit it also does, whatever our fares and items, for up to nine of us with seven bags, four with ten, or two with fourteen.
9. Every valid party gets a price, however the search ends. A higher limit on steps never gives a higher total.
10. We couldn't have paid less than the floor. It's never above the total, and never below what our bags other than special items would cost alone, oversize fees included, by piece or if all of our fares pooled. It equals the total whenever the search ends within its limit.
11. Saying what a bag is never costs us more, unless the receipt has the warning.
12. A larger tolerance never costs us more, unless the receipt has the warning.
13. By weight, if our receipt has the warning, then neither handing one bag to another of us, nor swapping two bags, lowers our excess weight before it's rounded. That covers every bag that travels as an ordinary one, special items included.

## Other rules
- Weights have one decimal place and prices have two. A finer number is rejected, and never rounded. Either may be written in quotes, as `"0.5"`.
- A tariff's weights and a prepaid allowance go up to 1,000 kg, and a price up to a billion. A bag may weigh anything above zero.
- A tariff's `tolerance_kg` is from 0 to 2, and 0 if it's left out. Any other value rejects the tariff.
- Every accepted bag, special items included, is priced as if it weighed the tolerance less than the scale says, but never less than 0.1 kg. The floor and "Covered by" go by that weight. The kg column, and the bag that a caller gets back, have the scale's reading.
- A bag that's exactly at a weight or size limit is within it.
- A refused bag costs nothing, even if it's oversized, and the other bags are still priced.
- Each traveler needs a different name, and each bag a different tag. A party needs a traveler, but may have no bags.
- A party is rejected if a name or a tag, even a refused bag's, reads as empty, as having a space at either end, or like another. README.md says how they're read. The message says whether it's a name or a tag, and gives it as it was spelled. A repeat is reported before a blank.
- Spaces inside are fine, and two in a row differ from one. A bag may be tagged "Total".
- A fare or a membership that the tariff lacks is an error, and so is an unknown field in a file, or a pooling fare that isn't among the fares.
- A bag's kind that the tariff lacks is an error too, even on a refused bag. A tariff is rejected if a kind names a fare or a membership that it lacks, or has an `over_cm` below the tariff's.
- A tariff is rejected if a kind's name reads as empty, padded or like another kind's, whatever the party brings. Fares and memberships may have any names.
- A special item travels on a free place, for its kind's flat fee, or as an ordinary bag. In the first two ways it uses no allowance, pays nothing for its weight, and isn't an extra piece.
- For each kind, a traveler has a free place if their fare is in `free_fares`, and one more if their membership is in `free_memberships`. Naming one twice gives no more.
- A kind's accepted items take its free places in the receipt's order. Fares' places go before memberships', each in the travelers' order.
- Of a kind's other items, those that pay the flat fee come first on the receipt. All the items that pay a flat fee, whatever their kinds, take one turn round the travelers. An item whose flat fee is 0 never travels as an ordinary bag.
- However an item travels, it pays the oversize fee exactly when it's above its kind's `over_cm`, or the tariff's if its kind has none.
- A free place shows as `Cy's fare (stroller)`. A flat fee is listed first, by its kind, even when it's 0.00.
- A traveler has at most one membership, and its allowances add to the fare's.
- No allowance covers size. By weight there's no fee for extra or heavy pieces.
- By piece, a bag takes a fare's allowance that fits it before a membership's, and a prepaid one last. If an extra piece would cost the same as going without, it isn't bought.
- By piece, a traveler's extra fees go first to bags that are within `extra_kg`, so a receipt may list a later fee above an earlier one.
- By weight, each pool spends its fares' kilograms first, then memberships', then prepaid ones.
- A pooled bag belongs to the traveler who gives the most to it, from all of their allowances together. A tie goes to the one whose allowance is spent on it first.
- By weight, a bag pays for each kilogram of the party's excess that it starts, heaviest bag first. So one with a little excess may show no fee.
- Unused prepaid allowances aren't refunded. So prepaid kilograms aren't spared while another pool has free ones.
- A search that reaches its limit, even a limit of 0, gives the cheapest way of sharing out the bags that it found. If that's above the floor, bags are first moved and swapped, so rule 13 holds below the default limit too. With no special items, the floor is then what the party would pay if all of their fares pooled.
- With flat fees to choose among, the limit on steps holds separately for trying the choices and for packing. A party small enough that any one packing fits in the limit has all of it for each. If the choices aren't all tried, the floor leaves out the flat fees, and the weight of every item that could pay one.
- If the tolerance is above 0, a line straight after the total gives it, with one decimal place, even if no bag was accepted.
- If the floor is below the total, the receipt ends with a warning that gives the floor. The command still exits with 0.
- Charges and refused bags are listed heaviest first by the scale's reading, then largest first, then by tag.
