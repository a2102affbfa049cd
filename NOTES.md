# Notes

## Open questions
SPEC.md is a brief, so these were decided here. Each says what the program does today.

- **Can one party mix pricing by piece and by weight?** No. A tariff uses one of the two, as a route does.
- **What does pooling mean by piece?** Bags come to the scale with no owner, so any bag may go to any traveler, whatever the fare. Two pieces never combine to carry one heavier bag. Only kilograms are pooled.
- **Who permits pooling?** The tariff lists the fares that pool. All travelers on those fares share one pool, including their membership and prepaid kilograms.
- **How is excess weight rounded?** The whole party's excess is added up, and then rounded up to a kilogram, once.
- **How small is a small party?** Up to 99 travelers and 300 bags.
- **What should a party get when the search runs out of steps?** No price, which can happen to 18 bags that aren't pooled. The alternatives are a higher default limit, with a longer wait for some, or the best price found so far, marked as perhaps not the cheapest.
- **Should prepaid kilograms be spared while another pool has free ones?** No, only the price counts. If Ann has 15 kg and 20 prepaid, and Bo has 23 kg apart from her, their one 20 kg bag goes to Ann and uses 5 prepaid. Giving it to Bo would cost the same, and would matter if unused extras could be refunded or kept.
- **When are two names or tags the same?** Only when they're spelled exactly alike. So "Ann" and "Ann " each get an allowance, and "red" and "red " are each charged. A blank name or tag is accepted, and so is a bag tagged "Total". The alternative is to ignore case and outer spaces, and to reject blanks.
- **May a later extra piece cost less than an earlier one?** No. Such a tariff is rejected.

## Rules that must always hold
1. Every bag that I put on the scale is either refused or belongs to exactly one of us, and is charged once.
2. No allowance is used twice: a piece carries one bag, and a kilogram is spent once.
3. The order in which we weigh our bags never changes the total.
4. A bag over the absolute weight limit is refused, whatever allowance remains. No other bag is.
5. Nobody's allowance covers another traveler's bag, unless both of their fares permit pooling.
6. We couldn't have paid less by sharing out the bags in another way.
7. The total is the sum of the bags' charges, and each charge is what the tariff says.
8. We always get a price by piece, or if we all pool. With the default limit on steps, so do up to nine of us with seven bags, four with ten, or two with fourteen.

## Other rules
- Weights have one decimal place and prices have two. A finer number is rejected, and never rounded.
- A tariff's weights and a prepaid allowance go up to 1,000 kg, and a price up to a billion. A bag may weigh anything above zero.
- A bag that's exactly at a weight or size limit is within it.
- A refused bag costs nothing, even if it's oversized, and the other bags are still priced.
- Each traveler needs a different name, and each bag a different tag. A party needs a traveler, but may have no bags.
- A fare or a membership that the tariff lacks is an error, and so is an unknown field in a file, or a pooling fare that isn't among the fares.
- A traveler has at most one membership, and its allowances add to the fare's.
- No allowance covers size. By weight there's no fee for extra or heavy pieces.
- By piece, a bag takes a fare's allowance that fits it before a membership's, and a prepaid one last. If an extra piece would cost the same as going without, it isn't bought.
- By piece, a traveler's extra fees go first to bags that are within `extra_kg`, so a receipt may list a later fee above an earlier one.
- By weight, each pool spends its fares' kilograms first, then memberships', then prepaid ones.
- A pooled bag belongs to the traveler who gives the most to it, from all of their allowances together. A tie goes to the one whose allowance is spent on it first.
- By weight, a bag pays for each kilogram of the party's excess that it starts, heaviest bag first. So one with a little excess may show no fee.
- Unused prepaid allowances aren't refunded.
- Charges and refused bags are listed heaviest first, then largest first, then by tag.
