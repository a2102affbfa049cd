# Notes

## Open questions
There are none.

## Rules that must always hold
1. Every bag that I put on the scale is either refused or belongs to exactly one of us, and is charged once.
2. No allowance is used twice: a piece carries one bag, and a kilogram is spent once. A free place carries one item, of its own kind, which belongs to the traveler who has the place.
3. The order in which we weigh our bags never changes the total.
4. A bag that the scale reads as over the absolute weight limit is refused, whatever allowance remains and whatever the tolerance. No other bag is.
5. Nobody's allowance covers another traveler's bag, unless both of their fares permit pooling.
6. The total is the sum of the bags' charges, and each charge is what the tariff says.
7. We couldn't have paid less than the floor, however we shared out our bags and sent our special items. The floor is never above the total, so a receipt without the warning is the cheapest. Nor is it below what our bags other than special items would cost alone, oversize fees included, by piece or if all of our fares pooled.
8. There's no warning if the search ends within its limit. With no special items, there's none by piece or if we all pool. With the default limit on steps, there's none in those two cases for up to 40 bags with items of up to three kinds. With that limit there's also none, whatever our fares and items, for up to nine of us with seven bags, four with ten, or two with fourteen.
9. Every valid party gets a price, however the search ends. A higher limit on steps never gives a higher total.
10. Neither saying what a bag is nor a larger tolerance costs us more, unless the receipt has the warning.
11. By weight, if our receipt has the warning, then neither handing one bag to another of us, nor swapping two bags, lowers our excess weight before it's rounded. That covers every bag that travels as an ordinary one, special items included, at any limit on steps.

## Other rules

### What's accepted
- Weights have one decimal place and prices have two. A finer number is rejected, and never rounded. Either may be written in quotes, as `"0.5"`.
- A tariff's weights and a prepaid allowance go up to 1,000 kg, and a price up to a billion. A bag may weigh anything above zero.
- A party may have no bags. A traveler has at most one membership.
- An unknown field in a file is an error.
- A refused bag's tag and kind are checked like any other's. A tariff's kinds are checked whatever the party brings.
- Names, tags and kinds are compared in Unicode's normal form NFC, so the Kelvin sign is the letter K, and the ohm sign is omega. Full-width letters and ligatures stay different, and two spaces in a row differ from one.
- The message for a bad name or tag says which it is, and gives it as it was spelled. A repeat is reported before a blank.

### What's charged
- A bag that's exactly at a weight or size limit is within it. No allowance covers size.
- A refused bag costs nothing, even if it's oversized.
- Bags come to the scale with no owner, so any bag may go to any traveler, whatever the fare.
- Unused prepaid allowances aren't refunded. So prepaid kilograms aren't spared while another pool has free ones.
- By piece, an extra piece isn't bought if it would cost the same as going without.
- By piece, a traveler's extra fees go first to bags that are within `extra_kg`, so a receipt may list a later fee above an earlier one.
- All travelers on pooling fares share one pool, which includes their membership and prepaid kilograms.
- If two travelers give as much to a pooled bag, it belongs to the one whose allowance is spent on it first.
- By weight, a bag pays for each kilogram of the party's excess that it starts, heaviest bag first. So one with a little excess may show no fee.
- A kind's accepted items take its free places in the receipt's order. Fares' places go before memberships', each in the travelers' order. Naming a fare or a membership twice gives no more places.
- Of a kind's other items, those that pay the flat fee come first on the receipt. All the items that pay a flat fee, whatever their kinds, take one turn round the travelers.

### When the search is stopped
- With no special items, the floor is then what the party would pay if all of their fares pooled. If the choices of flat fees weren't all tried, it leaves out the flat fees, and the weight of every item that could pay one.
- With flat fees to choose among, the limit on steps holds separately for packing and for trying the choices, each of which takes a step for every bag and every traveler. A party small enough that any one packing fits in the limit has all of it for each.
- Bags are moved and swapped only if the cheapest way that was found is above the floor.

### The receipt
- Charges and refused bags are listed heaviest first by the scale's reading, then largest first, then by tag.
- A free place shows as `Cy's fare (stroller)`. A flat fee is listed first, by its kind, even when it's 0.00.
- The line on the tolerance comes straight after the total, before any warning. It has one decimal place, and is there even if no bag was accepted.
