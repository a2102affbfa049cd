# Reviews

## 2027-01-07, at e6d0d5b

**No bug found.**

### For the owner to decide
README.md or NOTES.md names each of these, so none is counted as a bug. Each can cost a traveler something.

1. **A group that doesn't pool can be overcharged, with the warning.** Take examples/by_weight.json with `"pooling_fares": []`, and ten travelers on economy, three on business and three on saver. Their 29 bags are 150 cm, and weigh 22.8, 22.4, 22.2, 21.4, 21.3, 20.9, 20.8, 19.9, 19.3, 18.7, 17.3, 16.7, 16.6, 16.6, 15.7, 15.7, 15.3, 13.6, 12.5, 12.5, 12.4, 12.3, 11.9, 11.5, 11.4, 11.0, 10.6, 10.6 and 9.5 kg. The receipt says 125.00, and "None is below 0.00 EUR". The cheapest price is 50.00, which `--max-steps 100000000` finds. Among groups whose bags nearly fill their allowances, simply moving and swapping bags beat the quote for 9 of 75 groups of 16, and for 15 of 19 groups of 50. One of those was quoted 350.00, and could have paid nothing. No group of 12 or fewer was beaten. Is the warning enough for groups?
2. **So can a group with many kinds of item, even by piece or pooled.** With 45 bags, 36 of them items of six to ten kinds, 64 of 100 parties got the warning. Of those, 13 paid more than the cheapest price, by up to 100.00. The floor was too low to tell them from the others, as with a floor of 0.00 under a total of 1127.50 that was the cheapest.
3. **With the warning, a larger tolerance can cost more.** The ticket allows it. A tolerance of 0.1 kg raised the price for 2 of 100 groups: from 0.00 to 25.00 for 30 travelers, and from 362.50 to 475.00 for 50.
4. **A bag that reads 32.1 kg is refused at a 32 kg limit, whatever the tolerance.** It may really weigh less than 32, while the receipt says that prices allow for the scale. This is the first open question in NOTES.md.
5. **Names that look alike count as different travelers.** "Zoë" spelled once with ë and once with e and a combining mark is accepted as two people, who each have an allowance. A tag that's just a no-break space is accepted too, and looks blank.

### What was tried
- 4,500 random parties of up to four travelers and eight bags, against a new model that tries every way. They mixed both pricings, pooling, items and tolerances, with weights at the limits. With the default limit on steps every total was the cheapest, and with lower ones the cheapest price was between the floor and the total.
- The receipts of those, and of 1,500 parties with up to 30 bags, were checked row by row: order, refusals, owners, kilograms spent, sums and the line on the scale. Shuffling the bags changed nothing, more steps never cost more, and a larger tolerance never gave a floor above the old total.
- 400 parties of 30 to 99 travelers and up to 300 bags. None panicked, the slowest took 9.6 s, and the most memory used was about 460 MB. Also 100 parties built to fit their allowances, 300 equal bags, 300 kinds, 99,000 prepaid allowances, and the highest prices.
- Files: numbers at and past their limits, exponents, repeated and unknown fields, a byte-order mark, and files that were empty, cut short, doubled or swapped. Tags with line breaks and terminal escapes can't forge a line. A full disk gives exit code 3.
- The library from another project, with tolerances of 0, 0.5 and 2. Each bag came back with its own weight.

## 2027-01-07, second review, at b2c18c7

**No bug found.** This review looked where the one above didn't.

### For the owner to decide
These add to the list above. README.md or NOTES.md allows 6 to 8, and 9 is an estimate that's a little low, so none is counted as a bug.

For 6 and 7, take examples/special_items.json with `"pooling_fares": []`. List the travelers in the order given. Suitcases are 150 cm, and skis are 215 cm.

6. **A ski club that doesn't pool is often overcharged, with the warning.** One kind of item is enough. In clubs where each member brings one pair of skis and packs close to their allowance, a simple search found a lower price for 1 of 111 clubs of 12, 55 of 118 clubs of 16, and 78 of 128 clubs of 20, by up to 87.50. In another trial, none of 260 clubs of six to ten got the warning, and 83 of 92 clubs of 16 did. The club of 12 has ten on economy, one on business and one on saver. It's quoted 125.00, and `--max-steps 100000000` finds the cheapest price, 112.50.
   - Suitcases: 32, 30.7, 22.1, 21.9, 21.8, 18.9, 16.4, 16.4, 15.5, 15.4, 14, 13.4 and 10.1 kg.
   - Skis: 8.5, 7.5, 6.7, 6.3, 6.3, 5.5, 5.2, 5, 4.7, 4.4, 4.3 and 4.2 kg.
7. **With the warning, buying a prepaid allowance can raise the price.** It did for 4 of 280 clubs that had the warning. Twelve on economy, six on business and two on saver are quoted 112.50. If the first business traveler has `"prepaid": [5]`, they're quoted 137.50 for the same bags. No rule forbids this, but the traveler has paid for the allowance, and it isn't refunded.
   - Suitcases: 32, 32, 29.5, 29.3, 28.7, 28.6, 28, 27.9, 27.9, 26.6, 26.5, 26.5, 22.8, 22, 21.7, 18, 17.2, 17.1, 17, 16.7, 15.6, 15.1, 14.3, 12.8, 10.3 and 8.7 kg.
   - Skis: 9, 9, 8.6, 8.3, 7.6, 7.6, 7.5, 6.7, 6.4, 6.4, 6.2, 6.2, 5.9, 5.3, 5.1, 5.1, 4.7, 4.6, 4.6 and 4.5 kg.
8. **Two different tags can print exactly alike.** This goes further than 5. The tags `"red"` and `"red\u200e"` are accepted as two bags, and the receipt leaves out the invisible mark, which is common in text copied from Hebrew or Arabic. By piece, Ann on economy with 20 kg under each tag gets two rows that read `red`, and pays 60.00. Should such a mark count as padding?
9. **The search can take longer than README.md's "about ten" seconds.** A party of 99 with 300 bags, chosen to be slow, took 15 s, and up to 17 s with items, while other trials were running. Memory also grows with `--max-steps`, which README.md doesn't say: ten times the default took another party of 99 from 5 s and 44 MB to 41 s and 495 MB.

### What was tried
- 16,000 random parties of up to seven travelers and 18 bags, with many ties, fees of 0 and 0.01, and limits on steps from 0 to the default. With no tolerance or 0, each receipt was byte for byte that of the program before the tolerance was added (e6f814c).
- Those receipts, with and without a tolerance, were checked against the rules that are only tested: who takes a free place, the turn of flat fees, which extra piece pays which fee, not buying a piece that saves nothing, and who gets a bag when two give as much.
- For 4,000 of them, reversing the travelers left the total alone, and neither adding a prepaid allowance nor taking a bag away raised it. None of these had the warning.
- 645 ski clubs of 6 to 30. None paid more than its members would have paid one by one, and ten times the steps never cost more.
- A search through about 10,000 large parties for the slowest one. None panicked.
- Files: nulls, both pricings at once, a fare or a kind given twice, misspelled fields inside the pricing and the kinds, oddly written numbers, Latin-1, UTF-16 and deep nesting. Also links, pipes, a folder, a closed output, wrong values of `--max-steps`, and names in Japanese, Arabic and emoji.
- The library from another project: a tariff and a party saved as JSON and read back gave the same quote. Editing a tariff so that it pools a fare that it lacks stops the caller with a panic, and gives no price.
