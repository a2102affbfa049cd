# Reviews

## 2027-01-07, at e6d0d5b

**No bug found.**

### For the owner to decide
README.md or NOTES.md names each of these, so none is counted as a bug. Each can cost a traveler something.

1. **A group that doesn't pool can be overcharged, with the warning.** Take examples/by_weight.json with `"pooling_fares": []`, and ten travelers on economy, three on business and three on saver. Their 29 bags are 150 cm, and weigh 22.8, 22.4, 22.2, 21.4, 21.3, 20.9, 20.8, 19.9, 19.3, 18.7, 17.3, 16.7, 16.6, 16.6, 15.7, 15.7, 15.3, 13.6, 12.5, 12.5, 12.4, 12.3, 11.9, 11.5, 11.4, 11.0, 10.6, 10.6 and 9.5 kg. The receipt says 125.00, and "None is below 0.00 EUR". The cheapest price is 50.00, which `--max-steps 100000000` finds. Among groups whose bags nearly fill their allowances, simply moving and swapping bags beat the quote for 9 of 75 groups of 16, and for 15 of 19 groups of 50. One of those was quoted 350.00, and could have paid nothing. No group of 12 or fewer was beaten. Is the warning enough for groups?
2. **So can a group with many kinds of item, even by piece or pooled.** With 45 bags, 36 of them items of six to ten kinds, 64 of 100 parties got the warning. Of those, 13 paid more than the cheapest price, by up to 100.00. The floor was too low to tell them from the others, as with a floor of 0.00 under a total of 1127.50 that was the cheapest.
3. **With the warning, a larger tolerance can cost more.** The ticket allows it. A tolerance of 0.1 kg raised the price for 2 of 100 groups: from 0.00 to 25.00 for 30 travelers, and from 362.50 to 475.00 for 50.
4. **A bag that reads 32.1 kg is refused at a 32 kg limit, whatever the tolerance.** It may really weigh less than 32, while the receipt says that prices allow for the scale. This is the first open question in NOTES.md.
5. **Names that look alike count as different travelers.** "Zoë" spelled once with ë and once with e and a combining mark is accepted as two people, who each have an allowance. A tag that's just a no-break space is accepted too, and looks blank.

### What was tried
- 4,500 random parties of up to four travelers and eight bags, against a new model that tries every way. They mixed both pricings, pooling, items and tolerances, with weights at the limits. With the default limit on steps every total was the cheapest, and with lower ones the cheapest price was between the floor and the total.
- The receipts of those, and of 1,500 parties with up to 30 bags, were checked row by row: order, refusals, owners, kilograms spent, sums and the line on the scale. Shuffling the bags changed nothing, more steps never cost more, and a larger tolerance never gave a floor above the old total.
- 400 parties of 30 to 99 travelers and up to 300 bags. None panicked, the slowest took 9.6 s, and the most memory used was about 460 MB. Also 100 parties built to fit their allowances, 300 equal bags, 300 kinds, 99,000 prepaid allowances, and the highest prices.
- Files: numbers at and past their limits, exponents, repeated and unknown fields, a byte-order mark, and files that were empty, cut short, doubled or swapped. Tags with line breaks and terminal escapes can't forge a line. A full disk gives exit code 3.
- The library from another project, with tolerances of 0, 0.5 and 2. Each bag came back with its own weight.
