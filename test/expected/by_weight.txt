Bag       kg  Traveler  Covered by                                 Fees                    EUR
blue    27.5  Ann       Ann's fare 23.0 + Bob's fare 4.5           -                      0.00
green   22.0  Bob       Bob's fare 18.5 + Ann's membership 3.5     -                      0.00
black   21.0  Ann       Ann's membership 16.5 + Bob's prepaid 4.5  -                      0.00
red     18.0  Cy        Cy's fare 15.0                             excess weight 37.50   37.50
skis    12.0  Bob       Bob's prepaid 12.0                         oversize 100.00      100.00
duffel   9.4  Bob       Bob's prepaid 6.5                          excess weight 37.50   37.50
trunk   33.0  REFUSED   over the 32.0 kg limit
Total                                                                                   175.00
