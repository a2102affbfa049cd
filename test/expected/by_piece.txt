Bag       kg  Traveler  Covered by              Fees                                EUR
blue    27.5  Ann       -                       extra piece 60.00 + heavy 75.00  135.00
green   22.0  Ann       Ann's fare 22.0         -                                  0.00
black   21.0  Bob       Bob's fare 21.0         -                                  0.00
red     18.0  Ann       Ann's membership 18.0   -                                  0.00
skis    12.0  Cy        Cy's fare 12.0          oversize 100.00                  100.00
duffel   9.4  Bob       Bob's prepaid 9.4       -                                  0.00
trunk   33.0  REFUSED   over the 32.0 kg limit
Total                                                                            235.00
