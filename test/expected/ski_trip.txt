Bag      kg  Traveler  Covered by                        Fees                   EUR
red    22.0  Ann       Ann's fare 22.0                   -                     0.00
blue   21.0  Bob       Ann's fare 1.0 + Bob's fare 20.0  -                     0.00
long   12.0  Ann       -                                 skis 50.00           50.00
buggy   8.0  Cy        Cy's fare (stroller)              -                     0.00
short   6.0  Bob       Bob's fare 3.0                    excess weight 37.50  37.50
Total                                                                         87.50
