# Excess baggage charges

A library that assigns a party's bags to their allowances and prices what's left over.
