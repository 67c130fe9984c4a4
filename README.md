# Pocket Fault Tally

A coalesced hash table in a few hundred bytes that tallies an espresso machine's faults, and protects the serious ones when space runs out.
