# Notes

## Open questions
- **How many degrees of seriousness are there?** SPEC.md names minor and serious faults, and also speaks of "a less serious one". There are three: minor, serious and critical. Once no minor entry is left, a critical fault may evict a serious one. Firmware that uses only the first two never has a serious entry evicted.
- **Who wins between equals in a full table?** A new minor fault evicts an old one, so that the table stays current. A serious or critical entry stays, since the first such faults tend to explain the later ones.
- **Which subsystems and phases does the machine have?** SPEC.md lists none, so fault.stet has eight likely ones of each. They can be renamed freely, but a ninth wouldn't fit in a key.
- **Is there a clock that survives a restart?** The package assumes so. It takes a 32-bit time from its caller, in any unit, and a lower number is always earlier. If the clock wraps or starts over, a recurring fault's first and last times are wrong, and in a full table new minor faults evict each other while stale ones stay. Allowing for that would take a way to tell the tally of a restart.
- **Does the tally have to survive a power cut?** SPEC.md doesn't say, so the package saves nothing, and has no checksum. Where its bytes live is up to the firmware.
- **Should the check notice changed keys, counts and totals?** SPEC.md only asks it to check the links, so it misses some damage to keys (README.md says which), and all damage to counts, times and totals. One flipped bit can rename a critical entry, make it less serious, or empty a total. Noticing that would take a checksum, kept up by every call that changes the tally. The 512 bytes have 8 to spare.
- **Should a damaged tally repair itself?** SPEC.md doesn't say, so it doesn't. Until the firmware starts a new one, new faults only reach the totals, without their codes or phases. The links could be rebuilt from the keys, but that would trust keys in memory that's known to be damaged.

## Rules that must always hold
1. A serious fault is never evicted for a less serious one.
2. Removing an entry never makes another unreachable, even if the tally is damaged.
3. Every occurrence is counted, once, in its entry or in its subsystem's total, even if the tally is damaged.
4. A counter at its maximum stays there, and is flagged.
5. The whole tally fits in half a kilobyte, and needs no heap.
6. A broken link is reported by the check, and never crashes or hangs the machine.

## Other rules
- A fault's severity is part of its identity, so one code that's reported at two severities gets two entries.
- A combination that comes back after it was folded or removed starts a new entry at 1. Its earlier occurrences stay in the total.
- First and last are the lowest and highest times that were given, in whatever order they came. They're still updated once the count is saturated.
- Between entries of the same severity and last time, the one with the lowest subsystem, then code, then phase is evicted.
- Nothing clears a total, apart from starting a new tally.
