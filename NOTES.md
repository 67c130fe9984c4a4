# Notes

## Open questions
None.

## Rules that must always hold
1. A serious fault is never evicted for a less serious one, by recording or by restoring, even if that one is watched.
2. Removing an entry never makes another unreachable, even if the tally is damaged.
3. Every occurrence is counted, once, in its entry or in its subsystem's total, even if the tally is damaged. Restoring counts every saved and start-up occurrence once.
4. A counter at its maximum stays there, and is flagged.
5. The whole tally fits in half a kilobyte, and needs no heap, even to be saved or restored.
6. A broken link is reported by the check, and never crashes or hangs the machine.
7. If power fails at any byte of a save, a restart gives that save or the one before, exactly, and never a mixture.
8. Whatever the areas hold, restoring never crashes, hangs or damages the tally.
9. No flood of faults that are no more serious costs the watched entry.
10. A new tally that's restored watches just what the save it used was watching.
11. Saving never gives bytes to write while the tally is behind the newest good save.
12. An undamaged tally is never behind a save that it restored or made, whatever it has recorded, evicted or removed since.
13. A save never goes to the area that has the newest good one, even if the other is worn out.

## Other rules
- A fault's severity is part of its identity, so one code that's reported at two severities gets two entries.
- A combination that comes back after it was folded or removed starts a new entry at 1. Its earlier occurrences stay in the total.
- First and last are the lowest and highest times that were given, in whatever order they came. They're still updated once the count is saturated.
- Between entries of the same severity and last time, the one with the lowest subsystem, then code, then phase is evicted.
- Nothing clears a total, apart from starting a new tally that restores no save.
- An empty tally is saved like any other, so with no good save there's always something to write.
- An entry that a restore has combined can still be evicted by a start-up entry that arrives after it, and so can one that has just arrived.
- The latest time leaves out a slot whose key can't be read, as `each_entry` does.
- An entry whose count was damaged to zero can be saved, but isn't restored. The rest of the save is good. Its severity doesn't keep the tally from being behind.
- Times and the watch play no part in whether a tally is behind.
- Watching, stopping and asking work even if the tally is damaged.
- A watch that's damaged so that it names no combination counts as none, in a tally or in a save. It neither fails the check nor spoils the save.
- A saved watch doesn't apply until the restore, so start-up occurrences of its combination that were folded before then stay in the total.
