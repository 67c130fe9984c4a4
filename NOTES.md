# Notes

## Rules that must always hold
1. A serious fault is never evicted for a less serious one, by recording or by restoring, even if that one is watched.
2. No flood of faults that are no more serious costs the watched entry.
3. Removing an entry never makes another unreachable, even if the tally is damaged.
4. Every occurrence is counted, once, in its entry or in its subsystem's total, even if the tally is damaged. That includes every saved and start-up occurrence after a restore.
5. A counter at its maximum stays there, and is flagged.
6. The whole tally fits in half a kilobyte, and needs no heap, even to be saved or restored.
7. Bad bytes never crash or hang the machine. A broken link is reported by the check, and whatever the areas hold, restoring never damages the tally.
8. A save never goes to the area that has the newest good one, even if the other is worn out. If power fails at any byte of it, a restart gives that save or the one before, exactly, and never a mixture.
9. A new tally that's restored watches just what the save it used was watching.
10. Saving never gives bytes to write while the tally is behind the newest good save. An undamaged tally is never behind a save that it restored or made, whatever it has recorded, evicted or removed since.

## Other rules
- A fault's severity is part of its identity, so one code that's reported at two severities gets two entries.
- Occurrences never leave a total, which is cleared only by starting a new tally that restores no save. So a combination that comes back after it was folded or removed starts a new entry at 1. Nor does a saved watch bring back start-up occurrences that were folded before the restore.
- First and last are the lowest and highest times that were given, in whatever order they came. They're still updated once the count is saturated.
- Between entries of the same severity and last time, the one with the lowest subsystem, then code, then phase is evicted.
- During a restore, an entry that was combined or has just arrived can still be evicted by a start-up entry that arrives after it.
- An entry whose count was damaged to zero can be saved, but isn't restored. The rest of the save is good. Its severity doesn't keep the tally from being behind.
- A watch that's damaged so that it names no combination counts as none, in a tally or in a save. It neither fails the check nor spoils the save.
