# Exactly what's proved
[README.md](../README.md) explains the terms, and lists what's only tested. Two limits apply throughout:
- **One call at a time.** A call that changes a tally mustn't overlap any other call on it.
- **Sums are exact only until a counter saturates.** A subsystem's *sum* is the counts of its entries and its total, added up. A rule about a sum holds if none of those counts has reached 65,535 by the end of the call.

## For any sequence of calls on a new tally
These hold as long as nothing else writes over its memory.
- A new tally is empty, and watches nothing. `record`, `remove`, `get` and `check` never fail.
- **Removing an entry never makes another unreachable.** `remove` returns what `get` would have. After a `remove` or a `record`, `get` finds every other entry as it was, apart from one that's reported as evicted.
- **A serious fault is never evicted for a less serious one.** `record` evicts a serious or critical entry only for a more serious fault, or for a watched one that's as serious.
- **No flood of faults that are no more serious costs the watched entry,** or any of its count. Even a more serious fault evicts it only if every other entry is more serious than it.
- **Every occurrence is counted,** in its own entry or else in its subsystem's total, as `record` reports. An entry that's evicted or removed goes into its subsystem's total. Each count grows by just that much, up to 65,535, and no other total changes.
- `record` and `remove` keep first and last times and a total's worst severity right, even once the count is saturated.
- **A counter at its maximum stays there, and is flagged.** If a flagged entry is evicted or removed, its total is flagged. Only a count of 65,535 is flagged.

## For saving and restoring such a tally
These hold whatever bytes the areas have.
- **If power fails at any byte of a save, a restart gives that save or the one before, exactly.** After all 512 bytes, a new tally that's restored has the saved entries, totals and watch. After fewer, it has what it would have had before the write began. The area may first be erased to 0 or to 255. A cut partway through the erase is only tested, and one that leaves a byte half written is neither proved nor tested.
- Unless it's refused, `save` has nothing to write if the newest good save has the same entries, totals and watch, and otherwise it always has something.
- **A new tally that's restored watches just what the newest good save was watching.** So does any other that has no watch. One that has a watch keeps it.
- **Restoring counts every saved and start-up occurrence once.** Each subsystem's sum is the saved one plus the start-up one, and no total's count goes down. An entry that stays has its saved and start-up counts and times combined. If one is left out, its total has at least its count. If anything was recorded before the restore, the totals' times and worst severities are only tested.
- **Restoring never evicts a serious fault for a less serious one.** An entry is left out only if the table ends up full of entries that are at least as serious. The watched entry is left out only if they're all more serious.
- **Restoring never damages the tally,** so the rules above go on holding. With no good save, it changes no entry, total or watch.
- Until the tally is restored, `save` is refused and `restore` succeeds. From then on, `restore` is refused, and `save` is refused only if the tally is behind.
- **The tally is never behind a save that it restored or made,** whatever it has recorded, evicted or removed since.
- A good save with any one byte changed is never restored.

## For any tally that passes `check`
These hold even if it was written over.
- `get` finds every entry that's stored. `record`, `remove` and `get` don't fail, and `check` passes afterward.
- **`save` never gives bytes to write while the tally is behind the newest good save.** Once the tally is restored, it fails with `OutOfTurn.behind` just then.
- `check` notices any change to one link. It notices any change to one key too, apart from those that README.md lists under "Damage".

## Whatever is in the tally's memory
- When another fault is recorded, a serious or critical entry stays stored, with its counts, unless that fault is more serious, or is as serious and watched. The watched entry is evicted only for a more serious fault. Removing an entry leaves every other stored, with its counts. But in a damaged tally, `get` may not find an entry that's stored.
- When `record` or `remove` adds, evicts or removes an entry, `get` still finds every other that it found before, with the same counts.
- `record` evicts only from a full table, and only the least serious entry. Between equals, it's the one that has been quiet longest, not counting the watched entry.
- `record` reports a fault as folded only if the table is full, no entry is less serious, and no entry is minor, apart from the watched one. The watched fault is folded only if every entry is more serious.
- A `record`, even one that fails, adds exactly one to its subsystem's sum, and changes no other sum. `remove` changes no sum.
- A total's count never goes down.
- `watch` and `stop_watching` change only the watch, and `watched` then gives what they set. Apart from `restore`, no other call changes it.
- `latest_time` is the highest last time of any total, or any entry whose key can be read.
- `save` and `restore` fail with `Damage` if `check` does, and only then.
- A call that fails changes no entry, and a refused restore changes nothing at all. No call changes the keys or links of a tally that fails `check`.
- `record`, `remove`, `watch`, `stop_watching`, `save` and `restore` never use the heap.
- No call panics or loops forever, whatever the areas hold. It takes a release to prove that, and test/hosts.sh makes one. But a call from C stops the whole program if it's given a subsystem, severity or phase that doesn't exist.

## Where the claims are
Most claims are in faulttally.stet. Those on what `check` notices are in proofs/checking.stet, the power cut's is in proved.stet, and the changed byte's is in proofs/rows.stet.
