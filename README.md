# Pocket Fault Tally

A coalesced hash table in a few hundred bytes that tallies an espresso machine's faults, and protects the serious ones when space runs out.

A `Tally` is 512 bytes, with no pointers and no heap. It has 32 entries, each for one combination of fault and brewing phase, and a total for each of 8 subsystems. Entries and totals all have a count, and the times of their first and last occurrences.

## Using it
Add this folder to your program with `stet add DIR pocket/faulttally`.

```stet
import pocket/faulttally { Fault, Tally }

const stalled = Fault { subsystem: :pump, code: 2, severity: :serious }

fn main() {
  var tally = Tally.new()
  _ = tally.record(stalled, :extraction, 1200)  // The time is a u32, such as seconds.
  _ = tally.record(stalled, :extraction, 1950)

  if tally.get(stalled, :extraction) is some(seen) {
    or_more = if seen.is_saturated() { " or more" } else { "" }
    Console.print("{seen.count}{or_more} stalls, from {seen.first} to {seen.last}")
  }
}
```

That prints `2 stalls, from 1200 to 1950`. For a whole technician's report, build the demo with `stet build demo/main.stet -o tmp/demo`, and run `tmp/demo`.

| Call | What it does |
|-|-|
| `record(fault, phase, time)` | Counts one occurrence, and says where: `counted`, `added`, `replaced(entry)` or `folded`. |
| `get(fault, phase)` | Returns an entry's count and its first and last times. |
| `total(subsystem)` | Returns the same for all that was folded, with its worst severity. |
| `remove(fault, phase)` | Folds an entry into its total, as after a repair. |
| `each_entry(visit)` | Visits every entry, even if the links are broken. |
| `entries()` | Lists the entries, the most serious first. It uses the heap, and is only for Stet. |
| `check()` | Checks every link, and fails with the flaw and its slot. It isn't a checksum (see below). |

A fault is `minor`, `serious` or `critical`. When the table is full, the least serious entry is folded into its subsystem's total, and between equals, the one that has been quiet longest. A minor entry gives way to any new fault, a serious one only to a critical fault, and a critical one never does. If no entry gives way, the new fault goes into the total itself.

A count stops at 65,535, where `is_saturated()` flags it.

Times can be in any unit, but the clock mustn't wrap or start over, or old entries will look newer than fresh ones. Milliseconds wrap in 49 days.

**Damage.** A call fails, with `Damage`, only if something else has written over the tally's memory. A `record` that fails has still counted its occurrence, in its subsystem's total, so don't repeat it. A tally that fails `check` neither gains nor loses entries, so even a new critical fault only goes into a total. `get` may answer none for an entry that a broken link has cut off. After any `Damage`, read the tally out with `each_entry` and `total`, and start a new one.

**What `check` can't see.** It doesn't look at counts, times or totals, including a total's worst severity. Of damage to a single key, it misses:
- A change to any other valid key that's not in the table, and that could be in that slot, since its home is earlier on the same chain, or is that slot and begins the chain. The counts then belong to another fault, phase or severity. In a vacant slot, this makes up an entry.
- A key that's set to zero, if no link leads to or from its slot. That entry is lost, however serious.

It notices any other change to one key, and any change to one link. Changes to several at once pass if they leave a sound table, so a tally that was wiped to zeros passes as an empty one.

**From C,** build with `stet release faulttally.stet --lib c --freestanding -o dist/c`. hosts/c/firmware.c shows the calls, and test/hosts.sh how to link. On x86-64 the library has about 13 KB of code, and its own frames take under 500 bytes of stack. Stet can't yet build for a microcontroller, or any 32-bit processor.

**Speed.** On a full table and an x86-64 server, bench/main.stet records a repeat in about 20 ns, and a fault that's folded in 50 ns. A call that adds, evicts or removes an entry checks the links first, so an eviction takes about 1 µs.

## What's proved
**For any sequence of calls on a new tally,** as long as nothing else writes over its memory:
- A new tally is empty. `record`, `remove`, `get` and `check` never fail.
- **Removing an entry never makes another unreachable.** `remove` returns what `get` would have, and afterward `get` finds every other entry as it was. So it does after `record`, apart from an entry that's reported as evicted.
- **A serious fault is never evicted for a less serious one.** `get` still finds a serious or critical entry after a `record`, unless the new fault is more serious still.
- **Every occurrence is counted,** in its own entry or else in its subsystem's total, as `record` reports. An entry that's evicted or removed goes into its subsystem's total. Each count grows by just that much, up to 65,535. First and last times and a total's worst severity are kept right, even once the count is saturated. No other total changes.
- **A counter at its maximum stays there, and is flagged.** If a flagged entry is evicted or removed, its total is flagged. Only a count of 65,535 is flagged.

**For any tally that passes `check`,** even one that was written over:
- `get` finds every entry that's stored. `record`, `remove` and `get` don't fail, and `check` passes afterward.
- `check` notices any change to one link, and misses just those changes to one key that are listed above.

**Whatever is in the tally's memory:**
- A serious or critical entry stays stored, with its counts, when another fault is recorded, unless that fault is more serious still. Removing an entry leaves every other stored, with its counts. If the tally is damaged, `get` may not find them.
- After an entry is added, evicted or removed, `get` finds every other entry that it found before, with the same counts.
- A call that fails changes no entry, and no call changes the keys or links of a tally that fails `check`.
- An entry is reported as evicted only if the table was full, had none less serious, and had none as serious that had been quiet for longer. A fault is reported as folded only if the table was full, and had no entry that was minor or less serious.
- A `record`, even one that fails, adds exactly one to its subsystem's entries and total taken together, and changes no other subsystem's sum. `remove` changes no sum. This covers each subsystem that's left with no saturated counter.
- A total's count never goes down.
- No call panics or loops forever, and `record` and `remove` never allocate. Only a release proves the first two, and test/hosts.sh makes one. A call from C is checked at run time, and stops if it's given a subsystem, severity or phase that doesn't exist.

The claims are in faulttally.stet, and those on what `check` notices are in proofs/checking.stet. Each is about one call at a time, so `record` and `remove` mustn't overlap any other call on the same tally, even one that only reads. If an interrupt, a thread or a `visit` in C changes the tally during `each_entry`, entries can be skipped or repeated.

## What's only tested
- What `each_entry` and `entries` give, in what order, and that they don't fail on an undamaged tally.
- Which entry is evicted when several tie in both severity and last time. That's compared with a plain version in tests/model.tests, as are the proved rules, before and after saturation.
- Which flaw and slot a `Damage` names, and the times and severity that a failed `record` leaves in its total.
- The calls from C, and the size, which the C host asserts.
