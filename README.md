# Pocket Fault Tally

This package remembers what has gone wrong inside an espresso machine, in 512 bytes with no pointers and no heap. The firmware records each fault, and a technician later reads how often it occurred, and when it first and last did. The record can be saved, and restored after a power cut.

A *fault* has a subsystem, a code and a severity, which is `minor`, `serious` or `critical`. A `Tally` has a hash table of 32 *entries*, each of which counts one fault in one brewing phase. It also has a *total* for each of the 8 subsystems. Occurrences that lose their entry, or can't get one, are *folded*, which means that they're added to their subsystem's total.

## Recording and reporting
Add this folder to your program with `stet add DIR pocket/faulttally`. This is examples/recording.stet:

```stet
import pocket/faulttally { Fault, Occurrences, Subsystem, Tally }

const stalled = Fault { subsystem: :pump, code: 2, severity: :serious }
const tank_low = Fault { subsystem: :water, code: 3, severity: :minor }

fn main() {
  var tally = Tally.new()
  _ = tally.record(stalled, :extraction, 1200)  // The time is a u32, such as seconds.
  _ = tally.record(stalled, :extraction, 1950)
  _ = tally.record(tank_low, :idle, 2000)
  _ = tally.remove(tank_low, :idle)  // It has been repaired, so its count moves to a total.

  for entry in tally.entries() {
    print_row("{entry.fault.subsystem.name} {entry.fault.code}", entry.occurrences)
  }

  for subsystem in Subsystem.all {
    total = tally.total(subsystem) else continue
    print_row("{subsystem.name} total", total.occurrences)
  }
}

fn print_row(label: Str, seen: Occurrences) {
  or_more = if seen.is_saturated() { " or more" } else { "" }
  Console.print("{label}: count {seen.count}{or_more}, from {seen.first} to {seen.last}")
}
```

It prints:

```text
pump 2: count 2, from 1200 to 1950
water total: count 1, from 2000 to 2000
```

For a whole technician's report, run `stet run demo/main.stet`.

| Call | What it does |
|-|-|
| `record(fault, phase, time)` | Counts one occurrence, and says where: `counted`, `added`, `replaced(entry)` or `folded`. |
| `remove(fault, phase)` | Folds an entry, as after a repair. |
| `get(fault, phase)` | Returns an entry's count and its first and last times. |
| `total(subsystem)` | Returns the same for a total, with its worst severity. |
| `entries()` | Lists the entries, the most serious first. It uses the heap, and is only for Stet. |
| `each_entry(visit)` | Visits every entry. |
| `latest_time()` | Returns the highest last time of any entry or total, or none. |
| `check()` | Checks the hash table's links, and fails with the flaw and its slot. |

When the table is full, a new fault may *evict* the least serious entry, which is then folded. Between equals, it's the one that has been quiet longest. A minor entry gives way to any new fault, a serious one only to a critical fault, and a critical one never does. If no entry gives way, the new fault is folded instead. A watch changes this between equals, as the next section says.

## Watching one fault
A technician who's chasing a fault can have the firmware watch it, in one phase, in place of any other. It needn't have an entry yet. `watch`, `stop_watching` and `watched` never fail, and change no entry or total. This is examples/watching.stet:

```stet
import pocket/faulttally { Fault, Tally }

const tank_low = Fault { subsystem: :water, code: 3, severity: :minor }

fn main() {
  var tally = Tally.new()
  tally.watch(tank_low, :idle)
  _ = tally.record(tank_low, :idle, 10)
  for code in 0..100 {
    _ = tally.record(Fault { subsystem: :grinder, code: u8(code), severity: :minor }, :grinding, 20)
  }

  if tally.get(tank_low, :idle) is some(seen) {
    Console.print("It's still there, from {seen.first}")
  }

  tally.stop_watching()
}
```

It prints:

```text
It's still there, from 10
```

The watched fault evicts even an entry that's as serious as itself, but **it's folded if every entry is more serious.** Its own entry is the last of its severity to be evicted, and gives way only to a more serious fault. The watch stays on if that entry is evicted or removed.

## Saving and restoring
The firmware sets aside two lasting areas, A and B, of 512 bytes each. It shows the package their bytes, and does the writing itself. This is examples/saving.stet:

```stet
import pocket/faulttally { Area, AreaBytes, Fault, OutOfTurn, Subsystem, Tally }

const stalled = Fault { subsystem: :pump, code: 2, severity: :serious }

// The firmware's driver for the two areas. `read` makes a copy, since storage can misread.
port Flash {
  read(area: Area) -> AreaBytes
  write(area: Area, bytes: AreaBytes)
}

fn start_up() -> Tally {
  var tally = Tally.new()

  // With a lasting clock, the self-test can record its faults here.
  restored = tally.restore(Flash.read(:a), Flash.read(:b))
  Console.print("A is {restored.a.name}, and B is {restored.b.name}")
  tally
}

fn save(tally: Tally) {
  next = tally.save(Flash.read(:a), Flash.read(:b)) else return  // Nothing has changed.
  Flash.write(next.area, next.bytes)
  if Flash.read(next.area) != next.bytes {
    Console.print("The write to area {next.area.name} failed")
  }
}

fn read_out(tally: Tally) {
  tally.each_entry(entry => Console.print("{entry}"))
  for subsystem in Subsystem.all {
    if tally.total(subsystem) is some(total) { Console.print("{subsystem.name}: {total}") }
  }
}

fn switch_on() {
  var tally = start_up()

  // Without a lasting clock, count on from the latest time, and stay at the highest.
  switched_on = tally.latest_time() else 0
  _ = tally.record(stalled, :extraction, switched_on.saturating_add(1200))
  save(tally) catch OutOfTurn.behind {
    Console.print("The tally is behind the newest save. It had:")
    read_out(tally)
    tally = start_up()
  }
}

// This stands in for real storage.
data Memory { areas: [AreaBytes; 2] = [[255; 512]; 2] }

Memory is Flash {
  fn read(self, area: Area) -> AreaBytes { @areas[Int(area)] }
  fn write(edit self, area: Area, bytes: AreaBytes) { @areas[Int(area)] = bytes }
}

fn main() {
  with Flash = Memory {} {
    for _ in 0..3 { switch_on() }
  }
}
```

It prints:

```text
A is blank, and B is blank
A is good, and B is blank
A is good, and B is good
```

An area is `good` if it holds a [whole save](docs/layout.md), `blank` if it's all 0 or all 255, and otherwise `spoiled`.

`restore` takes in the newest good save, if there is one, and keeps what was recorded at start-up. It first combines the totals, and the entries that both have. Each other start-up entry then arrives as a new fault would, with its whole count and both times. They arrive by earliest first time, then most serious, then lowest subsystem, code and phase. The saved watch applies as they do, unless the tally already has one, so to drop it, stop watching after the restore.

`save` returns the bytes to write, and names the area that doesn't hold the newest good save, or A if neither is good. It returns none only if that save already has the same entries, totals and watch.

### Refusals
A tally is restored once, before it's ever saved, even if both areas are blank. Otherwise the call fails with `OutOfTurn.not_restored` or `OutOfTurn.already_restored`. If the tally fails `check`, both calls fail with that `Damage` instead. A refusal changes nothing. Firmware that never saves needn't restore.

If none of those applies, `save` still fails with `OutOfTurn.behind` if the tally is *behind* the newest good save. That means that in some subsystem, with its entries and total taken together, the save has a worse severity or a higher count, up to 65,535. The storage may have been misread or not ready at the restore, another tally may have saved since, or damage may have lowered a count. To keep the history, read the tally out and restore a new one, as the example does. What only the old tally had isn't carried over. To drop the history instead, erase both areas and save again.

## Limits and warnings
### Calls, counts and times
- **Make one call at a time.** `record`, `remove`, `watch`, `stop_watching` and `restore` mustn't overlap any other call on the same tally, even one that only reads. If an interrupt, a thread or a `visit` in C changes the tally during `each_entry`, entries can be skipped or repeated.
- **A count stops at 65,535,** where `is_saturated()` flags it.
- **The clock mustn't wrap or start over,** or old entries will look newer than fresh ones. Any unit will do, but milliseconds wrap in 49 days. Without a lasting clock, restore before you record anything, and count on from `latest_time`.
- **A bad time stays until the history is dropped.** After a time such as 4,294,967,295, from a clock that returns -1, `latest_time` is never lower again, even if the entry is removed. So count on with an addition that stops at the highest time, as the example does, though all new faults then have that time. To be rid of it, erase both areas and restore a new tally, since the old one would save the time again.

### Storage
- **Pass copies of any storage that can misread.** A call reads the same byte several times, so a bit that's wrong in just one read gets past the save's checksum, and a wrong count or severity is restored as good. Pass an area in place only if its bytes can't change during a call.
- **Pass what the areas hold now.** A copy from before the last write could send a save over the newest one.
- **Write all 512 bytes, from the first to the last.** You may erase that area first, but erasing it mustn't touch the other.
- **Read each write back,** from the storage itself and not a cache, and report it if it differs. Nothing else will, since a worn area can keep its old save, which a restart calls good. You may save again, which names the same area. **Never write to the other one instead,** since it has the newest good save. Until the worn area takes a write, nothing more is saved.
- **Save soon after a restore.** A tally that missed the newest save is no longer refused once it has caught up in every subsystem, even with other faults, and the history that it missed is then lost. Nor can `save` protect an area that's still misread when it's called.
- **A history that's been saved just once has one copy.** Until something changes there's nothing to write to the other area, so one flipped bit can lose it all.
- **Don't copy an area from another machine.** Each machine numbers its own saves, and those numbers alone decide which is newest. A copied area can hide this machine's history, which the next save then writes over, or it can be passed over though it was written last.

### Damage
A call fails with `Damage` only if something else has written over the tally's memory. A `record` that fails has still counted its occurrence, in its subsystem's total, so don't repeat it. A tally that fails `check` neither gains nor loses entries, so even a new critical fault only goes into a total, and `get` may answer none for an entry that a broken link has cut off.

After any `Damage`, read the tally out with `each_entry` and `total`, and start a new one, which you may restore into. `each_entry` and `latest_time` work even if the links are broken, though they leave out an entry whose key can't be read. An entry's *key* is the number that says its fault and phase.

**`check` isn't a checksum, and damage that it can't see can be saved as good.** It notices any change to one link, and any change to one key apart from those below. It misses:
- Any change to the watch, or to counts, times or totals, including a total's worst severity.
- A key that's changed to another valid one that isn't in the table, and that could be in that slot, since its home slot is earlier on the same chain, or is that slot and begins the chain. The counts then belong to another fault, phase or severity. In a vacant slot, this makes up an entry.
- A key that's set to zero, if no link leads to or from its slot. That entry is lost, however serious.
- Several changes at once that leave a sound table. A tally that was wiped to zeros passes as an empty one.

## From C
hosts/c/firmware.c is a short example that records, watches, saves, restores and reports. Build and run it like this:

```sh
stet release faulttally.stet --lib c --freestanding --no-tests -o dist/c
cc -O2 -ffreestanding -c dist/c/faulttally_rt.c -o dist/faulttally_rt.o
cc -O2 -Wl,-z,now -iquote dist/c hosts/c/firmware.c dist/faulttally_rt.o dist/c/libfaulttally.a -o dist/firmware
dist/firmware
```

hosts/c/firmware.c prints:

```text
Code 2: count 2, from 1200 to 1950
Watching code 2
```

Stet can't yet build for a microcontroller, or any 32-bit processor. A call from C stops the whole program if it's given a subsystem, severity or phase that doesn't exist.

**Link with `-Wl,-z,now` or `-static`,** or the dynamic loader takes some 3,000 more bytes of stack in the middle of a call. If it's linked that way, firmware on x86-64 has to leave this much stack for each call:

| Call | Bytes of stack |
|-|-|
| `restore` | 2,100 |
| `save`, with its result of 528 bytes, and copying the save to its area | 2,200 |
| Any other | 700 |

Each figure covers the whole call, from a function that keeps its result in a local. Add your other locals, the calls that led there, your `visit` and any interrupts. Copies of the areas take 1,024 bytes more, during a restore or a save.

On an x86-64 server, the library has about 31 KB of code. With a full table, bench/main.stet records a repeat in about 20 ns, a fault that's folded in 50 ns, and an eviction in 1 µs, since adding, evicting or removing an entry checks the links first. With full tables whose keys all collide, a restore takes about 110 µs, and a save 50 µs.

## What's proved
The compiler proves these for every sequence of calls, made one at a time, as long as nothing else writes over the tally's memory. [docs/proved.md](docs/proved.md) has the exact statements, and those that hold even for a damaged tally.
- **A serious fault is never evicted for a less serious one,** by recording or by restoring. When `record` evicts, it takes the least serious entry.
- **Removing an entry never makes another unreachable.**
- **Every occurrence is counted once,** in its entry or in its subsystem's total, through evictions, removals and restores. The sums are exact until a counter reaches its maximum.
- **A counter at its maximum stays there, and is flagged.**
- **No flood of faults that are no more serious costs the watched entry.**
- **If power fails at any byte of a save, a restart gives that save or the one before, exactly.** That includes the watch.
- **`save` never gives bytes to write while the tally is behind,** and a tally is never behind a save that it restored or made.
- **`check` notices any change to one link,** and a good save with any one byte changed is never restored.
- **No call with valid arguments panics or loops forever,** whatever the areas hold. Recording, removing, watching, saving and restoring never use the heap.

## What's only tested
Tests check the following, many of them against a plain version of the tally in tests/model.tests.
- `each_entry` and `entries` give the right entries, in the right order, and don't fail on an undamaged tally.
- The right entry is evicted when several tie in both severity and last time.
- A `Damage` names the right flaw and slot, and a failed `record` leaves the right times and severity in its total.
- In a restore, start-up entries arrive in the order above, the right one of several equally serious entries is left out, and the totals get the right times and severities.
- `restore` reports each area rightly, and says which it used. It picks the newer of two good saves, which is proved only when one has just been written beside the other.
- A power cut partway through an erase leaves the newest save.
- A save has the documented layout, and one from before there was a watch still restores.
- The examples print what's shown here. The example of saving also reports each write that didn't take, restores no misread bit, and goes on when it's behind or at the highest time.
- The calls work from C, and the sizes and stack figures hold. Each call runs on just that much stack, built by gcc at `-O0`, `-Os` and `-O2`, and linked both ways.

Two things are neither proved nor tested. One is a power cut that leaves a byte half written. The other is that random damage to a save passes its checksum only about once in 4 billion times, though it's proved that the checksum is CRC-32.
