# Pocket Fault Tally

A coalesced hash table in a few hundred bytes that tallies an espresso machine's faults, and protects the serious ones when space runs out.

A `Tally` is 512 bytes, with no pointers and no heap. It has 32 entries, each for one combination of fault and brewing phase, and a total for each of 8 subsystems. Entries and totals all have a count, and the times of their first and last occurrences. A tally can be saved, and restored after a power cut.

## Using it
Add this folder to your program with `stet add DIR pocket/faulttally`. This is examples/recording.stet:

```stet
import pocket/faulttally { Fault, Occurrences, Subsystem, Tally }

const stalled = Fault { subsystem: :pump, code: 2, severity: :serious }
const tank_low = Fault { subsystem: :water, code: 3, severity: :minor }

fn main() {
  var tally = Tally.new()
  _ = tally.record(stalled, :extraction, 1200)  // The time is a u32, such as seconds.
  _ = tally.record(stalled, :extraction, 1950)
  _ = tally.record(tank_low, :idle, 2000)
  _ = tally.remove(tank_low, :idle)  // It has been repaired, so its count moves to a total.

  for entry in tally.entries() {
    print_row("{entry.fault.subsystem.name} {entry.fault.code}", entry.occurrences)
  }

  for subsystem in Subsystem.all {
    total = tally.total(subsystem) else continue
    print_row("{subsystem.name} total", total.occurrences)
  }
}

fn print_row(label: Str, seen: Occurrences) {
  or_more = if seen.is_saturated() { " or more" } else { "" }
  Console.print("{label}: count {seen.count}{or_more}, from {seen.first} to {seen.last}")
}
```

It prints:

```text
pump 2: count 2, from 1200 to 1950
water total: count 1, from 2000 to 2000
```

For a whole technician's report, build the demo with `stet build demo/main.stet -o tmp/demo`, and run `tmp/demo`.

| Call | What it does |
|-|-|
| `record(fault, phase, time)` | Counts one occurrence, and says where: `counted`, `added`, `replaced(entry)` or `folded`. |
| `get(fault, phase)` | Returns an entry's count and its first and last times. |
| `total(subsystem)` | Returns the same for all that was folded, with its worst severity. |
| `remove(fault, phase)` | Folds an entry into its total, as after a repair. |
| `watch(fault, phase)` | Watches one combination, in place of any other. |
| `stop_watching()` | Watches nothing, as a new tally does. |
| `watched()` | Returns the combination that's watched, or none. |
| `each_entry(visit)` | Visits every entry, even if the links are broken. |
| `entries()` | Lists the entries, the most serious first. It uses the heap, and is only for Stet. |
| `check()` | Checks every link, and fails with the flaw and its slot. It isn't a checksum (see below). |
| `latest_time()` | Returns the highest last time of any entry or total, or none, even if the links are broken. |
| `restore(a, b)` | Takes in the newest good save, and reports each area's state and which it used. |
| `save(a, b)` | Returns the bytes and the area to write, or none if there's nothing to write. It's refused if the tally is behind the newest good save. |

A fault is `minor`, `serious` or `critical`. When the table is full, the least serious entry is folded into its subsystem's total, and between equals, the one that has been quiet longest. A minor entry gives way to any new fault, a serious one only to a critical fault, and a critical one never does. If no entry gives way, the new fault goes into the total itself. A watch changes this between equals (see below).

A count stops at 65,535, where `is_saturated()` flags it.

Times can be in any unit, but the clock mustn't wrap or start over, or old entries will look newer than fresh ones. Milliseconds wrap in 49 days.

**Damage.** A call fails, with `Damage`, only if something else has written over the tally's memory. A `record` that fails has still counted its occurrence, in its subsystem's total, so don't repeat it. A tally that fails `check` neither gains nor loses entries, so even a new critical fault only goes into a total. `get` may answer none for an entry that a broken link has cut off. After any `Damage`, read the tally out with `each_entry` and `total`, and start a new one, which you may restore into.

**What `check` can't see.** It doesn't look at the watch, or at counts, times or totals, including a total's worst severity. Of damage to a single key, it misses:
- A change to any other valid key that's not in the table, and that could be in that slot, since its home is earlier on the same chain, or is that slot and begins the chain. The counts then belong to another fault, phase or severity. In a vacant slot, this makes up an entry.
- A key that's set to zero, if no link leads to or from its slot. That entry is lost, however serious.

It notices any other change to one key, and any change to one link. Changes to several at once pass if they leave a sound table, so a tally that was wiped to zeros passes as an empty one.

**From C,** build with `stet release faulttally.stet --lib c --freestanding -o dist/c`. hosts/c/firmware.c shows the calls, and test/hosts.sh how to link. **Link with `-Wl,-z,now` or `-static`,** or the dynamic loader takes some 3,000 more bytes of stack in the middle of a call. On x86-64 the library has about 33 KB of code, and "Further memory" gives its stack. Stet can't yet build for a microcontroller, or any 32-bit processor.

hosts/c/firmware.c prints:

```text
Code 2: count 2, from 1200 to 1950
Watching code 2
```

**One call at a time.** `record`, `remove`, `watch`, `stop_watching` and `restore` mustn't overlap any other call on the same tally, even one that only reads. If an interrupt, a thread or a `visit` in C changes the tally during `each_entry`, entries can be skipped or repeated. A call from C stops the whole program if it's given a subsystem, severity or phase that doesn't exist.

**Speed.** On a full table and an x86-64 server, bench/main.stet records a repeat in about 20 ns, and a fault that's folded in 50 ns. A call that adds, evicts or removes an entry checks the links first, so an eviction takes about 1 µs.

## Watching one fault
A technician who's chasing a fault can have the firmware watch it, in one phase. It needn't have an entry yet. The three calls never fail, and change no entry or total. This is examples/watching.stet:

```stet
import pocket/faulttally { Fault, Tally }

const tank_low = Fault { subsystem: :water, code: 3, severity: :minor }

fn main() {
  var tally = Tally.new()
  tally.watch(tank_low, :idle)
  _ = tally.record(tank_low, :idle, 10)
  for code in 0..100 {
    _ = tally.record(Fault { subsystem: :grinder, code: u8(code), severity: :minor }, :grinding, 20)
  }

  if tally.get(tank_low, :idle) is some(seen) {
    Console.print("It's still there, from {seen.first}")
  }

  tally.stop_watching()
}
```

It prints:

```text
It's still there, from 10
```

- **Getting an entry.** When it occurs in a full table, the least serious entry makes room, even if that's as serious as the watched fault. But **if every entry is more serious, the watched fault is folded,** since a serious fault is never evicted for a less serious one.
- **Keeping it.** The watched entry is the last of its severity to be evicted, and gives way only to a more serious fault. If it's the only minor entry in a full table, a new minor fault is folded.
- **Removing or evicting it** leaves the watch on.
- **Overnight.** The watch is saved. A restore takes the saved watch, unless the tally already has one, and it applies as the start-up entries arrive. So to drop a saved watch, stop watching after the restore.

## Saving and restoring
The firmware sets aside two lasting areas, A and B, of 512 bytes each. It shows the package their bytes, and does the writing itself. This is examples/saving.stet:

```stet
import pocket/faulttally { Area, AreaBytes, Fault, OutOfTurn, Subsystem, Tally }

const stalled = Fault { subsystem: :pump, code: 2, severity: :serious }

// The firmware's driver for the two areas. `read` makes a copy, since storage can misread.
port Flash {
  read(area: Area) -> AreaBytes
  write(area: Area, bytes: AreaBytes)
}

fn start_up() -> Tally {
  var tally = Tally.new()

  // With a lasting clock, the self-test can record its faults here.
  restored = tally.restore(Flash.read(:a), Flash.read(:b))
  Console.print("A is {restored.a.name}, and B is {restored.b.name}")
  tally
}

fn save(tally: Tally) {
  next = tally.save(Flash.read(:a), Flash.read(:b)) else return  // Nothing has changed.
  Flash.write(next.area, next.bytes)
  if Flash.read(next.area) != next.bytes {
    Console.print("The write to area {next.area.name} failed")
  }
}

fn read_out(tally: Tally) {
  tally.each_entry(entry => Console.print("{entry}"))
  for subsystem in Subsystem.all {
    if tally.total(subsystem) is some(total) { Console.print("{subsystem.name}: {total}") }
  }
}

fn switch_on() {
  var tally = start_up()

  // Without a lasting clock, count on from the latest time, and stay at the highest.
  switched_on = tally.latest_time() else 0
  _ = tally.record(stalled, :extraction, switched_on.saturating_add(1200))
  save(tally) catch OutOfTurn.behind {
    Console.print("The tally is behind the newest save. It had:")
    read_out(tally)
    tally = start_up()
  }
}

// This stands in for real storage.
data Memory { areas: [AreaBytes; 2] = [[255; 512]; 2] }

Memory is Flash {
  fn read(self, area: Area) -> AreaBytes { @areas[Int(area)] }
  fn write(edit self, area: Area, bytes: AreaBytes) { @areas[Int(area)] = bytes }
}

fn main() {
  with Flash = Memory {} {
    for _ in 0..3 { switch_on() }
  }
}
```

It prints:

```text
A is blank, and B is blank
A is good, and B is blank
A is good, and B is good
```

**Copy any storage that can misread into RAM, and pass the copies.** A call reads the same byte several times, so a bit that's wrong in just one of those reads gets past the CRC, and a wrong count or severity is restored as good. In a copy, that bit is wrong every time, and the area is reported as spoiled. Pass an area in place only if its bytes can't change during a call, whether by a misread or by a write.

**Writing.** Write all 512 bytes, from the first to the last. You may erase that area first, but erasing it mustn't touch the other. Always pass what the areas hold now: a copy from before the last write could send a save over the newest one.

**Read each write back,** from the storage itself and not a cache, and compare it with the bytes that you were given. If they differ, the write didn't take, so report that, as the example does. Nothing else will: a worn area can keep its old save, and a restart then calls it good. You may save again, which names the same area. **Never write to the other one instead,** since it has the newest good save. So until the worn area takes a write, nothing more is saved.

**Areas.** An area is `good` if it holds a whole save, `blank` if it's all 0 or all 255, and otherwise `spoiled`. A save goes to the area that doesn't hold the newest good one, or to A if neither is good. If the newest already has the same entries, totals and watch, there's nothing to write.

**Don't copy an area from another machine.** The saves' numbers alone decide which is newest, and each machine counts its own. A copied area can be taken for the newest and hide this machine's history, which the next save then writes over. Or it can be passed over, though it was written last.

**Start-up faults.** A restore starts from the save, and combines totals of the same subsystem, and entries for the same combination. Each other start-up entry then arrives as a new fault would, with its whole count and both times. They arrive by earliest first time, then most serious, then lowest subsystem, code and phase. With no good save, the entries, totals and watch stay as they are. Firmware without a lasting clock has to restore before it records anything.

**A bad time stays until the history is dropped.** If a fault is recorded at too high a time, such as 4,294,967,295 from a clock that returns -1, `latest_time` is never lower again. Removing the entry only moves that time to its total, which is saved too. So count on with an addition that stops at the highest time, as the example does. It goes on recording and saving, but all its new faults then have that time. To drop the history, erase both areas, and restore a new tally, since the old one would save the time again.

**Refusals.** A tally is restored once, before it's ever saved, even if both areas are blank. Otherwise the call fails with `OutOfTurn.not_restored` or `OutOfTurn.already_restored`. If the tally fails `check`, both calls fail with that `Damage` instead. A refusal changes nothing. Firmware that never saves needn't restore.

**Falling behind.** If none of those applies, `save` is still refused, with `OutOfTurn.behind`, if the tally is behind the newest good save. Take each subsystem's entries and total together. The tally is *behind* if, in any subsystem, the save has a higher count or a worse severity. Counts are compared as stopping at 65,535. It makes no difference why: the storage may have been misread or not ready at the restore, another tally may have saved since, or damage may have lowered a count. Then do one of these:
- **Keep the history.** Read the tally out with `each_entry` and `total`, and restore a new one, as the example does. What only the old tally had isn't carried over.
- **Drop the history on purpose.** Erase both areas, and save again.

**A tally that has since caught up in every subsystem isn't refused,** even if it did so with other faults. Its save then takes over, and the history that it missed is lost. So save soon after a restore. Nor can `save` protect an area that's still misread when it's called.

**Further memory.** Neither call uses the heap. From C on x86-64, leave this much stack for each call. The figures hold only if the firmware is linked with `-Wl,-z,now` or `-static`. Each covers the whole call, from a function that keeps its result in a local. Add your other locals, the calls that led there, your `visit` and any interrupts.

| Call | Bytes of stack |
|-|-|
| `restore` | 2,100 |
| `save`, with its result of 528 bytes, and copying the save to its area | 2,200 |
| Any other | 700 |

Copies of the areas take 1,024 bytes more, during a restore or a save.

[docs/layout.md](docs/layout.md) gives a save's bytes.

With full tables whose keys all collide, a restore takes about 110 µs, and a save 50 µs.

## What's proved
The compiler proves these for every sequence of calls, made one at a time, as long as nothing else writes over the tally's memory. [docs/proved.md](docs/proved.md) has the exact statements, and those that hold even for a damaged tally.
- **A serious fault is never evicted for a less serious one,** by recording or by restoring. When `record` evicts, it takes the least serious entry.
- **Removing an entry never makes another unreachable.**
- **Every occurrence is counted once,** in its entry or in its subsystem's total, through evictions, removals and restores. The sums are exact until a counter reaches its maximum.
- **A counter at its maximum stays there, and is flagged.**
- **No flood of faults that are no more serious costs the watched entry.**
- **If power fails at any byte of a save, a restart gives that save or the one before, exactly.** That includes the watch.
- **`save` gives nothing to write while the tally is behind,** and a tally is never behind a save that it restored or made.
- **`check` notices any change to one link,** and a good save with any one byte changed is never restored.
- **No call with valid arguments panics or loops forever,** whatever the areas hold. Recording, removing, watching, saving and restoring never use the heap.

## What's only tested
- What `each_entry` and `entries` give, in what order, and that they don't fail on an undamaged tally.
- Which entry is evicted when several tie in both severity and last time. That's compared with a plain version in tests/model.tests, as are the proved rules, before and after saturation.
- Which flaw and slot a `Damage` names, and the times and severity that a failed `record` leaves in its total.
- The order in which start-up entries arrive, and which of equally serious entries a restore leaves out. These are compared with the plain version too, as are a restored tally's totals, and how it goes on recording, evicting and removing.
- Whether `restore` reports an area as good, blank or spoiled, and which it says it used.
- Which of two good saves is the newest, unless one has just been written beside the other.
- That a save has the documented layout. Two are compared with bytes that were made independently, and one from before there was a watch is restored.
- The example of saving, which is examples/saving.stet, and that it reports each write that didn't take, restores no misread bit, and goes on when it's behind or at the highest time.
- The calls from C, and the sizes of a tally and of `save`'s result.
- The stack figures. Each call runs on just that much, as its program's first, built by gcc at `-O0`, `-Os` and `-O2` and linked both ways. Those for `restore` and `save` are also compared with the bounds in the generated header.

A power cut that leaves a byte half written is neither proved nor tested. The odds against random damage are CRC-32's. It's proved that the checksum is that one, but the odds are neither proved nor tested here.
