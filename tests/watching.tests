// Watching one fault, as the firmware sees it.
import codec
import faulttally { Combination, Entry, Fault, Phase, Restored, Severity, Tally, Total }
import ./samples { fault, pump, record_pumps, seen, single, stalled, water }
import ./storage { Storage, have_same_entries_and_totals, restart, storage_with }

fn power(code: Int) -> Fault { fault(:minor, :power, code) }

const drip = pump(7)
const drips = Entry { fault: drip, phase: :extraction, occurrences: seen(2, 10, 20) }
const watching_drip = Combination { fault: drip, phase: :extraction }

test "one combination is watched at a time, and that changes no entry or total" {
  var tally = restart()
  expect tally.watched() is none
  for code in 0..40 { _ = tally.record(water(code), :idle, 5) }
  before = tally

  for (chased, phase) in [(drip, Phase.extraction), (drip, Phase.idle), (water(39), Phase.idle)] {
    tally.watch(chased, phase)
    expect tally.watched() == Combination { fault: chased, phase }
    expect have_same_entries_and_totals(tally, before)
  }

  for _ in 0..2 {
    tally.stop_watching()
    expect tally.watched() is none and have_same_entries_and_totals(tally, before)
  }
}

fn after_a_flood() -> Tally {
  var tally = restart()
  expect tally.watched() is none
  tally.watch(drip, :extraction)
  for time in [10, 20] { _ = tally.record(drip, :extraction, u32(time)) }
  for code in 0..31 {
    expect tally.record(power(code), :idle, u32(100 + code)) == :added
  }

  expect tally.record(power(31), :idle, 131) == :replaced(single(power(0), 100))
  tally
}

test "the watched entry outlasts a flood, however long it's been quiet" {
  tally = after_a_flood()
  expect tally.get(drip, :extraction) == seen(2, 10, 20) and tally.total(:pump) is none
  expect tally.total(:power)?.occurrences == seen(1, 100, 100)
}

test "an entry that's no longer watched is evicted like any other" {
  var tally = after_a_flood()
  if each(true, false) { tally.stop_watching() } else { tally.watch(drip, :idle) }
  expect tally.record(water(1), :idle, 200) == :replaced(drips)
  expect tally.total(:pump)?.occurrences == seen(2, 10, 20)
}

test "a watched fault gets into a table that's full of its equals" {
  severity = each(Severity.serious, Severity.critical)
  chased = fault(severity, :boiler, 9)
  var tally = restart()
  record_pumps(edit tally, severity)
  expect tally.record(chased, :idle, 200) == :folded
  tally.watch(chased, :idle)
  expect tally.get(chased, :idle) is none

  expect tally.record(chased, :idle, 210) == :replaced(single(pump(0, severity), 100))
  expect tally.get(chased, :idle) == seen(1, 210, 210)
  expect tally.total(:boiler) == Total { occurrences: seen(1, 200, 200), worst: severity }
  expect tally.total(:pump) == Total { occurrences: seen(1, 100, 100), worst: severity }
}

test "a watched fault never evicts a more serious one" {
  (severity, held) = each(
    (Severity.minor, Severity.serious),
    (Severity.minor, Severity.critical),
    (Severity.serious, Severity.critical),
  )
  chased = fault(severity, :boiler, 9)
  var tally = restart()
  record_pumps(edit tally, held)
  tally.watch(chased, :idle)
  expect tally.record(chased, :idle, 200) == :folded
  expect tally.total(:boiler) == Total { occurrences: seen(1, 200, 200), worst: severity }
  expect tally.total(:pump) is none
}

test "the only minor entry, if it's watched, gives way just to a more serious fault" {
  var tally = restart()
  tally.watch(water(3), :idle)
  _ = tally.record(water(3), :idle, 10)
  record_pumps(edit tally, :serious, 31)
  expect tally.record(water(4), :idle, 200) == :folded
  expect tally.record(fault(:serious, :steam, 1), :idle, 210) == :replaced(single(water(3), 10))
  expect tally.total(:water) == Total { occurrences: seen(2, 10, 200), worst: :minor }
  expect tally.watched() == Combination { fault: water(3), phase: :idle }
}

test "a watched serious entry is the last that critical faults evict" {
  quietest = pump(0, :serious)
  var tally = restart()
  tally.watch(quietest, :idle)
  record_pumps(edit tally, :serious)
  for code in 0..31 {
    _ = tally.record(fault(:critical, :boiler, code), :idle, 200)
  }

  expect tally.record(fault(:serious, :steam, 1), :idle, 300) == :folded
  expect tally.record(fault(:critical, :steam, 1), :idle, 300) == :replaced(single(quietest, 100))
}

test "a repair leaves the watch on" {
  var tally = after_a_flood()
  expect tally.remove(drip, :extraction) == seen(2, 10, 20)
  expect tally.total(:pump)?.occurrences == seen(2, 10, 20) and tally.watched() == watching_drip
  expect tally.record(drip, :extraction, 300) == :added
  expect tally.get(drip, :extraction) == seen(1, 300, 300)
}

test "the watch is saved, and applies as the start-up entries arrive" {
  var storage = storage_with(after_a_flood()), tally = Tally.new()
  _ = tally.record(water(1), :idle, 200)
  _ = tally.restore(storage.a, storage.b)
  expect tally.watched() == watching_drip and tally.get(drip, :extraction) == seen(2, 10, 20)
  expect tally.get(water(1), :idle) == seen(1, 200, 200) and tally.get(power(1), :idle) is none
  expect tally.total(:power)?.occurrences == seen(2, 100, 101)
  expect storage.save(tally) == :b
  expect storage.save(tally) is none

  tally.stop_watching()
  expect storage.save(tally) == :a
  expect restart(storage).watched() is none
}

test "a saved watch comes too late for start-up occurrences that were already folded" {
  var saved = restart(), tally = Tally.new()
  saved.watch(water(3), :idle)
  _ = saved.record(water(3), :idle, 1)
  storage = storage_with(saved)

  for _ in 0..5 { _ = tally.record(water(3), :idle, 10) }
  for code in 0..32 {
    _ = tally.record(fault(:minor, :grinder, code), :idle, u32(20 + code))
  }

  _ = tally.restore(storage.a, storage.b)
  expect tally.watched() == Combination { fault: water(3), phase: :idle }
  expect tally.get(water(3), :idle) == seen(1, 1, 1)
  expect tally.total(:water) == Total { occurrences: seen(5, 10, 10), worst: :minor }
  expect tally.total(:grinder) == Total { occurrences: seen(1, 20, 20), worst: :minor }
}

test "a tally that's restored keeps a watch of its own" {
  storage = storage_with(after_a_flood())
  var tally = Tally.new()
  tally.watch(water(1), :idle)
  _ = tally.record(water(1), :idle, 200)
  _ = tally.restore(storage.a, storage.b)
  expect tally.watched() == Combination { fault: water(1), phase: :idle }
  expect tally.get(water(1), :idle) == seen(1, 200, 200) and tally.get(drip, :extraction) is none
  expect tally.total(:pump)?.occurrences == seen(2, 10, 20)
}

test "a watched start-up entry gets into a full save, unless all of that is more serious" {
  (severity, chased) = (each(Severity.all), fault(:serious, :boiler, 9))
  var saved = restart(), tally = Tally.new()
  record_pumps(edit saved, severity)
  saved.watch(chased, :idle)
  storage = storage_with(saved)
  _ = tally.record(chased, :idle, 200)
  _ = tally.restore(storage.a, storage.b)
  expect (tally.get(chased, :idle) is none) == (severity == :critical)
  expect (tally.total(:pump) is none) == (severity == :critical)
}

test "a save from before there was a watch still restores" {
  // The package made these bytes then.
  no_row = "00".repeat(12)
  older = "0146543100000000"
    + (no_row.repeat(26) + "14880200b00400009e070000" + no_row.repeat(13))
    + ("00".repeat(19) + "6450e6ed01")
  var storage = Storage {}, tally = Tally.new()
  storage.a.copy_from(codec.from_hex(older) else panic("it's hex"))
  expect tally.restore(storage.a, storage.b) == Restored { a: :good, b: :blank, used: :a }
  expect tally.get(stalled, :extraction) == seen(2, 1200, 1950)
  expect tally.watched() is none
  expect storage.save(tally) is none
}
