// Saving and restoring, as the firmware sees them.
import faulttally { AreaState, OutOfTurn, Phase, Restored, Severity, Tally, Total, area_size }
import ./samples { fault, overheated, pump, record_pumps, seen, single, stalled, water }
import ./storage { Storage, have_same_contents, restart, storage_with }

// A has a count of 2 and B has 3, and the tally has counted a fourth.
fn before_third_save() -> (Tally, Storage) {
  var storage = Storage {}, tally = restart(storage, Restored { a: :blank, b: :blank, used: none })
  expect tally.latest_time() is none
  for time in [1200, 1950] { _ = tally.record(stalled, :extraction, u32(time)) }
  expect storage.save(tally) == :a
  expect storage.save(tally) is none
  _ = tally.record(stalled, :extraction, 2000)
  expect storage.save(tally) == :b

  tally = restart(storage, Restored { a: :good, b: :good, used: :b })
  expect tally.get(stalled, :extraction) == seen(3, 1200, 2000) and tally.latest_time() == 2000
  _ = tally.record(stalled, :extraction, 500)
  (tally, storage)
}

fn after_third_save() -> Storage {
  (tally, before) = before_third_save()
  var storage = before
  expect storage.save(tally) == :a
  storage
}

test "a restart uses the save that was made last, whatever its times" {
  tally = restart(after_third_save(), Restored { a: :good, b: :good, used: :a })
  expect tally.get(stalled, :extraction) == seen(4, 500, 2000)
}

test "a power cut at any byte leaves the save before, and the next save spares that" {
  erased_to: u8? = each(none, 255, 0)
  (running, before) = before_third_save()
  save = running.save(before.a, before.b) else panic("there's something to write")
  for size in 0..=area_size {
    var storage = copy before, tally = Tally.new()
    storage.write(save, size, erased_to)
    is_finished = size == area_size
    expect tally.restore(storage.a, storage.b).used == if is_finished { :a } else { :b }
    expect tally.get(stalled, :extraction)
      == if is_finished { seen(4, 500, 2000) } else { seen(3, 1200, 2000) }

    _ = tally.record(water(1), :idle, 2100)
    expect storage.save(tally) == if is_finished { :b } else { :a }
  }
}

test "a power cut at any byte of an erase leaves the newest save" {
  erased_to = u8(each(0, 255))
  var before = Storage {}, running = restart(before)
  _ = running.record(pump(2), :idle, 10)
  expect before.save(running) == :a
  _ = running.record(pump(2), :idle, 20)
  expect before.save(running) == :b

  for size in 0..=area_size {
    var storage = copy before
    storage.a[..size].fill(erased_to)
    a: AreaState = if size == 0 { :good } else if size == area_size { :blank } else { :spoiled }
    tally = restart(storage, Restored { a, b: :good, used: :b })
    expect tally.get(pump(2), :idle) == seen(2, 10, 20)
  }
}

test "a spoiled area is reported, and isn't used" {
  at = each(0, 1, 4, 8, 400, 500, 507, 511)
  var storage = after_third_save()
  storage.a[at] ^= 1
  older = restart(storage, Restored { a: :spoiled, b: :good, used: :b })
  expect older.get(stalled, :extraction) == seen(3, 1200, 2000)

  storage.b[at] ^= 0x80
  var tally = Tally.new()
  _ = tally.record(water(1), :idle, 7)
  before = tally
  expect tally.restore(storage.a, storage.b) == Restored { a: :spoiled, b: :spoiled, used: none }
  expect have_same_contents(tally, before)
  expect storage.save(tally) == :a
}

test "an unfinished write doesn't mend the spoiled save that's under it" {
  var storage = after_third_save()
  storage.a[each(0..8)] ^= 0x10
  var tally = restart(storage)
  _ = tally.record(water(1), :idle, 2100)
  storage.write(tally.save(storage.a, storage.b) else panic("there's something to write"), 8)
  _ = restart(storage, reporting: Restored { a: :spoiled, b: :good, used: :b })
}

test "start-up entries and totals are combined with the saved ones" {
  var saved = restart(), tally = Tally.new()
  for at in 0..65_534 {
    _ = saved.record(water(3), :idle, if at == 0 { 10 } else { 20 })
  }

  _ = saved.record(overheated, :idle, 5)
  _ = saved.remove(overheated, :idle)
  var storage = storage_with(saved)

  for time in [30, 31] { _ = tally.record(water(3), :idle, u32(time)) }
  _ = tally.record(fault(:minor, :boiler, 2), :idle, 40)
  _ = tally.remove(fault(:minor, :boiler, 2), :idle)
  _ = tally.restore(storage.a, storage.b)
  expect storage.save(tally) == :b

  for combined in [tally, restart(storage)] {
    expect combined.entries().size == 1 and combined.total(:water) is none
    expect combined.get(water(3), :idle) is some(flood)
      and flood == seen(65_535, 10, 31)
      and flood.is_saturated()
    expect combined.total(:boiler) == Total { occurrences: seen(2, 5, 40), worst: :critical }
    expect combined.latest_time() == 40
  }
}

fn storage_with_pumps(severity: Severity, count: Int) -> Storage {
  var tally = restart()
  record_pumps(edit tally, severity, count)
  storage_with(tally)
}

test "a full save evicts and folds only after its entries are combined" {
  storage = storage_with_pumps(:serious, 32)
  var tally = Tally.new()
  for at, found in [water(1), water(1), overheated, pump(0, :serious)] {
    _ = tally.record(found, :idle, u32(200 + at))
  }

  _ = tally.restore(storage.a, storage.b)
  expect tally.get(pump(0, :serious), :idle) == seen(2, 100, 203)
  expect tally.get(overheated, :idle) == seen(1, 202, 202)
  for code in 2..32 {
    expect tally.get(pump(code, :serious), :idle) == seen(1, u32(100 + code), u32(100 + code))
  }

  expect tally.get(pump(1, :serious), :idle) is none and tally.get(water(1), :idle) is none
  expect tally.total(:pump) == Total { occurrences: seen(1, 101, 101), worst: :serious }
  expect tally.total(:water) == Total { occurrences: seen(2, 200, 201), worst: :minor }
}

test "an entry that was combined, or has just arrived, can still be evicted by a later arrival" {
  storage = storage_with_pumps(:minor, 32)
  var tally = Tally.new()
  _ = tally.record(pump(0), :idle, 50)
  _ = tally.record(water(2), :idle, 60)
  _ = tally.record(water(1), :idle, 200)
  _ = tally.restore(storage.a, storage.b)

  expect tally.entries().size == 32 and tally.entries().has(single(water(1), 200))
  for code in 1..32 {
    expect tally.entries().has(single(pump(code), u32(100 + code)))
  }

  expect tally.total(:pump) == Total { occurrences: seen(2, 50, 100), worst: :minor }
  expect tally.total(:water) == Total { occurrences: seen(1, 60, 60), worst: :minor }
}

test "the last place goes to the start-up entry with the earliest first time" {
  (storage, steam) = (storage_with_pumps(:serious, 31), fault(:serious, :steam, 9))
  var tally = Tally.new()
  for at, found in [steam, fault(:serious, :boiler, 4), steam] {
    _ = tally.record(found, :idle, u32(200 + 5 * at))
  }

  _ = tally.restore(storage.a, storage.b)
  expect tally.get(steam, :idle) == seen(2, 200, 210)
  expect tally.total(:boiler) == Total { occurrences: seen(1, 205, 205), worst: :serious }
}

test "start-up entries with one first time arrive by subsystem, then code, then phase" {
  (winner, loser) = each(
    ((fault(:serious, :boiler, 9), Phase.rinsing), (fault(:serious, :steam, 1), Phase.idle)),
    ((fault(:serious, :steam, 1), Phase.rinsing), (fault(:serious, :steam, 9), Phase.idle)),
    ((fault(:serious, :steam, 1), Phase.idle), (fault(:serious, :steam, 1), Phase.rinsing)),
  )
  storage = storage_with_pumps(:serious, 31)
  var tally = Tally.new()
  for (found, phase) in [loser, winner] { _ = tally.record(found, phase, 200) }
  _ = tally.restore(storage.a, storage.b)
  expect tally.get(winner.0, winner.1) is not none and tally.get(loser.0, loser.1) is none
}

test "a tally is restored once, before it's saved" {
  var storage = after_third_save(), tally = Tally.new()
  _ = tally.record(water(1), :idle, 2100)
  expect tally.save(storage.a, storage.b) fails OutOfTurn.not_restored
  expect tally.restore(storage.a, storage.b) succeeds
  expect tally.restore(storage.a, storage.b) fails OutOfTurn.already_restored
  expect tally.get(stalled, :extraction) == seen(4, 500, 2000)
  expect tally.get(water(1), :idle) == seen(1, 2100, 2100)
  expect storage.save(tally) == :b
}

test "a restore that finds no good save still counts" {
  storage = Storage {}
  var tally = restart(storage)
  expect tally.restore(storage.a, storage.b) fails OutOfTurn.already_restored
}
