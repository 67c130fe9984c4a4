// A tally that's behind the newest good save isn't saved over it.
import faulttally { OutOfTurn, Restored, Tally, Total }
import ./samples { fault, overheated, pump, seen, water }
import ./storage { Storage, after_two_saves, erased, restart, storage_with }

test "storage that wasn't ready at the restore keeps its history" {
  var storage = after_two_saves().1
  blank = Storage { a: erased, b: erased }
  missed = restart(blank, Restored { a: :blank, b: :blank, used: none })
  expect storage.save(missed) fails OutOfTurn.behind

  tally = restart(storage, Restored { a: :good, b: :good, used: :b })
  expect tally.get(overheated, :idle) == seen(3, 200, 220)
  expect storage.save(tally) is none

  storage = copy blank
  expect storage.save(missed) == :a
}

fn restart_with_b_misread(take storage: Storage) -> Tally {
  storage.b[100] ^= 1
  restart(storage, Restored { a: :good, b: :spoiled, used: :a })
}

test "minor faults don't make up for a critical one that a misread bit hid" {
  var storage = after_two_saves().1, tally = restart_with_b_misread(storage)
  expect storage.save(tally) fails OutOfTurn.behind
  for time in [300, 310, 320] {
    _ = tally.record(fault(:minor, :boiler, 2), :idle, u32(time))
    expect storage.save(tally) fails OutOfTurn.behind
  }
}

test "a tally that has caught up is saved, even if that was with another fault" {
  var storage = after_two_saves().1, tally = restart_with_b_misread(storage)
  for time in [300, 310, 320] {
    expect storage.save(tally) fails OutOfTurn.behind
    _ = tally.record(fault(:critical, :boiler, 5), :idle, u32(time))
  }

  expect storage.save(tally) == :a
}

test "behind goes by subsystem, and not by time" {
  var saved = restart(), tally = restart()
  _ = saved.record(pump(2, :serious), :idle, 500)
  _ = saved.remove(pump(2, :serious), :idle)
  var storage = storage_with(saved)

  for _ in 0..100 { _ = tally.record(fault(:serious, :water, 1), :idle, 10) }
  expect storage.save(tally) fails OutOfTurn.behind
  _ = tally.record(pump(1), :idle, 20)
  expect storage.save(tally) fails OutOfTurn.behind
  _ = tally.record(pump(7, :serious), :idle, 30)
  expect storage.save(tally) == :b
}

test "a tally catches up at the maximum, however far past it the save's counts add up" {
  var saved = restart(), tally = restart()
  for _ in 0..65_535 { _ = saved.record(water(3), :idle, 10) }
  for _ in 0..10 { _ = saved.record(water(4), :idle, 10) }
  var storage = storage_with(saved)

  for _ in 0..65_534 { _ = tally.record(water(5), :idle, 20) }
  expect storage.save(tally) fails OutOfTurn.behind
  _ = tally.record(water(5), :idle, 20)
  expect storage.save(tally) == :b
}

test "a tally isn't behind a save that's spoiled for good" {
  var storage = after_two_saves().1
  storage.b[100] ^= 1
  var tally = restart(storage, Restored { a: :good, b: :spoiled, used: :a })
  expect storage.save(tally) is none
  _ = tally.record(water(1), :idle, 300)
  expect storage.save(tally) == :b
}

test "folding isn't falling behind, even if the total saturates" {
  var (tally, storage) = after_two_saves()
  _ = tally.remove(overheated, :idle)
  expect storage.save(tally) == :a

  for _ in 0..65_535 { _ = tally.record(water(3), :idle, 300) }
  for _ in 0..10 { _ = tally.record(water(4), :idle, 310) }
  expect storage.save(tally) == :b

  for code in [3, 4] { _ = tally.remove(water(code), :idle) }
  flood = seen(65_535, 300, 310)
  expect tally.total(:water) == Total { occurrences: flood, worst: :minor } and flood.is_saturated()
  expect storage.save(tally) == :a
}
