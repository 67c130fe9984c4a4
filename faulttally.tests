import ./tests/samples { leak, overheated, pump, record_pumps, seen, single, water }
import ./tests/storage { after_two_saves, erased, restart }

fn boiler(severity: Severity) -> Fault { Fault { subsystem: :boiler, code: 0, severity } }

fn full_of(severity: Severity) -> Tally {
  var tally = Tally.new()
  record_pumps(edit tally, severity)
  tally
}

test "each combination of fault and phase has an entry of its own" {
  var tally = Tally.new()
  stall = pump(3, :serious)
  expect tally.record(stall, :extraction, 10) == :added
  expect tally.record(stall, :rinsing, 20) == :added
  expect tally.record(stall, :extraction, 30) == :counted
  expect tally.get(stall, :extraction) == Occurrences { count: 2, first: 10, last: 30 }
  expect tally.get(stall, :rinsing) == once(20)
  expect tally.get(stall, :idle) is none and tally.total(:pump) is none
}

test "one code at two severities has two entries" {
  var tally = Tally.new()
  for at, severity in [Severity.minor, :serious, :minor] {
    _ = tally.record(pump(2, severity), :idle, u32(10 + 10 * at))
  }

  expect tally.get(pump(2), :idle) == seen(2, 10, 30)
  expect tally.get(pump(2, :serious), :idle) == once(20)

  _ = tally.remove(pump(2), :idle)
  expect tally.entries() == [single(pump(2, :serious), 20)]
  expect tally.total(:pump) == Total { occurrences: seen(2, 10, 30), worst: :minor }
}

fn evicts(newcomer: Severity, held: Severity) -> Bool {
  var tally = full_of(held)
  tally.record(boiler(newcomer), :idle, 500) is :replaced(_)
}

test evicts {
  :minor, :minor       => true
  :minor, :serious     => false
  :minor, :critical    => false
  :serious, :minor     => true
  :serious, :serious   => false
  :serious, :critical  => false
  :critical, :minor    => true
  :critical, :serious  => true
  :critical, :critical => false
}

test "the minor entry that has been quiet longest is folded into its own subsystem's total" {
  var tally = full_of(:minor)
  _ = tally.record(pump(0, :minor), :idle, 200)
  evicted = Entry { fault: pump(1, :minor), phase: :idle, occurrences: once(101) }
  expect tally.record(boiler(:serious), :heating, 300) == :replaced(evicted)
  expect tally.get(boiler(:serious), :heating) == once(300)
  expect tally.get(evicted.fault, :idle) is none
  expect tally.total(:pump) == Total { occurrences: once(101), worst: :minor }
  expect tally.total(:boiler) is none
}

test "the newest minor entry goes before the oldest serious one" {
  var tally = Tally.new()
  for code in 1..capacity { _ = tally.record(pump(code, :serious), :idle, 0) }
  _ = tally.record(boiler(:minor), :idle, 0xffff_ffff)
  expect tally.record(boiler(:critical), :idle, 1) is :replaced(entry)
    and entry.fault == boiler(:minor)
}

test "entries that tie are evicted by lowest subsystem, then code, then phase" {
  var tally = Tally.new()
  for code in 0..=28 { _ = tally.record(water(code), :idle, 100) }
  _ = tally.record(pump(9), :rinsing, 100)
  _ = tally.record(pump(9), :idle, 100)
  _ = tally.record(pump(3), :descaling, 100)

  in_order: List<(Fault, Phase)> = [
    (pump(3), :descaling),
    (pump(9), :idle),
    (pump(9), :rinsing),
    (water(0), :idle),
  ]
  for at, (fault, phase) in in_order {
    expect tally.record(samples.fault(:minor, :steam, at + 1), :idle, 200)
      == :replaced(Entry { fault, phase, occurrences: once(100) })
  }
}

test "a fault that can't get an entry shows in its subsystem's total" {
  var tally = full_of(:critical)
  expect tally.record(boiler(:critical), :heating, 300) == :folded
  expect tally.get(boiler(:critical), :heating) is none
  expect tally.total(:boiler) == Total { occurrences: once(300), worst: :critical }
}

test "a serious fault outlasts every minor fault that there is" {
  var tally = Tally.new()
  _ = tally.record(boiler(:serious), :heating, 0)
  for subsystem in Subsystem.all {
    for code in 0..=255 {
      for phase in Phase.all {
        _ = tally.record(Fault { subsystem, code: u8(code), severity: :minor }, phase, 1)
      }
    }
  }

  expect tally.get(boiler(:serious), :heating) == once(0)
  folded = Subsystem.all.filter_map(subsystem => tally.total(subsystem))
  expect folded.sum(total => Int(total.occurrences.count)) == 8 * 256 * 8 - 31
}

test "a removed entry makes room, and its occurrences stay in the total" {
  var tally = full_of(:critical)
  expect tally.remove(pump(7, :critical), :idle) == once(107)
  expect tally.remove(pump(7, :critical), :idle) is none
  expect tally.total(:pump) == Total { occurrences: once(107), worst: :critical }
  expect tally.record(boiler(:minor), :idle, 200) == :added
}

test "a saturated entry is still flagged once it's folded" {
  var tally = Tally.new()
  for time in 0..70_000 { _ = tally.record(boiler(:minor), :idle, u32(time)) }
  saturated = Occurrences { count: 65_535, first: 0, last: 69_999 }
  expect saturated.is_saturated()
  expect tally.remove(boiler(:minor), :idle) == saturated
  expect tally.total(:boiler)?.occurrences == saturated
}

test "a saturated total still learns the times and severity of a fault that's folded" {
  var tally = full_of(:critical)
  for _ in 0..65_535 { _ = tally.record(boiler(:minor), :idle, 300) }
  expect tally.total(:boiler)
    == Total { occurrences: Occurrences { count: 65_535, first: 300, last: 300 }, worst: :minor }

  expect tally.record(boiler(:critical), :idle, 400) == :folded
  expect tally.record(boiler(:minor), :idle, 200) == :folded
  expect tally.total(:boiler)
    == Total { occurrences: Occurrences { count: 65_535, first: 200, last: 400 }, worst: :critical }
}

test "entries are listed by severity, and then with the latest first" {
  var tally = Tally.new()
  expect tally.entries().is_empty()
  for code, severity in [Severity.serious, :critical, :minor, :serious] {
    _ = tally.record(pump(code, severity), :idle, u32(code))
  }

  expect tally.entries().map(entry => Int(entry.fault.code)) == [1, 3, 0, 2]
}

test "the latest time is the highest of any entry or total" {
  var tally = Tally.new()
  expect tally.latest_time() is none
  _ = tally.record(pump(1, :minor), :idle, 0)
  expect tally.latest_time() == 0
  for time in [90, 20] { _ = tally.record(boiler(:minor), :idle, u32(time)) }
  expect tally.latest_time() == 90
  _ = tally.remove(boiler(:minor), :idle)
  expect tally.latest_time() == 90
  _ = tally.record(pump(1, :minor), :idle, 0xffff_ffff)
  expect tally.latest_time() == 0xffff_ffff
}

test "a tally with broken links still gives its latest time" {
  var tally = full_of(:minor)
  tally.contents.links.fill(0xff)
  expect tally.latest_time() == 131
}

test "a tally with broken links fails its check, and can still be read out" {
  var tally = full_of(:minor)
  expect tally.check() succeeds
  before = tally.entries()
  tally.contents.links.fill(0xff)
  expect tally.check() fails damage
    and "{damage}" == "the fault tally is damaged: slot 0 links to a slot that doesn't exist"
  expect tally.entries() == before
}

test "an unreadable key is reported, after the other entries" {
  var tally = full_of(:minor), visits = 0
  tally.contents.keys[4] = 1
  expect tally.each_entry(_ => { visits += 1 }) fails Damage { flaw: :bad_key, slot: 4 }
  expect visits == capacity - 1
  expect tally.record(boiler(:minor), :idle, 0) fails Damage { flaw: :bad_key, slot: 4 }
}

test "a fault that meets a broken link is counted in its subsystem's total" {
  var tally = full_of(:minor)
  tally.contents.links[contents.home_of(pack(boiler(:critical), :heating))] |= 0x80
  expect tally.record(boiler(:critical), :heating, 300) fails Damage { flaw: :bad_link, .. }
  expect tally.total(:boiler) == Total { occurrences: once(300), worst: :critical }
}

// A steam fault whose home is the given slot, when the machine is idle.
fn with_home(home: Slot, severity: Severity) -> Fault {
  var fault = Fault { subsystem: :steam, code: 0, severity }
  while contents.home_of(pack(fault, :idle)) != home { fault.code += 1 }
  fault
}

// A full table whose quietest entry is in slot 9, with a critical one after it. The link that ends
// their chain is broken, but both can still be found.
fn with_broken_chain() -> Tally {
  var tally = Tally.new()
  for severity in [Severity.minor, :critical] { _ = tally.record(with_home(9, severity), :idle, 0) }
  for code in 2..capacity { _ = tally.record(pump(code, :minor), :idle, 100) }
  key = pack(with_home(9, :critical), :idle)
  tally.contents.links[tally.contents.keys.find(key) else panic("it was recorded")] = 0x80
  expect tally.get(with_home(9, :critical), :idle) == once(0)
  tally
}

test "a removal from a broken chain doesn't hide the critical entry on it" {
  var tally = with_broken_chain()
  expect tally.remove(with_home(9, :minor), :idle) fails Damage { flaw: :bad_link, .. }
  expect tally.get(with_home(9, :critical), :idle) == once(0)
}

test "an eviction from a broken chain doesn't hide the critical entry on it" {
  var tally = with_broken_chain()
  newcomer = with_home(20, :minor)
  expect tally.get(newcomer, :idle) is none
  expect tally.record(newcomer, :idle, 200) fails Damage { flaw: :bad_link, .. }
  expect tally.get(with_home(9, :critical), :idle) == once(0)
}

test "a new entry doesn't hide a critical one that lies beyond a zeroed key" {
  // The chain is 9, 1, 0, and slot 1 is the first that looks vacant.
  var tally = Tally.new()
  for severity in [Severity.minor, :critical, :serious] {
    _ = tally.record(with_home(9, severity), :idle, 0)
  }

  tally.contents.keys[1] = 0
  expect tally.get(with_home(9, :critical), :idle) == once(0)
  expect tally.record(with_home(0, :minor), :idle, 1) fails Damage { flaw: :stray_link, .. }
  expect tally.get(with_home(9, :critical), :idle) == once(0)
}

test "a fault whose entry was cut off doesn't quietly start a second one" {
  var tally = Tally.new()
  for severity in [Severity.minor, :critical] { _ = tally.record(with_home(9, severity), :idle, 0) }
  tally.contents.links[9] = 0
  expect tally.record(with_home(9, :critical), :idle, 1) fails Damage { flaw: :unreachable, .. }
  expect tally.entries().size == 2
  expect tally.total(:steam) == Total { occurrences: once(1), worst: :critical }
}

fn first_save(take tally: Tally) -> AreaBytes {
  _ = tally.restore(erased, erased)
  tally.save(erased, erased)?.bytes else panic("there's something to write")
}

test "a damaged tally is neither saved nor restored into, but a new one can be" {
  var tally = Tally.new()
  for time in [1200, 1950, 2000, 500] {
    _ = tally.record(pump(2, :serious), :extraction, u32(time))
  }

  a = first_save(tally)

  // Either way, one of the two calls is out of turn as well.
  if each(true, false) { _ = tally.restore(erased, erased) }
  tally.contents.links[3] = 0x80
  before = tally
  expect tally.save(a, erased) fails Damage { flaw: :bad_link, slot: 3 }
  expect tally.restore(a, erased) fails Damage { flaw: :bad_link, slot: 3 }
  expect tally == before

  tally = Tally.new()
  _ = tally.restore(a, erased)
  expect tally.get(pump(2, :serious), :extraction)
    == Occurrences { count: 4, first: 500, last: 2000 }
  expect tally.check() succeeds
}

test "damage that the check can't see doesn't spoil the save" {
  var tally = full_of(:minor), restarted = Tally.new()
  tally.contents.counters.counts[4] = 0
  tally.contents.counters.firsts[5] = 0xffff_ffff
  tally.contents.totals.severities.fill(0xff)
  tally.contents.totals.counters.counts[0] = 1
  a = first_save(tally)
  expect restarted.restore(a, erased).used == :a
  expect restarted.entries() == tally.entries().filter(entry => entry.occurrences.count > 0)
  expect restarted.total(:boiler) == tally.total(:boiler)

  // Nor does it wear the storage out.
  _ = tally.restore(erased, erased)
  expect tally.save(a, erased) is none
}

test "one flipped bit lets no call through out of turn" {
  var tally = Tally.new()
  bit = u8(1) << each(0..8)
  tally.contents.restored_bits ^= bit
  expect tally.save(erased, erased) fails OutOfTurn.not_restored
  expect tally.restore(erased, erased) succeeds
  tally.contents.restored_bits ^= bit
  expect tally.restore(erased, erased) fails OutOfTurn.already_restored
}

test "a damaged tally can still watch and stop watching" {
  var tally = full_of(:minor)
  tally.contents.links.fill(0xff)
  before = tally
  tally.watch(boiler(:minor), :heating)
  expect tally.watched() == Combination { fault: boiler(:minor), phase: :heating }
  tally.stop_watching()
  expect tally == before
}

test "a watch that's damaged into no key counts as none, and doesn't spoil the save" {
  var damaged = full_of(:minor), tally = Tally.new()
  damaged.contents.watch = 0x3fff
  expect damaged.watched() is none
  a = first_save(damaged)
  expect tally.restore(a, erased).used == :a and tally.watched() is none
  tally.stop_watching()
  expect tally.save(a, erased) is none

  // Nor does it stand in the way of a saved watch.
  tally.watch(boiler(:minor), :idle)
  b = tally.save(a, erased)?.bytes else panic("there's something to write")
  _ = damaged.restore(a, b)
  expect damaged.watched() == Combination { fault: boiler(:minor), phase: :idle }
}

test "a second tally doesn't bury the first one's save, and the other refusals come first" {
  var (first, storage) = after_two_saves()
  var second = restart(storage)
  _ = first.record(leak, :idle, 300)
  expect storage.save(first) == :a
  expect storage.save(second) fails OutOfTurn.behind
  expect restart(storage).get(leak, :idle) == once(300)

  second.contents.links[3] = 0x80
  expect storage.save(second) fails Damage { flaw: :bad_link, slot: 3 }
  expect storage.save(Tally.new()) fails OutOfTurn.not_restored
}

test "a tally whose count was lowered by damage is behind" {
  var (tally, storage) = after_two_saves()
  slot = tally.contents.keys.find(pack(overheated, :idle)) else panic("it has an entry")
  tally.contents.counters.counts[slot] = 2
  expect storage.save(tally) fails OutOfTurn.behind

  // An entry that counts nothing wouldn't be restored, so its severity would be lost.
  tally.contents.counters.counts[slot] = 0
  for _ in 0..3 { _ = tally.record(boiler(:minor), :idle, 300) }
  expect storage.save(tally) fails OutOfTurn.behind
}
