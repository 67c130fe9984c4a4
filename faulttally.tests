import ./slots { capacity }

fn pump(code: Int, severity: Severity) -> Fault {
  Fault { subsystem: :pump, code: u8(code), severity }
}

fn boiler(severity: Severity) -> Fault { Fault { subsystem: :boiler, code: 0, severity } }

// Pump fault n occurred once, at the time 100 + n.
fn full_of(severity: Severity) -> Tally {
  var tally = Tally.new()
  for code in 0..capacity {
    _ = tally.record(pump(code, severity), :idle, u32(100 + code))
  }

  tally
}

test "each combination of fault and phase has an entry of its own" {
  var tally = Tally.new()
  stall = pump(3, :serious)
  expect tally.record(stall, :extraction, 10) == :added
  expect tally.record(stall, :rinsing, 20) == :added
  expect tally.record(stall, :extraction, 30) == :counted
  expect tally.get(stall, :extraction) == Occurrences { count: 2, first: 10, last: 30 }
  expect tally.get(stall, :rinsing) == once(20)
  expect tally.get(stall, :idle) is none and tally.total(:pump) is none
}

fn evicts(newcomer: Severity, held: Severity) -> Bool {
  var tally = full_of(held)
  tally.record(boiler(newcomer), :idle, 500) is :replaced(_)
}

test evicts {
  :minor, :minor       => true
  :minor, :serious     => false
  :minor, :critical    => false
  :serious, :minor     => true
  :serious, :serious   => false
  :serious, :critical  => false
  :critical, :minor    => true
  :critical, :serious  => true
  :critical, :critical => false
}

test "the minor entry that has been quiet longest is folded into its own subsystem's total" {
  var tally = full_of(:minor)
  _ = tally.record(pump(0, :minor), :idle, 200)
  evicted = Entry { fault: pump(1, :minor), phase: :idle, occurrences: once(101) }
  expect tally.record(boiler(:serious), :heating, 300) == :replaced(evicted)
  expect tally.get(boiler(:serious), :heating) == once(300)
  expect tally.get(evicted.fault, :idle) is none
  expect tally.total(:pump) == Total { occurrences: once(101), worst: :minor }
  expect tally.total(:boiler) is none
}

test "the newest minor entry goes before the oldest serious one" {
  var tally = Tally.new()
  for code in 1..capacity { _ = tally.record(pump(code, :serious), :idle, 0) }
  _ = tally.record(boiler(:minor), :idle, 0xffff_ffff)
  expect tally.record(boiler(:critical), :idle, 1) is :replaced(entry)
    and entry.fault == boiler(:minor)
}

test "a fault that can't get an entry shows in its subsystem's total" {
  var tally = full_of(:critical)
  expect tally.record(boiler(:critical), :heating, 300) == :folded
  expect tally.get(boiler(:critical), :heating) is none
  expect tally.total(:boiler) == Total { occurrences: once(300), worst: :critical }
}

test "a serious fault outlasts every minor fault that there is" {
  var tally = Tally.new()
  _ = tally.record(boiler(:serious), :heating, 0)
  for subsystem in Subsystem.all {
    for code in 0..=255 {
      for phase in Phase.all {
        _ = tally.record(Fault { subsystem, code: u8(code), severity: :minor }, phase, 1)
      }
    }
  }

  expect tally.get(boiler(:serious), :heating) == once(0)
  folded = Subsystem.all.filter_map(subsystem => tally.total(subsystem))
  expect folded.sum(total => Int(total.occurrences.count)) == 8 * 256 * 8 - 31
}
