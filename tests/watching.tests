// Watching one fault, as the firmware sees it.
import faulttally { Combination, Fault, Phase, Severity, Subsystem, Tally }
import ./storage { Storage, have_same_contents }

fn fault(severity: Severity, subsystem: Subsystem, code: Int) -> Fault {
  Fault { subsystem, code: u8(code), severity }
}

fn water(code: Int) -> Fault { fault(:minor, :water, code) }

const drip = fault(:minor, :pump, 7)

fn restart(storage: Storage = Storage {}) -> Tally {
  var tally = Tally.new()
  _ = tally.restore(storage.a, storage.b)
  tally
}

test "one combination is watched at a time, and that changes no entry or total" {
  var tally = restart()
  expect tally.watched() is none
  for code in 0..40 { _ = tally.record(water(code), :idle, 5) }
  before = tally

  for (chased, phase) in [(drip, Phase.extraction), (drip, Phase.idle), (water(39), Phase.idle)] {
    tally.watch(chased, phase)
    expect tally.watched() == Combination { fault: chased, phase }
    expect have_same_contents(tally, before)
  }

  for _ in 0..2 {
    tally.stop_watching()
    expect tally.watched() is none and have_same_contents(tally, before)
  }
}
