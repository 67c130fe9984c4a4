// Faults and counts, for the tests to share.
import faulttally { Entry, Fault, Occurrences, Severity, Subsystem, Tally, capacity }

pub fn fault(severity: Severity, subsystem: Subsystem, code: Int) -> Fault {
  Fault { subsystem, code: u8(code), severity }
}

pub fn pump(code: Int, severity: Severity = :minor) -> Fault { fault(severity, :pump, code) }
pub fn water(code: Int) -> Fault { fault(:minor, :water, code) }

pub const stalled = fault(:serious, :pump, 2)
pub const overheated = fault(:critical, :boiler, 1)
pub const leak = fault(:critical, :steam, 7)

pub fn seen(count: u16, first: u32, last: u32) -> Occurrences { Occurrences { count, first, last } }

// The entry of a fault that occurred just once.
pub fn single(fault: Fault, time: u32) -> Entry {
  Entry { fault, phase: :idle, occurrences: seen(1, time, time) }
}

// Pump fault n occurs once, at the time 100 + n.
pub fn record_pumps(edit tally: Tally, severity: Severity, count: Int = capacity) {
  for code in 0..count {
    _ = tally.record(pump(code, severity), :idle, u32(100 + code))
  }
}
