import faulttally { Fault, Occurrences, Subsystem, Tally }

const stalled = Fault { subsystem: :pump, code: 2, severity: :serious }
const tank_low = Fault { subsystem: :water, code: 3, severity: :minor }

fn main() {
  var tally = Tally.new()
  _ = tally.record(stalled, :extraction, 1200)  // The time is a u32, such as seconds.
  _ = tally.record(stalled, :extraction, 1950)
  _ = tally.record(tank_low, :idle, 2000)
  _ = tally.remove(tank_low, :idle)  // It has been repaired, so its count moves to a total.

  for entry in tally.entries() {
    print_row("{entry.fault.subsystem.name} {entry.fault.code}", entry.occurrences)
  }

  for subsystem in Subsystem.all {
    total = tally.total(subsystem) else continue
    print_row("{subsystem.name} total", total.occurrences)
  }
}

fn print_row(label: Str, seen: Occurrences) {
  or_more = if seen.is_saturated() { " or more" } else { "" }
  Console.print("{label}: count {seen.count}{or_more}, from {seen.first} to {seen.last}")
}
