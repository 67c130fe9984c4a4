import faulttally { Fault, Tally }

const tank_low = Fault { subsystem: :water, code: 3, severity: :minor }

fn main() {
  var tally = Tally.new()
  tally.watch(tank_low, :idle)
  _ = tally.record(tank_low, :idle, 10)
  for code in 0..100 {
    _ = tally.record(Fault { subsystem: :grinder, code: u8(code), severity: :minor }, :grinding, 20)
  }

  if tally.get(tank_low, :idle) is some(seen) {
    Console.print("It's still there, from {seen.first}")
  }

  tally.stop_watching()
}
