// Times the tally's calls on a full table, which is as much data as it ever holds.
import faulttally { Fault, Phase, Severity, Subsystem, Tally, capacity }
import random

const call_count = 10_000_000
const script_size = 1 << 16  // Too long for the processor to learn its branches.

fn main() {
  time_recording("a repeat of a known fault", :minor, capacity)
  time_recording("a new fault that evicts", :minor, 10_000)
  time_recording("a new fault that's folded", :critical, 10_000)
}

// Records faults that are drawn at random from `variety` combinations.
fn time_recording(label: Str, severity: Severity, variety: Size) {
  var rng = random.new(1), tally = Tally.new()
  combinations = List.filled_by(variety, _ => {
    fault = Fault { subsystem: Subsystem.all[rng.below(8)], code: u8(rng.below(256)), severity }
    (fault, Phase.all[rng.below(8)])
  })

  script = List.filled_by(script_size, _ => combinations[rng.below(variety)])

  start = Clock.monotonic()
  for time in 0..call_count {
    (fault, phase) = script[time % script_size]
    _ = tally.record(fault, phase, u32(time))
  }

  elapsed = Clock.monotonic() - start
  tally.check()
  Console.print("{label}: {(elapsed.float_seconds() * 1e9 / F64(call_count)).to_fixed(1)} ns")
}
