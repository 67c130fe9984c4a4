import faulttally { Area, AreaBytes, Fault, OutOfTurn, Subsystem, Tally }

const stalled = Fault { subsystem: :pump, code: 2, severity: :serious }

// The firmware's driver for the two areas. `read` makes a copy, since storage can misread.
port Flash {
  read(area: Area) -> AreaBytes
  write(area: Area, bytes: AreaBytes)
}

fn start_up() -> Tally {
  var tally = Tally.new()

  // With a lasting clock, the self-test can record its faults here.
  restored = tally.restore(Flash.read(:a), Flash.read(:b))
  Console.print("A is {restored.a.name}, and B is {restored.b.name}")
  tally
}

fn save(tally: Tally) {
  next = tally.save(Flash.read(:a), Flash.read(:b)) else return  // Nothing has changed.
  Flash.write(next.area, next.bytes)
  if Flash.read(next.area) != next.bytes {
    Console.print("The write to area {next.area.name} failed")
  }
}

fn read_out(tally: Tally) {
  tally.each_entry(entry => Console.print("{entry}"))
  for subsystem in Subsystem.all {
    if tally.total(subsystem) is some(total) { Console.print("{subsystem.name}: {total}") }
  }
}

fn switch_on() {
  var tally = start_up()

  // Without a lasting clock, count on from the latest time, and stay at the highest.
  switched_on = tally.latest_time() else 0
  _ = tally.record(stalled, :extraction, switched_on.saturating_add(1200))
  save(tally) catch OutOfTurn.behind {
    Console.print("The tally is behind the newest save. It had:")
    read_out(tally)
    tally = start_up()
  }
}

// This stands in for real storage.
data Memory { areas: [AreaBytes; 2] = [[255; 512]; 2] }

Memory is Flash {
  fn read(self, area: Area) -> AreaBytes { @areas[Int(area)] }
  fn write(edit self, area: Area, bytes: AreaBytes) { @areas[Int(area)] = bytes }
}

fn main() {
  with Flash = Memory {} {
    for _ in 0..3 { switch_on() }
  }
}
