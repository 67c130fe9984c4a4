// A bad month for an espresso machine, and the report that its technician then reads.
import faulttally { Fault, Occurrences, Subsystem, Tally, capacity }

// The machine's clock counts the minutes since it was installed.
const minutes_per_day = 24 * 60

const overheated = Fault { subsystem: :boiler, code: 1, severity: :critical }
const stalled = Fault { subsystem: :pump, code: 2, severity: :serious }
const tank_sensor_bounced = Fault { subsystem: :water, code: 3, severity: :minor }

fn main() {
  var tally = Tally.new()
  run_for_a_month(edit tally)
  tally.check()
  print_report(tally)
}

fn run_for_a_month(edit tally: Tally) {
  _ = tally.record(overheated, :heating, 6 * 60)

  for minute in 7 * 60..30 * minutes_per_day {
    now = u32(minute)
    if minute % 9000 == 0 { _ = tally.record(stalled, :extraction, now) }

    // A loose wire fills its counter.
    for _ in 0..2 { _ = tally.record(tank_sensor_bounced, :idle, now) }

    // The grinder has more kinds of complaint than the table has room for.
    if minute % 101 == 0 {
      grumble = Fault { subsystem: :grinder, code: u8(minute % 45), severity: :minor }
      _ = tally.record(grumble, :grinding, now)
    }
  }
}

fn print_report(tally: Tally) {
  entries = tally.entries()
  Console.print("{entries.size} of {capacity} entries are in use. The top five:")
  for entry in entries.first_items(5) {
    fault = entry.fault
    label = "{fault.severity.name} {fault.subsystem.name} {fault.code}, {entry.phase.name}"
    print_row(label, entry.occurrences)
  }

  Console.print("Folded into totals:")
  for subsystem in Subsystem.all {
    total = tally.total(subsystem) else continue
    print_row("{subsystem.name}, at worst {total.worst.name}", total.occurrences)
  }
}

fn print_row(label: Str, occurrences: Occurrences) {
  count = "{occurrences.count}{if occurrences.is_saturated() { "+" } else { " " }}"
  period = "{time_text(occurrences.first)} to {time_text(occurrences.last)}"
  Console.print("  {label.pad_end(27)} {count.pad_start(6)}  {period}")
}

fn time_text(minute: Int) -> Text {
  day = minute / minutes_per_day + 1
  "day {day.zero_pad(2)} {(minute / 60 % 24).zero_pad(2)}:{(minute % 60).zero_pad(2)}"
}
