import ./counters { once }

test "a total adds up its own subsystem's faults" {
  var totals = Totals.new()
  totals.add(:pump, :minor, Occurrences { count: 3, first: 10, last: 30 })
  totals.add(:pump, :minor, once(5))
  expect totals.get(:pump)?.occurrences == Occurrences { count: 4, first: 5, last: 30 }
  expect Subsystem.all.count(subsystem => totals.get(subsystem) is not none) == 1
}

test "a total remembers its worst fault" {
  (one, another) = (each(Severity.all), each(Severity.all))
  var totals = Totals.new()
  for severity in [one, another] { totals.add(:controller, severity, once(0)) }
  expect totals.get(:controller)?.worst == Severity.all[max(Int(one), Int(another))]
}
