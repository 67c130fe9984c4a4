test "first and last are the earliest and latest times, in whatever order they come" {
  var counters = Counters<2>.new()
  for time in [u32(50), 90, 20, 60] { counters.add(1, once(time)) }
  expect counters.get(1) == Occurrences { count: 4, first: 20, last: 90 }
  expect counters.get(0).count == 0
}

test "both ends of the clock's range are ordinary times" {
  var counters = Counters<1>.new()
  for time in [u32(0), 0xffff_ffff, 7] { counters.add(0, once(time)) }
  expect counters.get(0) == Occurrences { count: 3, first: 0, last: 0xffff_ffff }
}

test "a counter stays at its maximum, is flagged, and still tracks the time" {
  var counters = Counters<1>.new()
  counters.add(0, Occurrences { count: 65_534, first: 1, last: 2 })
  expect not counters.get(0).is_saturated()

  for time in [u32(3), 4] {
    counters.add(0, once(time))
    expect counters.get(0) == Occurrences { count: 65_535, first: 1, last: time }
    expect counters.get(0).is_saturated()
  }
}

test "two large counts don't wrap around" {
  var counters = Counters<1>.new()
  counters.add(0, Occurrences { count: 40_000, first: 5, last: 6 })
  counters.add(0, Occurrences { count: 40_000, first: 1, last: 9 })
  expect counters.get(0) == Occurrences { count: 65_535, first: 1, last: 9 }
}
