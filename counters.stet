// Counters that stop at their maximum, each with the times of its first and last occurrences.

export const max_count: u16 = 0xffff

// How often something has happened, and the earliest and latest times that it did.
pub data Occurrences { count: u16, first: u32, last: u32 }

// Whether the counter has reached its maximum, so that the true count may be higher.
export fn Occurrences.is_saturated(self) -> Bool {
  claim result == (@count == 65_535)

  @count == max_count
}

pub fn once(time: u32) -> Occurrences {
  claim result.count == 1 and result.first == time and result.last == time

  Occurrences { count: 1, first: time, last: time }
}

// Whether `sum` is the earlier occurrences, if there were any, taken together with `more`.
pub spec fn is_sum(sum: Occurrences, earlier: Occurrences?, more: Occurrences) -> Bool {
  if earlier is some(before) and before.count > 0 {
    sum.count == min(before.count + more.count, 65_535)
      and sum.first == min(before.first, more.first)
      and sum.last == max(before.last, more.last)
  } else {
    sum == more
  }
}

// Both counters' occurrences, or none if neither has any.
pub spec fn together(one: Occurrences?, other: Occurrences?) -> Occurrences? {
  a = one else return other
  b = other else return one
  Occurrences {
    count: u16(min(a.count + b.count, 65_535)),
    first: min(a.first, b.first),
    last: max(a.last, b.last),
  }
}

// Each field has an array of its own, since padding would take a counter from 10 bytes to 12.
pub data Counters<n> { firsts: [u32; n], lasts: [u32; n], counts: [u16; n] }

pub fn Counters.new<n>() -> Counters<n> {
  Counters { firsts: [0; n], lasts: [0; n], counts: [0; n] }
}

pub fn Counters.get<n>(self, at: Size) -> Occurrences {
  require at < n

  Occurrences { count: @counts[at], first: @firsts[at], last: @lasts[at] }
}

pub fn Counters.set<n>(edit self, at: Size, occurrences: Occurrences) {
  require at < n

  @counts[at] = occurrences.count
  @firsts[at] = occurrences.first
  @lasts[at] = occurrences.last
}

// Adds occurrences to a counter, which goes on tracking their times once it's saturated.
pub fn Counters.add<n>(edit self, at: Size, more: Occurrences) {
  require at < n

  spec before = (old self).get(at)

  claim @get(at).count == min(before.count + more.count, 65_535)
  claim is_sum(@get(at), before, more)
  claim if before.is_saturated() or more.is_saturated() { @get(at).is_saturated() }
  claim every other in 0..n { other == at or @get(other) == (old self).get(other) }

  if @counts[at] == 0 {
    @set(at, more)
  } else {
    @counts[at] = @counts[at].saturating_add(more.count)
    @firsts[at] = min(@firsts[at], more.first)
    @lasts[at] = max(@lasts[at], more.last)
  }
}
