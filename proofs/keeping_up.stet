// Why no call puts a tally behind.

part of faulttally

// Counts that aren't exact have saturated, so their sum is as high as it's ever compared.
proof fn keeps_up(after: Tally, before: Tally) {
  require after.slots.has_severities_of(before.slots)
  require every subsystem: Subsystem {
    if after.is_exact(subsystem) { after.count_for(subsystem) >= before.count_for(subsystem) }
  }

  claim not after.slots.is_behind(before.slots)

  prove every subsystem: Subsystem {
    after.slots.capped_sum(subsystem) >= before.slots.capped_sum(subsystem)
  } by {
    slots.counts_each_share(after.slots, subsystem)
  }
}

// An entry's severity is only ever moved to its total.
proof fn keeps_severities(before: Slots, after: Slots, gone: Fault, gone_phase: Phase) {
  require every key: u16 {
    if before.has_counted(key) {
      after.has_counted(key)
        or (key == pack(gone, gone_phase) and after.totals.reaches(gone.subsystem, level_of(key)))
    }
  }

  require after.totals.has_severities_of(before.totals)

  claim after.has_severities_of(before)
}
