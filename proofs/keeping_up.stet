// Why no call puts a tally behind.

part of faulttally

// Counts that aren't exact have saturated, so their sum is as high as it's ever compared.
proof fn keeps_up(after: Tally, before: Tally) {
  require after.contents.has_severities_of(before.contents)
  require every subsystem: Subsystem {
    if after.is_exact(subsystem) {
      after.contents.sum_for(subsystem) >= before.contents.sum_for(subsystem)
    }
  }

  claim not after.contents.is_behind(before.contents)

  prove every subsystem: Subsystem {
    after.contents.capped_sum(subsystem) >= before.contents.capped_sum(subsystem)
  } by {
    contents.counts_each_share(after.contents, subsystem)
  }
}

// An entry's severity is only ever moved to its total.
proof fn keeps_severities(before: Contents, after: Contents, gone: Fault, gone_phase: Phase) {
  require every key: u16 {
    if before.has_counted(key) {
      after.has_counted(key)
        or (key == pack(gone, gone_phase) and after.totals.reaches(gone.subsystem, level_of(key)))
    }
  }

  require after.totals.has_severities_of(before.totals)

  claim after.has_severities_of(before)
}
