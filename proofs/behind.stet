// What it means for one tally to be behind another. keeping_up.stet shows that no call makes it so.

part of contents

// Whether `other` has a higher count or a worse severity in some subsystem.
pub spec fn Contents.is_behind(self, other: Contents) -> Bool {
  opaque
  any subsystem: Subsystem { not @keeps_up_in(subsystem, other) }
}

pub spec fn Contents.keeps_up_in(self, subsystem: Subsystem, other: Contents) -> Bool {
  @capped_sum(subsystem) >= other.capped_sum(subsystem) and every level in 1..=3 {
    if other.reaches(subsystem, level) { @reaches(subsystem, level) }
  }
}

pub spec fn Contents.has_severities_of(self, other: Contents) -> Bool {
  opaque
  every subsystem: Subsystem {
    every level in 1..=3 {
      if other.reaches(subsystem, level) { @reaches(subsystem, level) }
    }
  }
}

// A subsystem's sum, as one counter would hold it.
pub spec fn Contents.capped_sum(self, subsystem: Subsystem) -> Int {
  min(@sum_for(subsystem), 65_535)
}

// Whether a subsystem has counted a fault at this level or worse.
pub spec fn Contents.reaches(self, subsystem: Subsystem, level: Int) -> Bool {
  @totals.reaches(subsystem, level) or @has_entry_reaching(subsystem, level)
}

pub spec fn Contents.has_entry_reaching(self, subsystem: Subsystem, level: Int) -> Bool {
  any key: u16 {
    is_key_of(key, subsystem) and level_of(key) >= level and @has_counted(key)
  }
}

pub spec fn Contents.has_counted(self, key: u16) -> Bool {
  @stored(key) is some(occurrences) and occurrences.count > 0
}

// If no call puts a tally behind what it was, none puts it behind a save that it wasn't behind.
pub proof fn keeping_up_carries_over(now: Contents, earlier: Contents, saved: Contents) {
  require not now.is_behind(earlier), not earlier.is_behind(saved)

  claim not now.is_behind(saved)
}

pub proof fn ignores_mark(unmarked: Contents, marked: Contents, saved: Contents) {
  require marked == Contents { ..unmarked, restored_bits: marked.restored_bits }

  claim marked.is_behind(saved) == unmarked.is_behind(saved)
}

pub proof fn counts_each_share(contents: Contents, subsystem: Subsystem) {
  claim contents.count_in_entries(subsystem) >= 0
  claim every slot in 0..capacity {
    contents.count_in_entries(subsystem) >= contents.share_of(slot, subsystem)
  }
}
