// What it means for one table to be behind another.

part of slots

// Whether `other` has a higher count or a worse severity in some subsystem.
pub spec fn Slots.is_behind(self, other: Slots) -> Bool {
  any subsystem: Subsystem { not @keeps_up_in(subsystem, other) }
}

pub spec fn Slots.keeps_up_in(self, subsystem: Subsystem, other: Slots) -> Bool {
  @capped_sum(subsystem) >= other.capped_sum(subsystem) and every level in 1..=3 {
    if other.reaches(subsystem, level) { @reaches(subsystem, level) }
  }
}

// The counts of a subsystem's entries and total, added up as one counter would.
pub spec fn Slots.capped_sum(self, subsystem: Subsystem) -> Int {
  min(@count_for(subsystem) + @totals.counters.counts[Int(subsystem)], 65_535)
}

// Whether a subsystem has counted a fault of this severity or worse. Levels count from 1.
pub spec fn Slots.reaches(self, subsystem: Subsystem, level: Int) -> Bool {
  (@totals.get(subsystem) is some(total) and Int(total.worst) + 1 >= level)
    or @has_entry_reaching(subsystem, level)
}

pub spec fn Slots.has_entry_reaching(self, subsystem: Subsystem, level: Int) -> Bool {
  any key: u16 {
    is_key_of(key, subsystem) and level_of(key) >= level and @has_counted(key)
  }
}

pub spec fn Slots.has_counted(self, key: u16) -> Bool {
  @stored(key) is some(occurrences) and occurrences.count > 0
}
