// What it means for one table to be behind another.

part of slots

// Whether `other` has a higher count or a worse severity in some subsystem.
pub spec fn Slots.is_behind(self, other: Slots) -> Bool {
  not (@has_counts_of(other) and @has_severities_of(other))
}

pub spec fn Slots.has_counts_of(self, other: Slots) -> Bool {
  every subsystem: Subsystem { @capped_sum(subsystem) >= other.capped_sum(subsystem) }
}

pub spec fn Slots.has_severities_of(self, other: Slots) -> Bool {
  every subsystem: Subsystem {
    every level in 1..=3 {
      if other.reaches(subsystem, level) { @reaches(subsystem, level) }
    }
  }
}

// The counts of a subsystem's entries and total, added up as one counter would.
pub spec fn Slots.capped_sum(self, subsystem: Subsystem) -> Int {
  min(@count_for(subsystem) + @totals.counters.counts[Int(subsystem)], 65_535)
}

// Whether a subsystem has counted a fault of this severity or worse. Levels count from 1.
pub spec fn Slots.reaches(self, subsystem: Subsystem, level: Int) -> Bool {
  (@totals.get(subsystem) is some(total) and Int(total.worst) + 1 >= level)
    or any key: u16 {
      is_key_of(key, subsystem)
        and level_of(key) >= level
        and @stored(key) is some(occurrences)
        and occurrences.count > 0
    }
}
