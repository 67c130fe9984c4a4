// A total for each subsystem, of the occurrences that no entry holds.

import ./counters { Counters, Occurrences, is_sum }
import ./fault { Severity, Subsystem }

const subsystem_count = Subsystem.all.size

// `worst` tells a technician whether anything serious is hidden in the total.
pub data Total { occurrences: Occurrences, worst: Severity }

// Each byte of `severities` has a bit for each severity that's in that subsystem's total.
pub data Totals { counters: Counters<subsystem_count>, severities: [u8; subsystem_count] }

pub fn Totals.new() -> Totals {
  claim result.is_intact()

  Totals { counters: Counters.new(), severities: [0; subsystem_count] }
}

// Takes in some occurrences, of which the most serious was `worst`.
pub fn Totals.add(edit self, subsystem: Subsystem, worst: Severity, occurrences: Occurrences) {
  claim if (old self).is_intact() and occurrences.count > 0 {
    @is_intact() and has_absorbed(@get(subsystem), (old self).get(subsystem), worst, occurrences)
  }

  claim every other: Subsystem { other == subsystem or @get(other) == (old self).get(other) }

  claim @has_severities_of(old self)

  at = Int(subsystem)
  @counters.add(at, occurrences)
  @severities[at] |= bit_for(worst)
}

pub fn Totals.get(self, subsystem: Subsystem) -> Total? {
  at = Int(subsystem)
  occurrences = @counters.get(at)
  if occurrences.count == 0 { return none }
  Total { occurrences, worst: worst_of(@severities[at]) }
}

fn bit_for(severity: Severity) -> u8 { u8(1) << Int(severity) }

fn worst_of(severities: u8) -> Severity {
  if (severities & bit_for(:critical)) != 0 { return :critical }
  if (severities & bit_for(:serious)) != 0 { :serious } else { :minor }
}

pub spec fn Totals.is_empty(self) -> Bool {
  every subsystem: Subsystem { @get(subsystem) is none }
}

// Whether a subsystem's total has a fault at this level or worse.
pub spec fn Totals.reaches(self, subsystem: Subsystem, level: Int) -> Bool {
  @get(subsystem) is some(total) and total.worst.level() >= level
}

pub spec fn Totals.has_severities_of(self, other: Totals) -> Bool {
  every subsystem: Subsystem {
    if other.get(subsystem) is some(total) { @reaches(subsystem, total.worst.level()) }
  }
}

// Whether no empty total has a severity, which would be blamed on its first fault.
pub spec fn Totals.is_intact(self) -> Bool {
  every at in 0..subsystem_count { @counters.counts[at] > 0 or @severities[at] == 0 }
}

// Whether `after` is the total `before`, with more occurrences and their severity taken in.
pub spec fn has_absorbed(
  after: Total?,
  before: Total?,
  worst: Severity,
  more: Occurrences,
) -> Bool {
  after is some(total)
    and is_sum(total.occurrences, before?.occurrences, more)
    and Int(total.worst) == max(Int(before?.worst else :minor), Int(worst))
}
