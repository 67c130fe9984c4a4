// A total for each subsystem, of the occurrences that no entry holds.

import ./counters { Counters, Occurrences }
import ./fault { Fault, Severity, Subsystem }

const subsystem_count = Subsystem.all.size

// `worst` tells a technician whether anything serious is hidden in the total.
pub data Total { occurrences: Occurrences, worst: Severity }

// Each byte of `severities` has a bit for each severity that's in that subsystem's total.
pub data Totals { counters: Counters<subsystem_count>, severities: [u8; subsystem_count] }

pub fn Totals.new() -> Totals {
  Totals { counters: Counters.new(), severities: [0; subsystem_count] }
}

pub fn Totals.add(edit self, fault: Fault, occurrences: Occurrences) {
  at = Int(fault.subsystem)
  @counters.add(at, occurrences)
  @severities[at] |= bit_for(fault.severity)
}

pub fn Totals.get(self, subsystem: Subsystem) -> Total? {
  at = Int(subsystem)
  occurrences = @counters.get(at)
  if occurrences.count == 0 { return none }
  Total { occurrences, worst: worst_of(@severities[at]) }
}

fn bit_for(severity: Severity) -> u8 { u8(1) << Int(severity) }

fn worst_of(severities: u8) -> Severity {
  if (severities & bit_for(:critical)) != 0 { return :critical }
  if (severities & bit_for(:serious)) != 0 { :serious } else { :minor }
}
