// Tallies an espresso machine's faults in half a kilobyte, and protects the serious ones when space
// runs out.

pub module

must not panic

import ./counters
import ./fault as faults
import ./slots
import ./totals

pub type Slot = slots.Slot

pub type Damage = slots.Damage
pub type Fault = faults.Fault
pub type Flaw = slots.Flaw
pub type Occurrences = counters.Occurrences
pub type Phase = faults.Phase
pub type Severity = faults.Severity
pub type Subsystem = faults.Subsystem
pub type Total = totals.Total
