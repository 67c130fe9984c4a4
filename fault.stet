// What can go wrong and when, and how the two are packed into a key of 16 bits.

// From the least serious to the most.
pub type Severity = minor | serious | critical

pub type Subsystem = boiler | pump | grinder | brew_group | steam | water | power | controller

pub type Phase =
  | idle
  | heating
  | grinding
  | preinfusion
  | extraction
  | steaming
  | rinsing
  | descaling

// The firmware chooses the codes. Two faults are the same only if all three fields are.
pub data Fault { subsystem: Subsystem, code: u8, severity: Severity }

// From the top bit down: severity (2 bits), subsystem (3), code (8) and phase (3). The severity
// counts from 1, which leaves 0 free to mark a vacant slot.
pub fn pack(fault: Fault, phase: Phase) -> u16 {
  claim result != 0
  claim every subsystem: Subsystem {
    is_key_of(result, subsystem) == (subsystem == fault.subsystem)
  }

  claim level_of(result) == Int(fault.severity) + 1

  // No two combinations share a key.
  claim unpack(result) == (fault, phase)

  level = Int(fault.severity) + 1
  u16((level << 14) + (Int(fault.subsystem) << 11) + (Int(fault.code) << 3) + Int(phase))
}

// Returns none for a number that `pack` never gives.
pub fn unpack(key: u16) -> (Fault, Phase)? {
  severity = try Severity.all.get(level_of(key) - 1)
  fault = Fault { subsystem: subsystem_of(key), code: u8.wrap(key >> 3), severity }
  (fault, Phase.all[key & 7])
}

// A key's severity as a number, which is 0 for a vacant slot and 3 for a critical fault.
pub fn level_of(key: u16) -> Int { Int(key >> 14) }

pub fn subsystem_of(key: u16) -> Subsystem { Subsystem.all[(key >> 11) & 7] }

pub spec fn is_key_of(key: u16, subsystem: Subsystem) -> Bool {
  key != 0 and key / 2048 % 8 == Int(subsystem)
}
