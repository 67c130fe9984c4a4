// What can go wrong and when, and how the two are packed into a key of 16 bits.

// From the least serious to the most.
pub type Severity = minor | serious | critical

// A severity as a number. It counts from 1, which leaves 0 free to stand for no fault at all.
internal fn Severity.level(self) -> Int {
  claim result == match self {
    :minor => 1
    :serious => 2
    :critical => 3
  }

  Int(self) + 1
}

fn severity_at(level: Size) -> Severity? { Severity.all.get(level - 1) }

pub type Subsystem = boiler | pump | grinder | brew_group | steam | water | power | controller

pub type Phase =
  | idle
  | heating
  | grinding
  | preinfusion
  | extraction
  | steaming
  | rinsing
  | descaling

// The firmware chooses the codes. Two faults are the same only if all three fields are.
pub data Fault { subsystem: Subsystem, code: u8, severity: Severity }

// From the top bit down: the severity's level (2 bits), subsystem (3), code (8) and phase (3). No
// level is 0, so a key of 0 can mark a vacant slot.
pub fn pack(fault: Fault, phase: Phase) -> u16 {
  claim result != 0
  claim every subsystem: Subsystem {
    is_key_of(result, subsystem) == (subsystem == fault.subsystem)
  }

  claim level_of(result) == fault.severity.level()

  // No two combinations share a key.
  claim unpack(result) == (fault, phase)

  level = fault.severity.level()
  u16((level << 14) + (Int(fault.subsystem) << 11) + (Int(fault.code) << 3) + Int(phase))
}

// Returns none for a number that `pack` never gives.
pub fn unpack(key: u16) -> (Fault, Phase)? {
  severity = try severity_at(level_of(key))
  fault = Fault { subsystem: subsystem_of(key), code: u8.wrap(key >> 3), severity }
  (fault, Phase.all[key & 7])
}

// The level of a key's severity, or 0 for a vacant slot.
pub fn level_of(key: u16) -> Int { Int(key >> 14) }

pub fn subsystem_of(key: u16) -> Subsystem { Subsystem.all[(key >> 11) & 7] }

pub spec fn is_key_of(key: u16, subsystem: Subsystem) -> Bool {
  key != 0 and key / 2048 % 8 == Int(subsystem)
}
