// The checksum that guards a save.

import crc

// The CRC-32 of zip and Ethernet, a bit at a time. std's is faster, but its tables and vector code
// would add 28 KB to the firmware.
pub fn checksum(bytes: [u8]) -> u32 {
  claim result == crc.crc32_of(0, bytes)

  var register: u32 = 0xffff_ffff
  for at, byte in bytes {
    invariant register == crc.Crc.register_after(0xffff_ffff, polynomial, bytes, at)

    register = shift_byte(register ^ u32(byte))
  }

  ~register
}

const polynomial: u32 = 0xedb8_8320

fn shift_byte(start: u32) -> u32 {
  claim result == crc.Crc.shift_bits(start, polynomial, 8)

  var register = start
  for bit in 0..8 {
    invariant register == crc.Crc.shift_bits(start, polynomial, bit)

    register = (register >> 1) ^ (polynomial *% (register & 1))
  }

  register
}

expect checksum("123456789") == 0xcbf4_3926
