import codec
import ./counters { once }
import ./fault { Fault, pack }
import ./helpers { key_with_home }

const stall = pack(Fault { subsystem: :pump, code: 2, severity: :serious }, :extraction)

// One entry, and a total for water.
fn sample() -> Contents {
  var contents = Contents.new()
  contents.insert(stall, Occurrences { count: 3, first: 1200, last: 2000 }, 0)
  flood = Occurrences { count: 65_535, first: 5, last: 0xffff_fffe }
  contents.totals.add(:water, :critical, flood)
  contents
}

// Machines in the field hold saves like this one, which was made with Python's struct and zlib.
test "a save has the documented layout" {
  no_row = "00".repeat(12)
  expected = "0246543104030201"
    + (no_row.repeat(26) + "14880300b0040000d0070000" + no_row.repeat(5))
    + (no_row.repeat(5) + "0200ffff05000000feffffff" + no_row.repeat(2))
    + ("00".repeat(19) + "fadc93ad02")
  expect codec.hex(encode(sample(), 0x0102_0304, 2)) == expected
}

test "a save's watch has the documented place" {
  save = encode(Contents { ..sample(), watch: stall }, 0x0102_0304, 2)
  expect save[..488] == encode(sample(), 0x0102_0304, 2)[..488]
  expect codec.hex(save[488..]) == "1488" + "00".repeat(17) + "9fa283ee02"
}

test "a save gives back its number, entries and totals" (number: u32) {
  save = encode(sample(), number, 1)
  expect is_whole(save) and number_of(save) == number
  expect decode(save) == sample()
}

test "changing any one byte spoils a save" {
  save = encode(sample(), 7, 1)
  for at in 0..area_size {
    for flipped in [0x01, 0x80, 0xff] {
      var changed = copy save
      changed[at] ^= u8(flipped)
      expect not is_whole(changed)
    }
  }
}

fn with_right_checksum(take bytes: AreaBytes) -> AreaBytes {
  bytes.store_le32(checksum_at, checksum(bytes[..checksum_at]))
  bytes
}

fn is_whole_with_label(at: RowIndex, label: u16) -> Bool {
  var bytes = encode(sample(), 7, 1)
  write_row(edit bytes, at, Row { label, occurrences: once(0) })
  is_whole(with_right_checksum(bytes))
}

test is_whole_with_label {
  31, 0x4000 => true
  31, 0x3fff => false
  31, 0      => false
  31, stall  => false
  32, 2      => true
  32, 3      => false
}

test "a save in another format isn't whole" {
  var bytes = encode(sample(), 7, 1)
  bytes[3] = '2'
  expect not is_whole(with_right_checksum(bytes))
}

fn with_keys(keys: [u16]) -> Contents {
  var contents = Contents.new()
  for key in keys { contents.insert(key, once(key), contents.first_vacant()) }
  contents
}

test "a full table whose keys all collide is rebuilt, and matches in any order" {
  var keys: List<u16> = [key_with_home(9, 0x4000)]
  for at in 1..capacity { keys.push(key_with_home(9, keys[at - 1] + 1)) }
  save = encode(with_keys(keys), 7, 1)
  expect decode(save).check() succeeds
  expect matches(save, decode(save)) and matches(save, with_keys(keys.reversed()))
  expect not matches(save, with_keys(keys[1..]))
  expect not matches(encode(with_keys(keys[1..]), 7, 1), with_keys(keys))
}

test "a save doesn't match contents that differ in any one field" {
  var changed = sample()
  (slot, water) = (contents.home_of(stall), Int(Subsystem.water))
  match each(0..9) {
    0 => changed.keys[slot] += 1
    1 => changed.counters.counts[slot] += 1
    2 => changed.counters.firsts[slot] += 1
    3 => changed.counters.lasts[slot] += 1
    4 => changed.totals.counters.counts[water] -= 1
    5 => changed.totals.counters.firsts[water] += 1
    6 => changed.totals.counters.lasts[water] += 1
    7 => changed.watch = stall
    else => changed.totals.severities[water] = 1
  }

  expect not matches(encode(sample(), 7, 1), changed)
}

test "a lesser fault that a saturated total doesn't show leaves its save matching" {
  var changed = sample()
  changed.totals.add(:water, :minor, once(9))
  expect matches(encode(sample(), 7, 1), changed)
}
