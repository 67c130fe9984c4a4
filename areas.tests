import ./counters { once }
import ./faulttally { Restored }
import ./tests/storage { Storage, erased, restart, zeroed }

fn numbered(number: u32) -> AreaBytes { encode(Contents.new(), number, 1) }

fn with_byte(take bytes: AreaBytes, at: Size, byte: u8) -> AreaBytes {
  bytes[at] = byte
  bytes
}

// The save of a tally that has changed since either area was written.
fn save_over(a: AreaBytes, b: AreaBytes) -> Save {
  var contents = Contents.new()
  contents.insert(0x4000, once(5), 0)
  next_save(contents, a, b) else panic("there's something to write")
}

test state_of {
  erased                       => :blank
  zeroed                       => :blank
  numbered(0)                  => :good
  with_byte(erased, 511, 0)    => :spoiled
  with_byte(zeroed, 0, 255)    => :spoiled
  with_byte(numbered(0), 9, 1) => :spoiled
}

test newest {
  erased, zeroed                     => none
  numbered(5), erased                => :a
  zeroed, numbered(5)                => :b
  numbered(5), numbered(6)           => :b
  numbered(7), numbered(6)           => :a
  numbered(6), numbered(6)           => :a
  numbered(6), numbered(70_000)      => :b
  numbered(0xffff_ffff), numbered(0) => :b
  numbered(0), numbered(0xffff_ffff) => :a
}

test "a restore uses B only if its number is ahead by less than half the circle" {
  (number, used) = each((2_147_483_652, Area.b), (2_147_483_653, Area.a))
  storage = Storage { a: numbered(5), b: numbered(u32(number)) }
  _ = restart(storage, reporting: Restored { a: :good, b: :good, used })
}

test "a save goes beside the newest, and takes over from it, however many there have been" {
  number = u32(each(0, 0xff, 0xffff, 0x7fff_ffff, 0xffff_ffff))
  (older, newer) = (numbered(number -% 1), numbered(number))
  (to_a, to_b) = (save_over(older, newer), save_over(newer, older))
  expect to_a.area == :a and newest(to_a.bytes, newer) == :a
  expect to_b.area == :b and newest(newer, to_b.bytes) == :b
  expect save_over(newer, newer).area == :b
}

test "there's nothing to write only if it's the newest save that matches" {
  empty = Contents.new()
  expect next_save(empty, zeroed, zeroed)?.area == :a
  expect next_save(empty, numbered(1), zeroed) is none
  expect next_save(empty, erased, numbered(1)) is none
  expect next_save(empty, numbered(1), encode(Contents { ..empty, watch: 0x4000 }, 2, 1))?.area
    == :a
  expect next_save(empty, numbered(1), save_over(numbered(1), zeroed).bytes) fails :behind
}

test "a save that was made while the other area was misread is still the newest" {
  b = numbered(900)
  expect newest(save_over(erased, with_byte(b, 100, 1)).bytes, b) == :a
}

test "an unfinished save's ends differ, whatever it's written over" {
  last = u8(each(0..=255))
  stamp = save_over(with_byte(erased, last_at, last), erased).bytes[0]
  expect stamp != last and stamp != 0 and stamp != 255
}
