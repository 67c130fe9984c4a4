// The firmware's two lasting areas: which has the newest save, and where the next one goes.

import ./contents { Contents }
import ./saves { AreaBytes, decode, encode, is_behind_save, is_whole, last_at, matches, number_of }

pub type Area = a | b

pub type AreaState =
  | good     // It holds a whole save.
  | blank    // Its bytes are all 0, or all 255.
  | spoiled  // It holds anything else.

// What the firmware has to write, from the first byte to the last, and where.
pub data Save { area: Area, bytes: AreaBytes }

// A tally is restored once, before it's ever saved, and has to keep up with the newest good save.
pub type OutOfTurn =
  | not_restored      // Saving now would bury the history.
  | already_restored  // Restoring again would double it.
  | behind            // Saving would bury a higher count or a worse severity in some subsystem.

pub fn state_of(bytes: AreaBytes) -> AreaState {
  if is_whole(bytes) { return :good }
  if bytes.all(byte => byte == 0) or bytes.all(byte => byte == 255) { :blank } else { :spoiled }
}

// The area that has the newest good save, if either is good.
pub fn newest(a: AreaBytes, b: AreaBytes) -> Area? {
  match (is_whole(a), is_whole(b)) {
    (true, true) => if is_later(number_of(b), number_of(a)) { :b } else { :a }
    (true, false) => :a
    (false, true) => :b
    (false, false) => none
  }
}

// Saves' numbers wrap around, so the later is the one that's ahead by less than half the circle.
fn is_later(number: u32, other: u32) -> Bool { 0 < number -% other < 0x8000_0000 }

// Returns none if the newest good save already has these entries, totals and watch.
pub fn next_save(contents: Contents, a: AreaBytes, b: AreaBytes) -> Save? fails OutOfTurn {
  claim if contents.is_sound() {
    if newest_save(a, b) is some(kept) and contents.is_behind(decode(kept)) {
      fails OutOfTurn.behind
    } else {
      succeeds
    }
  }

  claim if succeeds {
    (result is none) == (newest_save(a, b) is some(kept) and matches(kept, contents))
  }

  claim if contents.is_sound() and succeeds and result is some(save) {
    save.follows(a, b)
      and matches(save.bytes, contents)
      and not contents.is_behind(decode(save.bytes))
  }

  if newest(a, b) == :a { save_to(:b, b, a, contents) } else { save_to(:a, a, b, contents) }
}

// `target` is what's in that area now, and `kept` is what's in the other.
fn save_to(area: Area, target: AreaBytes, kept: AreaBytes, contents: Contents) -> Save?
    fails OutOfTurn {
  if is_whole(kept) {
    if is_behind_save(contents, kept) { fail :behind }
    if matches(kept, contents) { return none }
  }

  // It counts on even from a spoiled area, which may only have been misread this once.
  Save { area, bytes: encode(contents, number_of(kept) +% 1, stamp_over(target)) }
}

// A save begins and ends with its stamp. This one is neither the area's last byte nor an erased
// one, so the two ends differ until the write is finished. A checksum alone might miss that.
fn stamp_over(target: AreaBytes) -> u8 {
  if target[last_at] == 1 { 2 } else { 1 }
}

pub spec fn newest_save(a: AreaBytes, b: AreaBytes) -> AreaBytes? {
  claim (result is none) == (not is_whole(a) and not is_whole(b))
  claim if result is some(save) { is_whole(save) }

  if (try newest(a, b)) == :a { a } else { b }
}

// Whether it spares the newest save, takes over from it once it's written, and can't be whole
// sooner.
pub spec fn Save.follows(self, a: AreaBytes, b: AreaBytes) -> Bool {
  is_whole(@bytes)
    and @bytes[0] != 0
    and @bytes[0] != 255
    and if newest(a, b) == :a {
      @area == :b and newest(a, @bytes) == :b and @bytes[0] != b[last_at]
    } else {
      @area == :a and newest(@bytes, b) == :a and @bytes[0] != a[last_at]
    }
}
