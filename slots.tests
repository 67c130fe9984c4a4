import random
import ./helpers { key_with_home }

// Each key gets counts of its own, so that a test notices if they're parted.
fn occurrences_for(key: u16) -> Occurrences {
  Occurrences { count: key, first: u32(key) + 1, last: u32(key) + 2 }
}

// Inserts a new key that has the given home, and returns it.
fn Contents.add_with_home(edit self, home: Slot) -> u16 {
  var key = key_with_home(home, 0x4000)
  while @keys.has(key) { key = key_with_home(home, key + 1) }
  @insert(key, occurrences_for(key), @first_vacant())
  key
}

fn with_homes(homes: [Int]) -> Contents {
  var contents = Contents.new()
  for home in homes { _ = contents.add_with_home(home) }
  contents
}

// Whether the table has just these keys, and a search finds each with its own counts. It fails if
// the table doesn't pass its own check.
fn Contents.holds_just(self, keys: [u16]) -> Bool {
  @check()
  for key in keys {
    place = @find(key) else return false
    if @counters.get(place.slot) != occurrences_for(key) { return false }
  }

  @keys.count(key => key != vacant) == keys.size
}

test "chains from different homes grow together" {
  // The second key spills into slot 0, which is the third key's home.
  contents = with_homes([9, 9, 0])
  expect contents.next(9) == 0 and contents.next(0) == 1 and contents.next(1) is none
  expect contents.find(contents.keys[1]) == Place { slot: 1, previous: 0 }
  expect contents.find(key_with_home(9, 0x8000)) is none
}

test "every slot can be used, even if all the keys collide" {
  home = each(0, 17, 31)
  contents = with_homes([home; capacity])
  expect contents.holds_just(contents.keys)
  expect contents.find(key_with_home(home, 0x8000)) is none
}

test "a search fails at a link that's out of range or loops" {
  var contents = with_homes([9, 9])
  absent = key_with_home(9, 0x8000)
  contents.links[0] = 33
  expect contents.find(absent) fails Damage { flaw: :bad_link, slot: 0 }
  contents.links[0] = 10
  expect contents.find(absent) fails Damage { flaw: :endless_chain, .. }
}

test "the check notices any change to any one link" {
  sound = match each(0..3) {
    0 => Contents.new()
    1 => with_homes([9, 9, 0, 9, 1, 20, 20, 31])
    else => with_homes(List.filled_by(capacity, i => i % 5))
  }

  expect sound.check() succeeds
  for slot in 0..capacity {
    var contents = copy sound
    for link in 0..=255 {
      contents.links[slot] = u8(link)
      if contents != sound { expect contents.check() fails Damage { .. } }
    }
  }
}

test "the check names each flaw and its slot" {
  // The chains are 9, 0, 1 and 20, 2.
  var contents = with_homes([9, 9, 0, 20, 20])
  (slot, target, expected) = each(
    (1, 32, Damage { flaw: :bad_link, slot: 1 }),
    (5, 2, Damage { flaw: :stray_link, slot: 5 }),    // from a vacant slot
    (1, 5, Damage { flaw: :stray_link, slot: 1 }),    // to a vacant slot
    (1, 20, Damage { flaw: :stray_link, slot: 1 }),   // to the start of a chain
    (2, 1, Damage { flaw: :stray_link, slot: 2 }),    // into the middle of one
    (0, -1, Damage { flaw: :unreachable, slot: 1 }),  // to nothing
  )

  contents.links[slot] = u8(target + 1)
  expect contents.check() fails damage and damage == expected
}

test "the check notices a ring, even though each key on it can be found" {
  var contents = Contents.new()
  contents.keys[0] = key_with_home(1, 0x4000)
  contents.keys[1] = key_with_home(0, 0x4000)
  contents.links[0] = 2
  contents.links[1] = 1
  expect contents.check() fails Damage { flaw: :endless_chain, slot: 0 }
}

test "the check notices a key that's there twice" {
  var contents = with_homes([9, 9])
  contents.keys[0] = contents.keys[9]
  expect contents.check() fails Damage { flaw: :unreachable, slot: 0 }
}

test "the check notices a key with no severity" {
  var contents = Contents.new()
  contents.keys[9] = key_with_home(9, 1)
  expect contents.check() fails Damage { flaw: :bad_key, slot: 9 }
}

test "the check misses a changed key that could have been in its slot" {
  // The chains are 9, 0 and 20 alone.
  var contents = with_homes([9, 9, 20])
  (slot, key, is_missed) = each(
    (20, vacant, true),                     // An entry is lost.
    (20, key_with_home(20, 0x8000), true),  // It becomes another fault.
    (0, key_with_home(9, 0x8000), true),    // So does one that's further down a chain.
    (5, key_with_home(5, 0x8000), true),    // An entry is made up.
    (9, vacant, false),
    (0, vacant, false),
    (20, key_with_home(9, 0x8000), false),
    (0, key_with_home(0, 0x8000), false),
  )

  contents.keys[slot] = key
  if is_missed {
    expect contents.check() succeeds
  } else {
    expect contents.check() fails Damage { .. }
  }
}

// Removes the key in a slot, and returns whether all the others can still be found.
fn Contents.survives_removing(edit self, slot: Slot) -> Bool {
  key = @keys[slot]
  others = @keys.filter(other => other != vacant and other != key)
  _ = @remove(@find(key) else return false)
  @find(key) is none and @holds_just(others)
}

test "a key whose home is emptied moves into it" {
  var contents = with_homes([9, 9, 0])
  third = contents.keys[1]
  expect contents.remove(Place { slot: 0, previous: 9 }) == 1
  expect contents.find(third) == Place { slot: 0, previous: none }
  expect contents.next(9) is none
}

test "any key can be removed, however five keys have collided in five slots" {
  set_time_limit(120s)
  for choice in 0..5.pow(5) {
    full = with_homes(List.filled_by(5, digit => choice / 5.pow(digit) % 5))
    for slot in 0..5 {
      var contents = copy full
      expect contents.survives_removing(slot)
    }
  }
}

test "any key can be removed from a chain that fills the table" {
  // In the second, each key's home holds the key before it, so a removal moves all the later ones.
  homes = each(List.filled(capacity, 17), List.filled_by(capacity, i => max(i - 1, 0)))
  for slot in 0..capacity {
    var contents = with_homes(homes)
    expect contents.survives_removing(slot)
  }
}

test "no key is lost as a crowded table turns over" (seed: u32, last_home: Slot) {
  var rng = random.new(seed), contents = Contents.new()
  for _ in 0..200 {
    slot = rng.below(capacity)
    if contents.keys.has(vacant) and rng.below(4) > 0 {
      _ = contents.add_with_home(rng.below(last_home + 1))
    } else if not contents.is_vacant(slot) {
      expect contents.survives_removing(slot)
    }
  }
}

test "a removal fails at a link that's out of range" {
  var contents = with_homes([9, 9, 9, 9])
  contents.links[0] = 200
  expect contents.remove(Place { slot: 9, previous: none }) fails Damage {
    flaw: :bad_link,
    slot: 0,
  }
}
