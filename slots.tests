import ./helpers { key_with_home }

// Each key gets counts of its own, so that a test notices if they're parted.
fn occurrences_for(key: u16) -> Occurrences {
  Occurrences { count: key, first: u32(key) + 1, last: u32(key) + 2 }
}

// Inserts a new key that has the given home, and returns it.
fn Slots.add_with_home(edit self, home: Slot) -> u16 {
  var key = key_with_home(home, 0x4000)
  while @keys.has(key) { key = key_with_home(home, key + 1) }
  @insert(key, occurrences_for(key), @keys.find(vacant) else panic("the table is full"))
  key
}

fn with_homes(homes: [Int]) -> Slots {
  var slots = Slots.new()
  for home in homes { _ = slots.add_with_home(home) }
  slots
}

// Whether the table has just these keys, and a search finds each with its own counts.
fn Slots.holds_just(self, keys: [u16]) -> Bool {
  for key in keys {
    place = @find(key) else return false
    if @counters.get(place.slot) != occurrences_for(key) { return false }
  }

  @keys.count(key => key != vacant) == keys.size
}

test "chains from different homes grow together" {
  // The second key spills into slot 0, which is the third key's home.
  slots = with_homes([9, 9, 0])
  expect slots.next(9) == 0 and slots.next(0) == 1 and slots.next(1) is none
  expect slots.find(slots.keys[1]) == Place { slot: 1, previous: 0 }
  expect slots.find(key_with_home(9, 0x8000)) is none
}

test "every slot can be used, even if all the keys collide" {
  home = each(0, 17, 31)
  slots = with_homes([home; capacity])
  expect slots.holds_just(slots.keys)
  expect slots.find(key_with_home(home, 0x8000)) is none
}

test "a search fails at a link that's out of range or loops" {
  var slots = with_homes([9, 9])
  absent = key_with_home(9, 0x8000)
  slots.links[0] = 33
  expect slots.find(absent) fails Damage { flaw: :bad_link, slot: 0 }
  slots.links[0] = 10
  expect slots.find(absent) fails Damage { flaw: :endless_chain, .. }
}
