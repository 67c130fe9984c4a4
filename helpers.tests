import ./contents { Slot, home_of }

// The first key from `start` on that has the given home.
pub fn key_with_home(home: Slot, start: u16) -> u16 {
  var key = start
  while home_of(key) != home { key += 1 }
  key
}
