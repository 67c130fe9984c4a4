// The whole rule for making room in a full table. `weakest` picks the one entry that might go, and
// `gives_way` says whether it does. If it doesn't, the new fault is folded instead.

import ./contents { Contents, Slot, capacity, slot_bits }
import ./fault { Severity, level_of }

// The slot that's least worth keeping: a vacant one if there is one, or else the least serious
// entry. Between equals it's one that isn't watched, then the one that has been quiet the longest,
// and then the lowest key.
pub fn weakest(contents: Contents) -> Slot {
  spec keys = contents.keys
  spec lasts = contents.counters.lasts

  claim every key in keys { level_of(keys[result]) <= level_of(key) }
  claim every slot, key in keys {
    level_of(key) > level_of(keys[result])
      or (Int(contents.is_watched(keys[result])), lasts[result], keys[result])
        <= (Int(contents.is_watched(key)), lasts[slot], key)
  }

  // With no watch, a scan that doesn't look for it takes a sixth off the time to fold a fault.
  if contents.has_watch() {
    lowest_ranked(contents, heeds_watch: true)
  } else {
    lowest_ranked(contents, heeds_watch: false)
  }
}

// Whether the entry with the key `held` is evicted for a new one.
pub fn gives_way(contents: Contents, held: u16, newcomer: u16) -> Bool {
  // Severity comes first, so a watch never costs a more serious entry.
  if level_of(held) != level_of(newcomer) { return level_of(held) < level_of(newcomer) }

  if contents.is_watched(newcomer) { return true }
  if contents.is_watched(held) { return false }

  // Minor faults take turns, so that the table stays current. Among worse ones the earlier stays,
  // since it often explains those that follow.
  level_of(held) == Severity.minor.level()
}

// A slot's rank is one number, so that the scan needs no branches. From the top down, its fields
// are the severity's level (2 bits), whether it's watched (1), the last time (32), the key (16) and
// the slot itself.
const key_shift = slot_bits
const last_time_shift = key_shift + 16
const watched_shift = last_time_shift + 32
const level_shift = watched_shift + 1

inline fn lowest_ranked(contents: Contents, heeds_watch: Bool) -> Slot {
  proved require heeds_watch == contents.has_watch()

  var lowest = Int.max_value()
  for slot, key in contents.keys {
    // The lowest rank so far is that of the slot at its bottom.
    invariant every seen in 0..slot { lowest <= rank_of(contents, seen) }
    invariant lowest
      == if slot == 0 { Int.max_value() } else { rank_of(contents, lowest % capacity) }

    rank = (level_of(key) << level_shift)
      + (Int(heeds_watch and key == contents.watch) << watched_shift)
      + (Int(contents.counters.lasts[slot]) << last_time_shift)
      + (Int(key) << key_shift)
      + slot
    lowest = min(lowest, rank)
  }

  lowest % capacity
}

// This checks the scan, so it has its own numbers for the fields above.
spec fn rank_of(contents: Contents, slot: Slot) -> Int {
  (level_of(contents.keys[slot]) << 54)
    + (Int(contents.is_watched(contents.keys[slot])) << 53)
    + (Int(contents.counters.lasts[slot]) << 21)
    + (Int(contents.keys[slot]) << slot_bits)
    + slot
}
