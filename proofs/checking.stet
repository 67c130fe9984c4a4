// What the check does and doesn't notice, when one field of a sound table is written over.

part of contents

// It notices any change to one link.
pub proof fn changed_link_is_noticed(before: Contents, after: Contents, slot: Slot, link: u8) {
  require before.check() succeeds, link != before.links[slot]
  require after.keys == before.keys, after.links == before.links.with_item_at(slot, link)

  claim not (after.check() succeeds)

  if after.is_sound() {
    keeps_link(before, after, slot)
    keeps_link(after, before, slot)
  }
}

// A displaced entry has just one link to it, so no sound table can do without that one.
proof fn keeps_link(one: Contents, other: Contents, slot: Slot) {
  require one.is_sound(), other.is_sound(), one.keys == other.keys
  require every at in 0..capacity { at == slot or one.links[at] == other.links[at] }

  claim one.links[slot] == end_of_chain or one.links[slot] == other.links[slot]

  next = next_of(one.links, slot)
  if next >= 0 {
    chains.is_reached_by_a_link(other.links, home_of(other.keys[next]), next)
  }
}

// It misses a changed key just when the new one could have been there. So it misses a key that's
// set to zero if no link leads to or from its slot, though that loses the entry.
pub proof fn changed_key_may_be_missed(before: Contents, after: Contents, slot: Slot, key: u16) {
  require before.check() succeeds, key != before.keys[slot]
  require after.links == before.links, after.keys == before.keys.with_item_at(slot, key)

  spec home = home_of(key)
  spec begins_chain = every at in 0..capacity { next_of(before.links, at) != slot }

  claim (after.check() succeeds)
    == if key == vacant {
      before.is_alone(slot)
    } else {
      level_of(key) > 0
        and not before.keys.has(key)
        and if home == slot { begins_chain } else { leads_to(before.links, home, slot) }
    }
}

// Whether an entry has a severity, a search finds it, and its chain ends.
spec fn Contents.passes_check(self, slot: Slot) -> Bool {
  level_of(@keys[slot]) > 0
    and (@find(@keys[slot]) returns some(place) and place.slot == slot)
    and next_of(@links, walk(@links, slot, capacity)) < 0
}

spec fn has_bit(mask: u32, slot: Slot) -> Bool { (mask & (u32(1) << slot)) != 0 }
