// Why a removal leaves a sound table sound. `rest` begins the part of the chain that was cut off,
// whose entries are waiting to be put back. Each pass of the loop puts back the first of them.

part of contents

// What holds between passes. An entry that its home doesn't lead to is waiting, and that home is
// ready to take it back.
spec fn Contents.is_mending(self, hole: Slot, rest: Slot?) -> Bool {
  @is_mending_apart_from(-1, hole, rest)
}

spec fn Contents.is_mending_apart_from(self, taken: Int, hole: Slot, rest: Slot?) -> Bool {
  @is_well_formed()
    and @is_vacant(hole)
    and (if rest is some(first) {
      @is_displaced(first) and every slot in 0..capacity { next_of(@links, slot) != first }
    } else {
      true
    })
    and every slot in 0..capacity {
      slot == taken
        or @is_vacant(slot)
        or @is_reachable(slot)
        or (@is_waiting(slot, rest) and @has_ready_home(slot, hole, rest))
    }
}

spec fn Contents.is_waiting(self, slot: Slot, rest: Slot?) -> Bool {
  rest is some(first) and end_of(@links, slot) == end_of(@links, first)
}

// Whether an entry's home is the hole, or holds an entry that isn't waiting itself.
spec fn Contents.has_ready_home(self, slot: Slot, hole: Slot, rest: Slot?) -> Bool {
  home = home_of(@keys[slot])
  home == hole or (not @is_vacant(home) and not @is_waiting(home, rest))
}

// What holds partway through a pass, once `taken` has been cut from the waiting entries.
spec fn Contents.has_detached(self, taken: Slot, hole: Slot, rest: Slot?) -> Bool {
  @is_mending_apart_from(taken, hole, rest)
    and @is_alone(taken)
    and rest != taken
    and @is_displaced(taken)
    and @has_ready_home(taken, hole, rest)
}

// Cutting the chain on both sides of an entry, and emptying its slot.
proof fn began_removal(
  sound: Contents,
  parted: Contents,
  after: Contents,
  place: Place,
  rest: Slot?,
) {
  require sound.is_sound(), not sound.is_vacant(place.slot), sound.is_place(place)
  require parted.links
    == if place.previous is some(previous) {
      sound.links.with_item_at(previous, 0)
    } else {
      sound.links
    }

  require after.links == parted.links.with_item_at(place.slot, 0)
  require after.keys == sound.keys.with_item_at(place.slot, 0)
  require (rest else -1) == next_of(parted.links, place.slot)

  claim after.is_mending(place.slot, rest)
  claim if rest is some(first) { distance_of(after.links, first) < capacity - 1 }

  chains.step_from(sound.links, place.slot)
  if place.previous is some(previous) {
    chains.step_from(sound.links, previous)
    chains.was_cut(sound.links, parted.links, previous)
  }

  chains.step_from(parted.links, place.slot)
  chains.was_cut(parted.links, after.links, place.slot)
}

// Cutting the first waiting entry from the others.
proof fn took_first(before: Contents, after: Contents, hole: Slot, taken: Slot, rest: Slot?) {
  require before.is_mending(hole, taken)
  require after.keys == before.keys, after.links == before.links.with_item_at(taken, 0)
  require (rest else -1) == next_of(before.links, taken)

  claim after.has_detached(taken, hole, rest)
  claim if rest is some(first) {
    distance_of(after.links, first) < distance_of(before.links, taken)
  }

  chains.begins_a_chain(before.links, taken)
  chains.step_from(before.links, taken)
  chains.was_cut(before.links, after.links, taken)
}

// Moving it into the hole, which is its home. The slot that it leaves is the new hole.
proof fn moved_home(before: Contents, after: Contents, hole: Slot, taken: Slot, rest: Slot?) {
  require before.has_detached(taken, hole, rest), home_of(before.keys[taken]) == hole
  require after.links == before.links
  require after.keys == before.keys.with_item_at(hole, before.keys[taken]).with_item_at(taken, 0)

  claim after.is_mending(taken, rest)

  chains.begins_a_chain(before.links, hole)
}

// Or else linking it in after its home.
proof fn relinked(before: Contents, after: Contents, hole: Slot, taken: Slot, rest: Slot?) {
  spec home = home_of(before.keys[taken])

  require before.has_detached(taken, hole, rest), home != hole
  require after.keys == before.keys
  require after.links
    == before.links.with_item_at(taken, before.links[home]).with_item_at(home, u8(taken + 1))

  claim after.is_mending(hole, rest)
  claim if rest is some(first) {
    distance_of(after.links, first) == distance_of(before.links, first)
  }

  chains.was_linked(before.links, after.links, home, taken)
}
