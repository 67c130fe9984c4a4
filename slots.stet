// The coalesced hash table that holds a tally's entries. A key goes in its home slot if that's
// vacant. Otherwise it goes in any vacant slot, which is linked in right after its home. That slot
// may be a later key's home, so chains from different homes grow together.
//
// Every field is a plain number, and no function trusts a link, so damaged memory can't send one
// out of bounds or into an endless loop.

part of contents

pub const slot_bits = 5

// How many entries a tally holds. Each takes 13 bytes.
export const capacity = 1 << slot_bits

pub const vacant: u16 = 0
const end_of_chain: u8 = 0

pub type Slot = Int where 0 <= it < capacity

// What's wrong with a table's memory. No sequence of calls can cause any of these.
pub table Flaw  | description: Str {
  bad_link      | "links to a slot that doesn't exist"
  endless_chain | "is on a chain that never ends"
  stray_link    | "has a link that it shouldn't have"
  unreachable   | "holds an entry that a search doesn't find"
  bad_key       | "holds something that isn't a fault"
}

pub data Damage { flaw: Flaw, slot: Slot }

Damage is Shown {
  fn text(self) -> Text {
    "the fault tally is damaged: slot {@slot} {@flaw.description}"
  }
}

// Where a key is, and the slot that links to it. A key in its home slot always begins a chain.
pub data Place { slot: Slot, previous: Slot? }

// Fibonacci hashing, which scatters neighboring codes and phases.
pub fn home_of(key: u16) -> Slot { Int((u32(key) *% 0x9e37_79b1) >> (32 - slot_bits)) }

pub fn Contents.is_vacant(self, slot: Slot) -> Bool { @keys[slot] == vacant }

pub fn Contents.find(self, key: u16) -> Place? fails Damage {
  claim if succeeds and result is some(place) { @keys[place.slot] == key and @is_place(place) }

  // Along proper chains, it looks at just the slots that the key's home leads to.
  claim if are_chains(@links) {
    succeeds
      and if result is some(place) {
        leads_to(@links, home_of(key), place.slot)
      } else {
        every slot in 0..capacity {
          @keys[slot] != key or not leads_to(@links, home_of(key), slot)
        }
      }
  }

  claim if @is_sound() and key != vacant {
    succeeds
      and @stored(key) == if result is some(place) { @counters.get(place.slot) } else { none }
  }

  proof if are_chains(@links) { chains.step_from(@links, home_of(key)) }
  var place = Place { slot: home_of(key), previous: none }
  for step in 0..capacity {
    invariant if place.previous is some(previous) {
      next_of(@links, previous) == place.slot
    } else {
      place.slot == home_of(key)
    }

    // It has neither passed the key, nor taken more steps than a chain has room for.
    invariant if are_chains(@links) {
      leads_to(@links, home_of(key), place.slot)
        and distance_of(@links, place.slot) + step < capacity
        and every slot in 0..capacity {
          if @keys[slot] == key and leads_to(@links, home_of(key), slot) {
            leads_to(@links, place.slot, slot)
          }
        }
    }

    if @keys[place.slot] == key { return place }
    place = Place { slot: try @next(place.slot), previous: place.slot }
  }

  fail Damage { flaw: :endless_chain, slot: place.slot }
}

// The place of the key that's in a slot.
pub fn Contents.place_of(self, slot: Slot) -> Place fails Damage {
  claim if succeeds { result.slot == slot and @is_place(result) }
  claim if @is_sound() and not @is_vacant(slot) { succeeds }

  if @find(@keys[slot]) is some(place) and place.slot == slot { return place }
  fail Damage { flaw: :unreachable, slot }
}

pub fn Contents.first_vacant(self) -> Slot {
  proved require @vacancies() > 0

  claim @is_vacant(result)

  @keys.find(vacant) else panic("there's a vacancy")
}

// Adds a key that isn't in the table. `spare` is a vacant slot, for when its home is taken.
pub fn Contents.insert(edit self, key: u16, occurrences: Occurrences, spare: Slot) {
  proved require @is_sound() and @is_vacant(spare)

  claim every subsystem: Subsystem {
    @count_in_entries(subsystem)
      == (old self).count_in_entries(subsystem)
        + if is_key_of(key, subsystem) { Int(occurrences.count) } else { 0 }
  } by {
    one_slot_changed(
      old self,
      self,
      if (old self).is_vacant(home_of(key)) { home_of(key) } else { spare },
    )
  }

  claim if level_of(key) > 0 and (old self).stored(key) is none {
    @is_sound() and every other: u16 {
      @stored(other) == if other == key { occurrences } else { (old self).stored(other) }
    }
  }

  claim if key != vacant { @vacancies() == (old self).vacancies() - 1 }

  home = home_of(key)
  slot = if @is_vacant(home) { home } else { spare }
  @keys[slot] = key
  @counters.set(slot, occurrences)
  if slot != home { @link_after(home, slot) }
}

// Removes the key that `find` found, and returns the slot that ends up vacant. A table that fails
// its check is left as it was.
//
// A key further down the chain may have the emptied slot as its home, so it wouldn't do to link
// around it. The chain is cut there instead, and each later key moves into the hole if that's its
// home, or else is linked in after its home again. A key's home comes before it on the chain, so by
// then that home has been dealt with.
pub fn Contents.remove(edit self, place: Place) -> Slot fails Damage {
  proved require not @is_vacant(place.slot) and @is_place(place)

  claim succeeds == (old self).is_sound()
  claim if fails { identical(self, old self) }

  // The table stays sound, so a search still finds every other entry.
  claim if succeeds { @is_sound() and @is_vacant(result) }
  claim if succeeds {
    every key: u16 {
      @stored(key) == if key == old @keys[place.slot] { none } else { (old self).stored(key) }
    }
  }

  // No other slot becomes vacant.
  claim if succeeds {
    every slot in 0..capacity {
      @is_vacant(slot) == (slot == result or (old self).is_vacant(slot))
    }
  }

  // Every other entry stays in the table with its counts.
  claim @has_entries_of(old self, place.slot)

  claim if succeeds {
    every subsystem: Subsystem {
      @count_in_entries(subsystem)
        == (old self).count_in_entries(subsystem) - (old self).share_of(place.slot, subsystem)
    }
  }

  // No key is added, and the removed one is gone.
  claim if succeeds {
    every slot in 0..capacity {
      @is_vacant(slot)
        or any was in 0..capacity { was != place.slot and old @keys[was] == @keys[slot] }
    }
  }

  // Damage that turned up after the cut would strand the entries that were still waiting.
  @check()

  if place.previous is some(previous) { @links[previous] = end_of_chain }
  spec parted = self
  var hole = place.slot
  @keys[hole] = vacant
  proof one_slot_changed(old self, self, hole)

  var rest = @cut_after(hole)
  proof began_removal(old self, parted, self, place, rest)
  for step in 0..capacity {
    // Fewer entries are waiting after each pass, so the loop doesn't run out.
    invariant @is_mending(hole, rest)
    invariant every slot in 0..capacity {
      @is_vacant(slot) == (slot == hole or (old self).is_vacant(slot))
    }

    invariant not (old self).is_vacant(hole)
    invariant if rest is some(first) {
      distance_of(@links, first) + step < capacity - 1
    } else {
      step < capacity
    }

    slot = rest else return hole
    spec uncut = self
    rest = @cut_after(slot)
    proof took_first(uncut, self, hole, slot, rest)
    spec cut = self
    home = home_of(@keys[slot])
    if home == hole {
      @move_entry(slot, hole)
      proof moved_home(cut, self, hole, slot, rest)
      hole = slot
    } else {
      @link_after(home, slot)
      proof relinked(cut, self, hole, slot, rest)
    }
  }

  fail Damage { flaw: :endless_chain, slot: place.slot }
}

// Fails with the first flaw that it finds in the keys and links.
pub fn Contents.check(self) fails Damage {
  claim if succeeds {
    every slot in 0..capacity { @is_vacant(slot) or @find(@keys[slot])?.slot == slot }
  }

  claim succeeds == @is_sound()

  var linked_to: u32 = 0
  for slot in 0..capacity {
    // The mask has the slots that are linked to so far, and those links are proper and never meet.
    invariant every target in 0..capacity {
      has_bit(linked_to, target) == any seen in 0..slot { next_of(@links, seen) == target }
    }

    invariant every seen in 0..slot { @has_proper_link(seen) }
    invariant every a in 0..slot {
      every b in 0..slot {
        a == b or next_of(@links, a) < 0 or next_of(@links, a) != next_of(@links, b)
      }
    }

    next = @next(slot) else continue
    bit = u32(1) << next
    if @is_vacant(slot) or not @is_displaced(next) or (linked_to & bit) != 0 {
      fail Damage { flaw: :stray_link, slot }
    }

    linked_to |= bit
  }

  for slot in 0..capacity {
    invariant every seen in 0..slot { @is_vacant(seen) or @passes_check(seen) }

    if not @is_vacant(slot) { @check_entry(slot) }
  }

  proof chains.all_end(@links)
}

fn Contents.check_entry(self, slot: Slot) fails Damage {
  claim if succeeds { @passes_check(slot) }
  claim if @is_sound() and not @is_vacant(slot) { succeeds }

  if level_of(@keys[slot]) == 0 { fail Damage { flaw: :bad_key, slot } }
  _ = @place_of(slot)

  var at = slot
  proof if are_chains(@links) { chains.step_from(@links, slot) }
  for step in 0..capacity {
    invariant walk(@links, at, capacity - step) == walk(@links, slot, capacity)
    invariant if are_chains(@links) { distance_of(@links, at) + step < capacity }

    at = @next(at) else return
  }

  fail Damage { flaw: :endless_chain, slot }
}

// Whether a slot holds a key whose home is elsewhere.
fn Contents.is_displaced(self, slot: Slot) -> Bool {
  not @is_vacant(slot) and home_of(@keys[slot]) != slot
}

fn Contents.next(self, slot: Slot) -> Slot? fails Damage {
  link = @links[slot]
  if link == end_of_chain { return none }
  if link > capacity { fail Damage { flaw: :bad_link, slot } }
  Int(link) - 1
}

fn Contents.link_after(edit self, home: Slot, slot: Slot) {
  claim if are_chains(old @links) and (old self).is_alone(slot) and home != slot {
    are_chains(@links) and leads_to(@links, home, slot) and every from in 0..capacity {
      every to in 0..capacity {
        from == slot or to == slot or leads_to(@links, from, to) == leads_to(old @links, from, to)
      }
    }
  }

  @links[slot] = @links[home]
  @links[home] = u8(slot + 1)
  proof if are_chains(old @links) and (old self).is_alone(slot) and home != slot {
    chains.was_linked(old @links, @links, home, slot)
  }
}

fn Contents.move_entry(edit self, from: Slot, to: Slot) {
  proved require @is_vacant(to)

  claim every subsystem: Subsystem {
    @count_in_entries(subsystem) == (old self).count_in_entries(subsystem)
  }

  @keys[to] = @keys[from]
  @counters.set(to, @counters.get(from))
  spec copied = self
  @keys[from] = vacant
  proof one_slot_changed(old self, copied, to)
  proof one_slot_changed(copied, self, from)
}

// Ends a chain at this slot, and returns where the rest of it starts.
fn Contents.cut_after(edit self, slot: Slot) -> Slot? fails Damage {
  rest = @next(slot)
  @links[slot] = end_of_chain
  rest
}

// Whether the table is well formed, and every key's home leads to it.
pub spec fn Contents.is_sound(self) -> Bool {
  @is_well_formed() and every slot in 0..capacity { @is_vacant(slot) or @is_reachable(slot) }
}

// Whether the links form chains of entries, in which only the first may be in its home, and each
// entry has a key of its own, with a severity.
spec fn Contents.is_well_formed(self) -> Bool {
  are_chains(@links)
    and (every slot in 0..capacity { @has_proper_link(slot) })
    and (every slot in 0..capacity { @is_vacant(slot) or level_of(@keys[slot]) > 0 })
    and every a in 0..capacity {
      every b in 0..capacity { a == b or @is_vacant(a) or @keys[a] != @keys[b] }
    }
}

spec fn Contents.has_proper_link(self, slot: Slot) -> Bool {
  next = next_of(@links, slot)
  next < 0 or (next < capacity and not @is_vacant(slot) and @is_displaced(next))
}

spec fn Contents.is_reachable(self, slot: Slot) -> Bool {
  leads_to(@links, home_of(@keys[slot]), slot)
}

// Whether a slot has no link, and none leads to it.
spec fn Contents.is_alone(self, slot: Slot) -> Bool {
  next_of(@links, slot) < 0 and every other in 0..capacity { next_of(@links, other) != slot }
}

// Whether a place's previous slot links to it, or else it has none and is its key's home.
pub spec fn Contents.is_place(self, place: Place) -> Bool {
  if place.previous is some(previous) {
    next_of(@links, previous) == place.slot
  } else {
    home_of(@keys[place.slot]) == place.slot
  }
}

// What's stored under a key, wherever that is, and whatever the links say.
pub spec fn Contents.stored(self, key: u16) -> Occurrences? {
  if key == vacant { return none }
  @counters.get(try @keys.find(key))
}

// Whether every entry has counted something, which the check doesn't look at.
pub spec fn Contents.has_counts(self) -> Bool {
  every key: u16 {
    if @stored(key) is some(occurrences) { occurrences.count > 0 }
  }
}

// Whether every slot has an entry at this level or worse.
pub spec fn Contents.is_full_of(self, level: Int) -> Bool {
  level > 0 and every key in @keys { level_of(key) >= level }
}

pub spec fn Contents.vacancies(self) -> Int { @keys.count_of(vacant) }

pub spec fn Contents.has_entry(self, key: u16, occurrences: Occurrences) -> Bool {
  any slot in 0..capacity { @keys[slot] == key and @counters.get(slot) == occurrences }
}

// Whether every entry of `before` is here unchanged, apart from the one in the slot `except`.
pub spec fn Contents.has_entries_of(self, before: Contents, except: Int) -> Bool {
  every slot in 0..capacity {
    slot == except
      or before.is_vacant(slot)
      or @has_entry(before.keys[slot], before.counters.get(slot))
  }
}

pub spec fn Contents.count_in_entries(self, subsystem: Subsystem) -> Int {
  sum_of_shares(@keys, @counters.counts, subsystem)
}

pub spec fn Contents.share_of(self, slot: Slot, subsystem: Subsystem) -> Int {
  share(@keys, @counters.counts, slot, subsystem)
}

pub spec fn share(keys: [u16], counts: [u16], slot: Int, subsystem: Subsystem) -> Int {
  if is_key_of(keys.get(slot) else 0, subsystem) { Int(counts.get(slot) else 0) } else { 0 }
}

spec fn sum_of_shares(keys: [u16], counts: [u16], subsystem: Subsystem) -> Int {
  opaque
  range_list(0, keys.size).sum(slot => share(keys, counts, slot, subsystem))
}

// A write to one slot changes a subsystem's count in entries by just that slot's share.
pub proof fn one_slot_changed(before: Contents, after: Contents, changed: Slot) {
  require every slot in 0..capacity {
    slot == changed
      or (before.keys[slot] == after.keys[slot]
        and before.counters.counts[slot] == after.counters.counts[slot])
  }

  claim every subsystem: Subsystem {
    after.count_in_entries(subsystem) - before.count_in_entries(subsystem)
      == after.share_of(changed, subsystem) - before.share_of(changed, subsystem)
  } by {
    sum_differs_at(
      range_list(0, capacity),
      changed,
      slot => share(after.keys, after.counters.counts, slot, subsystem),
      slot => share(before.keys, before.counters.counts, slot, subsystem),
    )
  }
}

pub proof fn counts_nothing(empty: Contents) {
  require empty.vacancies() >= capacity

  claim every slot in 0..capacity { empty.is_vacant(slot) }
  claim every subsystem: Subsystem { empty.count_in_entries(subsystem) == 0 }
}
