// What it means for a table's links to form chains, and what each edit of a link does to them. This
// is all for proofs, and none of it is built.
//
// A slot is placed by the last slot of its chain, and its distance from there. Whether one slot
// leads to another is then a comparison, so most proofs don't have to follow any links.

// The slot that this one links to, or -1 at the end of a chain.
pub spec fn next_of(links: [u8], slot: Int) -> Int { Int(links.get(slot) else 0) - 1 }

// Where a walk from `slot` stops, if it follows at most `limit` links.
pub spec fn walk(links: [u8], slot: Int, limit: Int) -> Int {
  claim if 0 <= slot < links.size and never_meet(links) { 0 <= result < links.size }

  if limit <= 0 or next_of(links, slot) < 0 { return slot }
  walk(links, next_of(links, slot), limit - 1)
}

// How many links that walk follows.
spec fn steps(links: [u8], slot: Int, limit: Int) -> Int {
  claim result >= 0

  if limit <= 0 or next_of(links, slot) < 0 { return 0 }
  1 + steps(links, next_of(links, slot), limit - 1)
}

pub spec fn end_of(links: [u8], slot: Int) -> Int {
  opaque
  walk(links, slot, links.size)
}

pub spec fn distance_of(links: [u8], slot: Int) -> Int {
  opaque

  claim 0 <= result

  steps(links, slot, links.size)
}

// Whether the links form chains that all end, and never meet. A lone slot is a chain too.
pub spec fn are_chains(links: [u8]) -> Bool {
  opaque
  describes(links, slot => end_of(links, slot), slot => distance_of(links, slot))
}

// Whether `to` is `from`, or further down its chain.
pub spec fn leads_to(links: [u8], from: Int, to: Int) -> Bool {
  end_of(links, from) == end_of(links, to) and distance_of(links, from) >= distance_of(links, to)
}

// Whether these ends and distances agree with the links, and give no two slots the same place.
spec fn describes(links: [u8], end: fn(Int) -> Int, distance: fn(Int) -> Int) -> Bool {
  (every slot in 0..links.size {
    next = next_of(links, slot)
    next < links.size
      and 0 <= end(slot) < links.size
      and next_of(links, end(slot)) < 0
      and distance(slot) >= 0
      and if next < 0 {
        end(slot) == slot and distance(slot) == 0
      } else {
        end(slot) == end(next) and distance(slot) == distance(next) + 1
      }
  })
    and every a in 0..links.size {
      every b in 0..links.size { a == b or end(a) != end(b) or distance(a) != distance(b) }
    }
}

// Any description that agrees with the links is the true one.
proof fn is_described(links: [u8], end: fn(Int) -> Int, distance: fn(Int) -> Int) {
  require describes(links, end, distance)

  claim every slot in 0..links.size {
    end_of(links, slot) == end(slot) and distance_of(links, slot) == distance(slot)
  } by {
    is_near_its_end(links, end, distance, slot)
    walk_agrees(links, end, distance, slot, links.size)
  }

  claim are_chains(links)
}

// A walk that may go far enough gets to the end.
proof fn walk_agrees(
  links: [u8],
  end: fn(Int) -> Int,
  distance: fn(Int) -> Int,
  slot: Int,
  limit: Int,
) {
  require describes(links, end, distance), 0 <= slot < links.size, distance(slot) <= limit
  decreases limit

  claim walk(links, slot, limit) == end(slot) and steps(links, slot, limit) == distance(slot)

  if next_of(links, slot) >= 0 {
    walk_agrees(links, end, distance, next_of(links, slot), limit - 1)
  }
}

// No chain is longer than the table, since each step leaves fewer slots that are nearer an end.
proof fn is_near_its_end(links: [u8], end: fn(Int) -> Int, distance: fn(Int) -> Int, slot: Int) {
  require describes(links, end, distance), 0 <= slot < links.size
  decreases distance(slot)

  claim distance(slot) < range_list(0, links.size).count(other => distance(other) <= distance(slot))

  next = next_of(links, slot)
  if next >= 0 {
    is_near_its_end(links, end, distance, next)
    counts_fewer(
      range_list(0, links.size),
      slot,
      other => distance(other) <= distance(slot),
      other => distance(other) <= distance(next),
    )
  } else {
    counts_fewer(
      range_list(0, links.size),
      slot,
      other => distance(other) <= distance(slot),
      _ => false,
    )
  }
}

// A stricter test, which leaves out the item at `at`, counts fewer items.
proof fn counts_fewer(items: [Int], at: Int, loose: fn(Int) -> Bool, strict: fn(Int) -> Bool) {
  require 0 <= at < items.size, loose(items[at]), not strict(items[at])
  require every item in items { loose(item) or not strict(item) }

  claim items.count(strict) < items.count(loose)
}

// Links form chains if no two go to the same slot, and every walk gets to an end.
pub proof fn all_end(links: [u8]) {
  require never_meet(links)
  require every slot in 0..links.size { next_of(links, walk(links, slot, links.size)) < 0 }

  claim are_chains(links)

  prove every slot in 0..links.size {
    next = next_of(links, slot)
    next < 0
      or (end_of(links, slot) == end_of(links, next)
        and distance_of(links, slot) == distance_of(links, next) + 1)
  } by {
    stays_at_the_end(links, next_of(links, slot), links.size - 1)
  }

  prove every a in 0..links.size {
    every b in 0..links.size {
      a == b
        or end_of(links, a) != end_of(links, b)
        or distance_of(links, a) != distance_of(links, b)
    }
  } by {
    walks_stay_apart(links, a, b, links.size)
  }
}

// Whether each link goes to a slot of the table, and no two go to the same one.
pub spec fn never_meet(links: [u8]) -> Bool {
  every a in 0..links.size {
    next_of(links, a) < links.size and every b in 0..links.size {
      a == b or next_of(links, a) < 0 or next_of(links, a) != next_of(links, b)
    }
  }
}

proof fn stays_at_the_end(links: [u8], slot: Int, limit: Int) {
  require limit >= 0
  decreases limit

  claim if next_of(links, walk(links, slot, limit)) < 0 {
    walk(links, slot, limit + 1) == walk(links, slot, limit)
      and steps(links, slot, limit + 1) == steps(links, slot, limit)
  }

  if limit > 0 { stays_at_the_end(links, next_of(links, slot), limit - 1) }
}

proof fn walks_stay_apart(links: [u8], a: Int, b: Int, limit: Int) {
  require never_meet(links), 0 <= a < links.size, 0 <= b < links.size
  decreases limit

  claim a == b
    or walk(links, a, limit) != walk(links, b, limit)
    or steps(links, a, limit) != steps(links, b, limit)

  if limit > 0 and next_of(links, a) >= 0 and next_of(links, b) >= 0 {
    walks_stay_apart(links, next_of(links, a), next_of(links, b), limit - 1)
  }
}

// A lone slot can be put into another chain, right after `at`.
pub proof fn was_linked(before: [u8], after: [u8], at: Int, lone: Int) {
  require are_chains(before), 0 <= at < before.size, 0 <= lone < before.size, at != lone
  require every slot in 0..before.size { next_of(before, slot) != lone }
  require next_of(before, lone) < 0
  require after.size == before.size,
    next_of(after, at) == lone,
    next_of(after, lone) == next_of(before, at)
  require every slot in 0..before.size { slot == at or slot == lone or after[slot] == before[slot] }

  claim are_chains(after)
  claim leads_to(after, at, lone)
  claim every from in 0..before.size {
    every to in 0..before.size {
      from == lone or to == lone or leads_to(after, from, to) == leads_to(before, from, to)
    }
  }

  // The other chains don't change.
  claim every slot in 0..before.size {
    if slot == lone or end_of(before, slot) == end_of(before, at) {
      end_of(after, slot) == end_of(after, at)
    } else {
      end_of(after, slot) == end_of(before, slot)
        and end_of(after, slot) != end_of(after, at)
        and distance_of(after, slot) == distance_of(before, slot)
    }
  }

  begins_a_chain(before, lone)
  is_described(
    after,
    slot => if end_of(before, slot) == at {
      lone
    } else if slot == lone and next_of(before, at) >= 0 {
      end_of(before, at)
    } else {
      end_of(before, slot)
    },
    slot => if slot == lone {
      distance_of(before, at)
    } else {
      distance_of(before, slot) + Int(leads_to(before, slot, at))
    },
  )
}

// If no link goes to a slot, no other slot leads to it.
pub proof fn begins_a_chain(links: [u8], first: Int) {
  require are_chains(links), 0 <= first < links.size
  require every slot in 0..links.size { next_of(links, slot) != first }

  claim every slot in 0..links.size { slot == first or not leads_to(links, slot, first) } by {
    is_reached_by_a_link(links, slot, first)
  }

  claim next_of(links, first) >= 0
    or every slot in 0..links.size { slot == first or end_of(links, slot) != first }
}

// A slot that another leads to has a link to it.
pub proof fn is_reached_by_a_link(links: [u8], from: Int, to: Int) {
  require are_chains(links), 0 <= from < links.size, 0 <= to < links.size
  decreases distance_of(links, from)

  claim if from != to and leads_to(links, from, to) {
    any slot in 0..links.size { next_of(links, slot) == to }
  }

  if next_of(links, from) >= 0 { is_reached_by_a_link(links, next_of(links, from), to) }
}

// What a walk needs in order to go on from a slot, and to be sure of ending.
pub proof fn step_from(links: [u8], slot: Int) {
  require are_chains(links), 0 <= slot < links.size

  spec next = next_of(links, slot)

  claim next < links.size and distance_of(links, slot) < links.size
  claim if next >= 0 {
    end_of(links, next) == end_of(links, slot)
      and distance_of(links, next) == distance_of(links, slot) - 1
  }

  claim every to in 0..links.size {
    leads_to(links, slot, to) == (to == slot or (next >= 0 and leads_to(links, next, to)))
  }

  is_near_its_end(links, other => end_of(links, other), other => distance_of(links, other), slot)
}

// Cutting a chain after a slot parts the slots up to it from those beyond it.
pub proof fn was_cut(before: [u8], after: [u8], at: Int) {
  require are_chains(before), 0 <= at < before.size, after == before.with_item_at(at, 0)

  claim are_chains(after)
  claim every slot in 0..before.size {
    if leads_to(before, slot, at) {
      end_of(after, slot) == at
        and distance_of(after, slot) == distance_of(before, slot) - distance_of(before, at)
    } else {
      end_of(after, slot) == end_of(before, slot)
        and distance_of(after, slot) == distance_of(before, slot)
    }
  }

  is_described(
    after,
    slot => if leads_to(before, slot, at) { at } else { end_of(before, slot) },
    slot => distance_of(before, slot)
      - if leads_to(before, slot, at) { distance_of(before, at) } else { 0 },
  )
}
