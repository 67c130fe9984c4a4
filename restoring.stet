// How a restore combines a save with what was recorded at start-up.

part of faulttally

// Swaps a save's table in for the tally's own, and then adds back all that was in that.
fn Tally.start_from(edit self, save: AreaBytes) fails Damage {
  var waiting = copy @slots  // With `replace`, the stack would hold a third table.
  @slots = decode(save)
  @combine_totals(waiting)
  @combine_entries(edit waiting)
  for _ in 0..capacity { @take_in(edit waiting, next_arrival(waiting)) }
}

fn Tally.combine_totals(edit self, waiting: Slots) {
  for subsystem in Subsystem.all {
    if waiting.totals.get(subsystem) is some(total) { @slots.totals.combine(subsystem, total) }
  }
}

// Takes in each waiting entry whose combination already has one. That has to come before any
// eviction, which goes by the combined last times.
fn Tally.combine_entries(edit self, edit waiting: Slots) fails Damage {
  for slot in 0..capacity {
    if @slots.find(waiting.keys[slot]) is not none { @take_in(edit waiting, slot) }
  }
}

// Moves a slot's entry, if it has one, into the tally. Nothing follows the links of `waiting`, so
// they aren't mended.
fn Tally.take_in(edit self, edit waiting: Slots, slot: Slot) fails Damage {
  (fault, phase) = unpack(waiting.keys[slot]) else return
  _ = @add(fault, phase, waiting.counters.get(slot))
  waiting.keys[slot] = slots.vacant
}

// The slot whose entry arrives next. It's only vacant if they all are.
fn next_arrival(waiting: Slots) -> Slot {
  var next: Slot = 0
  for slot in 0..capacity {
    if arrival_order(waiting, slot) < arrival_order(waiting, next) { next = slot }
  }

  next
}

// The earliest comes first, then the most serious, and then the lowest subsystem, code and phase.
fn arrival_order(waiting: Slots, slot: Slot) -> (Bool, u32, Int, u16) {
  key = waiting.keys[slot]
  (waiting.is_vacant(slot), waiting.counters.firsts[slot], -faults.level_of(key), key)
}
