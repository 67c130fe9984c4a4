// How a restore combines a save with what was recorded at start-up.

part of faulttally

// Swaps a save's contents in for the tally's own, and then adds back all that was in those.
fn Tally.start_from(edit self, save: AreaBytes) fails Damage {
  proved require is_whole(save) and @check() succeeds

  spec saved = Tally { contents: decode(save) }
  spec start_up = old @contents

  claim succeeds and @check() succeeds
  claim if (old self).is_intact() { @is_intact() }
  claim @has_merged(saved, old self)
  claim not @contents.is_behind(saved.contents)
  claim if (old self).is_empty() {
    @contents == Contents { ..saved.contents, watch: @contents.watch }
  }

  claim @contents.watch == if start_up.has_watch() { start_up.watch } else { saved.contents.watch }

  var waiting = copy @contents  // With `replace`, the stack would hold another 512 bytes.
  @contents = decode(save)
  if waiting.has_watch() { @contents.watch = waiting.watch }
  @combine_totals(waiting)
  @combine_entries(edit waiting)
  spec (combined, others) = (self, waiting)
  for step in 0..capacity {
    // An entry is either still waiting, or accounted for. Each pass leaves fewer waiting.
    invariant @contents.is_sound() and is_part_of(waiting, others) and waiting.vacancies() >= step
    invariant if (old self).is_intact() { @is_intact() }
    invariant every key: u16 {
      @accounts_for(key, taken_so_far(key, saved.contents, start_up, waiting))
    }

    invariant @totals_only_grew(combined) and keeps_counts(combined, others, self, waiting)
    invariant @contents.has_severities_of(saved.contents)

    @take_in(edit waiting, next_arrival(waiting))
  }

  proof contents.counts_nothing(waiting)
  prove every subsystem: Subsystem { start_up.count_in_entries(subsystem) >= 0 }
  proof keeps_up(self, saved)
}

fn Tally.combine_totals(edit self, waiting: Contents) {
  claim if (old self).contents.totals.is_intact() { @contents.totals.is_intact() }
  claim every at, count in waiting.totals.counters.counts {
    @total_count(at) == min((old self).total_count(at) + count, 65_535)
  }

  claim if waiting.totals.is_empty() { self == old self }
  claim @contents.totals.has_severities_of(old @contents.totals)

  for done, subsystem in Subsystem.all {
    invariant every at, count in waiting.totals.counters.counts {
      @total_count(at)
        == min((old self).total_count(at) + if at < done { count } else { 0 }, 65_535)
    }

    if waiting.totals.get(subsystem) is some(total) {
      @contents.totals.add(subsystem, total.worst, total.occurrences)
    }
  }
}

// Takes in each waiting entry whose combination already has one. That has to come before any
// eviction, which goes by the combined last times.
fn Tally.combine_entries(edit self, edit waiting: Contents) fails Damage {
  proved require @is_intact() and waiting.is_sound()

  claim succeeds and @has_combined(old self, old waiting, waiting)
  claim every key in waiting.keys { (old self).contents.stored(key) is none }
  claim @contents.has_severities_of(old @contents)

  for slot in 0..capacity {
    invariant @has_combined(old self, old waiting, waiting)

    if @contents.find(waiting.keys[slot]) is not none { @take_in(edit waiting, slot) }
  }
}

// Moves a slot's entry, if it has one, into the tally. Nothing follows the links of `waiting`, so
// they aren't mended.
fn Tally.take_in(edit self, edit waiting: Contents, slot: Slot) fails Damage {
  proved require @contents.is_sound()
    and (waiting.is_vacant(slot) or level_of(waiting.keys[slot]) > 0)

  spec key = (old waiting).keys[slot]

  claim succeeds and @contents.is_sound()
  claim waiting == Contents { ..old waiting, keys: (old waiting).keys.with_item_at(slot, vacant) }
  claim if key == vacant {
    self == old self
  } else {
    @has_taken_in(old self, key, waiting.counters.get(slot))
  }

  claim keeps_counts(old self, old waiting, self, waiting)
  claim @contents.has_severities_of(old @contents)

  (fault, phase) = unpack(waiting.keys[slot]) else return
  _ = @add(fault, phase, waiting.counters.get(slot))
  waiting.keys[slot] = vacant
  proof was_exact(old self, self, key, waiting.counters.get(slot))
  proof contents.one_slot_changed(old waiting, waiting, slot)
}

// The slot whose entry arrives next. It's only vacant if they all are.
fn next_arrival(waiting: Contents) -> Slot {
  claim if waiting.is_vacant(result) {
    every slot in 0..capacity { waiting.is_vacant(slot) }
  }

  var next: Slot = 0
  for slot in 0..capacity {
    if arrival_order(waiting, slot) < arrival_order(waiting, next) { next = slot }
  }

  next
}

// The earliest comes first, then the most serious, and then the lowest subsystem, code and phase.
fn arrival_order(waiting: Contents, slot: Slot) -> (Bool, u32, Int, u16) {
  key = waiting.keys[slot]
  (waiting.is_vacant(slot), waiting.counters.firsts[slot], -level_of(key), key)
}

// Whether it has all that the two tallies had, and nothing more.
spec fn Tally.has_merged(self, saved: Tally, start_up: Tally) -> Bool {
  (every key: u16 {
    @accounts_for(key, together(saved.contents.stored(key), start_up.contents.stored(key)))
  })
    and @totals_only_grew(saved)
    and @totals_only_grew(start_up)
    and every subsystem: Subsystem {
      if @is_exact(subsystem) {
        @contents.sum_for(subsystem)
          == saved.contents.sum_for(subsystem) + start_up.contents.sum_for(subsystem)
      }
    }
}

// Whether a key's entry has just these occurrences. It may only go without one if the table is
// full of entries that are at least as serious, or more serious if it's watched, and its total has
// counted at least as many.
spec fn Tally.accounts_for(self, key: u16, expected: Occurrences?) -> Bool {
  @contents.stored(key) == expected
    or (expected is some(folded)
      and @contents.stored(key) is none
      and @contents.is_full_of(level_of(key) + Int(@contents.is_watched(key)))
      and every subsystem: Subsystem {
        if faults.is_key_of(key, subsystem) { @total_count(Int(subsystem)) >= folded.count }
      })
}

spec fn Tally.is_empty(self) -> Bool {
  @contents.totals.is_empty() and every slot in 0..capacity { @contents.is_vacant(slot) }
}

spec fn Tally.total_count(self, at: Int) -> Int {
  Int(@contents.totals.counters.counts.get(at) else 0)
}
