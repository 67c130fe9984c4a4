// Why a restore loses nothing. The start-up entries wait in a copy of the contents, and move into
// the tally one at a time.

part of faulttally

// Whether it's `before` with more occurrences of one key.
spec fn Tally.has_taken_in(self, before: Tally, key: u16, more: Occurrences) -> Bool {
  opaque
  @totals_only_grew(before)
    and @contents.watch == before.contents.watch
    and (if before.is_intact() and (more.count > 0 or before.contents.stored(key) is not none) {
      @is_intact()
    } else {
      true
    })
    and @stays_full(before)
    and if before.contents.stored(key) is some(earlier) {
      @contents.totals == before.contents.totals
        and (earlier.count == 0 or @contents.stored(key) == together(earlier, more))
        and every other: u16 {
          other == key or @contents.stored(other) == before.contents.stored(other)
        }
    } else {
      @accounts_for(key, more) and every other: u16 {
        other == key or @accounts_for(other, before.contents.stored(other))
      }
    }
}

// Whether `waiting` is `whole` with some of its keys cleared.
spec fn is_part_of(waiting: Contents, whole: Contents) -> Bool {
  waiting.counters == whole.counters and every slot in 0..capacity {
    waiting.is_vacant(slot) or waiting.keys[slot] == whole.keys[slot]
  }
}

// A key's saved occurrences, with its start-up ones unless they're still waiting.
spec fn taken_so_far(
  key: u16,
  saved: Contents,
  start_up: Contents,
  waiting: Contents,
) -> Occurrences? {
  together(saved.stored(key), if waiting.keys.has(key) { none } else { start_up.stored(key) })
}

// Whether the entries that are no longer waiting have all been added to saved ones.
spec fn Tally.has_combined(self, saved: Tally, start_up: Contents, waiting: Contents) -> Bool {
  @is_intact()
    and is_part_of(waiting, start_up)
    and @contents.totals == saved.contents.totals
    and keeps_counts(saved, start_up, self, waiting)
    and (every key: u16 {
      @contents.stored(key) == taken_so_far(key, saved.contents, start_up, waiting)
    })
    and (self == saved or any slot in 0..capacity { not start_up.is_vacant(slot) })
}

// Whether occurrences have only moved from the waiting entries to the tally.
spec fn keeps_counts(
  before: Tally,
  was_waiting: Contents,
  after: Tally,
  waiting: Contents,
) -> Bool {
  every subsystem: Subsystem {
    if after.is_exact(subsystem) {
      before.is_exact(subsystem)
        and after.contents.sum_for(subsystem) + waiting.count_in_entries(subsystem)
          == before.contents.sum_for(subsystem) + was_waiting.count_in_entries(subsystem)
    }
  }
}

// An eviction leaves the table full, and takes out nothing more serious than what stays.
proof fn eviction_takes_in(
  before: Tally,
  after: Tally,
  evicted: Entry,
  key: u16,
  more: Occurrences,
) {
  spec gone = pack(evicted.fault, evicted.phase)

  require before.contents.stored(key) is none, before.contents.stored(gone) == evicted.occurrences
  require every other: u16 {
    after.contents.stored(other)
      == if other == key {
        more
      } else if other == gone {
        none
      } else {
        before.contents.stored(other)
      }
  }

  require before.contents.is_full_of(level_of(gone)), after.stays_full(before)
  require after.totals_only_grew(before), after.contents.watch == before.contents.watch
  require if before.contents.is_watched(gone) { after.contents.is_full_of(level_of(gone) + 1) }
  require after.total_count(Int(evicted.fault.subsystem)) >= evicted.occurrences.count
  require if before.is_intact() and more.count > 0 { after.is_intact() }

  claim after.has_taken_in(before, key, more)
}

// The newcomer fills the one slot that an eviction freed, and is as serious as what it replaced.
proof fn refilled(
  before: Tally,
  emptied: Contents,
  after: Tally,
  spare: Slot,
  key: u16,
  weakest: Slot,
) {
  require after.contents.keys == emptied.keys.with_item_at(spare, key)
  require every slot in 0..capacity {
    slot == spare or any was in 0..capacity { before.contents.keys[was] == emptied.keys[slot] }
  }

  require level_of(key) >= level_of(before.contents.keys[weakest])

  claim after.stays_full(before)
}

// A saturated counter never goes away, so a subsystem that has none now had none before.
proof fn was_exact(before: Tally, after: Tally, key: u16, more: Occurrences) {
  require before.contents.is_sound(), after.has_taken_in(before, key, more)

  claim every subsystem: Subsystem {
    if after.is_exact(subsystem) { before.is_exact(subsystem) }
  }

  prove every slot, held in before.contents.keys {
    held == vacant or before.contents.stored(held) == before.contents.counters.get(slot)
  }
}

spec fn Tally.stays_full(self, before: Tally) -> Bool {
  every level in 1..=3 {
    if before.contents.is_full_of(level) { @contents.is_full_of(level) }
  }
}
