// Why a restore loses nothing. The start-up entries wait in a copy of the contents, and move into
// the tally one at a time.

part of faulttally

// Whether `waiting` is `whole` with some of its keys cleared.
spec fn is_part_of(waiting: Contents, whole: Contents) -> Bool {
  waiting.counters == whole.counters and every slot in 0..capacity {
    waiting.is_vacant(slot) or waiting.keys[slot] == whole.keys[slot]
  }
}

// A key's saved occurrences, with its start-up ones unless they're still waiting.
spec fn taken_so_far(
  key: u16,
  saved: Contents,
  start_up: Contents,
  waiting: Contents,
) -> Occurrences? {
  together(saved.stored(key), if waiting.keys.has(key) { none } else { start_up.stored(key) })
}

// Whether the entries that are no longer waiting have all been added to saved ones.
spec fn Tally.has_combined(self, saved: Tally, start_up: Contents, waiting: Contents) -> Bool {
  @is_intact()
    and is_part_of(waiting, start_up)
    and @contents.totals == saved.contents.totals
    and keeps_counts(saved, start_up, self, waiting)
    and (every key: u16 {
      @contents.stored(key) == taken_so_far(key, saved.contents, start_up, waiting)
    })
    and (self == saved or any slot in 0..capacity { not start_up.is_vacant(slot) })
}

// Whether occurrences have only moved from the waiting entries to the tally.
spec fn keeps_counts(
  before: Tally,
  was_waiting: Contents,
  after: Tally,
  waiting: Contents,
) -> Bool {
  every subsystem: Subsystem {
    if after.is_exact(subsystem) {
      before.is_exact(subsystem)
        and after.contents.sum_for(subsystem) + waiting.count_in_entries(subsystem)
          == before.contents.sum_for(subsystem) + was_waiting.count_in_entries(subsystem)
    }
  }
}

// A saturated counter never goes away, so a subsystem that has none now had none before.
proof fn was_exact(before: Tally, after: Tally, key: u16, more: Occurrences) {
  require before.contents.is_sound(), after.has_taken_in(before, key, more)

  claim every subsystem: Subsystem {
    if after.is_exact(subsystem) { before.is_exact(subsystem) }
  }

  prove every slot, held in before.contents.keys {
    held == vacant or before.contents.stored(held) == before.contents.counters.get(slot)
  }
}
