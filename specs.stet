// The terms that the tally's claims are stated in. None of this is built. Those for a restore are
// in restoring.stet.

part of faulttally

// Whether it passes its check, and its counters make sense, which the check doesn't look at.
internal spec fn Tally.is_intact(self) -> Bool {
  @check() succeeds and @contents.totals.is_intact() and @contents.has_counts()
}

internal spec fn Tally.is_saved_in(self, save: AreaBytes) -> Bool {
  is_save_of(save, @contents) and has_watch_of(save, @contents)
}

spec fn Tally.is_watching(self, fault: Fault, phase: Phase) -> Bool {
  claim result == (@watched() == Combination { fault, phase })

  @contents.is_watched(pack(fault, phase))
}

// Whether `get` finds each entry that it found in `before`, with the same counts, apart from one.
spec fn Tally.finds_entries_of(self, before: Tally, except: Fault, except_phase: Phase) -> Bool {
  every fault: Fault, phase: Phase {
    if (fault, phase) != (except, except_phase) and before.get(fault, phase) returns some(was) {
      @get(fault, phase) returns some(now) and now == was
    }
  }
}

// Whether a fault's occurrences have gone into its subsystem's total, and no other has changed.
spec fn Tally.has_folded(self, before: Tally, fault: Fault, occurrences: Occurrences) -> Bool {
  has_absorbed(@total(fault.subsystem), before.total(fault.subsystem), fault.severity, occurrences)
    and every other: Subsystem {
      other == fault.subsystem or @total(other) == before.total(other)
    }
}

// Whether any of the slots before `end` has an entry that last occurred at `time` or later.
spec fn Tally.has_entry_since(self, time: u32, end: Int) -> Bool {
  any slot in 0..capacity {
    slot < end and @entry_in(slot) is some(entry) and entry.occurrences.last >= time
  }
}

spec fn Tally.has_total_since(self, time: u32, end: Int) -> Bool {
  any subsystem: Subsystem {
    Int(subsystem) < end and @total(subsystem) is some(total) and total.occurrences.last >= time
  }
}

spec fn Tally.has_totals_of(self, before: Tally) -> Bool {
  every subsystem: Subsystem { @total(subsystem) == before.total(subsystem) }
}

spec fn Tally.keeps_total_flags(self, before: Tally) -> Bool {
  every subsystem: Subsystem {
    if is_flagged(before.total(subsystem)?.occurrences) {
      is_flagged(@total(subsystem)?.occurrences)
    }
  }
}

// Whether each entry that was flagged still is, or else has gone, and its total is flagged.
spec fn Tally.keeps_entry_flags(self, before: Tally) -> Bool {
  opaque
  every fault: Fault, phase: Phase {
    if before.get(fault, phase) returns was and is_flagged(was) {
      @get(fault, phase) returns now and is_flagged(now else @total(fault.subsystem)?.occurrences)
    }
  }
}

spec fn is_flagged(counter: Occurrences?) -> Bool {
  counter is some(occurrences) and occurrences.count == 65_535 and occurrences.is_saturated()
}

// Whether none of a subsystem's counters has reached its maximum.
spec fn Tally.is_exact(self, subsystem: Subsystem) -> Bool {
  @contents.totals.counters.counts[Int(subsystem)] < 65_535
    and every slot in 0..capacity { @contents.share_of(slot, subsystem) < 65_535 }
}

// If this holds, a total that was at its maximum is still there.
spec fn Tally.totals_only_grew(self, before: Tally) -> Bool {
  every at, count in before.contents.totals.counters.counts {
    @contents.totals.counters.counts[at] >= count
  }
}

// Whether it's `before` with more occurrences of one key.
spec fn Tally.has_taken_in(self, before: Tally, key: u16, more: Occurrences) -> Bool {
  opaque
  @totals_only_grew(before)
    and @contents.watch == before.contents.watch
    and (if before.is_intact() and (more.count > 0 or before.contents.stored(key) is not none) {
      @is_intact()
    } else {
      true
    })
    and @stays_full(before)
    and if before.contents.stored(key) is some(earlier) {
      @contents.totals == before.contents.totals
        and (earlier.count == 0 or @contents.stored(key) == together(earlier, more))
        and every other: u16 {
          other == key or @contents.stored(other) == before.contents.stored(other)
        }
    } else {
      @accounts_for(key, more) and every other: u16 {
        other == key or @accounts_for(other, before.contents.stored(other))
      }
    }
}

// Whether a table that was full of entries at some level or worse still is.
spec fn Tally.stays_full(self, before: Tally) -> Bool {
  every level in 1..=3 {
    if before.contents.is_full_of(level) { @contents.is_full_of(level) }
  }
}
