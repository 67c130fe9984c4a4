// How occurrences get into an entry or a total, whether they're recorded, removed or restored.

part of faulttally

// Counts some occurrences of one combination, all in the same entry or total.
inline fn Tally.add(edit self, fault: Fault, phase: Phase, occurrences: Occurrences) -> Outcome
    fails Damage {
  // These four keep `record`'s proofs short. No other key's entry changes, unless it's evicted.
  claim if (old self).check() succeeds and succeeds {
    every other: u16 {
      if result is :replaced(evicted) and other == pack(evicted.fault, evicted.phase) {
        (old self).contents.stored(other) == evicted.occurrences and @contents.stored(other) is none
      } else {
        other == pack(fault, phase) or @contents.stored(other) == (old self).contents.stored(other)
      }
    }
  }

  claim every slot, held in old @contents.keys {
    held == vacant
      or held == pack(fault, phase)
      or (succeeds and result is :replaced(evicted) and held == pack(evicted.fault, evicted.phase))
      or @contents.has_entry(held, (old self).contents.counters.get(slot))
  }

  claim if succeeds and result is :replaced(evicted) {
    gives_way(old @contents, pack(evicted.fault, evicted.phase), pack(fault, phase))
  }

  claim if (old self).check() succeeds { @keeps_entry_flags(old self) }

  // These are what a restore needs. The rest are on `record`.
  claim if (old self).check() succeeds { @contents.has_severities_of(old @contents) }
  claim if (old self).check() succeeds {
    succeeds and @check() succeeds and @has_taken_in(old self, pack(fault, phase), occurrences)
  }

  claim every subsystem: Subsystem {
    if @is_exact(subsystem) {
      @contents.sum_for(subsystem)
        == (old self).contents.sum_for(subsystem)
          + if subsystem == fault.subsystem { Int(occurrences.count) } else { 0 }
    }
  }

  key = pack(fault, phase)
  {
    if @contents.find(key) is some(place) {
      @contents.counters.add(place.slot, occurrences)
      proof contents.one_slot_changed(old @contents, @contents, place.slot)
      return :counted
    }

    weakest = eviction.weakest(@contents)
    if @contents.is_vacant(weakest) {
      // In a damaged table, the slot may be part of a chain, or the search may have missed the key.
      @check()
      @contents.insert(key, occurrences, weakest)
      return :added
    }

    held = @entry_in(weakest) else fail Damage { flaw: :bad_key, slot: weakest }
    if not gives_way(@contents, @contents.keys[weakest], key) {
      @contents.totals.add(fault.subsystem, fault.severity, occurrences)
      return :folded
    }

    spare = @fold(held.fault, @contents.place_of(weakest))
    spec emptied = @contents
    @contents.insert(key, occurrences, spare)
    proof refilled(old self, emptied, self, spare, key, weakest)
    proof folding_keeps_flags(old self, self, held)
    proof eviction_takes_in(old self, self, held, key, occurrences)
    proof eviction_keeps_entries(old @contents, emptied, @contents, weakest)
    prove held.occurrences.count == 0
      or @contents.totals.reaches(held.fault.subsystem, held.fault.severity.level())
    proof keeps_severities(old @contents, @contents, held.fault, held.phase)
    :replaced(held)
  } catch damage {
    // A total needs no links, so it can take what a damaged table can't.
    @contents.totals.add(fault.subsystem, fault.severity, occurrences)
    fail damage
  }
}

// Moves an entry's occurrences to its subsystem's total, and returns the slot that this frees.
fn Tally.fold(edit self, fault: Fault, place: Place) -> Slot fails Damage {
  proved require not @contents.is_vacant(place.slot) and @contents.is_place(place)

  occurrences = @contents.counters.get(place.slot)
  freed = @contents.remove(place)
  @contents.totals.add(fault.subsystem, fault.severity, occurrences)
  freed
}
