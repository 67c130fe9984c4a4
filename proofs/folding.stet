// Why nothing is lost when an entry is folded into its total, by an eviction or by a removal.

part of faulttally

// Evicting or removing takes a flag from just one entry, and that goes to its total.
proof fn folding_keeps_flags(before: Tally, after: Tally, folded: Entry) {
  spec gone = pack(folded.fault, folded.phase)

  require before.check() succeeds, after.check() succeeds
  require before.contents.stored(gone) == folded.occurrences, after.contents.stored(gone) is none
  require every key: u16 {
    key == gone
      or before.contents.stored(key) is none
      or after.contents.stored(key) == before.contents.stored(key)
  }

  require if is_flagged(folded.occurrences) {
    is_flagged(after.total(folded.fault.subsystem)?.occurrences)
  }

  claim after.keeps_entry_flags(before)
}

// The newcomer takes a vacant slot, so it disturbs nothing that the removal kept.
proof fn eviction_keeps_entries(
  before: Contents,
  emptied: Contents,
  after: Contents,
  evicted: Slot,
) {
  require emptied.has_entries_of(before, evicted)
  require every slot, key in emptied.keys {
    key == vacant
      or (after.keys[slot] == key and after.counters.get(slot) == emptied.counters.get(slot))
  }

  claim after.has_entries_of(before, evicted)
}

// An eviction leaves the table full, and takes out nothing more serious than what stays.
proof fn eviction_takes_in(
  before: Tally,
  after: Tally,
  evicted: Entry,
  key: u16,
  more: Occurrences,
) {
  spec gone = pack(evicted.fault, evicted.phase)

  require before.contents.stored(key) is none, before.contents.stored(gone) == evicted.occurrences
  require every other: u16 {
    after.contents.stored(other)
      == if other == key {
        more
      } else if other == gone {
        none
      } else {
        before.contents.stored(other)
      }
  }

  require before.contents.is_full_of(level_of(gone)), after.stays_full(before)
  require after.totals_only_grew(before), after.contents.watch == before.contents.watch
  require if before.contents.is_watched(gone) { after.contents.is_full_of(level_of(gone) + 1) }
  require after.total_count(Int(evicted.fault.subsystem)) >= evicted.occurrences.count
  require if before.is_intact() and more.count > 0 { after.is_intact() }

  claim after.has_taken_in(before, key, more)
}

// The newcomer fills the one slot that an eviction freed, and is as serious as what it replaced.
proof fn refilled(
  before: Tally,
  emptied: Contents,
  after: Tally,
  spare: Slot,
  key: u16,
  weakest: Slot,
) {
  require after.contents.keys == emptied.keys.with_item_at(spare, key)
  require every slot in 0..capacity {
    slot == spare or any was in 0..capacity { before.contents.keys[was] == emptied.keys[slot] }
  }

  require level_of(key) >= level_of(before.contents.keys[weakest])

  claim after.stays_full(before)
}
