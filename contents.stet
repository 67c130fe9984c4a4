// All that a tally holds: a hash table of entries, the totals, the watch, and whether it has been
// restored. The hash table's own code is in slots.stet.

part slots, proofs/behind, proofs/checking, proofs/removal

import ./counters { Counters, Occurrences }
import ./fault { Subsystem, is_key_of, level_of }
import ./proofs/chains { are_chains, distance_of, end_of, leads_to, next_of, walk }
import ./totals { Totals }

pub const no_watch: u16 = 0

// The hash table has no record of its own, since a large record is padded to a multiple of 64
// bytes, and that would take a tally from 512 bytes to 576.
pub data Contents {
  // The hash table, which has a counter, a key and a link for each slot. A link is one more than
  // the slot that it leads to, so that a table of zeros is an empty one.
  counters: Counters<capacity>,
  keys: [u16; capacity],
  links: [u8; capacity],

  // The occurrences that no entry holds.
  totals: Totals,

  // The key that's watched, whether or not it has an entry, or else `no_watch`.
  watch: u16,

  // Whether the tally has been restored, eight times over.
  restored_bits: u8,
}

pub fn Contents.new() -> Contents {
  claim result.is_sound()

  Contents {
    counters: Counters.new(),
    keys: [vacant; capacity],
    links: [end_of_chain; capacity],
    totals: Totals.new(),
    watch: no_watch,
    restored_bits: 0,
  }
}

// The check doesn't cover these bits, so they vote, or one flip could bury or double the history.
pub fn Contents.is_restored(self) -> Bool { @restored_bits.count_ones() > 4 }

pub fn Contents.mark_restored(edit self) { @restored_bits = 0xff }

// The check doesn't cover the watch, so one that has been damaged into no key at all counts as
// none.
pub fn Contents.has_watch(self) -> Bool { level_of(@watch) > 0 }

pub fn Contents.is_watched(self, key: u16) -> Bool { @has_watch() and key == @watch }

// All of a subsystem's occurrences, in its entries and in its total.
pub spec fn Contents.sum_for(self, subsystem: Subsystem) -> Int {
  @count_in_entries(subsystem) + @totals.counters.counts[Int(subsystem)]
}
