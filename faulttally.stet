// Tallies an espresso machine's faults in half a kilobyte, and protects the serious ones when space
// runs out.
//
// Each combination of fault and brewing phase gets an entry, while there's room. Whatever has no
// entry is folded into a total for its subsystem, so every occurrence is counted somewhere.
//
// A tally can be saved to two lasting areas in turn, and restored from them after a power cut.
//
// A call fails with Damage only if something else has written over the tally's memory.

pub module

must not panic
must terminate

// This file has the public calls and their claims. counting.stet and restoring.stet do the work,
// and specs.stet defines the terms that the claims use.
part counting, restoring, specs, proofs/folding, proofs/keeping_up, proofs/merging

import ./areas { newest, newest_save, next_save, state_of }
import ./contents { Contents, Place, no_watch, vacant }
import ./counters { is_sum, once, together }
import ./eviction { gives_way }
import ./fault as faults { level_of, pack, unpack }
import ./saves { decode, has_watch_of, is_save_of, is_whole }
import ./totals { has_absorbed }

// How many entries a tally holds.
pub const capacity = contents.capacity

// How many bytes each of the two lasting areas has.
pub const area_size = saves.area_size

pub type Area = areas.Area
pub type AreaBytes = saves.AreaBytes
pub type AreaState = areas.AreaState
pub type Damage = contents.Damage
pub type Fault = faults.Fault
pub type Flaw = contents.Flaw
pub type Occurrences = counters.Occurrences
pub type OutOfTurn = areas.OutOfTurn
pub type Phase = faults.Phase
pub type Save = areas.Save
pub type Severity = faults.Severity
pub type Slot = contents.Slot
pub type Subsystem = faults.Subsystem
pub type Total = totals.Total

pub data Combination { fault: Fault, phase: Phase }

pub data Entry { fault: Fault, phase: Phase, occurrences: Occurrences }

// Where an occurrence was counted.
pub type Outcome =
  | counted          // In the entry that it already had.
  | added            // In a new entry.
  | replaced(Entry)  // In a new entry, after this one was folded into its total to make room.
  | folded           // In its subsystem's total, since no entry could be evicted for it.

// What a restore found in each area, and which one's save it took in.
pub data Restored { a: AreaState, b: AreaState, used: Area? }

// It takes 512 bytes, and holds no pointers.
pub type Tally { contents: Contents }
  // A tally that passes its check goes on passing it.
  claim every pub method {
    if (old self).check() succeeds { @check() succeeds }
  }
  // One that doesn't keeps its keys and links, so no call makes the damage worse.
  claim every pub method {
    (old self).check() succeeds
      or (@contents.keys == old @contents.keys and @contents.links == old @contents.links)
  }
  // No call damages a tally, so the claims about an intact one cover any sequence of calls.
  claim every pub method {
    if (old self).is_intact() { @is_intact() }
  }
  // A flag is never lost. An entry's goes to its subsystem's total if the entry does.
  claim every pub method { @keeps_total_flags(old self) }
  claim every pub method {
    if (old self).check() succeeds { @keeps_entry_flags(old self) }
  }
  // Nothing that it records, evicts or removes puts it behind what it was.
  claim every pub method except [restore] {
    if (old self).is_intact() { not @contents.is_behind((old self).contents) }
  }
  // Only a restore opens the way to saving, and nothing allows a second one.
  claim every pub method except [restore] {
    @contents.is_restored() == (old self).contents.is_restored()
  }
  // The watch stays on, whatever becomes of its entry.
  claim every pub method except [watch, stop_watching, restore] {
    @watched() == (old self).watched()
  }

export fn Tally.new() -> Tally {
  claim result.is_intact()
  claim not result.contents.is_restored()
  claim result.watched() is none
  claim every subsystem: Subsystem { result.total(subsystem) is none }
  claim every fault: Fault {
    every phase: Phase { result.get(fault, phase) is none }
  }

  Tally { contents: Contents.new() }
}

// Counts one occurrence. The time can be in any unit, from a clock that doesn't start over. A call
// that fails has counted the occurrence in its subsystem's total, so don't repeat it.
export fn Tally.record(edit self, fault: Fault, phase: Phase, time: u32) -> Outcome fails Damage {
  spec was_sound = (old self).check() succeeds
  spec is_watched = (old self).is_watching(fault, phase)

  claim if was_sound { succeeds }
  claim never allocates

  // 1. Every occurrence is counted.

  // The occurrence is added to its own entry, or starts one, unless it's folded.
  claim if was_sound and succeeds {
    before = (old self).get(fault, phase)
    (result is :counted) == (before is not none)
      and if result is :folded {
        @get(fault, phase) is none
      } else {
        @get(fault, phase) is some(after) and is_sum(after, before, once(time))
      }
  }

  // What's folded or evicted goes into its own subsystem's total, even one that's saturated.
  claim if (old self).is_intact() and succeeds {
    match result {
      :folded => @has_folded(old self, fault, once(time))
      :replaced(evicted) => @has_folded(old self, evicted.fault, evicted.occurrences)
      :counted | :added => @has_totals_of(old self)
    }
  }

  // This occurrence is counted once, under its own subsystem, and no earlier one is lost, even if
  // the call fails.
  claim every subsystem: Subsystem {
    if @is_exact(subsystem) {
      @contents.sum_for(subsystem)
        == (old self).contents.sum_for(subsystem) + Int(subsystem == fault.subsystem)
    }
  }

  claim @totals_only_grew(old self)

  // 2. No other entry is disturbed.

  // Every other entry is found as it was, apart from one that's reported as evicted.
  claim if was_sound and succeeds {
    every other: Fault, other_phase: Phase {
      before = (old self).get(other, other_phase)
      if result is :replaced(evicted) and (evicted.fault, evicted.phase) == (other, other_phase) {
        before == evicted.occurrences and @get(other, other_phase) is none
      } else {
        (other, other_phase) == (fault, phase) or @get(other, other_phase) == before
      }
    }
  }

  // Even in a damaged tally, a new entry hides no other, apart from one that it evicts.
  claim if succeeds and result is :added { @finds_entries_of(old self, fault, phase) }
  claim if succeeds and result is :replaced(evicted) {
    @finds_entries_of(old self, evicted.fault, evicted.phase)
  }

  // A call that fails leaves every entry and link as it was.
  claim if fails {
    identical(@contents, Contents { ..old @contents, totals: @contents.totals })
  }

  // 3. The least serious entry makes room, if any does.

  // An entry is evicted only if no slot is vacant, and no entry is less serious.
  claim if succeeds and result is :replaced(evicted) {
    every held in old @contents.keys {
      unpack(held) is some((other, _)) and Int(other.severity) >= Int(evicted.fault.severity)
    }
  }

  // Of the entries that are as serious as the evicted one, none has been quiet for longer, apart
  // from the watched one.
  claim if succeeds and result is :replaced(evicted) {
    every slot in 0..capacity {
      if (old self).entry_in(slot) is some(other)
          and other.fault.severity == evicted.fault.severity
          and not (old self).is_watching(other.fault, other.phase) {
        other.occurrences.last >= evicted.occurrences.last
      }
    }
  }

  // A fault goes without an entry only if no slot is vacant, and no entry is less serious, or is
  // minor and not watched.
  claim if succeeds and result is :folded {
    every held in old @contents.keys {
      unpack(held) is some((other, other_phase))
        and (other.severity != :minor or (old self).is_watching(other, other_phase))
        and Int(other.severity) >= Int(fault.severity)
    }
  }

  // 4. A serious fault is never evicted for a less serious one.

  // Whatever is watched, no entry is evicted for a less serious fault.
  claim if succeeds and result is :replaced(evicted) {
    Int(evicted.fault.severity) <= Int(fault.severity)
  }

  // A serious entry can still be found, unless the new fault is more serious still, or is as
  // serious and watched.
  claim if was_sound {
    every other: Fault, other_phase: Phase {
      if other.severity != :minor
          and Int(other.severity) >= Int(fault.severity) + Int(is_watched)
          and (old self).get(other, other_phase) is some(before) {
        @get(other, other_phase) is some(after) and after.count >= before.count
      }
    }
  }

  // Even in a damaged tally, such an entry stays stored, with its counts.
  claim every slot, held in old @contents.keys {
    if held != pack(fault, phase)
        and unpack(held) is some((other, _))
        and other.severity != :minor
        and Int(other.severity) >= Int(fault.severity) + Int(is_watched) {
      @contents.has_entry(held, (old self).contents.counters.get(slot))
    }
  }

  // 5. No flood of faults that are no more serious costs the watched entry.

  // The watched entry can still be found, with all its count, unless the new fault is more serious.
  claim if was_sound {
    every other: Fault, other_phase: Phase {
      if (old self).is_watching(other, other_phase)
          and Int(other.severity) >= Int(fault.severity)
          and (old self).get(other, other_phase) is some(before) {
        @get(other, other_phase) is some(after) and after.count >= before.count
      }
    }
  }

  // Even in a damaged tally, such an entry stays stored, with its counts.
  claim every slot, held in old @contents.keys {
    if held != pack(fault, phase)
        and unpack(held) is some((other, other_phase))
        and (old self).is_watching(other, other_phase)
        and Int(other.severity) >= Int(fault.severity) {
      @contents.has_entry(held, (old self).contents.counters.get(slot))
    }
  }

  // The watched entry is the last of its severity to be evicted.
  claim if was_sound
      and succeeds
      and result is :replaced(evicted)
      and (old self).is_watching(evicted.fault, evicted.phase) {
    every held in old @contents.keys {
      held == pack(evicted.fault, evicted.phase)
        or (unpack(held) is some((other, _)) and Int(other.severity) > Int(evicted.fault.severity))
    }
  }

  // The watched fault goes without an entry only if the table is full of more serious ones.
  claim if is_watched and succeeds and result is :folded {
    every held in old @contents.keys {
      unpack(held) is some((other, _)) and Int(other.severity) > Int(fault.severity)
    }
  }

  outcome = @add(fault, phase, once(time))
  proof if (old self).is_intact() { keeps_up(self, old self) }
  outcome
}

// Removes an entry, as after a repair, and returns what it had counted. Those occurrences go on
// counting in its subsystem's total. No entry is removed from a tally that fails its check.
export fn Tally.remove(edit self, fault: Fault, phase: Phase) -> Occurrences? fails Damage {
  // The entry goes, and every other is found as it was.
  claim if (old self).check() succeeds {
    succeeds
      and result == (old self).get(fault, phase)
      and @get(fault, phase) is none
      and every other: Fault, other_phase: Phase {
        (other, other_phase) == (fault, phase)
          or @get(other, other_phase) == (old self).get(other, other_phase)
      }
  }

  // What it had counted goes into its subsystem's total, even one that's saturated.
  claim if (old self).is_intact() and succeeds {
    if result is some(occurrences) {
      @has_folded(old self, fault, occurrences)
    } else {
      @has_totals_of(old self)
    }
  }

  // Even in a damaged tally, it hides no other entry, and a call that fails changes nothing.
  claim @finds_entries_of(old self, fault, phase)
  claim if fails { identical(self, old self) }

  // Every other entry stays, with its counts.
  claim every slot, held in old @contents.keys {
    (old self).contents.is_vacant(slot)
      or held == pack(fault, phase)
      or @contents.has_entry(held, (old self).contents.counters.get(slot))
  }

  // No occurrence is lost.
  claim every subsystem: Subsystem {
    if @is_exact(subsystem) {
      @contents.sum_for(subsystem) == (old self).contents.sum_for(subsystem)
    }
  }

  claim @totals_only_grew(old self)
  claim never allocates

  place = try @contents.find(pack(fault, phase))
  occurrences = @contents.counters.get(place.slot)
  _ = @fold(fault, place)
  prove every subsystem: Subsystem {
    (old self).contents.share_of(place.slot, subsystem)
      == if subsystem == fault.subsystem { Int(occurrences.count) } else { 0 }
  }

  prove not @contents.is_behind(old @contents) by {
    prove occurrences.count == 0
      or @contents.totals.reaches(fault.subsystem, fault.severity.level())
    keeps_severities(old @contents, @contents, fault, phase)
    keeps_up(self, old self)
  }

  // Without this, the flags' proof needs the long search.
  proof folding_keeps_flags(old self, self, Entry { fault, phase, occurrences })
  occurrences
}

// Watches a combination, in place of any other. It needn't have an entry. When it occurs, it gets
// one unless every entry is more serious, and only a more serious fault can evict that.
export fn Tally.watch(edit self, fault: Fault, phase: Phase) {
  claim @watched() == Combination { fault, phase }
  claim identical(@contents, Contents { ..old @contents, watch: @contents.watch })
  claim never allocates

  @contents.watch = pack(fault, phase)
}

export fn Tally.stop_watching(edit self) {
  claim @watched() is none
  claim identical(@contents, Contents { ..old @contents, watch: @contents.watch })
  claim never allocates

  @contents.watch = no_watch
}

// The combination that's watched, if there is one.
export fn Tally.watched(self) -> Combination? {
  (fault, phase) = try unpack(@contents.watch)
  Combination { fault, phase }
}

// What a combination's entry has counted since it was made, or none if it has no entry now.
export fn Tally.get(self, fault: Fault, phase: Phase) -> Occurrences? fails Damage {
  // It finds every entry that's stored, and no other.
  claim if @check() succeeds { succeeds and result == @contents.stored(pack(fault, phase)) }

  place = try @contents.find(pack(fault, phase))
  @contents.counters.get(place.slot)
}

// A subsystem's occurrences that no entry holds, or none if there haven't been any.
export fn Tally.total(self, subsystem: Subsystem) -> Total? { @contents.totals.get(subsystem) }

// The highest last time of any entry or total, or none if there are neither. It follows no links,
// so it works on a damaged tally.
export fn Tally.latest_time(self) -> u32? {
  claim every time: u32 {
    (result is some(latest) and latest >= time)
      == (@has_entry_since(time, capacity) or @has_total_since(time, 8))
  }

  var latest: u32? = none
  for slot in 0..capacity {
    invariant every time: u32 {
      (latest is some(highest) and highest >= time) == @has_entry_since(time, slot)
    }

    if @entry_in(slot) is some(entry) { latest = max(latest else 0, entry.occurrences.last) }
  }

  for at, subsystem in Subsystem.all {
    invariant every time: u32 {
      (latest is some(highest) and highest >= time)
        == (@has_entry_since(time, capacity) or @has_total_since(time, at))
    }

    if @total(subsystem) is some(total) { latest = max(latest else 0, total.occurrences.last) }
  }

  latest
}

// Calls `visit` with each entry, in no particular order. It follows no links, so it can read out a
// damaged tally. If a key can't be read, it fails after visiting all the others. In C, `visit`
// mustn't change the tally.
export fn Tally.each_entry(self, visit: fn(Entry)) fails Damage {
  var unreadable: Slot? = none
  for slot in 0..capacity {
    if @contents.is_vacant(slot) { continue }
    if @entry_in(slot) is some(entry) { visit(entry) } else { unreadable = slot }
  }

  if unreadable is some(slot) { fail Damage { flaw: :bad_key, slot } }
}

// The entries in a technician's order: the most serious first, and then the most recent. Unlike the
// other methods, this uses the heap.
pub fn Tally.entries(self) -> List<Entry> fails Damage {
  var entries = List<Entry>()
  @each_entry(entry => entries.push(entry))
  entries.sort_by(entry => (-Int(entry.fault.severity), -Int(entry.occurrences.last)))
  entries
}

// Fails unless the links form sound chains, along which every entry can be found. It isn't a
// checksum. It doesn't look at the watch, counts, times or totals, and it misses a key that was
// changed to one that could be in that slot, or zeroed in a slot with no links.
export fn Tally.check(self) fails Damage { @contents.check() }

// Takes in the newest good save, if there is one, and keeps what has been recorded so far. It takes
// the saved watch too, unless the tally already has one. The areas' bytes mustn't change during
// this call or a save, so pass copies of any storage that can misread.
export fn Tally.restore(edit self, a: AreaBytes, b: AreaBytes) -> Restored
    fails Damage | OutOfTurn {
  claim if not ((old self).check() succeeds) {
    fails Damage
  } else if (old self).contents.is_restored() {
    fails OutOfTurn.already_restored
  } else {
    succeeds and @contents.is_restored()
  }

  claim if fails { identical(self, old self) }

  // No occurrence is lost or doubled, and no entry gives way to a less serious one.
  claim if succeeds and newest_save(a, b) is some(save) {
    @has_merged(Tally { contents: decode(save) }, old self)
  }

  // Whatever it had recorded, it isn't behind the save.
  claim if succeeds and newest_save(a, b) is some(save) { not @contents.is_behind(decode(save)) }

  // An empty tally gets just the entries and totals that were saved.
  claim if succeeds and (old self).is_empty() and newest_save(a, b) is some(save) {
    is_save_of(save, @contents)
  }

  // It keeps its own watch, or else gets the saved one.
  claim if succeeds and (old self).watched() is none and newest_save(a, b) is some(save) {
    has_watch_of(save, @contents)
  } else {
    @watched() == (old self).watched()
  }

  claim if newest_save(a, b) is none {
    identical(@contents, Contents { ..old @contents, restored_bits: @contents.restored_bits })
  }

  claim never allocates

  @check()
  if @contents.is_restored() { fail OutOfTurn.already_restored }

  used = newest(a, b)
  match used {
    some(:a) => @start_from(a)
    some(:b) => @start_from(b)
    none => {}
  }

  spec unmarked = @contents
  @contents.mark_restored()
  proof if newest_save(a, b) is some(save) {
    contents.ignores_mark(unmarked, @contents, decode(save))
  }

  Restored { a: state_of(a), b: state_of(b), used }
}

// Returns what to write and where, or none if the newest good save is up to date. `a` and `b` have
// to be what the areas hold now, and not copies from before the last write. It's refused if that
// save has a higher count or a worse severity in any subsystem.
export fn Tally.save(self, a: AreaBytes, b: AreaBytes) -> Save? fails Damage | OutOfTurn {
  claim if not (@check() succeeds) {
    fails Damage
  } else if not @contents.is_restored() {
    fails OutOfTurn.not_restored
  } else if newest_save(a, b) is some(kept) and @contents.is_behind(decode(kept)) {
    fails OutOfTurn.behind
  } else {
    succeeds
  }

  // It never gives bytes to write while it's behind, however it came to be.
  claim if succeeds and newest_save(a, b) is some(kept) { not @contents.is_behind(decode(kept)) }

  claim if succeeds and result is some(save) { save.follows(a, b) }
  claim if @is_intact() and succeeds and result is some(save) { @is_saved_in(save.bytes) } by {
    if result is some(save) { saves.matching_is_exact(save.bytes, @contents) }
  }

  // It isn't behind its own save.
  claim if succeeds and result is some(save) { not @contents.is_behind(decode(save.bytes)) }

  // No change goes unsaved, and no write is wasted.
  claim if @is_intact() and succeeds {
    (result is none) == (newest_save(a, b) is some(kept) and @is_saved_in(kept))
  }

  claim never allocates

  @check()
  if not @contents.is_restored() { fail OutOfTurn.not_restored }
  next_save(@contents, a, b)
}

fn Tally.entry_in(self, slot: Slot) -> Entry? {
  claim if result is some(entry) { pack(entry.fault, entry.phase) == @contents.keys[slot] }

  (fault, phase) = try unpack(@contents.keys[slot])
  Entry { fault, phase, occurrences: @contents.counters.get(slot) }
}
