// What a save's rows amount to, and what its checksum notices.

part of saves

pub proof fn changed_byte_spoils(save: AreaBytes, changed: AreaBytes, at: Size, byte: u8) {
  require is_whole(save), at < area_size, byte != save[at], changed == save.with_item_at(at, byte)

  claim not is_whole(changed)
  claim not changed.all(each => each == 0) and not changed.all(each => each == 255)

  if at < checksum_at {
    crc.crc32_shows_change(0, save[..checksum_at], at, byte)
    prove changed[..checksum_at] == save[..checksum_at].with_item_at(at, byte)
  } else {
    prove changed[..checksum_at] == save[..checksum_at]
  }
}

// Comparing a row at a time gives the same answer as comparing by key.
pub proof fn matching_is_exact(save: AreaBytes, slots: Slots) {
  require is_whole(save), slots.is_sound(), slots.has_counts()

  claim matches(save, slots) == (is_save_of(save, slots) and has_watch_of(save, slots))

  prove every key: u16 { is_looked_up(save, key, capacity) } by { looks_up(save, key, capacity) }
  prove every slot, key in slots.keys {
    slots.is_vacant(slot) or slots.stored(key) == slots.counters.get(slot)
  }

  if is_save_of(save, slots) and has_watch_of(save, slots) {
    prove every at in 0..capacity {
      read_row(save, at).is_empty()
        or any slot in 0..capacity { row_for(slots, slot) == read_row(save, at) }
    } by {
      row = read_row(save, at)
      prove row.is_empty() or slots.stored(row.label) == row.occurrences
      if slots.keys.find(row.label) is some(slot) {
        prove row.is_empty() or row_for(slots, slot) == row
      }
    }

    prove every slot in 0..capacity {
      row_for(slots, slot).is_empty()
        or any at in 0..capacity { read_row(save, at) == row_for(slots, slot) }
    } by {
      looks_up(save, slots.keys[slot], capacity)
    }

    prove matches(save, slots)
  }
}

// Whether a key's entry is its one row, if it has one.
spec fn is_looked_up(save: AreaBytes, key: u16, end: RowIndex) -> Bool {
  (every at in 0..end {
    if read_row(save, at).is_for(key) {
      entry_before(save, key, end) == read_row(save, at).occurrences
    }
  })
    and (entry_before(save, key, end) is none
      or any at in 0..end { read_row(save, at).is_for(key) })
}

proof fn looks_up(save: AreaBytes, key: u16, end: RowIndex) {
  require has_proper_rows(save), end <= capacity
  decreases end

  claim is_looked_up(save, key, end)

  if end > 0 { looks_up(save, key, end - 1) }
}
