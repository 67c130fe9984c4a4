// What a save's rows amount to, and what its checksum notices.

part of saves

pub proof fn changed_byte_spoils(save: AreaBytes, changed: AreaBytes, at: Size, byte: u8) {
  require is_whole(save), at < area_size, byte != save[at], changed == save.with_item_at(at, byte)

  claim not is_whole(changed)
  claim not changed.all(each => each == 0) and not changed.all(each => each == 255)

  if at < checksum_at {
    crc.crc32_shows_change(0, save[..checksum_at], at, byte)
    prove changed[..checksum_at] == save[..checksum_at].with_item_at(at, byte)
  } else {
    prove changed[..checksum_at] == save[..checksum_at]
  }
}

// Comparing a row at a time gives the same answer as comparing by key.
pub proof fn matching_is_exact(save: AreaBytes, contents: Contents) {
  require is_whole(save), contents.is_sound(), contents.has_counts()

  claim matches(save, contents) == (is_save_of(save, contents) and has_watch_of(save, contents))

  prove every key: u16 { is_looked_up(save, key, capacity) } by { looks_up(save, key, capacity) }
  prove every slot, key in contents.keys {
    contents.is_vacant(slot) or contents.stored(key) == contents.counters.get(slot)
  }

  if is_save_of(save, contents) and has_watch_of(save, contents) {
    prove every at in 0..capacity {
      read_row(save, at).is_empty()
        or any slot in 0..capacity { row_for(contents, slot) == read_row(save, at) }
    } by {
      row = read_row(save, at)
      prove row.is_empty() or contents.stored(row.label) == row.occurrences
      if contents.keys.find(row.label) is some(slot) {
        prove row.is_empty() or row_for(contents, slot) == row
      }
    }

    prove every slot in 0..capacity {
      row_for(contents, slot).is_empty()
        or any at in 0..capacity { read_row(save, at) == row_for(contents, slot) }
    } by {
      looks_up(save, contents.keys[slot], capacity)
    }

    prove matches(save, contents)
  }
}

// Whether a key's entry is its one row, if it has one.
spec fn is_looked_up(save: AreaBytes, key: u16, end: RowIndex) -> Bool {
  (every at in 0..end {
    if read_row(save, at).is_for(key) {
      entry_before(save, key, end) == read_row(save, at).occurrences
    }
  })
    and (entry_before(save, key, end) is none
      or any at in 0..end { read_row(save, at).is_for(key) })
}

proof fn looks_up(save: AreaBytes, key: u16, end: RowIndex) {
  require has_proper_rows(save), end <= capacity
  decreases end

  claim is_looked_up(save, key, end)

  if end > 0 { looks_up(save, key, end - 1) }
}

// Whether it's a subsystem's total, with its entries in the rows before `end`.
spec fn Overall.sums_up(
  self,
  subsystem: Subsystem,
  end: Int,
  row_at: pure fn(RowIndex) -> Row,
) -> Bool {
  total = row_at(capacity + Int(subsystem)).total()
  @count == min((total?.occurrences.count else 0) + count_before(subsystem, end, row_at), 65_535)
    and @level == max(total?.worst.level() else 0, level_before(subsystem, end, row_at))
}

// How many of a subsystem's occurrences are in the entries' rows before `end`.
spec fn count_before(subsystem: Subsystem, end: Int, row_at: pure fn(RowIndex) -> Row) -> Int {
  if not (0 < end <= capacity) { return 0 }
  count_before(subsystem, end - 1, row_at) + row_at(end - 1).share(subsystem)
}

// The worst level in those rows.
spec fn level_before(subsystem: Subsystem, end: Int, row_at: pure fn(RowIndex) -> Row) -> Int {
  claim 0 <= result <= 3
  claim every at in 0..capacity {
    if at < end <= capacity { row_at(at).level_in(subsystem) <= result }
  }

  claim result == 0 or any at in 0..capacity { row_at(at).level_in(subsystem) == result }

  if not (0 < end <= capacity) { return 0 }
  max(level_before(subsystem, end - 1, row_at), row_at(end - 1).level_in(subsystem))
}

spec fn Row.share(self, subsystem: Subsystem) -> Int {
  if subsystem_of(@label) == subsystem { Int(@occurrences.count) } else { 0 }
}

spec fn Row.level_in(self, subsystem: Subsystem) -> Int {
  if @share(subsystem) > 0 { level_of(@label) } else { 0 }
}

spec fn Overall.describes(self, subsystem: Subsystem, contents: Contents) -> Bool {
  @count == contents.capped_sum(subsystem)
    and 0 <= @level <= 3
    and every level in 1..=3 { contents.reaches(subsystem, level) == (@level >= level) }
}

proof fn sums_up_contents(held: Overall, subsystem: Subsystem, contents: Contents) {
  require contents.is_sound(), held.sums_up(subsystem, capacity, at => row_for(contents, at))

  claim held.describes(subsystem, contents)

  counts_rows(contents, subsystem, capacity)
  finds_worst(contents, subsystem, at => row_for(contents, at))
}

proof fn sums_up_save(saved: Overall, subsystem: Subsystem, save: AreaBytes) {
  require is_whole(save), saved.sums_up(subsystem, capacity, at => read_row(save, at))

  claim saved.describes(subsystem, decode(save))

  prove every key: u16 { is_looked_up(save, key, capacity) } by { looks_up(save, key, capacity) }

  finds_worst(decode(save), subsystem, at => read_row(save, at))
}

// Going by the rows gives the same worst level as going by the keys.
proof fn finds_worst(contents: Contents, subsystem: Subsystem, row_at: pure fn(RowIndex) -> Row) {
  require every at in 0..capacity {
    row_at(at).is_empty() or contents.has_counted(row_at(at).label)
  }

  require every key: u16 {
    if contents.has_counted(key) {
      any at in 0..capacity { row_at(at).is_for(key) }
    }
  }

  claim every level in 1..=3 {
    contents.has_entry_reaching(subsystem, level)
      == (level_before(subsystem, capacity, row_at) >= level)
  }
}

proof fn counts_rows(contents: Contents, subsystem: Subsystem, end: RowIndex) {
  require end <= capacity
  decreases end

  claim count_before(subsystem, end, at => row_for(contents, at)) == range_list(0, end)
    .sum(slot => share(contents.keys, contents.counters.counts, slot, subsystem))

  if end > 0 { counts_rows(contents, subsystem, end - 1) }
}

proof fn keeps_up_with_own_rows(save: AreaBytes, contents: Contents) {
  require is_whole(save), contents.is_sound()
  require every at in 0..row_count { read_row(save, at) == row_for(contents, at) }

  claim not contents.is_behind(decode(save))

  prove every subsystem: Subsystem { contents.keeps_up_in(subsystem, decode(save)) } by {
    prove every end in 0..=capacity {
      count_before(subsystem, end, at => read_row(save, at))
          == count_before(subsystem, end, at => row_for(contents, at))
        and level_before(subsystem, end, at => read_row(save, at))
          == level_before(subsystem, end, at => row_for(contents, at))
    }

    both = overall(subsystem, at => read_row(save, at))
    sums_up_save(both, subsystem, save)
    sums_up_contents(both, subsystem, contents)
  }
}
