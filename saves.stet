// A save's bytes, whose layout is in docs/layout.md. A save has no links, and its entries are in no
// order, so it doesn't depend on the hash function.

part proofs/rows

import crc
import ./checksum { checksum }
import ./contents { Contents, capacity, share }
import ./counters { Occurrences }
import ./fault { Severity, Subsystem, level_of, subsystem_of, unpack }
import ./totals { Total }

// How many bytes each lasting area has.
export const area_size = 512

pub type AreaBytes = [u8; area_size]

const format_at = 1
const number_at = 4
const rows_at = 8
const watch_at = 488  // Saves from before there was a watch have zeros here, which is none.
const checksum_at = 507
pub const last_at = area_size - 1

const format: [u8; 3] = ['F', 'T', '1']
const row_size = 12
const row_count = capacity + Subsystem.all.size

type RowIndex = Int where 0 <= it < row_count

// An entry, whose label is its key, or a total, whose label is its worst severity.
data Row { label: u16, occurrences: Occurrences }

const empty_row = Row { label: 0, occurrences: Occurrences { count: 0, first: 0, last: 0 } }

fn Row.is_empty(self) -> Bool { @occurrences.count == 0 }

// What one of the totals' rows holds.
fn Row.total(self) -> Total? {
  if @is_empty() { return none }
  Total { occurrences: @occurrences, worst: try Severity.all.get(@label) }
}

// Makes a save that begins and ends with `stamp`.
pub fn encode(contents: Contents, number: u32, stamp: u8) -> AreaBytes {
  claim result[0] == stamp and result[last_at] == stamp and number_of(result) == number
  claim if contents.is_sound() { is_whole(result) }
  claim matches(result, contents)
  claim if contents.is_sound() { not contents.is_behind(decode(result)) }

  var bytes: AreaBytes = [0; area_size]
  for at in 0..row_count {
    invariant every done in 0..at { read_row(bytes, done) == row_for(contents, done) }

    write_row(edit bytes, at, row_for(contents, at))
  }

  bytes[0] = stamp
  bytes[format_at..number_at].copy_from(format)
  bytes.store_le32(number_at, number)
  bytes.store_le16(watch_at, contents.watch)
  bytes[last_at] = stamp
  bytes.store_le32(checksum_at, checksum(bytes[..checksum_at]))
  prove every at in 0..row_count { read_row(bytes, at) == row_for(contents, at) }
  proof if contents.is_sound() { keeps_up_with_own_rows(bytes, contents) }
  bytes
}

// Whether the bytes are a whole save.
pub fn is_whole(bytes: AreaBytes) -> Bool {
  bytes[0] == bytes[last_at]
    and bytes[format_at..number_at] == format
    and bytes.load_le32(checksum_at) == checksum(bytes[..checksum_at])
    and has_proper_rows(bytes)
}

// A checksum can match by chance, so it isn't trusted to keep bad keys out of the table.
fn has_proper_rows(bytes: AreaBytes) -> Bool {
  every at in 0..row_count {
    read_row(bytes, at).is_empty() or has_proper_label(bytes, at)
  }
}

fn has_proper_label(bytes: AreaBytes, at: RowIndex) -> Bool {
  label = read_row(bytes, at).label
  if at >= capacity { return label < Severity.all.size }

  level_of(label) > 0 and every earlier in 0..at {
    read_row(bytes, earlier).is_empty() or read_row(bytes, earlier).label != label
  }
}

pub fn number_of(save: AreaBytes) -> u32 { save.load_le32(number_at) }

pub fn watch_in(save: AreaBytes) -> u16 { save.load_le16(watch_at) }

// Builds the contents that a whole save describes.
pub fn decode(save: AreaBytes) -> Contents {
  proved require is_whole(save)

  claim result.is_sound() and result.has_counts() and result.totals.is_intact()
  claim is_save_of(save, result) and result.watch == watch_in(save)
  claim every subsystem: Subsystem {
    result.count_in_entries(subsystem)
      == count_before(subsystem, capacity, at => read_row(save, at))
  }

  var contents = Contents.new()
  for at in 0..capacity {
    // The table has just the rows so far, and room for the rest.
    invariant contents.is_sound() and contents.vacancies() >= capacity - at
    invariant every key: u16 { contents.stored(key) == entry_before(save, key, at) }
    invariant every subsystem: Subsystem {
      contents.count_in_entries(subsystem)
        == count_before(subsystem, at, done => read_row(save, done))
    }

    row = read_row(save, at)
    proof looks_up(save, row.label, at)
    if not row.is_empty() {
      contents.insert(row.label, row.occurrences, contents.first_vacant())
    }
  }

  for at, subsystem in Subsystem.all {
    invariant contents.totals.is_intact() and every other: Subsystem {
      contents.totals.get(other) == if Int(other) < at { total_in(save, other) } else { none }
    }

    if total_in(save, subsystem) is some(total) {
      contents.totals.add(subsystem, total.worst, total.occurrences)
    }
  }

  contents.watch = watch_in(save)
  contents
}

// Whether a save has just a tally's watch, entries and totals, whichever slots they're in.
pub fn matches(save: AreaBytes, contents: Contents) -> Bool {
  unpack(watch_in(save)) == unpack(contents.watch)
    and (Subsystem.all.all(
      subsystem => total_in(save, subsystem) == contents.totals.get(subsystem)
    ))
    and every at in 0..capacity {
      (saved, held) = (read_row(save, at), row_for(contents, at))
      (saved.is_empty() or any slot in 0..capacity { row_for(contents, slot) == saved })
        and (held.is_empty() or any row in 0..capacity { read_row(save, row) == held })
    }
}

// Whether a tally is behind a save, which then has a higher count or a worse severity in some
// subsystem. It goes by the rows, since decoding them would put another 512 bytes on the stack.
pub fn is_behind_save(contents: Contents, save: AreaBytes) -> Bool {
  proved require is_whole(save)

  claim if contents.is_sound() { result == contents.is_behind(decode(save)) }

  for done, subsystem in Subsystem.all {
    invariant every other: Subsystem {
      if contents.is_sound() and Int(other) < done { contents.keeps_up_in(other, decode(save)) }
    }

    saved = overall(subsystem, at => read_row(save, at))
    held = overall(subsystem, at => row_for(contents, at))
    proof sums_up_save(saved, subsystem, save)
    proof if contents.is_sound() { sums_up_contents(held, subsystem, contents) }
    if saved.count > held.count or saved.level > held.level { return true }
  }

  false
}

// A subsystem's entries and total, taken together. `level` is the worst among them, or 0 for none.
data Overall { count: u16, level: Int }

fn overall(subsystem: Subsystem, row_at: pure fn(RowIndex) -> Row) -> Overall {
  claim result.sums_up(subsystem, capacity, row_at)

  total = row_at(capacity + Int(subsystem)).total()
  var count = total?.occurrences.count else 0
  var level = total?.worst.level() else 0
  for at in 0..capacity {
    invariant Overall { count, level }.sums_up(subsystem, at, row_at)

    entry = row_at(at)
    if entry.is_empty() or subsystem_of(entry.label) != subsystem { continue }
    count = count.saturating_add(entry.occurrences.count)
    level = max(level, level_of(entry.label))
  }

  Overall { count, level }
}

fn total_in(save: AreaBytes, subsystem: Subsystem) -> Total? {
  read_row(save, capacity + Int(subsystem)).total()
}

fn row_for(contents: Contents, at: RowIndex) -> Row {
  if at >= capacity {
    total = contents.totals.get(Subsystem.all[at - capacity]) else return empty_row
    return Row { label: u16(Int(total.worst)), occurrences: total.occurrences }
  }

  // A vacant slot still has the counter of the entry that left it.
  if contents.is_vacant(at) { return empty_row }
  Row { label: contents.keys[at], occurrences: contents.counters.get(at) }
}

fn read_row(bytes: AreaBytes, at: RowIndex) -> Row {
  start = rows_at + at * row_size
  Row {
    label: bytes.load_le16(start),
    occurrences: Occurrences {
      count: bytes.load_le16(start + 2),
      first: bytes.load_le32(start + 4),
      last: bytes.load_le32(start + 8),
    },
  }
}

fn write_row(edit bytes: AreaBytes, at: RowIndex, row: Row) {
  claim every other in 0..row_count {
    read_row(bytes, other) == if other == at { row } else { read_row(old bytes, other) }
  }

  start = rows_at + at * row_size
  bytes.store_le16(start, row.label)
  bytes.store_le16(start + 2, row.occurrences.count)
  bytes.store_le32(start + 4, row.occurrences.first)
  bytes.store_le32(start + 8, row.occurrences.last)
}

// Whether a save has just a tally's entries and totals.
pub spec fn is_save_of(save: AreaBytes, contents: Contents) -> Bool {
  (every key: u16 { entry_before(save, key, capacity) == contents.stored(key) })
    and every subsystem: Subsystem { total_in(save, subsystem) == contents.totals.get(subsystem) }
}

pub spec fn has_watch_of(save: AreaBytes, contents: Contents) -> Bool {
  unpack(watch_in(save)) == unpack(contents.watch)
}

// What the rows before `end` have for a key.
spec fn entry_before(save: AreaBytes, key: u16, end: Int) -> Occurrences? {
  claim if result is some(occurrences) { occurrences.count > 0 }

  if not (0 < end <= capacity) { return none }
  row = read_row(save, end - 1)
  if row.is_for(key) { row.occurrences } else { entry_before(save, key, end - 1) }
}

spec fn Row.is_for(self, key: u16) -> Bool { not @is_empty() and @label == key }
