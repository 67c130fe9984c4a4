// A save's bytes, whose layout is in README.md. A save has no links, and its entries are in no
// order, so it doesn't depend on the hash function.

import ./checksum { checksum }
import ./counters { Occurrences }
import ./fault { Severity, Subsystem, level_of }
import ./slots { Slots, capacity }
import ./totals { Total }

// How many bytes each lasting area has.
export const area_size = 512

pub type AreaBytes = [u8; area_size]

const format_at = 1
const number_at = 4
const rows_at = 8
const checksum_at = 507
pub const last_at = area_size - 1

const format: [u8; 3] = ['F', 'T', '1']
const row_size = 12
const row_count = capacity + Subsystem.all.size

type RowIndex = Int where 0 <= it < row_count

// An entry, whose label is its key, or a total, whose label is its worst severity.
data Row { label: u16, occurrences: Occurrences }

const empty_row = Row { label: 0, occurrences: Occurrences { count: 0, first: 0, last: 0 } }

fn Row.is_empty(self) -> Bool { @occurrences.count == 0 }

// Makes a save that begins and ends with `stamp`.
pub fn encode(slots: Slots, number: u32, stamp: u8) -> AreaBytes {
  var bytes: AreaBytes = [0; area_size]
  for at in 0..row_count { write_row(edit bytes, at, row_for(slots, at)) }

  bytes[0] = stamp
  bytes[format_at..number_at].copy_from(format)
  bytes.store_le32(number_at, number)
  bytes[last_at] = stamp
  bytes.store_le32(checksum_at, checksum(bytes[..checksum_at]))
  bytes
}

// Whether the bytes are a whole save.
pub fn is_whole(bytes: AreaBytes) -> Bool {
  bytes[0] == bytes[last_at]
    and bytes[format_at..number_at] == format
    and bytes.load_le32(checksum_at) == checksum(bytes[..checksum_at])
    and has_proper_rows(bytes)
}

// A checksum can match by chance, so it isn't trusted to keep bad keys out of the table.
fn has_proper_rows(bytes: AreaBytes) -> Bool {
  every at in 0..row_count {
    read_row(bytes, at).is_empty() or has_proper_label(bytes, at)
  }
}

fn has_proper_label(bytes: AreaBytes, at: RowIndex) -> Bool {
  label = read_row(bytes, at).label
  if at >= capacity { return label < Severity.all.size }

  level_of(label) > 0 and every earlier in 0..at {
    read_row(bytes, earlier).is_empty() or read_row(bytes, earlier).label != label
  }
}

pub fn number_of(save: AreaBytes) -> u32 { save.load_le32(number_at) }

// Builds the table that a whole save describes.
pub fn decode(save: AreaBytes) -> Slots {
  var slots = Slots.new()
  for at in 0..capacity {
    row = read_row(save, at)
    if not row.is_empty() { slots.insert(row.label, row.occurrences, slots.weakest()) }
  }

  for subsystem in Subsystem.all {
    if total_in(save, subsystem) is some(total) { slots.totals.combine(subsystem, total) }
  }

  slots
}

// Whether a save has just a table's entries and totals, whichever slots they're in.
pub fn matches(save: AreaBytes, slots: Slots) -> Bool {
  (Subsystem.all.all(subsystem => total_in(save, subsystem) == slots.totals.get(subsystem)))
    and every at in 0..capacity {
      (saved, held) = (read_row(save, at), row_for(slots, at))
      (saved.is_empty() or any slot in 0..capacity { row_for(slots, slot) == saved })
        and (held.is_empty() or any row in 0..capacity { read_row(save, row) == held })
    }
}

fn total_in(save: AreaBytes, subsystem: Subsystem) -> Total? {
  row = read_row(save, capacity + Int(subsystem))
  if row.is_empty() { return none }
  Total { occurrences: row.occurrences, worst: try Severity.all.get(row.label) }
}

fn row_for(slots: Slots, at: RowIndex) -> Row {
  if at >= capacity {
    total = slots.totals.get(Subsystem.all[at - capacity]) else return empty_row
    return Row { label: u16(Int(total.worst)), occurrences: total.occurrences }
  }

  // A vacant slot still has the counter of the entry that left it.
  if slots.is_vacant(at) { return empty_row }
  Row { label: slots.keys[at], occurrences: slots.counters.get(at) }
}

fn read_row(bytes: AreaBytes, at: RowIndex) -> Row {
  start = rows_at + at * row_size
  Row {
    label: bytes.load_le16(start),
    occurrences: Occurrences {
      count: bytes.load_le16(start + 2),
      first: bytes.load_le32(start + 4),
      last: bytes.load_le32(start + 8),
    },
  }
}

fn write_row(edit bytes: AreaBytes, at: RowIndex, row: Row) {
  start = rows_at + at * row_size
  bytes.store_le16(start, row.label)
  bytes.store_le16(start + 2, row.occurrences.count)
  bytes.store_le32(start + 4, row.occurrences.first)
  bytes.store_le32(start + 8, row.occurrences.last)
}
