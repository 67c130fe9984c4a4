// The firmware's side of saving, for the tests to share.
import faulttally { Area, AreaBytes, Restored, Save, Subsystem, Tally, area_size }
import ./samples { overheated, stalled }

pub const erased: AreaBytes = [255; area_size]
pub const zeroed: AreaBytes = [0; area_size]

pub data Storage { a: AreaBytes = erased, b: AreaBytes = zeroed }

// The power fails once `size` bytes have been written.
pub fn Storage.write(edit self, save: Save, size: Size = area_size, erased_to: u8? = none) {
  edit area = if save.area == :a { @a } else { @b }
  if erased_to is some(byte) { area.fill(byte) }
  area[..size].copy_from(save.bytes[..size])
}

// Writes a whole save, and returns where, or none if there was nothing to write.
pub fn Storage.save(edit self, tally: Tally) -> Area? {
  save = try tally.save(@a, @b)
  @write(save)
  save.area
}

// A new tally, restored from the storage. A test may say what the restore has to report.
pub fn restart(storage: Storage = Storage {}, reporting: Restored? = none) -> Tally {
  var tally = Tally.new()
  restored = tally.restore(storage.a, storage.b)
  if reporting is some(expected) { expect restored == expected }
  tally
}

// A has the tally's save, and B is blank. The tally has to have been restored.
pub fn storage_with(tally: Tally) -> Storage {
  var storage = Storage {}
  expect storage.save(tally) == :a
  storage
}

pub fn have_same_contents(one: Tally, other: Tally) -> Bool {
  one.watched() == other.watched() and have_same_entries_and_totals(one, other)
}

pub fn have_same_entries_and_totals(one: Tally, other: Tally) -> Bool {
  entries = one.entries()
  entries.size == other.entries().size
    and entries.all(entry => other.get(entry.fault, entry.phase) == entry.occurrences)
    and Subsystem.all.all(subsystem => one.total(subsystem) == other.total(subsystem))
}

// A has one stall, and B has three of a critical fault as well. The tally made both saves.
pub fn after_two_saves() -> (Tally, Storage) {
  var storage = Storage {}, tally = restart(storage)
  _ = tally.record(stalled, :idle, 100)
  expect storage.save(tally) == :a
  for time in [200, 210, 220] { _ = tally.record(overheated, :idle, u32(time)) }
  expect storage.save(tally) == :b
  (tally, storage)
}
