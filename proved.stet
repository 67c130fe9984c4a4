// The rule that spans several calls: a save, a power cut and a restart. None of this is built.

import ./areas { newest_save }
import ./faulttally { AreaBytes, Fault, Phase, Subsystem, Tally, area_size }
import ./saves { is_whole, last_at }

type ByteCount = Int where 0 <= it <= area_size
pub type Erasure = skipped | to_zeros | to_ones

// A restart gives the tally that was saved if every byte was written, and otherwise just what a
// restart would have given before. The areas may begin with any bytes at all.
pub fn survives_power_cut(
  tally: Tally,
  a: AreaBytes,
  b: AreaBytes,
  erasure: Erasure,
  written: ByteCount,
) -> ProofOnly<Bool> {
  claim if tally.is_intact() and tally.save(a, b) succeeds { succeeds and result }
  claim never panics

  before = restart(a, b)
  save = tally.save(a, b) else return proof_only(have_same_contents(before, tally))
  after = match save.area {
    :a => restart(overwrite(a, save.bytes, erasure, written), b)
    :b => restart(a, overwrite(b, save.bytes, erasure, written))
  }

  proof_only(have_same_contents(after, if written == area_size { tally } else { before }))
}

fn restart(a: AreaBytes, b: AreaBytes) -> Tally {
  claim succeeds and result.check() succeeds and came_from(result, newest_save(a, b))

  var tally = Tally.new()
  _ = tally.restore(a, b)
  tally
}

fn overwrite(
  take area: AreaBytes,
  bytes: AreaBytes,
  erasure: Erasure,
  written: ByteCount,
) -> AreaBytes {
  claim if written == area_size { result == bytes }

  // An unfinished write leaves no whole save, unless it hasn't touched the area.
  claim if written < area_size
      and bytes[0] != 0
      and bytes[0] != 255
      and bytes[0] != (old area)[last_at] {
    result == old area or not is_whole(result)
  }

  match erasure {
    :skipped => {}
    :to_zeros => area.fill(0)
    :to_ones => area.fill(255)
  }

  area[..written].copy_from(bytes[..written])
  area
}

spec fn came_from(tally: Tally, save: AreaBytes?) -> Bool {
  if save is some(bytes) {
    tally.is_saved_in(bytes)
  } else {
    have_same_contents(tally, Tally.new())
  }
}

spec fn have_same_contents(one: Tally, other: Tally) -> Bool {
  one.watched() == other.watched()
    and (every fault: Fault, phase: Phase {
      one.get(fault, phase) returns found and other.get(fault, phase) returns also and found == also
    })
    and every subsystem: Subsystem { one.total(subsystem) == other.total(subsystem) }
}
