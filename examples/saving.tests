import faulttally { Occurrences, area_size }
import system { FakeLog, FakeStdout }
import ../tests/samples { leak }
import ../tests/storage { Storage, after_two_saves, have_same_contents }

type ByteIndex = Int where 0 <= it < area_size
type BitIndex = Int where 0 <= it < 8 * area_size

// What becomes of a write.
type Wear = unworn | takes_nothing | flips(BitIndex) | stops_at(ByteIndex) | is_stuck_at(u8)

data FakeFlash {
  storage: Storage = Storage {},
  wear: Wear = :unworn,
  misread: BitIndex? = none,  // This bit is wrong in the next read of B, and in no other.
}

FakeFlash is Flash {
  fn read(edit self, area: Area) -> AreaBytes {
    if area == :a { return @storage.a }
    if @misread.take() is some(bit) { with_flipped(@storage.b, bit) } else { @storage.b }
  }

  fn write(edit self, area: Area, bytes: AreaBytes) {
    edit target = if area == :a { @storage.a } else { @storage.b }
    match @wear {
      :unworn => target = bytes
      :takes_nothing => {}
      :flips(bit) => target = with_flipped(bytes, bit)
      :stops_at(end) => target[..end].copy_from(bytes[..end])
      :is_stuck_at(byte) => target.fill(byte)
    }
  }
}

fn with_flipped(take bytes: AreaBytes, bit: BitIndex) -> AreaBytes {
  bytes[bit / 8] ^= u8(1) << (bit % 8)
  bytes
}

with Console = FakeStdout.new(), Log = FakeLog.new(), Flash = FakeFlash {}

fn printed() -> List<Text> { Console.out.utf8_lossy().lines().map(line => "{line}") }

test "each start finds one more save" {
  expect main() == 0
  expect printed()
    == ["A is blank, and B is blank", "A is good, and B is blank", "A is good, and B is good"]
}

test "a write that a worn area didn't take is reported, and the other area is spared" {
  var (tally, before) = after_two_saves()
  Flash.storage = before
  Flash.wear = each(:takes_nothing, :flips(800), :unworn)
  _ = tally.record(leak, :idle, 300)
  for _ in 0..2 { save(tally) }
  expect Flash.storage.b == before.b
  expect printed()
    == List.filled(if Flash.wear == :unworn { 0 } else { 2 }, "The write to area a failed")
}

test "however writes go wrong, a restart has the last save that wasn't reported" (
  writes: List<Wear>,
) {
  var tally = start_up(), kept = copy tally
  for time, wear in writes {
    Flash.wear = wear
    _ = tally.record(leak, :idle, u32(time))
    Console.out.clear()
    save(tally)
    expect printed().is_empty() == (wear == :unworn)
    if printed().is_empty() { kept = tally }
    expect have_same_contents(start_up(), kept)
  }
}

test "whichever bit is misread once, the area is spoiled, and no wrong entry is restored" {
  Flash.storage = after_two_saves().1
  for bit in 0..8 * area_size {
    Flash.misread = bit
    Console.out.clear()
    tally = start_up()
    expect printed() == ["A is good, and B is spoiled"]
    expect tally.entries().size == 1 and tally.get(stalled, :idle)?.count == 1
  }
}

test "a clock that would pass the highest time stays there, and the example goes on saving" {
  bad_time = u32(each(4_294_967_295, 4_294_966_096))
  var tally = start_up()
  _ = tally.record(stalled, :idle, bad_time)
  _ = tally.remove(stalled, :idle)
  save(tally)

  for count in 1..=3 {
    switch_on()
    restarted = start_up()
    expect restarted.get(stalled, :extraction)
      == Occurrences { count: u16(count), first: 4_294_967_295, last: 4_294_967_295 }
    expect restarted.total(:pump)?.occurrences
      == Occurrences { count: 1, first: bad_time, last: bad_time }
  }
}

test "a tally that's behind is read out, and a new one is restored" {
  before = after_two_saves().1
  Flash.storage = before
  Flash.misread = 800
  switch_on()
  expect Flash.storage == before
  expect printed() is [
    "A is good, and B is spoiled",
    "The tally is behind the newest save. It had:",
    one,
    other,
    "A is good, and B is good",
  ] and one.contains("extraction") != other.contains("extraction")
}
