// Compares the tally with a plain version, which keeps the time of every occurrence in lists.
import faulttally { Entry, Fault, Occurrences, Outcome, Phase, Severity, Subsystem, Tally, Total }
import random

data History { fault: Fault, phase: Phase, times: List<u32> }
data Model { kept: List<History> = [], folded: List<History> = [] }

fn summary(times: [u32]) -> Occurrences {
  in_order = times.sorted()
  Occurrences {
    count: u16(min(times.size, 65_535)),
    first: in_order[0],
    last: in_order[times.size - 1],
  }
}

fn History.entry(self) -> Entry {
  Entry { fault: @fault, phase: @phase, occurrences: summary(@times) }
}

fn History.worth(self) -> (Int, u32, Int, u8, Int) {
  (Int(@fault.severity), summary(@times).last, Int(@fault.subsystem), @fault.code, Int(@phase))
}

fn Model.find(self, fault: Fault, phase: Phase) -> Size? {
  @kept.find_where(history => history.fault == fault and history.phase == phase)
}

fn Model.fold(edit self, at: Size) -> Entry {
  history = @kept.remove(at)
  @folded.push(history)
  history.entry()
}

fn Model.record(edit self, fault: Fault, phase: Phase, time: u32) -> Outcome {
  if @find(fault, phase) is some(at) {
    @kept[at].times.push(time)
    return :counted
  }

  newcomer = History { fault, phase, times: [time] }
  if @kept.size < 32 {
    @kept.push(newcomer)
    return :added
  }

  at = @kept.find_min_by(history => history.worth()) else panic("the model is full")
  held = @kept[at].fault.severity
  if held == :minor or Int(held) < Int(fault.severity) {
    @kept.push(newcomer)
    return :replaced(@fold(at))
  }

  @folded.push(newcomer)
  :folded
}

fn Model.remove(edit self, fault: Fault, phase: Phase) -> Occurrences? {
  @fold(try @find(fault, phase)).occurrences
}

fn Model.total(self, subsystem: Subsystem) -> Total? {
  histories = @folded.filter(history => history.fault.subsystem == subsystem)
  worst = (try histories.max_by(history => Int(history.fault.severity))).fault.severity
  Total { occurrences: summary(histories.flat_map(history => history.times)), worst }
}

// Just above 32, entries come back after they're folded. Well above it, the worst crowd out the
// rest.
type Variety = Int where 1 <= it <= 200

test "the tally agrees with plain lists" (seed: u32, variety: Variety, is_clock_coarse: Bool) {
  var rng = random.new(seed), tally = Tally.new(), model = Model {}, recorded = [0; 8]
  combinations = List.filled_by(variety, _ => {
    subsystem = Subsystem.all[rng.below(8)]
    fault = Fault { subsystem, code: u8(rng.below(256)), severity: Severity.all[rng.below(3)] }
    (fault, Phase.all[rng.below(8)])
  })

  for _ in 0..400 {
    (fault, phase) = combinations[rng.below(variety)]
    if rng.below(10) == 0 {
      expect tally.remove(fault, phase) == model.remove(fault, phase)
    } else {
      // The times are in no order, and a coarse clock makes many of them tie.
      time = u32(rng.below(if is_clock_coarse { 3 } else { 1 << 32 }))
      expect tally.record(fault, phase, time) == model.record(fault, phase, time)
      recorded[Int(fault.subsystem)] += 1
    }

    expect tally.check() succeeds
    for kept in model.kept {
      expect tally.get(kept.fault, kept.phase) == summary(kept.times)
    }
  }

  entries = tally.entries()
  expect entries.size == model.kept.size and model.kept.all(kept => entries.has(kept.entry()))
  for subsystem in Subsystem.all {
    expect tally.total(subsystem) == model.total(subsystem)

    // Every occurrence is counted once, whatever the model says.
    own = entries.filter(entry => entry.fault.subsystem == subsystem)
    in_total = tally.total(subsystem)?.occurrences.count else 0
    expect own.sum(entry => Int(entry.occurrences.count)) + in_total == recorded[Int(subsystem)]
  }
}
