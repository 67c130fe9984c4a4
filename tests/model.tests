// Compares the tally with a plain version, which keeps every occurrence in lists.
import faulttally {
  Combination, Entry, Fault, Occurrences, OutOfTurn, Outcome, Phase, Severity, Subsystem, Tally,
  Total,
}
import random
import ./storage { Storage, restart }

// Occurrences that all came at one time. Nothing limits the count.
data Burst { time: u32, count: Int }
data History { fault: Fault, phase: Phase, bursts: List<Burst> }
data Model { kept: List<History> = [], folded: List<History> = [], watched: Combination? = none }

fn summary(bursts: [Burst]) -> Occurrences {
  in_order = bursts.map(burst => burst.time).sorted()
  Occurrences {
    count: u16(min(bursts.sum(burst => burst.count), 65_535)),
    first: in_order[0],
    last: in_order[bursts.size - 1],
  }
}

fn History.entry(self) -> Entry {
  Entry { fault: @fault, phase: @phase, occurrences: summary(@bursts) }
}

fn History.worth(self) -> (Int, u32, Int, u8, Int) {
  (Int(@fault.severity), summary(@bursts).last, Int(@fault.subsystem), @fault.code, Int(@phase))
}

fn Model.is_watching(self, history: History) -> Bool {
  @watched == Combination { fault: history.fault, phase: history.phase }
}

// The watched entry is passed over while there's another that's no more serious.
fn Model.next_to_go(self) -> Size {
  others = @kept.filter(history => not @is_watching(history))
  other = others.min_by(history => history.worth()) else panic("only one is watched")
  @kept.find_where(history => Int(history.fault.severity) < Int(other.fault.severity))
    else @find(other.fault, other.phase)
    else panic("it's kept")
}

fn Model.find(self, fault: Fault, phase: Phase) -> Size? {
  @kept.find_where(history => history.fault == fault and history.phase == phase)
}

fn Model.fold(edit self, at: Size) -> Entry {
  history = @kept.remove(at)
  @folded.push(history)
  history.entry()
}

// Returns where the burst's first occurrence goes. The rest follow it there.
fn Model.record(edit self, fault: Fault, phase: Phase, burst: Burst) -> Outcome {
  if @find(fault, phase) is some(at) {
    @kept[at].bursts.push(burst)
    return :counted
  }

  @admit(History { fault, phase, bursts: [burst] })
}

fn Model.admit(edit self, newcomer: History) -> Outcome {
  if @kept.size < 32 {
    @kept.push(newcomer)
    return :added
  }

  at = @next_to_go()
  (held, arriving) = (@kept[at].fault.severity, newcomer.fault.severity)
  gives_way = if @is_watching(newcomer) {
    Int(held) <= Int(arriving)
  } else if @is_watching(@kept[at]) {
    Int(held) < Int(arriving)
  } else {
    held == :minor or Int(held) < Int(arriving)
  }

  if gives_way {
    @kept.push(newcomer)
    return :replaced(@fold(at))
  }

  @folded.push(newcomer)
  :folded
}

fn Model.remove(edit self, fault: Fault, phase: Phase) -> Occurrences? {
  @fold(try @find(fault, phase)).occurrences
}

fn Model.total(self, subsystem: Subsystem) -> Total? {
  histories = @folded.filter(history => history.fault.subsystem == subsystem)
  worst = (try histories.max_by(history => Int(history.fault.severity))).fault.severity
  Total { occurrences: summary(histories.flat_map(history => history.bursts)), worst }
}

// Just above 32, entries come back after they're folded. Well above it, the worst crowd out the
// rest.
type Variety = Int where 1 <= it <= 200

fn draw_combinations(edit rng: random.Rng, variety: Variety) -> List<Combination> {
  List.filled_by(variety, _ => {
    subsystem = Subsystem.all[rng.below(8)]
    fault = Fault { subsystem, code: u8(rng.below(256)), severity: Severity.all[rng.below(3)] }
    Combination { fault, phase: Phase.all[rng.below(8)] }
  })
}

// One call in this many changes the watch, unless it's 0.
const watch_periods = [0, 5, 60]

// A tally and its model, which meet the same faults.
data Machine {
  rng: random.Rng,
  combinations: List<Combination>,
  time_limit: Int,
  watch_period: Int,
  tally: Tally = Tally.new(),
  model: Model = Model {},
  recorded: [Int; 8] = [0; 8],  // How many occurrences each subsystem has had.
}

// The times are in no order, and a coarse clock makes many of them tie.
fn Machine.new(seed: u32, variety: Variety, is_clock_coarse: Bool, watch_period: Int) -> Machine {
  var rng = random.new(seed)
  combinations = draw_combinations(edit rng, variety)
  Machine { rng, combinations, time_limit: if is_clock_coarse { 3 } else { 1 << 32 }, watch_period }
}

fn Machine.draw(edit self) -> Combination { @combinations[@rng.below(@combinations.size)] }

fn Machine.is_watch_due(edit self) -> Bool { @watch_period > 0 and @rng.below(@watch_period) == 0 }

// Watches a combination, or now and then stops watching.
fn Machine.change_watch(edit self, next: Combination) {
  if @rng.below(4) == 0 {
    @tally.stop_watching()
    @model.watched = none
  } else {
    @tally.watch(next.fault, next.phase)
    @model.watched = next
  }
}

fn Machine.record_or_remove(edit self, next: Combination) {
  (fault, phase) = (next.fault, next.phase)
  if @rng.below(10) == 0 {
    expect @tally.remove(fault, phase) == @model.remove(fault, phase)
  } else {
    burst = Burst { time: u32(@rng.below(@time_limit)), count: 1 }
    expect @tally.record(fault, phase, burst.time) == @model.record(fault, phase, burst)
    @recorded[Int(fault.subsystem)] += 1
  }
}

// Makes no calls, a few, or enough to overflow the table.
fn Machine.run(edit self) {
  for _ in 0..[0, 1, 10, 80][@rng.below(4)] {
    next = @draw()
    if @is_watch_due() { @change_watch(next) } else { @record_or_remove(next) }
  }
}

test "the tally agrees with plain lists" (seed: u32, variety: Variety, is_clock_coarse: Bool) {
  var machine = Machine.new(seed, variety, is_clock_coarse, each(watch_periods))
  for _ in 0..400 {
    // A combination that has just been watched comes up at once, so it often needs an entry.
    next = machine.draw()
    if machine.is_watch_due() { machine.change_watch(next) }
    machine.record_or_remove(next)

    expect machine.tally.check() succeeds
    expect machine.tally.watched() == machine.model.watched
    for kept in machine.model.kept {
      expect machine.tally.get(kept.fault, kept.phase) == summary(kept.bursts)
    }
  }

  (tally, model) = (machine.tally, machine.model)
  entries = tally.entries()
  expect entries.size == model.kept.size and model.kept.all(kept => entries.has(kept.entry()))
  for subsystem in Subsystem.all {
    expect tally.total(subsystem) == model.total(subsystem)

    // Every occurrence is counted once, whatever the model says.
    own = entries.filter(entry => entry.fault.subsystem == subsystem)
    in_total = tally.total(subsystem)?.occurrences.count else 0
    expect own.sum(entry => Int(entry.occurrences.count)) + in_total
      == machine.recorded[Int(subsystem)]
  }
}

// Records a burst in both, and returns whether they agree on each of its occurrences.
fn record_in_both(edit tally: Tally, edit model: Model, fault: Fault, burst: Burst) -> Bool {
  outcome = model.record(fault, :idle, burst)
  if tally.record(fault, :idle, burst.time) != outcome { return false }

  repeat: Outcome = if outcome is :folded { :folded } else { :counted }
  for _ in 1..burst.count {
    if tally.record(fault, :idle, burst.time) != repeat { return false }
  }

  true
}

test "the tally agrees with plain lists as its counters saturate" {
  set_time_limit(120s)

  // A minor fault gets an entry and a total to the brink, or past it, before the table fills up.
  (seed, brink) = (each(1, 2), each(65_533, 65_535, 65_537))
  var rng = random.new(seed), tally = Tally.new(), model = Model {}
  for subsystem in [Subsystem.boiler, :pump] {
    flood = Fault { subsystem, code: 0, severity: :minor }
    expect record_in_both(edit tally, edit model, flood, Burst { time: 1000, count: brink })
  }

  drip = Fault { subsystem: :pump, code: 0, severity: :minor }
  expect tally.remove(drip, :idle) == model.remove(drip, :idle)

  // The faults get worse and the times spread out, so the totals keep having something to learn.
  for step in 0..450 {
    severity = Severity.all[rng.below(1 + step / 150)]
    fault = Fault { subsystem: Subsystem.all[rng.below(2)], code: u8(rng.below(60)), severity }
    if rng.below(10) == 0 {
      expect tally.remove(fault, :idle) == model.remove(fault, :idle)
    } else {
      time = u32(if rng.below(2) == 0 { 1000 - step } else { 1000 + step })
      expect record_in_both(edit tally, edit model, fault, Burst { time, count: 1 + rng.below(2) })
    }

    expect Subsystem.all.all(subsystem => tally.total(subsystem) == model.total(subsystem))
    expect model.kept.all(kept => tally.get(kept.fault, :idle) == summary(kept.bursts))
  }

  for subsystem in [Subsystem.boiler, :pump] {
    expect tally.total(subsystem) is some(total) and total.occurrences.is_saturated()
  }
}

fn History.arrival(self) -> (u32, Int, Int, u8, Int) {
  (summary(@bursts).first, -Int(@fault.severity), Int(@fault.subsystem), @fault.code, Int(@phase))
}

fn restored(take saved: Model, start_up: Model) -> Model {
  saved.watched = start_up.watched else saved.watched
  saved.folded += start_up.folded
  var others = List<History>()
  for history in start_up.kept {
    if saved.find(history.fault, history.phase) is some(at) {
      saved.kept[at].bursts += history.bursts
    } else {
      others.push(history)
    }
  }

  for history in others.sorted_by(other => other.arrival()) { _ = saved.admit(history) }
  saved
}

fn Model.describes(self, tally: Tally) -> Bool {
  times = (@kept + @folded).flat_map(history => history.bursts.map(burst => burst.time))
  tally.entries().size == @kept.size
    and @kept.all(kept => tally.get(kept.fault, kept.phase) == summary(kept.bursts))
    and Subsystem.all.all(subsystem => tally.total(subsystem) == @total(subsystem))
    and tally.latest_time() == times.max()
    and tally.watched() == @watched
}

test "the tally agrees with plain lists through restarts and power cuts" (
  seed: u32,
  variety: Variety,
  is_clock_coarse: Bool,
) {
  var machine = Machine.new(seed, variety, is_clock_coarse, each(watch_periods))
  var storage = Storage {}, saved: Model? = none
  for _ in 0..12 {
    machine.tally = Tally.new()
    machine.model = Model {}
    machine.run()
    expect (machine.tally.restore(storage.a, storage.b).used is none) == (saved is none)
    if saved is some(history) { machine.model = restored(history, machine.model) }
    expect machine.tally.check() succeeds
    expect machine.model.describes(machine.tally)

    machine.run()
    next = machine.tally.save(storage.a, storage.b)
    expect (next is none) == (saved is some(history) and history.describes(machine.tally))
    save = next else continue

    // Half the writes are cut short, so some go over what an earlier cut left.
    size = if machine.rng.below(2) == 0 { 512 } else { machine.rng.below(512) }
    erasures: [u8?; 3] = [none, 0, 255]
    storage.write(save, size, erasures[machine.rng.below(3)])
    if size == 512 { saved = machine.model }
  }
}

// What a subsystem's total would be if every entry were folded into it.
fn Model.overall(self, subsystem: Subsystem) -> Total? {
  Model { folded: @kept + @folded }.total(subsystem)
}

fn Model.is_behind(self, saved: Model) -> Bool {
  Subsystem.all.any(subsystem => {
    theirs = saved.overall(subsystem) else return false
    ours = @overall(subsystem) else return true
    theirs.occurrences.count > ours.occurrences.count or Int(theirs.worst) > Int(ours.worst)
  })
}

test "of two tallies that share the areas, just one that's behind is refused" (
  seed: u32,
  variety: Variety,
) {
  var rng = random.new(seed), storage = Storage {}, saved = Model {}
  combinations = draw_combinations(edit rng, variety)
  var machines = List.filled_by(2, _ => {
    Machine { rng: random.new(rng.below(1 << 32)), combinations, time_limit: 100, watch_period: 60 }
  })

  for edit machine in machines { machine.tally = restart(storage) }
  for _ in 0..20 {
    edit machine = machines[rng.below(2)]
    machine.run()
    if machine.model.is_behind(saved) {
      expect storage.save(machine.tally) fails OutOfTurn.behind

      // Now and then it starts again, as README.md says to.
      if rng.below(2) == 0 { continue }
      machine.tally = restart(storage)
      machine.model = saved
    } else {
      expect storage.save(machine.tally) succeeds
      saved = machine.model
    }
  }
}
