// Checks what only the built library can show. Each test has a machine of its own.
#include "faulttally.h"
#include <assert.h>
#include <stdio.h>
#include <string.h>

_Static_assert(sizeof(faulttally_Tally) <= 512, "a tally has to fit in half a kilobyte");
_Static_assert(sizeof(faulttally_SaveOrNoneOrDamageOrOutOfTurn) <= 528, "README.md says so");
_Static_assert(faulttally_stet_own_stack <= 1536, "the library's own frames have grown");

// The areas are in RAM, so they can be passed in place.
typedef struct {
  faulttally_Tally tally;
  faulttally_U8Array512 a, b;
} Machine;

static const faulttally_Phase extraction = faulttally_Phase_extraction;

static const faulttally_Fault overheated = {
    .subsystem = faulttally_Subsystem_boiler, .code = 1, .severity = faulttally_Severity_critical};

static faulttally_Fault low_flow(int code) {
  return (faulttally_Fault){.subsystem = faulttally_Subsystem_pump,
                            .code = (uint8_t)code,
                            .severity = faulttally_Severity_minor};
}

// Its areas are blank, and its tally hasn't been restored.
static Machine new_machine(void) {
  Machine machine = {0};
  faulttally_Tally_new(&machine.tally);
  return machine;
}

static void record(Machine *machine, faulttally_Fault fault, uint32_t time) {
  faulttally_OutcomeOrDamage outcome =
      faulttally_Tally_record(&machine->tally, &fault, extraction, time);
  assert(outcome.kind == faulttally_OutcomeOrDamage_ok);
}

// Records 100 minor faults ten times each, which overflows the table.
static void flood(Machine *machine, uint32_t start) {
  for (int i = 0; i < 1000; i++) record(machine, low_flow(i % 100), start + (uint32_t)i);
}

static faulttally_OccurrencesOrNone get(const Machine *machine, faulttally_Fault fault) {
  faulttally_OccurrencesOrNoneOrDamage found =
      faulttally_Tally_get(&machine->tally, &fault, extraction);
  assert(found.kind == faulttally_OccurrencesOrNoneOrDamage_ok);
  return found.ok;
}

static bool is_sound(const Machine *machine) {
  return faulttally_Tally_check(&machine->tally).kind == faulttally_NothingOrDamage_ok;
}

static faulttally_Restored restore(Machine *machine) {
  faulttally_RestoredOrDamageOrOutOfTurn restored =
      faulttally_Tally_restore(&machine->tally, &machine->a, &machine->b);
  assert(restored.kind == faulttally_RestoredOrDamageOrOutOfTurn_ok && is_sound(machine));
  return restored.ok;
}

static faulttally_Restored restart(Machine *machine) {
  faulttally_Tally_new(&machine->tally);
  return restore(machine);
}

// The power fails after `size` bytes. Returns whether there was anything to write.
static bool save_until(Machine *machine, size_t size) {
  faulttally_SaveOrNoneOrDamageOrOutOfTurn next =
      faulttally_Tally_save(&machine->tally, &machine->a, &machine->b);
  assert(next.kind == faulttally_SaveOrNoneOrDamageOrOutOfTurn_ok);
  if (!next.ok.is_some) return false;
  faulttally_U8Array512 *area = next.ok.value.area == faulttally_Area_a ? &machine->a : &machine->b;
  memcpy(area, &next.ok.value.bytes, size);

  bool is_written = memcmp(area, &next.ok.value.bytes, sizeof *area) == 0;
  assert(is_written == (size == faulttally_area_size));
  return true;
}

static bool save(Machine *machine) { return save_until(machine, faulttally_area_size); }

static bool is_save_refused(const Machine *machine, faulttally_OutOfTurn reason) {
  faulttally_SaveOrNoneOrDamageOrOutOfTurn next =
      faulttally_Tally_save(&machine->tally, &machine->a, &machine->b);
  return next.kind == faulttally_SaveOrNoneOrDamageOrOutOfTurn_failed &&
         next.failed.kind == faulttally_DamageOrOutOfTurn_OutOfTurn &&
         next.failed.OutOfTurn == reason;
}

// Its tally has a critical entry, 31 minor ones and a total, and hasn't been restored.
static Machine flooded_machine(void) {
  Machine machine = new_machine();
  record(&machine, overheated, 7);
  flood(&machine, 10);
  return machine;
}

// The same, once it has been restored and then saved to A.
static Machine saved_machine(void) {
  Machine machine = flooded_machine();
  restore(&machine);
  assert(save(&machine));
  return machine;
}

static void add_count(void *sum, const faulttally_Entry *entry) {
  *(int *)sum += entry->occurrences.count;
}

static void test_a_critical_fault_outlasts_a_flood(void) {
  Machine machine = flooded_machine();
  faulttally_OccurrencesOrNone found = get(&machine, overheated);
  assert(found.is_some && found.value.count == 1 && found.value.first == 7);

  faulttally_TotalOrNone total = faulttally_Tally_total(&machine.tally, faulttally_Subsystem_pump);
  assert(total.is_some);
  int counted = total.value.occurrences.count;
  faulttally_Tally_each_entry(&machine.tally, add_count, &counted);
  assert(counted == 1001 && is_sound(&machine));
}

static void test_saving_needs_a_restore_and_a_change(void) {
  Machine machine = flooded_machine();
  assert(is_save_refused(&machine, faulttally_OutOfTurn_not_restored));
  restore(&machine);
  assert(save(&machine) && !save(&machine));
}

static void test_a_power_cut_at_every_byte(void) {
  Machine machine = flooded_machine();
  restore(&machine);
  record(&machine, overheated, 1200);
  assert(save(&machine));

  record(&machine, overheated, 1500);
  for (size_t size = 0; size <= faulttally_area_size; size++) {
    assert(save_until(&machine, size));
    Machine restarted = machine;
    restart(&restarted);
    faulttally_U32OrNone latest = faulttally_Tally_latest_time(&restarted.tally);
    assert(latest.is_some && latest.value == (size < faulttally_area_size ? 1200 : 1500));
  }
}

static void test_a_watch_outlasts_a_flood_and_a_restart(void) {
  Machine machine = saved_machine();
  assert(!faulttally_Tally_watched(&machine.tally).is_some);
  faulttally_Fault chased = low_flow(200);
  faulttally_Tally_watch(&machine.tally, &chased, extraction);
  record(&machine, chased, 1600);
  assert(save(&machine));

  restart(&machine);
  faulttally_CombinationOrNone watched = faulttally_Tally_watched(&machine.tally);
  assert(watched.is_some && watched.value.fault.code == 200 && watched.value.phase == extraction);

  flood(&machine, 1700);
  assert(get(&machine, chased).is_some);

  faulttally_Tally_stop_watching(&machine.tally);
  assert(!faulttally_Tally_watched(&machine.tally).is_some);
}

static void test_storage_that_was_not_ready(void) {
  Machine machine = saved_machine();
  restart(&machine);
  record(&machine, overheated, 1500);
  assert(!is_save_refused(&machine, faulttally_OutOfTurn_behind));

  faulttally_U8Array512 blank;
  memset(&blank, 255, sizeof blank);
  faulttally_Tally_new(&machine.tally);
  faulttally_Tally_restore(&machine.tally, &blank, &blank);
  assert(is_save_refused(&machine, faulttally_OutOfTurn_behind));
}

// Every call has to return, and none may fail on a tally that has passed its check.
static void test_every_flipped_bit(void) {
  Machine busy = saved_machine();
  restart(&busy);
  flood(&busy, 1700);

  // A has an empty save, which no tally is behind, and B is erased.
  Machine empty = new_machine();
  memset(&empty.a, 255, sizeof empty.a);
  memset(&empty.b, 255, sizeof empty.b);
  restore(&empty);
  assert(save(&empty));

  int noticed = 0;
  for (size_t bit = 0; bit < 8 * sizeof busy.tally; bit++) {
    Machine damaged = {.tally = busy.tally, .a = empty.a, .b = empty.b};
    ((unsigned char *)&damaged.tally)[bit / 8] ^= 1 << (bit % 8);
    bool has_passed = is_sound(&damaged);
    noticed += !has_passed;

    // What the check lets through has to make a good save.
    if (has_passed) {
      assert(save(&damaged));
      Machine restarted = damaged;
      faulttally_Restored restored = restart(&restarted);
      assert(restored.a == faulttally_AreaState_good && restored.b == faulttally_AreaState_good);
    }

    for (int code = 0; code < 100; code++) {
      faulttally_Fault fault = low_flow(code);
      faulttally_OutcomeOrDamage outcome =
          faulttally_Tally_record(&damaged.tally, &fault, extraction, 3000);
      assert(!has_passed || outcome.kind == faulttally_OutcomeOrDamage_ok);
    }
  }

  assert(noticed >= 8 * faulttally_capacity);  // The links alone have this many bits.
}

int main(void) {
  test_a_critical_fault_outlasts_a_flood();
  test_saving_needs_a_restore_and_a_change();
  test_a_power_cut_at_every_byte();
  test_a_watch_outlasts_a_flood_and_a_restart();
  test_storage_that_was_not_ready();
  test_every_flipped_bit();
  printf("a tally takes %zu bytes\n", sizeof(faulttally_Tally));
}
