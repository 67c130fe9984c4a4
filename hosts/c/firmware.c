// Uses the tally as firmware in C would, and checks what only the built library can show.
#include "faulttally.h"
#include <assert.h>
#include <stdio.h>
#include <string.h>

_Static_assert(sizeof(faulttally_Tally) <= 512, "a tally has to fit in half a kilobyte");
_Static_assert(sizeof(faulttally_SaveOrNoneOrDamageOrOutOfTurn) <= 528, "README.md says so");
_Static_assert(faulttally_stet_own_stack <= 1536, "the library's own frames have grown");

static faulttally_Tally tally;

// These stand for flash. They're in RAM, so they can be passed in place. Storage that can misread
// has to be copied first.
static faulttally_U8Array512 area_a, area_b;

static const faulttally_Fault overheated = {
    .subsystem = faulttally_Subsystem_boiler, .code = 1, .severity = faulttally_Severity_critical};

static faulttally_Fault low_flow(int code) {
  return (faulttally_Fault){.subsystem = faulttally_Subsystem_pump,
                            .code = (uint8_t)code,
                            .severity = faulttally_Severity_minor};
}

static void record(faulttally_Fault fault, uint32_t time) {
  faulttally_OutcomeOrDamage outcome =
      faulttally_Tally_record(&tally, &fault, faulttally_Phase_extraction, time);
  assert(outcome.kind == faulttally_OutcomeOrDamage_ok);
}

static void add_count(void *sum, const faulttally_Entry *entry) {
  *(int *)sum += entry->occurrences.count;
}

static void test_a_critical_fault_outlasts_a_flood(void) {
  record(overheated, 7);
  for (int i = 0; i < 1000; i++) record(low_flow(i % 100), 10 + (uint32_t)i);

  faulttally_OccurrencesOrNoneOrDamage found =
      faulttally_Tally_get(&tally, &overheated, faulttally_Phase_extraction);
  assert(found.kind == faulttally_OccurrencesOrNoneOrDamage_ok && found.ok.is_some);
  assert(found.ok.value.count == 1 && found.ok.value.first == 7);

  faulttally_TotalOrNone total = faulttally_Tally_total(&tally, faulttally_Subsystem_pump);
  assert(total.is_some);
  int counted = total.value.occurrences.count;
  faulttally_Tally_each_entry(&tally, add_count, &counted);
  assert(counted == 1001);
}

static faulttally_Restored start_up(faulttally_Tally *fresh) {
  faulttally_Tally_new(fresh);
  faulttally_RestoredOrDamageOrOutOfTurn restored =
      faulttally_Tally_restore(fresh, &area_a, &area_b);
  assert(restored.kind == faulttally_RestoredOrDamageOrOutOfTurn_ok);
  assert(faulttally_Tally_check(fresh).kind == faulttally_NothingOrDamage_ok);
  return restored.ok;
}

// The power fails after `size` bytes. Returns whether there was anything to write.
static bool save(const faulttally_Tally *running, size_t size) {
  faulttally_SaveOrNoneOrDamageOrOutOfTurn next = faulttally_Tally_save(running, &area_a, &area_b);
  assert(next.kind == faulttally_SaveOrNoneOrDamageOrOutOfTurn_ok);
  if (!next.ok.is_some) return false;
  faulttally_U8Array512 *area = next.ok.value.area == faulttally_Area_a ? &area_a : &area_b;
  memcpy(area, &next.ok.value.bytes, size);

  // Only reading it back shows whether a write took.
  bool has_taken = memcmp(area, &next.ok.value.bytes, sizeof *area) == 0;
  assert(has_taken == (size == faulttally_area_size));
  return true;
}

static void test_a_power_cut_at_every_byte(void) {
  faulttally_SaveOrNoneOrDamageOrOutOfTurn early = faulttally_Tally_save(&tally, &area_a, &area_b);
  assert(early.kind == faulttally_SaveOrNoneOrDamageOrOutOfTurn_failed);
  assert(early.failed.kind == faulttally_DamageOrOutOfTurn_OutOfTurn);
  assert(early.failed.OutOfTurn == faulttally_OutOfTurn_not_restored);

  faulttally_Tally_restore(&tally, &area_a, &area_b);
  assert(save(&tally, faulttally_area_size) && !save(&tally, faulttally_area_size));
  record(overheated, 1500);
  for (size_t size = 0; size <= faulttally_area_size; size++) {
    assert(save(&tally, size));
    faulttally_Tally restarted;
    start_up(&restarted);
    faulttally_U32OrNone latest = faulttally_Tally_latest_time(&restarted);
    assert(latest.is_some && latest.value == (size < faulttally_area_size ? 1009 : 1500));
  }
}

static void test_a_watch_outlasts_a_flood_and_a_restart(void) {
  assert(!faulttally_Tally_watched(&tally).is_some);
  faulttally_Fault chased = low_flow(200);
  faulttally_Tally_watch(&tally, &chased, faulttally_Phase_extraction);
  record(chased, 1600);
  assert(save(&tally, faulttally_area_size));

  start_up(&tally);
  faulttally_CombinationOrNone watched = faulttally_Tally_watched(&tally);
  assert(watched.is_some && watched.value.fault.code == 200);
  assert(watched.value.phase == faulttally_Phase_extraction);

  for (int code = 0; code < 100; code++) record(low_flow(code), 1700);
  faulttally_OccurrencesOrNoneOrDamage found =
      faulttally_Tally_get(&tally, &chased, faulttally_Phase_extraction);
  assert(found.kind == faulttally_OccurrencesOrNoneOrDamage_ok && found.ok.is_some);

  faulttally_Tally_stop_watching(&tally);
  assert(!faulttally_Tally_watched(&tally).is_some);
}

static bool is_behind(const faulttally_Tally *running) {
  faulttally_SaveOrNoneOrDamageOrOutOfTurn next = faulttally_Tally_save(running, &area_a, &area_b);
  return next.kind == faulttally_SaveOrNoneOrDamageOrOutOfTurn_failed &&
         next.failed.kind == faulttally_DamageOrOutOfTurn_OutOfTurn &&
         next.failed.OutOfTurn == faulttally_OutOfTurn_behind;
}

static void test_storage_that_was_not_ready(void) {
  faulttally_U8Array512 blank;
  memset(&blank, 255, sizeof blank);
  faulttally_Tally missed;
  faulttally_Tally_new(&missed);
  faulttally_Tally_restore(&missed, &blank, &blank);
  assert(is_behind(&missed) && !is_behind(&tally));
}

// Every call has to return, and none may fail on a tally that has passed its check.
static void test_every_flipped_bit(void) {
  int noticed = 0;
  faulttally_Tally empty;
  memset(&area_a, 255, sizeof area_a);
  memset(&area_b, 255, sizeof area_b);
  start_up(&empty);
  assert(save(&empty, faulttally_area_size));
  for (size_t bit = 0; bit < 8 * sizeof tally; bit++) {
    faulttally_Tally damaged;
    memcpy(&damaged, &tally, sizeof tally);
    ((unsigned char *)&damaged)[bit / 8] ^= 1 << (bit % 8);
    bool is_sound = faulttally_Tally_check(&damaged).kind == faulttally_NothingOrDamage_ok;
    noticed += !is_sound;

    // What the check lets through has to make a good save. No tally is behind A's empty one.
    if (is_sound) {
      memset(&area_b, 255, sizeof area_b);
      assert(save(&damaged, faulttally_area_size));
      faulttally_Tally restarted;
      faulttally_Restored restored = start_up(&restarted);
      assert(restored.a == faulttally_AreaState_good && restored.b == faulttally_AreaState_good);
    }

    for (int code = 0; code < 100; code++) {
      faulttally_Fault fault = low_flow(code);
      faulttally_OutcomeOrDamage outcome =
          faulttally_Tally_record(&damaged, &fault, faulttally_Phase_extraction, 2000);
      assert(!is_sound || outcome.kind == faulttally_OutcomeOrDamage_ok);
    }
  }

  assert(noticed >= 8 * faulttally_capacity);  // The links alone have this many bits.
}

int main(void) {
  faulttally_Tally_new(&tally);
  test_a_critical_fault_outlasts_a_flood();
  assert(faulttally_Tally_check(&tally).kind == faulttally_NothingOrDamage_ok);
  test_a_power_cut_at_every_byte();
  test_a_watch_outlasts_a_flood_and_a_restart();
  test_storage_that_was_not_ready();
  test_every_flipped_bit();
  printf("a tally takes %zu bytes\n", sizeof tally);
}
