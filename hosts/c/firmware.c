// How firmware in C uses the tally. README.md says how to build this, and what it prints.
#include "faulttally.h"
#include <stdio.h>
#include <string.h>

static const faulttally_Fault stalled = {
    .subsystem = faulttally_Subsystem_pump, .code = 2, .severity = faulttally_Severity_serious};

static faulttally_Tally tally;

// This stands in for real storage. A read makes a copy, since storage can misread.
static faulttally_U8Array512 flash[2];
static faulttally_U8Array512 read_area(faulttally_Area area) { return flash[area]; }
static void write_area(faulttally_Area area, const faulttally_U8Array512 *bytes) {
  flash[area] = *bytes;
}

static void start_up(void) {
  faulttally_Tally_new(&tally);
  faulttally_U8Array512 a = read_area(faulttally_Area_a), b = read_area(faulttally_Area_b);
  faulttally_RestoredOrDamageOrOutOfTurn restored = faulttally_Tally_restore(&tally, &a, &b);
  if (restored.kind != faulttally_RestoredOrDamageOrOutOfTurn_ok) puts("The restore was refused");
}

// Returns false if it's refused, because the tally is damaged or is behind the newest save.
static bool save(void) {
  faulttally_U8Array512 a = read_area(faulttally_Area_a), b = read_area(faulttally_Area_b);
  faulttally_SaveOrNoneOrDamageOrOutOfTurn next = faulttally_Tally_save(&tally, &a, &b);
  if (next.kind != faulttally_SaveOrNoneOrDamageOrOutOfTurn_ok) return false;
  if (!next.ok.is_some) return true;  // Nothing has changed.

  write_area(next.ok.value.area, &next.ok.value.bytes);
  faulttally_U8Array512 written = read_area(next.ok.value.area);
  if (memcmp(&written, &next.ok.value.bytes, sizeof written) != 0) puts("The write failed");
  return true;
}

static void print_entry(void *context, const faulttally_Entry *entry) {
  (void)context;
  printf("Code %d: count %d, from %u to %u\n", entry->fault.code, entry->occurrences.count,
         entry->occurrences.first, entry->occurrences.last);
}

static void read_out(void) {
  faulttally_Tally_each_entry(&tally, print_entry, NULL);
  for (int subsystem = 0; subsystem <= faulttally_Subsystem_controller; subsystem++) {
    faulttally_TotalOrNone total = faulttally_Tally_total(&tally, subsystem);
    if (total.is_some) printf("Subsystem %d: %d more\n", subsystem, total.value.occurrences.count);
  }
}

int main(void) {
  start_up();
  faulttally_Tally_watch(&tally, &stalled, faulttally_Phase_extraction);

  // Even a call that fails has counted its occurrence. The save then reports the damage.
  faulttally_Tally_record(&tally, &stalled, faulttally_Phase_extraction, 1200);
  faulttally_Tally_record(&tally, &stalled, faulttally_Phase_extraction, 1950);
  if (!save()) {
    puts("The save was refused. The tally had:");
    read_out();
  }

  // After a refusal, as after a power cut, a new tally takes over from the newest save.
  start_up();
  read_out();
  faulttally_CombinationOrNone chased = faulttally_Tally_watched(&tally);
  if (chased.is_some) printf("Watching code %d\n", chased.value.fault.code);
  faulttally_Tally_stop_watching(&tally);
}
