// Makes each call as firmware would, with only the stack that README.md gives for it.
// test/hosts.sh reads those figures, and defines RESTORE_STACK, SAVE_STACK and OTHER_STACK.
#include "faulttally.h"
#include <assert.h>
#include <stdio.h>
#include <stdlib.h>
#include <string.h>
#include <sys/mman.h>
#include <sys/wait.h>
#include <ucontext.h>
#include <unistd.h>

// The compiler's bounds cover paths that these calls don't take, and a hungrier memmove.
_Static_assert(faulttally_stet_finishes_Tally_restore +
                       sizeof(faulttally_RestoredOrDamageOrOutOfTurn) <= RESTORE_STACK,
               "restore may outgrow README.md's figure");
_Static_assert(faulttally_stet_finishes_Tally_save +
                       sizeof(faulttally_SaveOrNoneOrDamageOrOutOfTurn) <= SAVE_STACK,
               "save may outgrow README.md's figure");

// Each step runs in a process of its own, so each call is its program's first, and pays for any
// work that the dynamic loader has put off. The steps share this.
static struct {
  faulttally_Tally tally;
  faulttally_U8Array512 a, b;
  bool has_worked;
} *machine;

static const faulttally_Phase idle = faulttally_Phase_idle;

static faulttally_Fault pump(int code, faulttally_Severity severity) {
  return (faulttally_Fault){
      .subsystem = faulttally_Subsystem_pump, .code = (uint8_t)code, .severity = severity};
}

static void restore(void) {
  faulttally_RestoredOrDamageOrOutOfTurn restored =
      faulttally_Tally_restore(&machine->tally, &machine->a, &machine->b);
  machine->has_worked =
      restored.kind == faulttally_RestoredOrDamageOrOutOfTurn_ok && restored.ok.used.is_some;
}

static void save(void) {
  faulttally_SaveOrNoneOrDamageOrOutOfTurn next =
      faulttally_Tally_save(&machine->tally, &machine->a, &machine->b);
  if (next.kind != faulttally_SaveOrNoneOrDamageOrOutOfTurn_ok || !next.ok.is_some) return;
  faulttally_U8Array512 *area = next.ok.value.area == faulttally_Area_a ? &machine->a : &machine->b;
  memcpy(area, &next.ok.value.bytes, sizeof *area);
  machine->has_worked = memcmp(area, &next.ok.value.bytes, sizeof *area) == 0;
}

static void record(void) {
  faulttally_Fault fault = pump(0, faulttally_Severity_critical);
  faulttally_OutcomeOrDamage outcome = faulttally_Tally_record(&machine->tally, &fault, idle, 900);
  machine->has_worked = outcome.kind == faulttally_OutcomeOrDamage_ok &&
                        outcome.ok.kind == faulttally_Outcome_replaced;
}

static void remove_entry(void) {
  faulttally_Fault fault = pump(0, faulttally_Severity_critical);
  faulttally_OccurrencesOrNoneOrDamage removed =
      faulttally_Tally_remove(&machine->tally, &fault, idle);
  machine->has_worked =
      removed.kind == faulttally_OccurrencesOrNoneOrDamage_ok && removed.ok.is_some;
}

static void visit(void *has_worked, const faulttally_Entry *entry) {
  *(bool *)has_worked = !faulttally_Occurrences_is_saturated(&entry->occurrences);
}

static void make_the_other_calls(void) {
  faulttally_Tally *tally = &machine->tally;
  faulttally_Fault fault = pump(5, faulttally_Severity_serious);
  faulttally_Tally_watch(tally, &fault, idle);
  faulttally_Tally_watched(tally);
  faulttally_Tally_stop_watching(tally);
  faulttally_Tally_get(tally, &fault, idle);
  faulttally_Tally_total(tally, faulttally_Subsystem_pump);
  faulttally_Tally_latest_time(tally);
  faulttally_Tally_check(tally);
  faulttally_Tally_each_entry(tally, visit, &machine->has_worked);
  faulttally_Tally_new(tally);
}

static void fill_new_tally(faulttally_Severity severity) {
  faulttally_Tally_new(&machine->tally);
  for (int code = 0; code < faulttally_capacity; code++) {
    faulttally_Fault fault = pump(code, severity);
    faulttally_Tally_record(&machine->tally, &fault, idle, 100 + (uint32_t)code);
  }
}

// A has a save of 32 entries, and the tally has 32 others, each of which will evict one.
static void prepare(void) {
  fill_new_tally(faulttally_Severity_minor);
  restore();
  save();
  fill_new_tally(faulttally_Severity_serious);
}

enum { guard_size = 1 << 16, ample = 1 << 16, paint = 0xa5 };

static void *map(size_t size, int sharing) {
  void *memory = mmap(NULL, size, PROT_READ | PROT_WRITE, sharing | MAP_ANONYMOUS, -1, 0);
  assert(memory != MAP_FAILED);
  return memory;
}

// Any use of the memory below the stack kills the process. Returns how much of it was written.
static size_t call_with_stack(void (*step)(void), size_t size) {
  unsigned char *guard = map(guard_size + size, MAP_PRIVATE);
  volatile unsigned char *stack = guard + guard_size;  // Or the loop would call, and bind, memset.
  assert(mprotect(guard, guard_size, PROT_NONE) == 0);
  for (size_t at = 0; at < size; at++) stack[at] = paint;

  ucontext_t caller, callee;
  getcontext(&callee);
  callee.uc_stack = (stack_t){.ss_sp = guard + guard_size, .ss_size = size};
  callee.uc_link = &caller;
  makecontext(&callee, step, 0);
  swapcontext(&caller, &callee);

  size_t unused = 0;
  while (stack[unused] == paint) unused++;
  return size - unused;
}

static bool fits(const char *name, void (*step)(void), size_t size) {
  machine->has_worked = false;
  if (fork() == 0) {
    printf("%s took %zu of %zu bytes\n", name, call_with_stack(step, size), size);
    exit(!machine->has_worked);
  }

  int status;
  wait(&status);
  if (WIFSIGNALED(status)) fprintf(stderr, "%s outgrew its %zu bytes of stack\n", name, size);
  return status == 0;
}

int main(void) {
  machine = map(sizeof *machine, MAP_SHARED);
  return !(fits("preparing", prepare, ample) && fits("restore", restore, RESTORE_STACK) &&
           fits("save", save, SAVE_STACK) && fits("record", record, OTHER_STACK) &&
           fits("remove", remove_entry, OTHER_STACK) &&
           fits("the other calls", make_the_other_calls, OTHER_STACK));
}
