#!/bin/sh
set -eu

# Builds the library for firmware, with no heap or C library, and runs the C host on it. It makes a
# release, since that's what proves that no call panics, allocates or loops forever.
stet release faulttally.stet --lib c --freestanding --no-tests -o dist/c
cc -O2 -ffreestanding -c dist/c/faulttally_rt.c -o dist/faulttally_rt.o
cc -O2 -Wall -Wextra -iquote dist/c hosts/c/firmware.c dist/faulttally_rt.o \
  dist/c/libfaulttally.a -o dist/firmware
dist/firmware

cc -O2 -Wall -Wextra -DRESTORE_STACK=1400 -DSAVE_STACK=998 -DOTHER_STACK=500 -iquote dist/c \
  hosts/c/stack.c dist/faulttally_rt.o dist/c/libfaulttally.a -o dist/stack
dist/stack
