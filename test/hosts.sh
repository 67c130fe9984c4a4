#!/bin/sh
set -eu

# Builds the library for firmware, with no heap or C library, and runs the C hosts on it. It makes a
# release, since that's what proves that no call panics, allocates or loops forever.
stet release faulttally.stet --lib c --freestanding --no-tests -o dist/c
cc -O2 -ffreestanding -c dist/c/faulttally_rt.c -o dist/faulttally_rt.o

# Takes the host's name, and then the compiler's options.
run_host() {
  host=$1
  shift
  cc "$@" -Wall -Wextra -iquote dist/c "hosts/c/$host.c" dist/faulttally_rt.o \
    dist/c/libfaulttally.a -o "dist/$host"
  "dist/$host"
}

# The figure in one row of README.md's table of stack sizes.
stack_for() {
  sed -n "s/^| $1 | \([0-9,]*\) |\$/\1/p" README.md | tr -d ,
}

# The example has to print what README.md says it does.
run_host firmware -O2 -Wl,-z,now > dist/firmware.txt
sed -n '/^hosts.c.firmware.c prints:/,/^```$/p' README.md | sed -e '1,/^```text$/d' -e '$d' \
  | diff - dist/firmware.txt

run_host tests -O2 -Wl,-z,now

# The figures hold for either way of linking that keeps the dynamic loader out of a call.
for linking in -Wl,-z,now -static; do
  for level in -O0 -Os -O2; do
    echo "With $level $linking:"
    run_host stack $level $linking -DRESTORE_STACK="$(stack_for '`restore`')" \
      -DSAVE_STACK="$(stack_for '`save`, with .*')" -DOTHER_STACK="$(stack_for 'Any other')"
  done
done
