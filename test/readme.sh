#!/bin/sh
set -eu

# README.md's example of saving has to be the one that's tested. Only the package's name differs.
sed -n '/^## Saving and restoring/,/^```$/p' README.md \
  | sed -e '1,/^```stet$/d' -e '$d' -e 's|^import pocket/|import |' \
  | diff - examples/saving.stet
