#!/bin/sh
set -eu

# README.md's first block of one kind, such as stet or text, after it names an example.
block_after() {
  sed -n "\|examples/$1.stet|,\$p" README.md | sed -n "/^\`\`\`$2\$/,\$p" \
    | sed -e 1d -e '/^```$/,$d'
}

# Each example in README.md has to be the one in examples/, apart from the package's name, and has
# to print what README.md says.
mkdir -p tmp
for name in recording watching saving; do
  block_after $name stet | sed 's|^import pocket/|import |' | diff - examples/$name.stet
  stet run examples/$name.stet > tmp/$name.txt
  block_after $name text | diff - tmp/$name.txt
done
