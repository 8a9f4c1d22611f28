#!/bin/sh
# Runs the commands in README.md's example, and checks that they print just what it shows.
set -eu

top=$(dirname "$0")/..
cp -R "$top/example" .

concrete() { "$PROGRAM" "$@"; }

# Keeps each indented block that begins with a command, with the empty lines inside it.
awk '
  /^    \$ / { in_block = 1 }
  /^$/ { if (in_block) gap = gap "\n"; next }
  !/^    / { in_block = 0; gap = "" }
  in_block { print gap substr($0, 5); gap = "" }
' "$top/README.md" > shown

grep -q '^\$ concrete report' shown || { echo "README.md has no example"; exit 1; }

grep '^\$ ' shown | while read -r line; do
  printf '%s\n' "$line"
  eval "${line#\$ }"
done > printed

diff shown printed
