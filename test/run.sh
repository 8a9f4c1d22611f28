#!/bin/sh
# Tests the output and exit codes of the built program, $PROGRAM. It runs in an empty folder.
set -eu

# Runs a command, saves what it prints in the files out and err, and checks its exit code.
expect_exit() {
  expected_code=$1
  shift
  code=0
  "$@" > out 2> err || code=$?
  if [ "$code" != "$expected_code" ]; then
    echo "$*: expected exit code $expected_code, but got $code: $(cat err)"
    exit 1
  fi
}

expect_text() {
  grep -qF -- "$2" "$1" || { echo "expected '$2' in $1, but got: $(cat "$1")"; exit 1; }
}

example=$(dirname "$0")/../example

expect_exit 2 "$PROGRAM" mixes
expect_text err 'no project file'

# This is the site in README.md. The decision is dated by the real clock.
for kind in mixes pours work supports results; do
  expect_exit 0 "$PROGRAM" load $kind "$example/$kind.csv" --today 2027-01-09
done

expect_exit 0 "$PROGRAM" report --today 2027-01-09
expect_text out 'sample 111 gave 35.50, under 36.00'
expect_text out 'forecast 25.52 (18.00 at 7 days, times 1.418), under 26.50'
expect_text out 'SLAB-2  HELD     failed COL-G; likely short CORE-1'

expect_exit 0 "$PROGRAM" decide accepted COL-G --engineer "A. Okafor" --reason "Cores gave 41 MPa"
expect_exit 0 "$PROGRAM" report --today 2027-01-09
expect_text out 'Failed pours: none'
expect_text out 'SLAB-2  at risk  likely short CORE-1'

expect_exit 0 "$PROGRAM" ready --today 2027-01-09
expect_text out 'COL-1 (Level 1 columns, planned for 2027-01-12): WAIT'
expect_text out '  CORE-1 is likely to fall short'

expect_exit 1 "$PROGRAM" load pours "$example/results.csv"
expect_text err 'lacks these columns'

expect_exit 2 "$PROGRAM" load mixes missing.csv
expect_text err 'no such file or folder'

expect_exit 0 "$PROGRAM" --help
expect_text out usage
