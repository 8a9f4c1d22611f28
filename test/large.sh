#!/bin/sh
# Runs each command on a site far larger than a real one: 20,000 pours in one stack, with 100,000
# results that arrive newest first. Every tenth pour is weak, and the top 1,000 have only had their
# 7-day tests.
set -eu

awk 'BEGIN {
  print "mix,min_result,min_average,average_of,starting_gain" > "mixes.csv"
  for (m = 0; m < 7; m++) print "M" m ",26.5,30,3,1.4" > "mixes.csv"

  print "pour,mix,date,samples_7,samples_28" > "pours.csv"
  print "support,carries" > "supports.csv"
  print "sample,tested,strength" > "results.csv"
  for (p = 20000; p >= 1; p--) {
    month = sprintf("%d-%s", 2000 + int(p / 1000), "03")
    print "P" p ",M" p % 7 "," month "-01," p "A " p "B," p "C " p "D " p "E" > "pours.csv"
    if (p > 1) print "P" p - 1 ",P" p > "supports.csv"
    early = p % 10 == 0 ? 15 : 30
    print p "A," month "-08," early "\n" p "B," month "-08," early > "results.csv"
    if (p > 19000) continue
    for (s = 3; s <= 5; s++) print p substr("ABCDE", s, 1) "," month "-29," early * 1.4 > "results.csv"
  }

  print "work,planned" > "work.csv"
  for (w = 1; w <= 2000; w++) {
    print "W" w ",2021-01-01" > "work.csv"
    print "P20000,W" w > "supports.csv"
  }
}'

concrete() { "$PROGRAM" --today 2020-03-22 "$@"; }

expect_count() {
  count=$(grep -c -- "$2" out || true)
  [ "$count" = "$1" ] || { echo "expected $1 lines with '$2', but got $count"; exit 1; }
}

for kind in mixes pours work supports results; do concrete load $kind $kind.csv; done

concrete report > out
expect_count 5700 'gave 21.00, under 26.50'
expect_count 100 'forecast 21.00'
expect_count 2000 'HELD   failed .* and more; likely short .* and more'

concrete pours > out
expect_count 1900 'FAILED'
expect_count 19990 'HELD'

concrete mixes > out
expect_count 7 '1.400'

concrete show W1 > out
expect_count 1 'Failed pours below: P19000, '

concrete void 20000C --by Bo --reason lost
concrete unlink P1 P2
concrete decide repaired $(seq -f 'P%g' 10 10 19000) --engineer Ada --reason jacketed > out
concrete pours > out
expect_count 0 'HELD'
expect_count 1900 'released'

concrete void 1C --by Bo --reason chipped > out
expect_count 1 'Newly FAILED: P1\.'

# P1 has just failed, and holds nothing. The work rests on 100 weak pours, and later on 1,000 that
# are overdue.
concrete ready --days 400 > out
expect_count 2000 ': WAIT'
expect_count 2000 "P20000 isn't accepted"

printf 'support,carries,needs\n' > needs.csv
seq -f 'P20000,W%g,16' 2000 >> needs.csv
concrete load supports needs.csv
for w in 1 2 3; do concrete permit W$w --engineer Ada --reason propped > out; done
expect_count 1 'This covers: P20000 has shown 15.00, and needs 16.00'

"$PROGRAM" --today 2020-04-01 ready --days 400 > out
expect_count 2000 ': WAIT'
expect_count 2000000 'is overdue'

concrete decide rejected P2 --engineer Ada --reason cracked > out
expect_count 3 'Permit withdrawn'
concrete ready --days 400 > out
expect_count 2000 ': HELD'

# W1 is held by P2, at the foot of the stack, and carries the other 1,999 pieces of work.
{ echo support,carries; seq -f 'W1,W%g' 2 2000; } > supports.csv
concrete load supports supports.csv
concrete cancel W1 --by Bo --reason cut > out
expect_count 1999 'no longer rests directly on W1\.'
concrete ready --days 400 > out
expect_count 1999 ': HELD'

# The rest of the work is done, though it's held.
{ echo work,planned,done; seq -f 'W%g,2021-01-01,yes' 2 2000; } > work.csv
concrete load work work.csv > out
expect_count 1 'Built on a failed pour: W10, W100, W1000, .*, W999\. See the report\.'
