#!/bin/sh
# Runs large inputs through the built program, $PROGRAM. It runs in an empty folder.
set -eu

# Checks that both replays made this many accesses, and that their ticks add up.
expect_work() {
  tr -d , | awk -v work="$1" '
    $1 == "ticks" { plain += $2; controlled += $3 }
    /^  (useful work|paging wait|idle)/ { plain -= $(NF - 1); controlled -= $NF }
    /^  useful work/ { is_complete = $3 == work && $4 == work }
    END { exit !is_complete || plain != 0 || controlled != 0 }
  '
}

"$PROGRAM" sample --workers 100 --accesses 200000 | "$PROGRAM" run - --frames 1500 --check | expect_work 20000000
"$PROGRAM" sample --workers 10000 --accesses 100 | "$PROGRAM" run - --frames 5000 --check | expect_work 1000000

# The same two with swaps. In the second, which is cut down, nearly every access brings one.
"$PROGRAM" sample --workers 100 --accesses 200000 | "$PROGRAM" run - --frames 1500 --check --swap-after 100000 | expect_work 20000000
"$PROGRAM" sample --workers 3000 --accesses 100 | "$PROGRAM" run - --frames 5000 --check --swap-after 1 | expect_work 300000

# Searching a window of a million pages at each access would take hours.
awk 'BEGIN { for (i = 0; i < 3000000; i++) print "a:", i % 1500000 }' > wide.txt
"$PROGRAM" run wide.txt --frames 1000000 --window 1000000 --check | expect_work 3000000
"$PROGRAM" measure wide.txt --window 1000000 | grep -Eq '^a +3,000,000 +1,500,000 +0 +1,000,000 '

# A file is read in pieces on every core, and a pipe in order, and both give the same chart. It's too
# long to write out, so a checksum pins all of it.
"$PROGRAM" sample --workers 100 --accesses 100000 > sale.txt
"$PROGRAM" find sale.txt --frames 1500 > chart
[ "$(cksum < chart)" = "2420130515 17808" ]
cat sale.txt | "$PROGRAM" find - --frames 1500 | cmp - chart

# Asking for request times only adds to the output, and each worker's ticks add up to its finish.
"$PROGRAM" run sale.txt --frames 1500 --events > untimed
"$PROGRAM" run sale.txt --frames 1500 --events --requests > timed
head -n "$(wc -l < untimed)" timed | cmp - untimed
tr -d , < timed | awk '
  /^web-/ { rows++; if ($6 != 100000 || $6 + $7 + $8 + $9 + $10 != $11) failed = 1 }
  END { exit failed || rows != 200 }
'

# Every way gets to the last row, whose cells are the highest figures that run shows.
"$PROGRAM" find sale.txt --frames 1500 --within 1000000000 > ways
head -n "$(wc -l < chart)" ways | cmp - chart
highest=$(tr -d , < timed | awk '
  /^With/ { way++ }
  /^web-/ { if ($4 > p99[way]) p99[way] = $4; if ($5 > slowest[way]) slowest[way] = $5 }
  END { print p99[1], slowest[1], p99[2], slowest[2] }
')
[ "$(tr -d , < ways | awk '$1 == 100 && NF == 7 { print $4, $5, $6, $7 }')" = "$highest" ]

# README.md's first load.
"$PROGRAM" sample --workers 100 --accesses 1000000 | "$PROGRAM" find - --frames 1500 --within 50000 > ways
grep -q ': 87 with unlimited frames, 23 without control, 52 with it' ways
