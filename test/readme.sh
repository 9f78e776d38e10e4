#!/bin/sh
# Runs README.md's examples through the built program, $PROGRAM. It runs in an empty folder.
set -eu

expect_line() {
  grep -Eq -- "$1" out || { echo "expected a line like '$1', but got:"; cat out; exit 1; }
}

"$PROGRAM" sample --workers 12 > tour.txt

"$PROGRAM" find tour.txt --frames 300 > out
expect_line '^The server bears 4 workers\.'
expect_line '12 workers: 24\.1 without control, 405\.9 with it'

"$PROGRAM" measure - < tour.txt > out
expect_line '^web-1 +100,000 +208 +88 +135 +119\.8$'

# find shows control as free, and run shows its cost.
(yes 'boot: 0' | head -n 100000; cat tour.txt) > boot.txt
"$PROGRAM" find boot.txt --frames 1000 --window 100000 > out
expect_line ': 999\.6 without control, 999\.6 with it\.$'
"$PROGRAM" run boot.txt --frames 1000 --window 100000 > out
expect_line '^work per 1,000 ticks +979\.7 +804\.1$'

# A busy worker hides thrashing from the verdict, but not from the line after.
(yes 'bg: 0 0 0 0 0 0 0 0 0 0' | head -n 1200000; cat tour.txt) | "$PROGRAM" find - --frames 300 > out
expect_line '^No thrashing, up to the 13 workers'
expect_line '^But with 6 workers, paging costs web-5 91\.1% of its own work\.$'

# A long suspension shows in the slowest request, and not in p99.
"$PROGRAM" run tour.txt --frames 300 --requests > out
expect_line '^web-6 +248 +456 +1,593 +2,385,295 +100,000 +627,902 +2,319,247 '

"$PROGRAM" find tour.txt --frames 300 --within 10000 > out
expect_line ' 10,000: all 12 with unlimited frames, 4 without control, 3 with it\.$'
"$PROGRAM" find tour.txt --frames 300 --within 10000 --percentile 90 > out
expect_line ' 4 without control, all 12 with it\.$'

# Swaps shorten the longest suspension, and cost work.
"$PROGRAM" run tour.txt --frames 300 --events > out
expect_line '^longest suspension +0 +794,039$'
"$PROGRAM" run tour.txt --frames 300 --swap-after 100000 > out
expect_line '^longest suspension +0 +100,000$'
expect_line '^work per 1,000 ticks +106\.3 +293\.7$'
"$PROGRAM" run tour.txt --frames 300 --swap-after 10000 > out
expect_line '^work per 1,000 ticks +106\.3 +32\.1$'
