#!/bin/sh
# Runs README.md's examples through the built program, $PROGRAM. It runs in an empty folder.
set -eu

expect_line() {
  grep -Eq -- "$1" out || { echo "expected a line like '$1', but got:"; cat out; exit 1; }
}

"$PROGRAM" sample --workers 12 > tour.txt

"$PROGRAM" find tour.txt --frames 300 > out
expect_line '^The server bears 4 workers\.'
expect_line '12 workers: 24\.1 without control, 405\.9 with it'

# Neither a late worker nor a long trace hides the others' thrashing.
(echo 'late: ~50000000 1'; cat tour.txt) | "$PROGRAM" find - --frames 300 > out
expect_line '^The server bears 5 workers\.'
("$PROGRAM" sample --workers 1 --accesses 3000000; grep -v '^web-1:' tour.txt) > long.txt
"$PROGRAM" find long.txt --frames 300 > out
expect_line '^The server bears 4 workers\.'

# A busy worker hides it from the verdict, but not from the line after.
(yes 'bg: 0 0 0 0 0 0 0 0 0 0' | head -n 1200000; cat tour.txt) | "$PROGRAM" find - --frames 300 > out
expect_line '^No thrashing, up to the 13 workers'
expect_line '^But with 6 workers, paging costs web-5 91\.1% of its own work\.$'

"$PROGRAM" run tour.txt --frames 100 --read-ticks 100000 > out
expect_line '^work per 1,000 ticks +0\.014 +0\.12$'

"$PROGRAM" measure - < tour.txt > out
expect_line '^web-1 +100,000 +208 +88 +135 +119\.8$'

# Check the printed events against the rules: workers return in the order they left, and only when
# they fit or are alone.
for swaps in "" "--swap-after 1000" "--swap-after 100000"; do
  "$PROGRAM" run tour.txt --frames 300 --events $swaps > out
  awk '
    $2 == "suspend" { line[left++] = $3 }
    $2 == "resume" && line[back++] != $3 { print "out of turn: " $0; failed = 1 }
    $2 == "resume" && $5 > 300 && $5 != $4 { print "does not fit: " $0; failed = 1 }
    END { exit failed || left == 0 || left != back }
  ' out
done

# Swaps shorten the longest suspension, and cost work.
"$PROGRAM" run tour.txt --frames 300 --swap-after 100000 > out
expect_line '^longest suspension +0 +100,000$'
expect_line '^work per 1,000 ticks +106\.3 +293\.7$'
"$PROGRAM" run tour.txt --frames 300 --swap-after 10000 > out
expect_line '^work per 1,000 ticks +106\.3 +32\.1$'

# A late worker doesn't turn them off.
(echo 'late: ~50000000 1'; cat tour.txt) | "$PROGRAM" run - --frames 120 --swap-after 100000 > out
expect_line '^longest suspension +0 +100,000$'

# They change nothing if no suspension would last longer.
"$PROGRAM" run tour.txt --frames 300 --events > out
expect_line '^longest suspension +0 +794,039$'
"$PROGRAM" run tour.txt --frames 300 --events --swap-after 794039 | cmp - out

"$PROGRAM" find tour.txt --frames 300 --within 10000 > out
expect_line ' 10,000: all 12 with unlimited frames, 4 without control, 3 with it\.$'

# A long suspension shows in the slowest request, and not in p99.
"$PROGRAM" run tour.txt --frames 300 --requests > out
expect_line '^web-6 +248 +456 +1,593 +2,385,295 +100,000 +627,902 +2,319,247 '

"$PROGRAM" sample --workers 64 | "$PROGRAM" find - --frames 2000 --within 5000 --check > out
expect_line '^No thrashing'
expect_line ' 5,000: 12 with unlimited frames, 12 without control, 12 with it\.$'

# Even a tiny loss reads as over the limit.
"$PROGRAM" sample --workers 64 --accesses 500000 | "$PROGRAM" find - --frames 2000 --loss 0 > out
expect_line 'With 32, paging costs 0\.03% of the work'

code=0
"$PROGRAM" measure missing 2> out || code=$?
[ "$code" = 2 ]
expect_line 'no such file or folder'
