#!/bin/sh
# Checks that the built program, $PROGRAM, keeps its rules on full-size samples, including awkward
# ones with a late worker, a long trace, a slow disk or a tiny loss. It runs in an empty folder.
set -eu

expect_line() {
  grep -Eq -- "$1" out || { echo "expected a line like '$1', but got:"; cat out; exit 1; }
}

"$PROGRAM" sample --workers 12 > tour.txt

# Neither a late worker nor a long trace hides the others' thrashing.
(echo 'late: ~50000000 1'; cat tour.txt) | "$PROGRAM" find - --frames 300 > out
expect_line '^The server bears 5 workers\.'
("$PROGRAM" sample --workers 1 --accesses 3000000; grep -v '^web-1:' tour.txt) > long.txt
"$PROGRAM" find long.txt --frames 300 > out
expect_line '^The server bears 4 workers\.'

# Even a tiny loss reads as over the limit.
"$PROGRAM" sample --workers 64 --accesses 500000 | "$PROGRAM" find - --frames 2000 --loss 0 > out
expect_line 'With 32, paging costs 0\.03% of the work'

# A slow disk's rates don't show as 0.0.
"$PROGRAM" run tour.txt --frames 100 --read-ticks 100000 > out
expect_line '^work per 1,000 ticks +0\.014 +0\.12$'

# Workers can miss --within even when nothing thrashes.
"$PROGRAM" sample --workers 64 | "$PROGRAM" find - --frames 2000 --within 5000 --check > out
expect_line '^No thrashing'
expect_line ' 5,000: 12 with unlimited frames, 12 without control, 12 with it\.$'

# Workers return in the order they left, and only when they fit or are alone.
for swaps in "" "--swap-after 1000" "--swap-after 100000"; do
  "$PROGRAM" run tour.txt --frames 300 --events $swaps > out
  awk '
    $2 == "suspend" { line[left++] = $3 }
    $2 == "resume" && line[back++] != $3 { print "out of turn: " $0; failed = 1 }
    $2 == "resume" && $5 > 300 && $5 != $4 { print "does not fit: " $0; failed = 1 }
    END { exit failed || left == 0 || left != back }
  ' out
done

# A late worker doesn't turn swaps off.
(echo 'late: ~50000000 1'; cat tour.txt) | "$PROGRAM" run - --frames 120 --swap-after 100000 > out
expect_line '^longest suspension +0 +100,000$'

# Swaps change nothing if no suspension would last longer.
"$PROGRAM" run tour.txt --frames 300 --events > out
expect_line '^longest suspension +0 +794,039$'
"$PROGRAM" run tour.txt --frames 300 --events --swap-after 794039 | cmp - out

# A file that can't be read has its own exit code.
code=0
"$PROGRAM" measure missing 2> out || code=$?
[ "$code" = 2 ]
expect_line 'no such file or folder'
