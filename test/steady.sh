#!/bin/sh
# Checks that an access takes no longer as the quantum, the window or the number of workers grows,
# while pages are shared and workers are suspended. It runs $PROGRAM in an empty folder.
set -eu

# Replays the traces, checks that somebody was suspended, and prints the processor's milliseconds.
time_of() {
  ("$PROGRAM" run "$@" > out && times) > spent
  grep -Eq '^suspensions +0 +[1-9]' out || { cat out >&2; exit 1; }
  awk -F '[ms ]+' 'END { printf "%d", 1000 * (60 * ($1 + $3) + $2 + $4) }' spent
}

# The second replay has as many accesses as the first, and a thousand times as much of something.
expect_steady() {
  small=$(time_of $1)
  large=$(time_of $2)
  [ "$large" -le $((10 * small + 500)) ] || { echo "$1: $small ms, but $2: $large ms"; exit 1; }
}

# b is suspended or resumed at each of a's accesses.
for pages in "s1 s1 s2 s2" "1 1 2 2"; do
  awk -v pages="$pages" 'BEGIN {
    print "a: ~1000\nb: 1 2 ~1000000000 1"
    for (i = 0; i < 200000; i++) print "a:", pages
  }' > flips
  server="flips --frames 3 --window 2"
  expect_steady "$server --quantum 100" "$server --quantum 100000"
done

# Some workers make 2,000,000 accesses in all, around a loop of own and shared pages.
loops() {
  awk -v workers="$1" -v pages="$2" 'BEGIN {
    for (w = 0; w < workers; w++) {
      for (i = 0; i < 1000000 / workers; i++) print "w" w ":", i % pages, "s" i % pages
    }
  }'
}

# A page enters a set at every access, and another leaves. Only half of the workers fit.
loops 4 100 > narrow
loops 4 100000 > wide
loops 4000 100 > crowd
expect_steady "narrow --frames 220 --window 100" "wide --frames 220000 --window 100000"
expect_steady "narrow --frames 220 --window 100" "crowd --frames 100000 --window 100"
