#!/bin/sh
# Lists millions of events with the built program, $PROGRAM. It runs in an empty folder.
set -eu

# Every suspension and resumption has a line, which is as long as the heading.
"$PROGRAM" sample --workers 100 --accesses 200000 |
  "$PROGRAM" run - --frames 1500 --swap-after 10000 --events |
  awk '
    NR == 1 { width = length($0) }
    $2 == "suspend" || $2 == "resume" { events++; if (length($0) != width) failed = 1 }
    $1 == "suspensions" { gsub(",", ""); suspensions = $3 }
    END { exit failed || events < 13000000 || events != 2 * suspensions }
  '

# Columns widen for sets of over a million pages.
awk 'BEGIN { for (w = 0; w < 2; w++) for (i = 0; i < 1500000; i++) print "w" w ":", i }' |
  "$PROGRAM" run - --frames 2500000 --window 2000000 --read-ticks 1 --events > out
head -n 3 out > events
cmp - events << END
     tick  event    worker    its set  total after
2,500,002  suspend  w1      1,250,000    1,250,001
3,000,000  resume   w1      1,250,000    1,250,000
END
