#!/bin/sh
# Tests the output and exit codes of the built program, $PROGRAM. It runs in an empty folder.
set -eu

echo 'ann: 1 2 s1 1' | "$PROGRAM" measure - > out
grep -Eq '^ann +4 +3 +1' out

code=0
"$PROGRAM" measure missing 2> err || code=$?
[ "$code" = 2 ]
grep -q 'no such file or folder' err
