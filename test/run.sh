#!/bin/sh
# Tests the built program, $PROGRAM. It runs in an empty folder.
set -e

"$PROGRAM" T4 O4 > out
grep -q '^Found a tray of area 16,' out

code=0
"$PROGRAM" T4 O4 > /dev/full 2> err || code=$?
[ "$code" = 4 ]
grep -q 'the output is incomplete' err
