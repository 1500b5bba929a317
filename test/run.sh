#!/bin/sh
# Tests the built program, $PROGRAM. It runs in an empty folder.
set -e

"$PROGRAM" T4 O4 > out
grep -q '^Found a tray of area 16,' out

# The same tray is found on any number of cores.
"$PROGRAM" N5 X5 --flip > out
STET_CORES=1 "$PROGRAM" N5 X5 --flip | cmp - out
grep -q '^Found a tray of area 80,' out

# This one is long enough for the tactic to change, and for work to be handed over many times.
"$PROGRAM" T5 W5 > out
for cores in 1 3; do STET_CORES=$cores "$PROGRAM" T5 W5 | cmp - out; done

# The same goes for a solid tray, which here is larger than the usual one of 70.
"$PROGRAM" T5 W5 --solid > out
for cores in 1 3; do STET_CORES=$cores "$PROGRAM" T5 W5 --solid | cmp - out; done
grep -q '^Found a tray of area 80,' out

# No tray is known for this pair, so only the clock ends the search.
code=0
"$PROGRAM" W5 X5 --flip --time-limit 3s > out 2> err || code=$?
[ "$code" = 3 ]
grep -q '^Time ran out at area' out
grep -q 'searching area' err

# A tray of several groups is the same on any number of cores too.
"$PROGRAM" I2 L3 --min-area 4090 > out
for cores in 1 3; do STET_CORES=$cores "$PROGRAM" I2 L3 --min-area 4090 | cmp - out; done

# The clock also ends a search that's joining groups.
code=0
"$PROGRAM" X5 X5 --min-area 3999 --time-limit 2s > out 2> err || code=$?
[ "$code" = 3 ]
grep -q '^No tray of area 3999 to 3999 fits' out
grep -q 'searching area 4000, since no smaller tray of 3999 squares or more' err

# A detour ends the same way on any number of cores. The first is a rectangle with a small tray
# beside it, and the second is found another way up.
for puzzle in "L4 L5 --solid --min-area 2001" "xxxxxxxxxxx/xxxxxxxxxxx Y5"; do
  "$PROGRAM" $puzzle > out
  for cores in 1 3; do STET_CORES=$cores "$PROGRAM" $puzzle | cmp - out; done
done
