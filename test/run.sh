#!/bin/sh
# Runs the built program, $PROGRAM, on different numbers of cores, and against the real clock.
set -e
. "$(dirname "$0")/helpers.sh"

expect_area 16 T4 O4

# Takes the tray's area, and then the program's arguments.
expect_same_on_any_cores() {
  expect_area "$@"
  shift
  for cores in 1 3; do STET_CORES=$cores "$PROGRAM" "$@" | cmp - out; done
}

expect_same_on_any_cores 80 N5 X5 --flip

# This one is long enough for the tactic to change, and for work to be handed over many times.
expect_same_on_any_cores 70 T5 W5

# The same goes for its solid tray, which is larger.
expect_same_on_any_cores 80 T5 W5 --solid

# The search joins groups itself for these, as src/min_area.tests makes sure. The second takes long
# enough to be shared among cores.
expect_same_on_any_cores 4092 O1 L3 --min-area 4090
expect_same_on_any_cores 3900 O4 P5 --flip --min-area 3891

# A detour ends each of these. The first two are rectangles with small trays beside them, and the
# last is found another way up.
expect_same_on_any_cores 4092 I2 L3 --min-area 4090
expect_same_on_any_cores 2020 L4 L5 --solid --min-area 2001
expect_same_on_any_cores 220 xxxxxxxxxxx/xxxxxxxxxxx Y5

# No tray is known for this pair, so only the clock ends the search.
expect_answer 3 'No tray of area less than' W5 X5 --flip --time-limit 3s
grep -q '^Time ran out at area' out
grep -q 'searching area' err

# The clock also ends a search that's joining groups.
expect_answer 3 'No tray of area 3999 to 3999 fits' X5 X5 --min-area 3999 --time-limit 2s
grep -q 'searching area 4000, since no smaller tray of 3999 squares or more' err
