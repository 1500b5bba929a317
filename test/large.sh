#!/bin/sh
# Runs the built program, $PROGRAM, on long searches, and on the largest shapes and trays.
set -e

expect_area() {
  area=$1
  shift
  "$PROGRAM" "$@" > out
  grep -q "^Found a tray of area $area," out || { echo "$*: $(head -1 out)"; exit 1; }
}

# Prints the first argument as many times as the second says.
repeat() { printf "%$2s" '' | sed "s| |$1|g"; }

expect_area 50 F5 I5 --flip
expect_area 50 I5 W5 --flip

# Each bar of 64 is as wide as the window, and the tray fills all but one row of it.
expect_area 4032 "$(repeat x 64)" "$(repeat x 63)"

# These have 64 squares each, and lie in every pose.
staircase=$(for step in $(seq 0 31); do echo "$(repeat . "$step")xx"; done)
corner="$(repeat x 32)$(repeat /x 32)"
expect_area 2048 "$staircase" "$corner" --flip
expect_area 2048 "$staircase" "$corner" --flip --solid

# With a small shape, this takes 64 pieces.
expect_area 192 "$corner" L3

# This one is ruled out at every area that the window has room for.
code=0
"$PROGRAM" U5 X5 --flip > out || code=$?
[ "$code" = 1 ]
grep -q '^No tray of area 4096 or less fits in a window of 64x64' out
