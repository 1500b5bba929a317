#!/bin/sh
# Runs the built program, $PROGRAM, on long searches, and on the largest shapes and trays.
set -e
. "$(dirname "$0")/helpers.sh"

expect_area 50 F5 I5 --flip
expect_area 50 I5 W5 --flip

# Each bar of 64 is as wide as the window, and the tray fills all but one row of it.
expect_area 4032 "$(repeat x 64)" "$(repeat x 63)"

# These have 64 squares each, and lie in every pose.
staircase=$(for step in $(seq 0 31); do echo "$(repeat . "$step")xx"; done)
corner="$(repeat x 32)$(repeat /x 32)"
expect_area 2048 "$staircase" "$corner" --flip
expect_area 2048 "$staircase" "$corner" --flip --solid

# With a small shape, this takes 64 pieces.
expect_area 192 "$corner" L3

# This one is ruled out at every area that the window has room for.
expect_answer 1 'No tray of area 4096 or less fits in a window of 64x64' U5 X5 --flip

# A large --min-area is met by packing small trays, even to the last square of the window.
expect_area 4096 O1 O1 --min-area 4096 --solid --cut sheet.svg
expect_area 4096 I4 O4 --min-area 4093
expect_area 2400 O4 S4 --min-area 2400
expect_area 384 "$corner" L3 --min-area 384

# Packing doesn't reach these, and a detour fills a rectangle for them.
expect_area 2000 T4 L4 --min-area 2000 --solid
expect_area 4092 I2 L3 --min-area 4090

# Neither of those settles these, so the search has to join groups (src/min_area.tests).
expect_area 144 T4 L4 --min-area 144 --window 12x12
expect_area 4092 O1 L3 --min-area 4090
