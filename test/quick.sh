#!/bin/sh
# Runs the built program, $PROGRAM, on puzzles that the search alone takes minutes over. Each should
# take a small part of its time limit.
set -e

# The first argument is a pattern for the answer's first line.
expect_answer() {
  answer=$1
  shift
  "$PROGRAM" "$@" --time-limit 40s > out 2> err || true
  head -1 out | grep -q "^$answer" || { echo "$*: $(head -2 out)"; exit 1; }
}

repeat() { printf "%$2s" '' | sed "s| |$1|g"; }
block() { repeat "$(repeat x "$1")/" "$2"; }

# These are quick whichever way up a shape is typed.
for first in "$(block 8 5)" "$(block 5 8)"; do
  for second in "$(block 7 6)" "$(block 6 7)"; do
    expect_answer 'Found a tray of area 840,' "$first" "$second"
    expect_answer 'Found a tray of area 840, which measures 35x24' "$first" "$second" --window 35x24
    grep -qx 'First: 21 pieces' out
    grep -qx 'Second: 20 pieces' out
  done
done

expect_answer 'Found a tray of area 840,' "$(block 7 5)" "$(block 12 2)"

# No rectangle helps with this one, but another way up does.
expect_answer 'Found a tray of area 320,' I5 W5 --window 29x16 --min-area 318 --flip

# Both shapes fill a plain rectangle.
expect_answer 'Found a tray of area 2000,' L4 L5 --solid --min-area 2000
expect_answer 'Found a tray of area 400, which measures 20x20' L4 L5 --window 20x20 --min-area 400

# No rectangle of just this area fits in the window, so a small tray goes beside one.
expect_answer 'Found a tray of area 2020,' L4 L5 --solid --min-area 2001
expect_answer 'Found a tray of area 3752,' T4 L4 --min-area 3748

# The window can't hold that many pieces of one of the shapes.
expect_answer 'No tray of area 49 to 63 fits in a window of 7x9, with no flips.$' \
  I2 O4 --window 7x9 --min-area 49
expect_answer 'No tray of area 65 to 81 fits in a window of 9x9, with no flips.$' \
  I2 O4 --window 9x9 --min-area 65
expect_answer 'No tray of area 3845 to 3969 ' I2 O4 --window 63x63 --min-area 3845
expect_answer 'No tray of area 97 to 100 ' I2 L4 --window 10x10 --min-area 97
