#!/bin/sh
# Runs the built program, $PROGRAM, on puzzles that the search alone takes minutes over. Each should
# take a small part of its time limit.
set -e
. "$(dirname "$0")/helpers.sh"

# These take a pattern for the rest of the first line, and then the program's arguments.
found() { expect_answer 0 "Found a tray of area $@" --time-limit 40s; }
no_tray() { expect_answer 1 "No tray of area $@" --time-limit 40s; }

block() { repeat "$(repeat x "$1")/" "$2"; }

# These are quick whichever way up a shape is typed.
for first in "$(block 8 5)" "$(block 5 8)"; do
  for second in "$(block 7 6)" "$(block 6 7)"; do
    found '840,' "$first" "$second"
    found '840, which measures 35x24' "$first" "$second" --window 35x24
    grep -qx 'First: 21 pieces' out
    grep -qx 'Second: 20 pieces' out
  done
done

found '840,' "$(block 7 5)" "$(block 12 2)"

# No rectangle helps with this one, but another way up does.
found '320,' I5 W5 --window 29x16 --min-area 318 --flip

# Both shapes fill a plain rectangle.
found '2000,' L4 L5 --solid --min-area 2000
found '400, which measures 20x20' L4 L5 --window 20x20 --min-area 400

# No rectangle of just this area fits in the window, so a small tray goes beside one.
found '2020,' L4 L5 --solid --min-area 2001
found '3752,' T4 L4 --min-area 3748

# The window can't hold that many pieces of one of the shapes.
no_tray '49 to 63 fits in a window of 7x9, with no flips.$' I2 O4 --window 7x9 --min-area 49
no_tray '65 to 81 fits in a window of 9x9, with no flips.$' I2 O4 --window 9x9 --min-area 65
no_tray '3845 to 3969 ' I2 O4 --window 63x63 --min-area 3845
no_tray '97 to 100 ' I2 L4 --window 10x10 --min-area 97
