# Notes

## Rules that must always hold
1. Either set of pieces fills exactly the same tray, with no gap and no overlap.
2. The tray is one connected figure, and fits in the window that I asked for. With `--solid`, it has
   no island.
3. The tray's area is a multiple of both piece sizes. It's never less than `--min-area`, or more than
   `--max-area`.
4. Every piece is my shape, and none is flipped over unless I allowed it.
5. A tray is called smallest, or I'm told that there's none, only for a window and a range of areas
   that were searched in full, or shown to have no tray. That's true of every tray in them, or with
   `--solid` of every one without islands. With `--min-area`, the range begins there, and the answer
   and the progress reports say so.
6. The drawing shows the tray and the pieces that were found. A piece is starred, and counted as
   flipped, exactly when I have to turn it over.
7. The number of islands that I'm told is the number that the tray has.
8. The sheet has exactly the tray that's drawn, and exactly the pieces that fill it both ways, all at
   one scale.

## Other rules
- Squares are joined by their edges, in a shape and in a tray. Touching at a corner isn't enough.
- One `--flip` covers both shapes.
- An error is given for a shape in several parts, or with a capital X in its drawing.
- A shape has at most 64 squares.
- If several trays are smallest, just one is drawn. Without `--solid`, it may have islands even if
  another has none. The same command always draws the same one, but other options, a shape
  that's typed another way up, or another version, may draw another.
- A search that runs out of time draws no tray and writes no sheet, even if it has come across a tray.
- A tray is drawn with its longer side across, unless the window is taller than it's wide.
- The two tilings are drawn side by side if they fit in 80 columns, and otherwise one above the other.
- If time runs out, areas that the piece sizes or the colorings rule out count as searched. So
  `O4 S4 --min-area 17 --time-limit 0s` rules out 17 to 19.
- Pieces on the sheet aren't nested. They lie in full rows, with 2 mm between the rectangles around them.
- On the sheet, the second shape's pieces follow the first's in the same row if there's room. All of a
  shape's pieces lie as it was typed, or all are turned by a quarter, whichever makes the page shorter.
- The sheet is written before the answer is printed, so losing the answer doesn't lose the sheet.
- `--square` is plain digits, with a point and one or two more if need be. `12.500` and `1e1` are refused.
