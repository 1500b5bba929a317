# Notes

## Open questions
- May a tray have holes? SPEC.md asks only for connected cells, so it may. A hole is an island of
  wood that's left standing in the tray, and the drawing shades it.
- Is one permission to flip enough? It's taken to cover both shapes, and is off unless it's given.
- Does it matter which of several smallest trays is drawn? It's taken not to. The search owes its
  speed to skipping most of them, so a drawing that was saved before the tuning may not come up again.
- If time runs out after a tray was found, but before all smaller areas are ruled out, should it be
  drawn? Today it isn't, since only a smallest tray is drawn. It could be drawn as "maybe not the
  smallest". `xxxxxx .x.../xxxxx/xxx.. --window 11x14 --flip --time-limit 30ms` drops one of area 108.
- SPEC.md gives no sizes. A window is at most 64 by 64, because a row of a bitboard is one machine
  word, and a shape has at most 64 squares.

## Rules that must always hold
1. Either set of pieces fills exactly the same tray, with no gap and no overlap.
2. The tray is one connected figure, and fits in the window that I asked for.
3. The tray's area is a multiple of both piece sizes.
4. Every piece is my shape, and none is flipped over unless I allowed it.
5. A tray is called smallest, or I'm told that there's none, only for a window and a range of areas
   that were searched in full.
6. The drawing shows the tray and the pieces that were found.

## Other rules
- Squares are joined by their edges, in a shape and in a tray. Touching at a corner isn't enough.
- A piece may always be turned by quarter turns.
- An error is given for a shape in several parts, or with a capital X in its drawing.
- If several trays are smallest, just one is drawn. It may have holes even if another has none. The
  same command always draws the same one, but other options, or another version, may draw another.
- A tray is drawn with its longer side across, unless the window is taller than it's wide.
- The two tilings are drawn side by side if they fit in 80 columns, and otherwise one above the other.
