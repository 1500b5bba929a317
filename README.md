# One Outline, Two Tilings

`twotile` finds a smallest tray that can be filled with copies of one shape, then emptied and filled
with copies of another. You give the two shapes, and it finds the outline.

    $ stet build -o tmp/twotile
    $ tmp/twotile xxx/.x. xxx/x..
    Found a tray of area 8, which measures 4x3.
    It's the smallest that fits in a window of 64x64, with no flips.

    First: 2 pieces          Second: 2 pieces
    ░░░░░░░░░░░░░░░░░░░░░    ░░░░░░░░░░░░░░░░░░░░░
    ░░┌───────────┐░░░░░░    ░░┌───────┬───┐░░░░░░
    ░░│ ·   ·   · │░░░░░░    ░░│ ·   · │ · │░░░░░░
    ░░└───┐   ┌───┤░░░░░░    ░░└───┐   │   │░░░░░░
    ░░░░░░│ · │ · │░░░░░░    ░░░░░░│ · │ · │░░░░░░
    ░░░░░░├───┘   └───┐░░    ░░░░░░│   │   └───┐░░
    ░░░░░░│ ·   ·   · │░░    ░░░░░░│ · │ ·   · │░░
    ░░░░░░└───────────┘░░    ░░░░░░└───┴───────┘░░
    ░░░░░░░░░░░░░░░░░░░░░    ░░░░░░░░░░░░░░░░░░░░░

The shading is wood, and each dot is a square of a piece. A flipped piece has stars instead.

An *island* is a patch of wood, joined by edges, that isn't joined to the wood around the tray, so it
drops out when the tray is cut. Touching at a corner holds nothing. If a tray has any, a third line
says how many.

## Using it
Draw a shape with `x` or `#` for a square, `.` or a space for a gap, and `/` or a line break between
rows. Shapes of up to five squares also have names, such as `L3`, `T4` and `F5`, which `--help` lists.

| Option | What it does |
|-|-|
| `--flip` | Lets pieces be flipped over. They can always be turned. |
| `--solid` | Finds the smallest tray with no islands, which may be larger. |
| `--window WxH` | The rectangle that the tray has to fit in. The default, and the most, is 64x64. |
| `--min-area N` | Finds the smallest tray of N squares or more. N can't be above `--max-area` or the window's area. |
| `--max-area N` | Tries no tray of more than N squares. |
| `--time-limit 30s` | Gives up after about that long, and says which areas it ruled out. |
| `--cut FILE` | Also writes an SVG sheet for a cutter. |
| `--square MM` | The side of one square on that sheet: from 1 to 100, with two decimals at most. The default is 20. |

    tmp/twotile I5 U5 --flip                  # twelve pieces of each, around some islands
    tmp/twotile F5 V5 --flip --solid          # 30 squares, against 20 with an island
    tmp/twotile O4 S4 --min-area 17           # 24 squares, against 16 for the smallest of all
    tmp/twotile T4 O4 --cut tray.svg          # a sheet with squares of 20 mm
    tmp/twotile T4 O4 --window 3x7            # nothing fits in so narrow a window
    tmp/twotile W5 X5 --flip --time-limit 5s  # without a limit, this would go on and on

It exits with 0 if it found a tray, 1 if there's none in the window and range, 2 for a bad command
line, 3 if time ran out, and 4 if the output or the sheet couldn't be written. A closed pipe, as
after `| head`, ends it quietly with 141.

The time grows steeply with the number of pieces. On four cores, most pairs of pentominoes take about
a millisecond. With flips, the 14 pieces for `T5 W5` take a twentieth of a second, and the 20 for
`I5 Z5` about two seconds. Of the 66 pairs, it doesn't settle these in such a time:
- with flips, `I5 X5`, `L5 X5`, `W5 X5` and `X5 Z5`
- without, `I5 X5`, `I5 Z5`, `N5 X5` and `W5 X5`

A large shape with a small one can be slow too, as a 5x7 block is with `T4`, and so can a long bar in
a narrow window. A search that takes over a second reports its progress on standard error.

Some pairs that have a tray with islands may have none without, and the search can't always tell. With
flips and `--solid`, ten seconds don't settle `I5 T5`, `I5 U5`, `I5 Z5`, `T5 U5`, `T5 Z5`, `U5 V5` or
`U5 Z5` either. Give those a `--time-limit` or a `--max-area`.

### Larger trays
With `--min-area`, the answer and the progress reports name N, and say nothing about smaller trays. The
tray is always one connected figure, but it may be smaller trays side by side.

For the 42 pairs of pentominoes whose smallest tray with flips has two pieces, an N of 11, 21, 31, 41 or
51 takes a quarter of a second at most, and 60, 100 or 1000 takes milliseconds. Two things can be slow,
so give those a `--time-limit`:
- **A large area that smaller trays don't add up to** has to be searched in full. `I4 O4 --min-area 100`
  isn't settled in seconds, though 104 or 4096 is at once, since that pair has a tray of 8. So for a
  large tray, make N a multiple of the smallest one's area.
- **A tray that has to fill most of its window,** from about 10x10 up. In the default window, that
  begins at some 2,500 squares, unless the small trays pack well.

### The cutting sheet
The sheet is at true size, in millimetres. **Its lengths are exact, with no allowance for the blade,**
so set that in your cutter's software. Every line is closed, unfilled and 0.1 mm wide.

| Group | What it has |
|-|-|
| `tray` | The board, which reaches one square past the tray, the tray's outline as it's drawn, and each island's |
| `first`, `second` | A path for each piece of that tiling, with its holes |

Every piece is cut from the good face, so none is mirrored: turn over those that are drawn with stars.
The pieces lie in rows below the board, 2 mm apart, and the page has a margin of 2 mm.

FILE is only written if a tray is found, and is then replaced whole. If that fails, an earlier sheet is
left as it was, and the answer is still printed.

## How it works
| File in src/ | What it has |
|-|-|
| search.stet, pace.stet | Deepens by area, and skips ahead where more area adds little effort |
| growth.stet, tiling.stet | Grows both tilings, always covering a cell where their masks differ |
| goal.stet | Says which trays a search is after, and when their pieces all have to be linked |
| packing.stet | Adds up small trays' areas, and packs them side by side to reach `--min-area` |
| wood.stet | The cells that a search leaves out, when it joins groups of linked pieces itself |
| extent.stet, balance.stet | Keeps to one of a tray's turned and mirrored images, which is light on top |
| coloring.stet | Checkerboard and stripe tests, which rule out areas and branches |
| placements.stet, margins.stet, kit.stet | Tables that test every placement over a cell at once |
| bits.stet, spot.stet | Bitboards, and cells that are packed into one number |
| tactic.stet, contest.stet | Three ways to order the search, which compete for each puzzle |
| crew.stet | Shares a search among all cores |
| enclosure.stet | Finds the wood that a search has enclosed, which a solid tray has to fill |
| tray.stet | The check that a tray has to pass before it's drawn |
| island.stet | Lists a figure's islands |
| sheet.stet, contour.stet, page.stet | The SVG sheet, the lines to cut along, and where the pieces go |
| image.stet, proofs/ | Terms and lemmas for the proofs, none of which is built |

test/survey.sh runs the 234 searches that it's tuned on, in under a second and 3 MB.

## What's proved, and what's tested
### That a tray is right
This is checked on every run. Each tray that the search proposes is checked, and the program panics
if one fails. It's proved that the search returns only a tray that passed, for the puzzle that it was
given, and that in such a tray:
- Each tiling covers every cell exactly once, and covers nothing else.
- The cells are connected and fit in the window.
- It has no fewer squares than `--min-area`, and no more than `--max-area`.
- The area is a multiple of both piece sizes.
- Every piece is a copy of its shape, and none is flipped unless that's allowed.
- With `--solid`, it has no island.

### The islands and the sheet
It's proved that a tray's list of islands has every island, once, and nothing else. The third line
gives that list's length.

For the sheet, it's proved that:
- No file is touched except to save a sheet, and that's only done for the tray that the search found.
- The rectangles that are set aside for the pieces are at least 2 mm from each other, from the board and
  from the page's edges, and that no row is wider than the board.

What's drawn in those rectangles and on the board is only tested. The tests read sheets back, for
random trays and scales, and compare them with the tray and the shapes, square by square. That the rows
are full, and that a failed write spoils nothing, are only tested too.

### That it's the smallest, or that there's none
This isn't proved as a whole. Its bookkeeping is, and so is each shortcut below, taken by itself.

**The bookkeeping.** Whether the search ends with "smallest", "none" or "time ran out", each area that
it calls ruled out is either one that a finished search of this puzzle was looking for, or one that the
piece sizes or the colorings rule out. A search is only finished once every member of its crew says that it
is, so one that's stopped or given up rules nothing out. "None" is for the whole range that was asked
for, up to the window's area.

| Shortcut | What's proved | Where |
|-|-|-|
| Poses that lie alike | The tables have every way that each shape may lie, and the puzzle's own window. The search is only told that it may mirror a tray if flips are allowed, or neither shape needs one. | `Tables`, `Shape.poses` |
| Passing over areas | No tray that's made of the tables' poses has an area that's passed over. | `Tables.area_step` |
| Sums of areas, with `--min-area` | The list of small trays' sums has the sum of any two that are in it, up to the largest area asked for. | `Stock` |
| One image | Every figure that fits the window has an image that the search looks for, in either view. It's mirrored only if the search is told that it may be. | image.stet |
| The figure's room | While the pieces so far lie in that image, the room holds all of it, and the margins let in every placement that stays there. | proofs/extent.stet, `Margins.fill` |
| Weight above the middle | A piece is never taken for heavier than it is. Weights that are no more than the image's own never cut it short. | proofs/balance.stet |
| The slanted view | The three rows above hold in it too, and a packed cell reads back rightly, up to 126 cells from the origin. | proofs/spot.stet |
| The colorings' slack | It's never overdrawn by pieces of a tray that has the area being searched, or a smaller one. | proofs/slack.stet |
| Enclosed wood, with `--solid` | A cell is only taken for enclosed if it's uncovered, and has nothing but pieces and other such cells beside it. | `enclosure.enclosed` |
| Tables that wrap around | No two cells of a window share a key or a bit of a board. The table of coverings lacks no placement. A placement is only said to overlap a piece if two of their cells share a key. | `Placements.new`, `Board.toggle`, proofs/spot.stet |

These proofs say nothing about a run that panics. They stop at each shortcut's own functions, so
these parts are **only tested**:
- That a search gives those functions the right values, as it's set up and at each move, and keeps
  track of the open cells.
- That it's enough to look for trays whose pieces are all linked by overlaps, unless their area is such
  a sum. That goes for solid trays too, once their islands are filled, and the top of goal.stet says why.
- With `--min-area`, joining groups: finding each cell beside the figure, and giving up when too much
  wood has been left. Packing small trays rules nothing out, and its tray is checked like any other.
- With `--solid`, telling whether an enclosed cell can still be covered.
- Counting the open cells that need a piece each, and looking up what the board blocks.
- That a search tries every placement that's left, and loses none when it's paused or divided.

The tests for those are:
- **Planted trays.** Random trays of up to hundreds of pieces, 64 rows and shapes of 64 squares. The
  search is steered along each one's own branch, under every tactic, and nothing may cut it off.
  Some have no islands, and are searched for as solid ones. Some are several groups that only touch.
- **Three plain solvers.** One lists every figure in a window of up to 28 cells. One sweeps windows of
  up to 5x64, with shapes of up to 11 squares. One grows trays of up to 32 cells in larger windows.
  The first and the last also look for solid trays, and neither takes their pieces to be linked.
  The first is also compared from every `--min-area`, in windows of up to 36 cells.
- **Counts of moves,** which have to be the same for a crew as for one search.
- **Pinned areas,** for the survey, for shapes of up to 64 squares and for a tray of 4,032.

The program also panics if its tray isn't of the first area that's left, or if a rehearsal with
another tactic finds a tray in an area that was ruled out.

### The rest
These are only tested:
- That the same tray is found on one core as on several.
- That the progress reports name the area that the search would name if it were stopped then.
- Reading the shapes and the options, keeping to the time limit, wording the answer and drawing the
  tray.
