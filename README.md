# One Outline, Two Tilings

`twotile` finds a smallest tray that can be filled with copies of one shape, then emptied and filled
with copies of another. You give the two shapes, and it finds the outline.

    $ stet build -o tmp/twotile
    $ tmp/twotile xxx/.x. xxx/x..
    Found a tray of area 8, which measures 4x3.
    It's the smallest that fits in a window of 64x64, with no flips.

    First: 2 pieces          Second: 2 pieces
    ░░░░░░░░░░░░░░░░░░░░░    ░░░░░░░░░░░░░░░░░░░░░
    ░░┌───────────┐░░░░░░    ░░┌───────┬───┐░░░░░░
    ░░│ ·   ·   · │░░░░░░    ░░│ ·   · │ · │░░░░░░
    ░░└───┐   ┌───┤░░░░░░    ░░└───┐   │   │░░░░░░
    ░░░░░░│ · │ · │░░░░░░    ░░░░░░│ · │ · │░░░░░░
    ░░░░░░├───┘   └───┐░░    ░░░░░░│   │   └───┐░░
    ░░░░░░│ ·   ·   · │░░    ░░░░░░│ · │ ·   · │░░
    ░░░░░░└───────────┘░░    ░░░░░░└───┴───────┘░░
    ░░░░░░░░░░░░░░░░░░░░░    ░░░░░░░░░░░░░░░░░░░░░

The shading is wood, and each dot is a square of a piece. A piece has stars instead if it has to be
flipped, because no turn of its shape lies that way.

An *island* is a patch of wood, joined by edges, that isn't joined to the wood around the tray, so it
drops out when the tray is cut. Touching at a corner holds nothing. If a tray has any, a third line
says how many.

## Using it
Draw a shape with `x` or `#` for a square, `.` or a space for a gap, and `/` or a line break between
rows. A space directly before or after a slash is refused, since it could be a gap or just padding, so
use dots for gaps there. Anywhere else it's a gap, as in `'xxx/x x/xxx'` or beside a line break.
Shapes of up to five squares also have names, such as `L3`, `T4` and `F5`, which `--help` lists.

| Option | What it does |
|-|-|
| `--flip` | Lets pieces be flipped over. They can always be turned. |
| `--solid` | Finds the smallest tray with no islands, which may be larger. |
| `--window WxH` | The rectangle that the tray has to fit in. The default, and the most, is 64x64. |
| `--min-area N` | Finds the smallest tray of N squares or more. N can't be above `--max-area` or the window's area. |
| `--max-area N` | Tries no tray of more than N squares. |
| `--time-limit 30s` | Gives up after about that long, and says which areas it ruled out. |
| `--cut FILE` | Also writes an SVG sheet for a cutter. |
| `--square MM` | The side of one square on that sheet: from 1 to 100, with two decimals at most. The default is 20. |

    tmp/twotile I5 U5 --flip                  # twelve pieces of each, around some islands
    tmp/twotile F5 V5 --flip --solid          # 30 squares, against 20 with an island
    tmp/twotile O4 S4 --min-area 17           # 24 squares, against 16 for the smallest of all
    tmp/twotile T4 O4 --cut tray.svg          # a sheet with squares of 20 mm
    tmp/twotile T4 O4 --window 3x7            # nothing fits in so narrow a window
    tmp/twotile W5 X5 --flip --time-limit 5s  # without a limit, this would go on and on

It exits with 0 if it found a tray, 1 if there's none in the window and range, 2 for a bad command
line, 3 if time ran out, and 4 if the output or the sheet couldn't be written. A closed pipe, as
after `| head`, ends it quietly with 141.

The time grows steeply with the number of pieces. On four cores, most pairs of pentominoes take about
a millisecond. With flips, the 14 pieces for `T5 W5` take a twentieth of a second, and the 20 for
`I5 Z5` about two seconds. Of the 66 pairs, it doesn't settle these in such a time:
- with flips, `I5 X5`, `L5 X5`, `W5 X5` and `X5 Z5`
- without, `I5 X5`, `I5 Z5`, `N5 X5` and `W5 X5`

Some smaller pairs go on and on too, such as `I3 X5`, `O4 T5` and `O4 S4 --solid`. So can a large shape
with a small one, or a long bar in a narrow window. A search that takes over a second reports its
progress on standard error.

A search that's getting nowhere also tries plain rectangles, and the shapes typed each other way up. So
a tray that's found in milliseconds one way up takes a few seconds at most in the puzzles that we've
tried, and usually far less. But the other ways only get a small share of the time, so **a search that
takes seconds one way up can still take minutes another.** A block of 13x3 with `T4` does, and is
quickest typed upright.

Some pairs that have a tray with islands may have none without, and the search can't always tell. With
flips and `--solid`, ten seconds don't settle `I5 T5`, `I5 U5`, `I5 Z5`, `T5 U5`, `T5 Z5`, `U5 V5` or
`U5 Z5` either. Give those a `--time-limit` or a `--max-area`.

### Larger trays
With `--min-area`, the answer and the progress reports name N, and say nothing about smaller trays. The
tray is always one connected figure, but it may be smaller trays side by side.

For the 42 pairs of pentominoes whose smallest tray with flips has two pieces, an N of 11, 21, 31, 41 or
51 takes a quarter of a second at most, and 60, 100 or 1000 takes milliseconds. It's also quick if both
shapes fill a plain rectangle of that area, or of a little less, as in `L4 L5 --min-area 2000`. And it's
quick to say that a small window can't hold so many pieces of one shape, as in
`I2 O4 --window 7x9 --min-area 49`. These can still be slow, so give them a `--time-limit`:
- **A large area that smaller trays don't add up to** has to be searched in full. `I4 O4 --min-area 100`
  isn't settled in seconds, though 104 or 4096 is at once, since that pair has a tray of 8. So for a
  large tray, make N a multiple of the smallest one's area.
- **A tray that has to fill most of its window,** from about 8x8 up, if no such rectangle helps. In the
  default window, that begins at some 2,000 squares, as in `O4 F5 --min-area 2000`, unless the small
  trays pack well.
- **An area that each shape could fill alone, though there may be no tray,** as in
  `T4 F5 --window 11x9 --min-area 78`.
- **More than a window of over about 12x12 holds,** as in `I2 L4 --flip --window 14x14 --min-area 196`.
  Squares and bars are the exception, and are quick in any window.

### The cutting sheet
The sheet is at true size, in millimetres. **Its lengths are exact, with no allowance for the blade,**
so set that in your cutter's software. Every line is closed, unfilled and 0.1 mm wide.

| Group | What it has |
|-|-|
| `tray` | The board, which reaches one square past the tray, the tray's outline as it's drawn, and each island's |
| `first`, `second` | A path for each piece of that tiling, with its holes |

Every piece is cut from the good face, so none is mirrored: turn over those that are drawn with stars.
The pieces lie in rows below the board, 2 mm apart, and the page has a margin of 2 mm.

FILE is only written if a tray is found, and is then replaced whole. If that fails, an earlier sheet is
left as it was, and the answer is still printed.

## How it works
| File in src/ | What it has |
|-|-|
| search.stet, pace.stet | Deepens by area, and skips ahead where more area adds little effort |
| growth.stet, tiling.stet | Grows both tilings, always covering a cell where their masks differ |
| goal.stet | Says which trays a search is after, and when their pieces all have to be linked |
| packing.stet | Adds up small trays' areas, and packs them side by side to reach `--min-area` |
| detour.stet | What else is tried when a search stays on one area: the next two rows, and the shapes turned |
| rectangle.stet, sweep.stet | Fills plain rectangles, and fits pieces of one shape into a small window |
| capacity.stet | Shows that a window can't hold so many pieces of one shape |
| wood.stet | The cells that a search leaves out, when it joins groups of linked pieces itself |
| extent.stet, balance.stet | Keeps to one of a tray's turned and mirrored images, which is light on top |
| coloring.stet | Checkerboard and stripe tests, which rule out areas and branches |
| placements.stet, margins.stet, kit.stet | Tables that test every placement over a cell at once |
| bits.stet, spot.stet | Bitboards, and cells that are packed into one number |
| tactic.stet, contest.stet | Three ways to order the search, which compete for each puzzle |
| crew.stet | Shares a search among all cores |
| enclosure.stet | Finds the wood that a search has enclosed, which a solid tray has to fill |
| tray.stet | The check that a tray has to pass before it's drawn |
| island.stet | Lists a figure's islands |
| sheet.stet, contour.stet, page.stet | The SVG sheet, the lines to cut along, and where the pieces go |
| image.stet, proofs/ | Terms and lemmas for the proofs, none of which is built |

test/survey.sh runs the 234 searches that it's tuned on, in under a second and 3 MB.

## What's proved, and what's tested
The proofs begin with the puzzle that the search is handed, and end with the result that it returns.
It's only tested that the search is handed the shapes and options that you typed, and that the printed
answer and drawing show its result, with stars on just the pieces that have to be flipped.
The proofs say nothing about a run that panics, which is a crash with no answer.

### That a tray is right
This is checked on every run, and the program panics if a tray fails the check. It's proved that the
search returns only a tray that passed, and that in such a tray:
- Each tiling covers every cell exactly once, and covers nothing else.
- The cells are connected and fit in the window.
- There are no fewer squares than `--min-area`, and no more than `--max-area`.
- The area is a multiple of both piece sizes.
- Every piece is a copy of its shape, and none is flipped unless that's allowed.
- With `--solid`, there's no island.

### The islands and the sheet
It's proved that:
- Every island of the tray is counted, once, and nothing else is.
- No file is touched except to save a sheet, and that's only done for the tray that the search found.
- Each piece is given a rectangle on the sheet that's at least 2 mm from the others, from the board and
  from the page's edges. No row of them is wider than the board.

The lines that you cut along are only tested, and so is that each piece stays inside its rectangle. The
tests read sheets back, for random trays and scales, and compare them with the tray and the shapes,
square by square. That the rows are full, and that a failed write spoils nothing, are only tested too.

### That it's the smallest, or that there's none
**This isn't proved,** because it's only tested that a search which runs to its end misses no tray.
Two parts of it are proved.

**No area is skipped.** An area is only called ruled out if a search for it ran to its end, if the
piece sizes or the colorings show that no tray has it, or if the test of what the window holds refused
it or a smaller area. That test itself isn't proved. A search that's stopped or given up rules nothing
out. That holds for "smallest", "none" and "time ran out", and "none" covers the whole range of areas
that the search was handed, up to the window's area.

**These shortcuts are sound, each taken by itself.**

| Shortcut | What's proved | Where |
|-|-|-|
| Tables of the ways that a piece can lie | They have every way that's allowed, and are for this puzzle's window. | `Tables`, `Shape.poses` |
| Ruling out areas by piece sizes and colorings | No tray that's made of the tables' pieces has such an area. | `Tables.area_step` |
| Looking for just one of a tray's turned and mirrored images | Every figure that fits the window has an image that's looked for. Mirroring is only used if flips are allowed, or neither shape needs one. | image.stet, `Tables` |
| Limiting how far a figure spreads | The limits keep out no piece of that image. | proofs/extent.stet, `Margins.fill` |
| Limiting how much lies above the middle | A piece never counts for more than it has there, and the limit never cuts off that image. | proofs/balance.stet |
| Starting from a diagonal edge | The three rows above hold then too. | the same files |
| Giving up when the tilings' dark cells can't come out equal | That never happens on the way to a tray of the area being searched, or a smaller one. | proofs/slack.stet |
| With `--solid`, spotting enclosed wood early | A cell is only taken for enclosed if it's uncovered, and has nothing but pieces and other such cells beside it. | `enclosure.enclosed` |
| Packing a cell into one number, and tables that wrap around | A packed cell reads back rightly, and no two cells of a window are confused. The table of placements lacks none. Two pieces in one window are only said to overlap if they do. | proofs/spot.stet, `Placements.new`, `Board.toggle` |
| With `--min-area`, listing the areas that smaller trays add up to | If two areas are listed, so is their sum, up to the largest area asked for. | `Stock` |

The rest of the search is **only tested**:
- That it gives those shortcuts the right values, and keeps track of the cells that just one tiling covers.
- That it tries every placement that's left, and loses none when it's paused or shared among cores.
- Counting the cells that need a piece each, and testing a placement against the whole board at once.
- That it's enough to look for trays whose pieces are all linked by overlaps, unless smaller trays add
  up to the area. That goes for solid trays too, once their islands are filled, and the top of goal.stet
  says why.
- With `--min-area`, that the list of areas leaves out no smaller tray. If it did, a tray that's made of
  smaller ones could be missed.
- With `--min-area`, the search for such trays: finding each cell beside the figure, and giving up when
  too little of the window is left. Packing small trays side by side rules nothing out, and its tray is
  checked like any other.
- With `--solid`, telling whether an enclosed cell can still be covered.
- The test of what the window holds: that it only refuses an area if so many pieces of one shape don't
  fit. Rectangles and turned shapes rule nothing out, and their trays are checked like any other.

The tests for those are:
- **Planted trays.** Random trays of up to hundreds of pieces, 64 rows and shapes of 64 squares. The
  search is steered along each one's own branch, under every tactic, and nothing may cut it off.
  Some have no islands, and are searched for as solid ones. Some are smaller trays that only touch.
- **Three plain solvers.** One lists every figure in a window of up to 28 cells. One sweeps windows of
  up to 5x64, with shapes of up to 11 squares. One grows trays of up to 32 cells in larger windows.
  The first and the last also look for solid trays, and neither takes their pieces to be linked.
  The first is also compared from every `--min-area`, in windows of up to 36 cells.
- **What a window holds,** against the first of those solvers, and against known limits for squares
  and bars in windows of up to 64x62.
- **Counts of moves,** which have to be the same whether or not a search is shared among cores.
- **Known areas,** for the survey, for shapes of up to 64 squares and for a tray of 4,032.

The program also panics if its tray isn't of the first area that's left, or if it repeats a search in
another order and finds a tray in an area that was ruled out.

### The rest
These are only tested:
- That the same tray is found on one core as on several.
- That the time limit is kept.
- That blocks either way up, plain rectangles, and areas that a window can't hold are soon settled.
- That the progress reports name the area that the search would name if it were stopped then.
