# One Outline, Two Tilings

`twotile` is a command for a maker of wooden puzzles. You give it two shapes made of joined squares.
It finds a smallest tray that can be filled with copies of one shape, then emptied and filled with
copies of the other. It draws both tilings, and can write a sheet for cutting out the tray and pieces.

## Finding a tray
Build it, and then give it two shapes. These are a T and an L, of four squares each.

    $ stet build -o tmp/twotile
    $ tmp/twotile xxx/.x. xxx/x..
    Found a tray of area 8, which measures 4x3.
    It's the smallest that fits in a window of 64x64, with no flips.

    First: 2 pieces          Second: 2 pieces
    ░░░░░░░░░░░░░░░░░░░░░    ░░░░░░░░░░░░░░░░░░░░░
    ░░┌───────────┐░░░░░░    ░░┌───────┬───┐░░░░░░
    ░░│ ·   ·   · │░░░░░░    ░░│ ·   · │ · │░░░░░░
    ░░└───┐   ┌───┤░░░░░░    ░░└───┐   │   │░░░░░░
    ░░░░░░│ · │ · │░░░░░░    ░░░░░░│ · │ · │░░░░░░
    ░░░░░░├───┘   └───┐░░    ░░░░░░│   │   └───┐░░
    ░░░░░░│ ·   ·   · │░░    ░░░░░░│ · │ ·   · │░░
    ░░░░░░└───────────┘░░    ░░░░░░└───┴───────┘░░
    ░░░░░░░░░░░░░░░░░░░░░    ░░░░░░░░░░░░░░░░░░░░░

The shading is wood, and each dot is a square of a piece. A piece has stars instead if it has to be
flipped, because no turn of its shape lies that way.

An *island* is a patch of wood, joined by edges, that isn't joined to the wood around the tray, so it
drops out when the tray is cut. Touching at a corner holds nothing. If a tray has any, a third line
says how many.

### Typing a shape
Draw a shape with `x` or `#` for a square, `.` or a space for a gap, and `/` or a line break between
rows. A space directly before or after a slash is refused, since it could be a gap or just padding, so
use dots for gaps there. Anywhere else it's a gap, as in `'xxx/x x/xxx'` or beside a line break.
Shapes of up to five squares also have names, such as `L3`, `T4` and `F5`, which `--help` lists.

### Options
| Option | What it does |
|-|-|
| `--flip` | Lets pieces be flipped over. They can always be turned. |
| `--solid` | Finds the smallest tray with no islands, which may be larger. |
| `--window WxH` | The rectangle that the tray has to fit in. The default, and the most, is 64x64. |
| `--min-area N` | Finds the smallest tray of N squares or more. N can't be above `--max-area` or the window's area. |
| `--max-area N` | Tries no tray of more than N squares. |
| `--time-limit 30s` | Gives up after about that long, and says which areas it ruled out. |
| `--cut FILE` | Also writes an SVG sheet for a cutter. |
| `--square MM` | The side of one square on that sheet: from 1 to 100, with two decimals at most. The default is 20. |

    tmp/twotile I5 U5 --flip                  # twelve pieces of each, around some islands
    tmp/twotile F5 V5 --flip --solid          # 30 squares, against 20 with an island
    tmp/twotile O4 S4 --min-area 17           # 24 squares, against 16 for the smallest of all
    tmp/twotile T4 O4 --cut tray.svg          # a sheet with squares of 20 mm
    tmp/twotile T4 O4 --window 3x7            # nothing fits in so narrow a window
    tmp/twotile W5 X5 --flip --time-limit 5s  # without a limit, this would go on and on

With `--min-area`, the answer and the progress reports name N, and say nothing about smaller trays. The
tray is always one connected figure, but it may be smaller trays side by side.

It exits with 0 if it found a tray, 1 if there's none in the window and range, 2 for a bad command
line, 3 if time ran out, and 4 if the output or the sheet couldn't be written. A closed pipe, as
after `| head`, ends it quietly with 141.

## The cutting sheet
`--cut FILE` writes an SVG file with the tray and the pieces of both tilings.

The sheet is at true size, in millimetres. **Its lengths are exact, with no allowance for the blade,**
so set that in your cutter's software. Every line is closed, unfilled and 0.1 mm wide.

| Group in the SVG | What it has |
|-|-|
| `tray` | The board, which reaches one square past the tray, the tray's outline as it's drawn, and each island's outline. |
| `first`, `second` | A path for each piece of that tiling, with its holes. |

Every piece is cut from the good face, so none is mirrored: turn over those that are drawn with stars.
The pieces lie in rows below the board, 2 mm apart, and the page has a margin of 2 mm.

FILE is only written if a tray is found, and is then replaced whole. If that fails, an earlier sheet is
left as it was, and the answer is still printed.

## How long it takes
The time grows steeply with the number of pieces. A search that takes over a second reports its
progress on standard error. The times here are for four cores.

Most pairs of pentominoes, which are the shapes of five squares, take about a millisecond. With flips,
the 14 pieces for `T5 W5` take a twentieth of a second, and the 20 for `I5 Z5` about two seconds.

`--min-area` is often quick too. For the 42 pairs of pentominoes whose smallest tray with flips has two
pieces, an N of 11, 21, 31, 41 or 51 takes a quarter of a second at most, and 60, 100 or 1000 takes
milliseconds. It's quick if both shapes fill a plain rectangle of that area, or of a little less, as in
`L4 L5 --min-area 2000`. It's also quick to say that a small window can't hold so many pieces of one
shape, as in `I2 O4 --window 7x9 --min-area 49`.

### What's slow
There's no time limit unless you give one, so give these a `--time-limit` or a `--max-area`.

- **Some pairs of named shapes go on and on.** Of the 66 pairs of pentominoes, a few seconds don't
  settle `I5 X5`, `L5 X5`, `W5 X5` or `X5 Z5` with flips, or `I5 X5`, `I5 Z5`, `N5 X5` or `W5 X5`
  without. The same goes for some smaller pairs, such as `I3 X5` and `O4 T5`.
- **A large shape with a small one can go on and on,** and so can a long bar in a narrow window.
- **A search that takes seconds with a shape typed one way up can take minutes another.** A block of
  13x3 with `T4` does, and is quickest typed upright. The search tries the other ways up by itself, but
  only gives them a small share of the time. That's enough where one way takes milliseconds: every way
  then takes a few seconds at most in the puzzles that we've tried, and usually far less.
- **With `--solid`, a pair may have no tray without islands, and the search can't always tell.**
  `O4 S4 --solid` goes on and on. With flips, ten seconds don't settle `I5 T5`, `I5 U5`, `I5 Z5`,
  `T5 U5`, `T5 Z5`, `U5 V5` or `U5 Z5`.
- **With `--min-area`, a large area that smaller trays don't add up to has to be searched in full.**
  `I4 O4 --min-area 100` isn't settled in seconds, though 104 or 4096 is at once, since that pair has a
  tray of 8. So for a large tray, make N a multiple of the smallest one's area.
- **A tray that has to fill most of its window is slow,** from about 8x8 up, unless both shapes fill a
  plain rectangle or the small trays pack well. In the default window, that begins at some 2,000
  squares, as in `O4 F5 --min-area 2000`.
- **An area that each shape could fill alone is slow if there may be no tray,** as in
  `T4 F5 --window 11x9 --min-area 78`.
- **Asking for more than a window holds is slow if the window is over about 12x12,** as in
  `I2 L4 --flip --window 14x14 --min-area 196`. Squares and bars are quick in any window.

## What's proved, and what's tested
In short, a tray that's drawn has passed a check that's proved to be right. That it's the *smallest*,
or that there's none, is partly proved and partly only tested.

The proofs begin with the puzzle that the search is handed, and end with the result that it returns.
It's only tested that the search is handed the shapes and options that you typed, and that the printed
answer and drawing show its result, with stars on just the pieces that have to be flipped.
The proofs say nothing about a run that panics, which is a crash with no answer.

### That a tray is right
This is checked on every run, and the program panics if a tray fails the check. It's proved that the
search returns only a tray that passed, and that in such a tray:
- Each tiling covers every cell exactly once, and covers nothing else.
- The cells are connected and fit in the window.
- There are no fewer squares than `--min-area`, and no more than `--max-area`.
- The area is a multiple of both piece sizes.
- Every piece is a copy of its shape, and none is flipped unless that's allowed.
- With `--solid`, there's no island.

### The islands and the sheet
It's proved that:
- Every island of the tray is counted, once, and nothing else is.
- No file is touched except to save a sheet, and that's only done for the tray that the search found.
- Each piece is given a rectangle on the sheet that's at least 2 mm from the others, from the board and
  from the page's edges. No row of them is wider than the board.

The lines that you cut along are only tested, and so is that each piece stays inside its rectangle. The
tests read sheets back, for random trays and scales, and compare them with the tray and the shapes,
square by square. That the rows are full, and that a failed write spoils nothing, are only tested too.

### That it's the smallest, or that there's none
**This isn't proved,** because it's only tested that a search which runs to its end misses no tray.
Two parts of it are proved.

**No area is skipped.** An area is only called ruled out if a search for it ran to its end, if the piece
sizes or the colorings show that no tray has it, or if a test found that the window can't hold that area
or a smaller one. That test itself isn't proved. A search that's stopped or given up rules nothing out.
That holds for "smallest", "none" and "time ran out", and "none" covers the whole range of areas that
the search was handed, up to the window's area.

**These shortcuts are sound, each taken by itself.** The search works from tables of the ways that
each piece can lie. A tray's *images* are its turned and mirrored copies, and it only looks for one.

| Shortcut | What's proved | Where, in src/ |
|-|-|-|
| Listing the ways that a piece can lie | The tables have every way that's allowed, and are for this puzzle's window. | tables.stet, shape.stet |
| Ruling out areas by the piece sizes, and by coloring the grid dark and light | No tray that's made of the tables' pieces has such an area. | tables.stet |
| Looking for just one image of a tray | Every figure that fits the window has an image that's looked for. Mirroring is only used if flips are allowed, or neither shape needs one. | image.stet, tables.stet |
| Limiting how far a figure spreads | The limits keep out no piece of the image that's looked for. | proofs/extent.stet, margins.stet |
| Limiting how much of a figure lies above its middle | A piece never counts for more than it has there, and the limit never cuts off the image that's looked for. | proofs/balance.stet |
| Starting from a figure's diagonal edge, in place of its top row | There's still an image that's looked for, and neither the limit on spreading nor the one on the top half cuts it off. | image.stet, proofs/extent.stet, proofs/balance.stet |
| Giving up when the two tilings can't come to cover as many dark cells as each other | That never happens on the way to a tray of the area being searched, or a smaller one. | proofs/slack.stet |
| With `--solid`, spotting enclosed wood early | A cell is only marked as enclosed if it's uncovered, and has nothing but pieces and other such cells beside it. | enclosure.stet |
| Packing a cell into one number, and using tables that wrap around | A packed cell reads back rightly, and no two cells of a window are confused. The table of placements lacks none. Two pieces in one window are only said to overlap if they do. | proofs/spot.stet, placements.stet, bits.stet |
| With `--min-area`, listing the areas that smaller trays add up to | If two areas are listed, so is their sum, up to the largest area asked for. | packing.stet |

The rest of the search is **only tested**:
- That it gives those shortcuts the right values, and keeps track of the cells that just one tiling
  covers.
- That it tries every placement that's left, and loses none when it's paused or shared among cores.
- Counting the cells that need a piece each, and testing a placement against the whole board at once.
- That it's enough to look for trays whose pieces are all linked by overlaps, unless smaller trays add
  up to the area. That goes for solid trays too, once their islands are filled, and the top of
  src/goal.stet says why.
- With `--min-area`, that the list of areas leaves out no smaller tray. If it did, a tray that's made of
  smaller ones could be missed.
- With `--min-area`, the search for such trays: finding each cell beside the figure, and giving up when
  too little of the window is left. Packing small trays side by side rules nothing out, and its tray is
  checked like any other.
- With `--solid`, going through the enclosed cells, and telling whether each can still be covered.
- The test of what the window holds: that it only refuses an area if so many pieces of one shape don't
  fit. Rectangles and turned shapes rule nothing out, and their trays are checked like any other.

The tests for those are:
- **Planted trays.** Random trays of up to hundreds of pieces, 64 rows and shapes of 64 squares. The
  search is steered along each one's own branch, in every order that it can use, and nothing may cut it
  off. Some have no islands, and are searched for as solid ones. Some are smaller trays that only touch.
- **Three plain solvers.** One lists every figure in a window of up to 28 cells. One sweeps windows of
  up to 5x64, with shapes of up to 11 squares. One grows trays of up to 32 cells in larger windows.
  The first and the last also look for solid trays, and neither takes their pieces to be linked.
  The first is also compared from every `--min-area`, in windows of up to 36 cells.
- **What a window holds,** against the first of those solvers, and against known limits for squares
  and bars in windows of up to 64x62.
- **Counts of moves,** which have to be the same whether or not a search is shared among cores.
- **Known areas,** for the puzzles in test/survey.sh, for shapes of up to 64 squares and for a tray of
  4,032.

The program also panics if its tray isn't of the first area that's left, or if it repeats a search in
another order and finds a tray in an area that was ruled out.

### The rest
These are only tested:
- That the same tray is found on one core as on several.
- That the time limit is kept.
- That blocks either way up, plain rectangles, and areas that a window can't hold are soon settled.
- That the progress reports name the area that the search would name if it were stopped then.

## How it works
The search tries each area in turn, from the smallest. For one area, it lays pieces of both shapes at
once, and always covers a cell that just one tiling has covered so far. When there's no such cell, the
two tilings have the same outline. If it stays on one area for long, it also takes *detours*, which
are other ways to settle that area. A separate check decides whether what it found is a tray.

To read the code, begin with search.stet, deepening.stet and growth.stet.

| File in src/ | What it does |
|-|-|
| main.stet | Reads the command line, keeps the time limit, and writes the answer and the sheet. |
| grid.stet, shape.stet, puzzle.stet | Define cells, shapes, and the puzzle that's to be solved. |
| request.stet, progress.stet, outcome.stet | Define what a search is asked, what it says as it goes, and what it answers. |
| search.stet | Runs the search, and takes detours between its rounds. |
| deepening.stet, pace.stet | Go through the areas, and skip ahead where a larger one costs little more. |
| effort.stet | Measures work in a way that's the same on any machine. |
| goal.stet | Says which trays a search is after, and when their pieces all have to be linked by overlaps. |
| tables.stet, kit.stet | Hold what's worked out ahead for a puzzle, and say which areas could have a tray. |
| growth.stet, tiling.stet | Lay the pieces of both tilings, a move at a time. |
| growth/solid.stet, enclosure.stet | For `--solid`, find the wood that the pieces have enclosed. |
| growth/joining.stet, wood.stet | For `--min-area`, grow small trays side by side, and remember the cells that are left out. |
| packing.stet | For `--min-area`, adds up small trays' areas, and packs finished ones side by side. |
| detour.stet | Tries plain rectangles, the shapes typed other ways up, and the test of what the window holds. |
| rectangle.stet, sweep.stet | Fill plain rectangles, and fit pieces of one shape into a small window. |
| capacity.stet | Shows that a window can't hold so many pieces of one shape. |
| extent.stet, balance.stet | Keep the search to just one of a tray's turned and mirrored images. |
| coloring.stet | Rules out areas and branches by coloring the grid in checks and stripes. |
| placements.stet, margins.stet | Test every way of laying a piece over a cell at once. |
| bits.stet, spot.stet | Keep sets of cells as bits, and pack a cell into one number. |
| tactic.stet, contest.stet | Define three ways to order the search, and let them compete for each puzzle. |
| crew.stet | Shares a search among all cores. |
| pair.stet, proposal.stet | Hold the two tilings that were found, and turn them the way that they're drawn. |
| tray.stet, island.stet | Check a tray before it's drawn, and list its islands. |
| report.stet, drawing.stet | Word the answer, and draw the tilings. |
| sheet.stet, contour.stet, page.stet | Draw the SVG sheet, find the lines to cut along, and arrange the pieces. |
| image.stet, proofs/ | Hold terms and lemmas for the proofs. None of that is in the built program. |

`stet prove` proves the claims, and `stet test --scripts` runs the tests. A module's tests are in the
.tests file of the same name. The other .tests files are these:

| File in src/ | What it does |
|-|-|
| solvers.tests, min_area.tests, stopping.tests, speed.tests | Test whole searches: against plain solvers, from a least area, when they're stopped, and for speed. |
| model.tests, strip.tests, plain_growth.tests | Hold the three plain solvers. |
| planted.tests, wander.tests | Make random shapes, puzzles and trays. |
| helpers.tests, runs.tests | Hold the helpers that several tests share. |

The scripts in test/ run the built program. test/survey.sh has the 234 searches that it's tuned on,
which take under a second and 3 MB.
