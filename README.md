# One Outline, Two Tilings

`twotile` finds a smallest tray that can be filled with copies of one shape, then emptied and filled
with copies of another. You give the two shapes, and it finds the outline.

    $ stet build -o tmp/twotile
    $ tmp/twotile xxx/.x. xxx/x..
    Found a tray of area 8, which measures 4x3.
    It's the smallest that fits in a window of 64x64, with no flips.

    First: 2 pieces          Second: 2 pieces
    ░░░░░░░░░░░░░░░░░░░░░    ░░░░░░░░░░░░░░░░░░░░░
    ░░┌───────────┐░░░░░░    ░░┌───────┬───┐░░░░░░
    ░░│ ·   ·   · │░░░░░░    ░░│ ·   · │ · │░░░░░░
    ░░└───┐   ┌───┤░░░░░░    ░░└───┐   │   │░░░░░░
    ░░░░░░│ · │ · │░░░░░░    ░░░░░░│ · │ · │░░░░░░
    ░░░░░░├───┘   └───┐░░    ░░░░░░│   │   └───┐░░
    ░░░░░░│ ·   ·   · │░░    ░░░░░░│ · │ ·   · │░░
    ░░░░░░└───────────┘░░    ░░░░░░└───┴───────┘░░
    ░░░░░░░░░░░░░░░░░░░░░    ░░░░░░░░░░░░░░░░░░░░░

The shading is wood, and each dot is a square of a piece. A flipped piece has stars instead.

## Using it
Draw a shape with `x` or `#` for a square, `.` or a space for a gap, and `/` or a line break between
rows. Shapes of up to five squares also have names, such as `L3`, `T4` and `F5`, which `--help` lists.

| Option | What it does |
|-|-|
| `--flip` | Lets pieces be flipped over. They can always be turned. |
| `--window WxH` | The rectangle that the tray has to fit in. The default, and the most, is 64x64. |
| `--max-area N` | Tries no tray of more than N squares. |
| `--time-limit 30s` | Gives up after about that long, and says which areas it ruled out. |

    tmp/twotile I5 U5 --flip                  # twelve pieces of each, around some islands
    tmp/twotile T4 O4 --window 3x7            # nothing fits in so narrow a window
    tmp/twotile W5 X5 --flip --time-limit 5s  # without a limit, this would go on and on

It exits with 0 if it found a tray, 1 if there's none in the window and range, 2 for a bad command
line, 3 if time ran out, and 4 if the output was lost.

The time grows steeply with the number of pieces. On four cores, most pairs of pentominoes take about
a millisecond. With flips, the 14 pieces for `T5 W5` take a twentieth of a second, and the 20 for
`I5 Z5` about two seconds. Of the 66 pairs, it doesn't settle these in such a time:
- with flips, `I5 X5`, `L5 X5`, `W5 X5` and `X5 Z5`
- without, `I5 X5`, `I5 Z5`, `N5 X5` and `W5 X5`

A large shape with a small one can be slow too. A search that takes over a second reports its
progress on standard error.

## How it works
| File in src/ | What it has |
|-|-|
| search.stet, pace.stet | Deepens by area, and skips ahead where more area adds little effort |
| growth.stet, tiling.stet | Grows both tilings, always covering a cell where their masks differ |
| extent.stet, balance.stet | Keeps to one of a tray's turned and mirrored images, which is light on top |
| coloring.stet | Checkerboard and stripe tests, which rule out areas and branches |
| placements.stet, margins.stet, kit.stet | Tables that test every placement over a cell at once |
| bits.stet, spot.stet | Bitboards, and cells that are packed into one number |
| tactic.stet, contest.stet | Three ways to order the search, which compete for each puzzle |
| crew.stet | Shares a search among all cores |
| tray.stet | The check that a tray has to pass before it's drawn |

test/survey.sh runs the 234 searches that it's tuned on, in under a second and 3 MB.

## What's proved, and what's tested
**Checked on every run.** The search itself isn't proved. Each tray that it proposes is checked, and
the program panics if one fails. It's proved that the search returns only a tray that passed, for the
puzzle that it was given, and that in such a tray:
- Each tiling covers every cell exactly once, and covers nothing else.
- The cells are connected, fit in the window, and are no more than the largest area allowed.
- The area is a multiple of both piece sizes.
- Every piece is a copy of its shape, and none is flipped unless that's allowed.

**Only tested.**
- That a tray is the smallest, or that there's none. That includes skipping a tray's other images.
  The search is compared with a plain solver in windows of up to 28 cells, on all pairs of named
  shapes and on random ones, and with a plain search for up to four pieces in windows of up to 12x12.
  The survey's areas are pinned, and so are some for shapes of up to 64 squares and a tray of 4,032.
- That a search which runs out of time rules out only the areas that it finished.
- That the same tray is found on one core as on several.
- Reading the shapes and the options, and drawing the tray.
