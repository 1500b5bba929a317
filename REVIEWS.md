# Reviews

## 2027-01-09, of b71fe67
I found no wrong answer, wrong sheet or panic. I found two bugs of speed, both with `--min-area`.
Times are on four cores.

### What I tried
- **Answers.** 18,687 runs on 3,135 random puzzles, against a separate solver that sweeps the window
  cell by cell. The windows went up to 3x64, 4x30 and 8x9, with and without `--flip`, `--solid` and
  `--max-area`, and N was at or just above an area that has a tray. All agreed. The 227 that ran out of
  400 ms ruled out nothing wrongly. I read each drawing and sheet back, and counted the islands.
- **Large input.** 3,270 random runs with shapes of up to 64 squares and N up to the window's area,
  and a tray of 4,096. Each tray and sheet read back rightly. With a limit of 200 ms, none took a second.
- **Speed.** Every pair of named shapes, from small and large N, in the default window and in others.
  README.md's times for the 42 two-piece pairs held.
- **The command line.** Odd numbers, times, windows and drawings, and the edges of `--min-area` and
  `--square`.
- **`--cut`** to a link, a dangling link, a folder, a pipe, a full device, standard output and odd names,
  and from eight runs at once.

### Bugs
1. **Asking for a little more than a small window holds takes minutes.**
   - Input: `twotile I2 O4 --window 7x9 --min-area 49`
   - Right answer: "No tray of area 49 to 63", within seconds. Each O4 covers one of the 12 cells whose
     row and column are both even, counting from 1, so 48 is the most. A plain sweep of the window
     takes 0.04 s. Neither of README.md's slow cases covers it: 52 is a sum of smaller trays, and the
     window is well under 10x10.
   - What it did: it gave that answer after 150 s, though `--min-area 48` takes a tenth of a second.
     `I2 O4 --window 9x9 --min-area 65`, where 64 is the most, was still at area 68 after three minutes.
2. **A tray that's a plain rectangle, in under half of the window, isn't found in minutes.**
   - Input: `twotile L4 L5 --solid --min-area 2000`
   - Right answer: a tray of 2,000, within seconds. Two L4 make a 2x4 block and two L5 a 2x5 block, with
     no flips, so both fill 40x50. N is a multiple of the smallest tray's 20, as README.md advises, and
     is below the "some 2,500 squares" where it says that slowness begins.
   - What it did: "Time ran out at area 2000" with `--time-limit 2m`. 1700 takes 0.2 s, and 1800 isn't
     settled in ten seconds. Nor is `O4 F5 --min-area 2000`, which is 25 times its smallest tray.

### For the owner to decide
README.md or NOTES.md names each of these, so they aren't counted as bugs.
- **A larger tray may be no harder.** `L5 P5 --flip --min-area 20` draws the two-piece tray of 5x2 twice,
  one above the other. The ticket asked for `--min-area` because two-piece trays are too easy.
- **A round N can run on and on.** `I4 O4 --min-area 100` isn't settled in a minute, and
  `I4 S4 --flip --min-area 50` takes eight seconds. There's no time limit unless you give one.
- **So can filling the window.** `L4 L5 --window 20x20 --min-area 400` isn't settled in a minute, though
  the blocks above fill that square.
