# Reviews

## 2027-01-09, of b71fe67
I found no wrong answer, wrong sheet or panic. I found two bugs of speed, both with `--min-area`.
Times are on four cores.

### What I tried
- **Answers.** 18,687 runs on 3,135 random puzzles, against a separate solver that sweeps the window
  cell by cell. The windows went up to 3x64, 4x30 and 8x9, with and without `--flip`, `--solid` and
  `--max-area`, and N was at or just above an area that has a tray. All agreed. The 227 that ran out of
  400 ms ruled out nothing wrongly. I read each drawing and sheet back, and counted the islands.
- **Large input.** 3,270 random runs with shapes of up to 64 squares and N up to the window's area,
  and a tray of 4,096. Each tray and sheet read back rightly. With a limit of 200 ms, none took a second.
- **Speed.** Every pair of named shapes, from small and large N, in the default window and in others.
  README.md's times for the 42 two-piece pairs held.
- **The command line.** Odd numbers, times, windows and drawings, and the edges of `--min-area` and
  `--square`.
- **`--cut`** to a link, a dangling link, a folder, a pipe, a full device, standard output and odd names,
  and from eight runs at once.

### Bugs
1. **Asking for a little more than a small window holds takes minutes.**
   - Input: `twotile I2 O4 --window 7x9 --min-area 49`
   - Right answer: "No tray of area 49 to 63", within seconds. Each O4 covers one of the 12 cells whose
     row and column are both even, counting from 1, so 48 is the most. A plain sweep of the window
     takes 0.04 s. Neither of README.md's slow cases covers it: 52 is a sum of smaller trays, and the
     window is well under 10x10.
   - What it did: it gave that answer after 150 s, though `--min-area 48` takes a tenth of a second.
     `I2 O4 --window 9x9 --min-area 65`, where 64 is the most, was still at area 68 after three minutes.
2. **A tray that's a plain rectangle, in under half of the window, isn't found in minutes.**
   - Input: `twotile L4 L5 --solid --min-area 2000`
   - Right answer: a tray of 2,000, within seconds. Two L4 make a 2x4 block and two L5 a 2x5 block, with
     no flips, so both fill 40x50. N is a multiple of the smallest tray's 20, as README.md advises, and
     is below the "some 2,500 squares" where it says that slowness begins.
   - What it did: "Time ran out at area 2000" with `--time-limit 2m`. 1700 takes 0.2 s, and 1800 isn't
     settled in ten seconds. Nor is `O4 F5 --min-area 2000`, which is 25 times its smallest tray.

### For the owner to decide
README.md or NOTES.md names each of these, so they aren't counted as bugs.
- **A larger tray may be no harder.** `L5 P5 --flip --min-area 20` draws the two-piece tray of 5x2 twice,
  one above the other. The ticket asked for `--min-area` because two-piece trays are too easy.
- **A round N can run on and on.** `I4 O4 --min-area 100` isn't settled in a minute, and
  `I4 S4 --flip --min-area 50` takes eight seconds. There's no time limit unless you give one.
- **So can filling the window.** `L4 L5 --window 20x20 --min-area 400` isn't settled in a minute, though
  the blocks above fill that square.

## 2027-01-09, a second look, of 7341681
I found no wrong area, lost sheet or panic. I found one more bug of speed, which needs no option, and
one in the drawing. The code is the same as above, so those two bugs stand. Times are on four cores.

### What I tried
- **Answers in the default window.** 13,011 runs on 264 random pairs, with shapes of up to 20 squares,
  against a separate solver that lists every figure of up to four pieces, and sometimes five or seven.
  I ran each with and without `--solid`, from each number of pieces up, and in windows that a tray just
  fits or just misses. All agreed.
- **One puzzle, asked in several ways.** 34,123 runs on 2,960 puzzles, with trays of up to 360 squares.
  I swapped, turned and mirrored the shapes, shrank the window and range to the tray that was found,
  and added `--flip` or `--solid`. No two answers conflicted, though 691 runs ran out of 300 ms.
- **"As today, and as fast".** 2,857 random commands without `--min-area`, against a build from before
  that ticket (b183917). The 2,645 that both settled in 300 ms had the same answer and sheet, byte for
  byte, and took 10.4 s in all with either build.
- **Speed without `--min-area`.** All named pairs, in the default window and seven others, and blocks,
  bars and random shapes of up to 64 squares. Searches of a minute kept their limit, in about 30 MB or less.
- **Interruptions and odd text.** Four signals during a search, which left the earlier sheet alone. A
  closed or full standard error, one, two and four cores, and `--cut` to a hard link or to the file that
  takes the output. Repeated options, and drawings with CRLF, spaces, escapes or bad UTF-8.

### Bugs
1. **A puzzle takes milliseconds or minutes, by which way up a shape is typed.**
   - Input: a block of 8x5 and one of 7x6, each typed with its longer side across:

         twotile xxxxxxxx/xxxxxxxx/xxxxxxxx/xxxxxxxx/xxxxxxxx xxxxxxx/xxxxxxx/xxxxxxx/xxxxxxx/xxxxxxx/xxxxxxx

   - Right answer: a tray of 840, at once. That's the least multiple of 40 and 42, and both blocks fill a
     plain 35x24 rectangle. Pieces can always be turned, so it's the same puzzle with the second block
     typed as seven rows of `xxxxxx`, and the program answers that in 2 ms.
   - What it did: it gave that answer after 212 s. README.md's slow shapes are a large one with a small
     one, or a long bar in a narrow window, and it doesn't say that turning a drawing may help.
   - It isn't rare among blocks. Of 1,176 pairs, 71 took under 30 ms one way and over 300 ms the other.
     I gave eight of those 30 s, and three weren't settled, such as 7x5 with 12x2.
2. **With `--flip --min-area`, pieces that are their own mirror image are drawn as flipped.** This is minor.
   - Input: `twotile O4 P5 --flip --min-area 40`
   - Right answer: "First: 10 pieces", with dots in all of them. A 2x2 square never has to be flipped.
     README.md says to turn over the pieces with stars, which here only hides their good face.
   - What it did: "First: 10 pieces, 5 flipped (*)", with stars in five of the squares. The pieces still
     fit. `T4 L4 --flip --min-area 16` does the same to two T4.
   - It happened in 139 of 510 runs on named pairs that have such a shape, with N at two to four times
     the smallest area. No named pair did it without `--min-area`.

### For the owner to decide
README.md allows for each of these, so they aren't counted as bugs.
- **Spaces around a slash silently change the shape.** A space is a gap, so `'xxx / .x.'` is read as an L
  and not a T, and `'xx / xx'` as an S and not a square. Only the drawing shows it, and the sheet would
  cut those pieces.
- **A large shape with a small one can run on and on.** A block of 13x3 with `T4` isn't settled in a
  minute, though it takes five seconds if it's typed upright, as in bug 1.
- **So can some named pairs that README.md doesn't list,** since its lists are only of pentominoes. A
  minute doesn't settle `I3 X5`, `O4 T5` or `O4 S4 --solid`, and 30 s don't settle `I4 X5`. I don't know
  whether those have trays.
