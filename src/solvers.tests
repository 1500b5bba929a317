// Compares the search with the three plain solvers.
import random
import ./helpers { puzzle_of, solid }
import ./model
import ./plain_growth
import ./planted { any_puzzle }
import ./puzzle { Puzzle, Side, Window }
import ./request { Request }
import ./runs { expect_of_every_tactic, run, smallest_area }
import ./shape
import ./strip

test "every pair of named shapes agrees with the plain solver" {
  (width, height) = each((4, 4), (3, 6), (6, 3), (10, 2))
  may_flip = each(false, true)
  for (first, _) in shape.named {
    for (second, _) in shape.named {
      puzzle = puzzle_of("{first} {second}", may_flip, width, height)
      expect (first, second, smallest_area(puzzle)) == (first, second, model.smallest_area(puzzle))
    }
  }
}

test "every pair of named shapes agrees with the plain solver on solid trays" {
  (width, height) = each((4, 4), (3, 6), (5, 4))
  may_flip = each(false, true)
  for (first, _) in shape.named {
    for (second, _) in shape.named {
      puzzle = solid(puzzle_of("{first} {second}", may_flip, width, height))
      expect (first, second, smallest_area(puzzle)) == (first, second, model.smallest_area(puzzle))
    }
  }
}

type Middling = Int where 4 <= it <= 8
type Width = Int where 3 <= it <= 7

test "random shapes agree with the plain solver" (
  seed: u32,
  sizes: (Middling, Middling),
  width: Width,
) {
  puzzle = any_puzzle(seed, sizes, width, 28 / width)
  expected = model.smallest_area(puzzle)
  expect smallest_area(puzzle) == expected
  expect smallest_area(puzzle, turn_effort: 1) == expected
  expect_of_every_tactic(puzzle, puzzle.window.area(), expected)
}

type Roomy = Int where 4 <= it <= 12

test "random shapes agree with plain growth, in larger windows" (
  seed: u32,
  size: Middling,
  sides: [Roomy; 2],
) {
  puzzle = any_puzzle(seed, (size, size), sides[0], sides[1])
  max_area = 4 * puzzle.first.size()
  expected = plain_growth.smallest_area(puzzle, max_area)
  expect smallest_area(puzzle, max_area) == expected
  expect_of_every_tactic(puzzle, max_area, expected)
}

type Narrow = Int where 2 <= it <= 5
type Small = Int where 2 <= it <= 6
type Large = Int where 4 <= it <= 11

test "random shapes agree with the strip solver, in long narrow windows" (
  seed: u32,
  sizes: (Small, Large),
  width: Narrow,
  height: Side,
) {
  var puzzle = any_puzzle(seed, sizes, width, height)
  expected = strip.smallest_area(puzzle)
  expect smallest_area(puzzle) == expected
  puzzle.window = Window { width: height, height: width }
  expect smallest_area(puzzle, turn_effort: 1) == expected
}

// Random pairs seldom need so much room. A window of `rows` just holds a smallest tray.
test "smallest trays of over 32 rows agree with the strip solver, and so does a row less" {
  (shapes, may_flip, width, rows) = each(
    ("x./x./x./xx/x. xxxxxx/..x...", true, 2, 45),
    ("..x./xxxx xxx./xxxx", false, 2, 36),
    ("xx/xx/x./x. xxxxx/...xx", true, 3, 42),
    ("I5 xxx/.xx/.xx", false, 4, 46),
    (".x/.x/xx xx..../xxxxxx/x...xx", true, 4, 38),
    (".x/.x/.x/xx xxx/.xx/..x/..x", false, 5, 44),
    (".xx/xxx/..x xxx/.xx/..x/..x", true, 5, 53),
  )

  areas = [64, rows, rows - 1].map(height => {
    puzzle = puzzle_of(shapes, may_flip, Side(width), Side(height))
    expected = strip.smallest_area(puzzle)
    expect smallest_area(puzzle) == expected
    expected
  })

  expect areas[0] is not none and areas[1] == areas[0] and areas[2] != areas[0]
}

test "random shapes of unequal sizes, or large ones, agree with plain growth" (seed: u32) {
  (sizes, max_area) = each(((4, 6), 24), ((3, 7), 21), ((5, 10), 20), ((6, 9), 18), ((12, 12), 24))
  puzzle = any_puzzle(seed, sizes, 64, 64)
  expect smallest_area(puzzle, max_area) == plain_growth.smallest_area(puzzle, max_area)
}

// Few pairs need a larger tray to be solid, so this looks for one whose usual tray has an island.
fn puzzle_with_islands(seed: Int, sizes: (Int, Int), max_area: Int) -> Puzzle {
  var rng = random.new(seed)
  loop {
    (width, height) = (rng.between(4, 12), rng.between(4, 12))
    puzzle = any_puzzle(rng.below(1 << 32), sizes, width, height)
    if run(Request { puzzle, max_area }).outcome is :smallest(tray)
        and not tray.islands.is_empty() {
      return puzzle
    }
  }
}

test "where the usual tray has islands, the solid one agrees with plain growth" (seed: u32) {
  (sizes, max_area) = each(((5, 5), 20), ((4, 6), 24), ((6, 6), 24), ((4, 8), 24), ((2, 8), 16))
  puzzle = solid(puzzle_with_islands(seed, sizes, max_area))
  expected = plain_growth.smallest_area(puzzle, max_area)
  expect smallest_area(puzzle, max_area) == expected
  expect smallest_area(puzzle, max_area, turn_effort: 1) == expected
  expect_of_every_tactic(puzzle, max_area, expected)
}
