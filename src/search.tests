// Puzzles whose answers are known. The search's other tests are in solvers.tests, stopping.tests,
// min_area.tests and speed.tests.
import ./effort { usual_turn_effort }
import ./helpers { puzzle_of, solid }
import ./planted
import ./runs { expect_of_every_tactic, smallest_area }

test "a solid tray may be as small as the usual one, or larger" {
  (shapes, usual, smallest) = each(("F5 N5", 10, 10), ("F5 V5", 20, 30))
  puzzle = puzzle_of(shapes, true)
  expect smallest_area(puzzle) == usual and smallest_area(solid(puzzle)) == smallest
  expect_of_every_tactic(solid(puzzle), 4096, smallest)
}

test "a search of large shapes finds a planted tray, or a smaller one" (seed: u32) {
  tray = planted.plant(:pinwheel, seed)
  expect smallest_area(tray.puzzle()) is some(area) and area <= tray.cells().size
}

test "a shape and its mirror image are the same only if pieces may be flipped" {
  expect smallest_area(puzzle_of("S4 xx./.xx", true)) == 4
  expect smallest_area(puzzle_of("L4 .x/.x/xx", false)) == 8
}

test "the search stops at the largest area that's asked for, or that fits" {
  expect smallest_area(puzzle_of("T4 O4", false), max_area: 16) == 16
  expect search(Request { puzzle: puzzle_of("T4 O4", false), max_area: 15 }, _ => true)
    is :none_up_to(15)
  expect search(
    Request { puzzle: puzzle_of("T4 O4", false, width: 3, height: 7), max_area: 99 },
    _ => true,
  ) is :none_up_to(21)
}

test "a tray can reach both sides of the widest window, and its bottom" {
  bar = "x".repeat(64)
  expect smallest_area(puzzle_of("{bar} I2", false, width: 64, height: 1)) == 64
  expect smallest_area(puzzle_of("I2 {bar}", false, width: 1, height: 64)) == 64
  expect smallest_area(puzzle_of("I2 {bar}", false, width: 63, height: 2)) is none

  // The first cell is at the right, so the figure grows 62 columns to the left of it.
  hook = "{".".repeat(62)}x/{"x".repeat(63)}"
  expect smallest_area(puzzle_of("I2 {hook}", false, width: 63, height: 2)) == 64
}

test "shapes with more placements than one word holds" {
  length = each(9, 17, 33, 63)
  hook = "{"x".repeat(length)}/x"
  mirrored = "x/{"x".repeat(length)}"
  expect smallest_area(puzzle_of("{hook} {mirrored}", true)) == length + 1
  expect smallest_area(puzzle_of("{hook} {mirrored}", false)) == 2 * (length + 1)
}

// These need more room than the plain solver has, so a change that lost a tray would show here.
test "pentominoes that need more than two pieces" {
  (shapes, pieces) = each(("F5 U5", 4), ("P5 X5", 4), ("T5 X5", 4), ("V5 W5", 6), ("I5 U5", 12))

  // With short turns, the search is soon divided among the whole crew.
  expect smallest_area(puzzle_of(shapes, true), turn_effort: each(500, usual_turn_effort))
    == 5 * pieces
  expect_of_every_tactic(puzzle_of(shapes, true), 4096, 5 * pieces)
}
