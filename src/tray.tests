import ./helpers { pair_of, puzzle_of, solid }

fn check(shapes: Str, first: [Str], second: [Str], may_flip: Bool = false) -> Tray {
  Tray.check(puzzle_of(shapes, may_flip, width: 4, height: 3), pair_of(first, second))
}

test "two tilings of one figure are accepted" {
  expect check("I2 L3", ["a/b", ".a/.b", "..a/..b"], ["a/bc", ".cb/..a"]).area() == 6
}

test "a gap, an overlap or a cell too many is refused" {
  expect check("I2 O1", ["ab"], ["a"]) fails :gap_or_overlap
  expect check("I2 O1", ["ab"], ["a", ".a", "..a"]) fails :gap_or_overlap
  expect check("I2 O1", ["ab"], ["a", "/a"]) fails :gap_or_overlap
  expect check("I2 I3", ["ab", ".ab"], ["abc"]) fails :gap_or_overlap
  expect check("I3 I2", ["abc"], ["ab", ".ab"]) fails :gap_or_overlap
  expect check("I2 I2", ["ab", ".ab"], ["ab", ".ab"]) fails :gap_or_overlap
}

test "a figure that's empty or in parts is refused" {
  expect check("I2 I2", [], []) fails :disconnected
  expect check("I2 I2", ["ab", "/..ab"], ["ab", "/..ab"]) fails :disconnected
}

test "a figure has to fit in the window" {
  expect check("I2 I2", ["//..ab"], ["//..ab"]).area() == 2
  expect check("I2 I2", ["...ab"], ["...ab"]) fails :outside_window
  expect check("I2 I2", ["//a/b"], ["//a/b"]) fails :outside_window
}

test "a piece of another shape is refused" {
  expect check("I3 L3", ["abc"], ["abc"], may_flip: true) fails :not_the_shape
  expect check("I2 I3", ["abc"], ["abc"], may_flip: true) fails :not_the_shape
}

test "a flipped piece is refused unless that's allowed" {
  expect check("S4 I2", ["ba/.dc"], ["ab", "/.ab"]) fails :not_the_shape
  expect check("I2 S4", ["ab", "/.ab"], ["ba/.dc"]) fails :not_the_shape
  expect check("S4 I2", ["ba/.dc"], ["ab", "/.ab"], may_flip: true).area() == 4
  expect check("S4 I2", [".ab/cd"], [".ab", "/ab"]).area() == 4
}

test "an island is refused if the tray has to be solid" {
  (puzzle, ring) = (puzzle_of("I2 I2", false), ["ab", "..a/..b", "//.ab", "/a/b"])
  expect Tray.check(puzzle, pair_of(ring, ring)).islands == [[Cell { x: 1, y: 1 }]]
  expect Tray.check(solid(puzzle), pair_of(ring, ring)) fails :has_island
}
