import random
import ./grid { Pose, Turn }
import ./helpers { pair_of, puzzle_of }
import ./plain_growth
import ./planted
import ./runs { smallest_tray }

fn drawn(shapes: Str, first: [Str], second: [Str]) -> Text {
  draw(Tray.check(puzzle_of(shapes, true), pair_of(first, second)))
}

test "the tilings are side by side, and a hole is wood" {
  first = ["ab", "..a/..b", "//.ab", "/a/b"]
  expect drawn("I2 L4", first, ["cba/d", "/..d/abc"]) == """
    First: 4 pieces      Second: 2 pieces
    ░░░░░░░░░░░░░░░░░    ░░░░░░░░░░░░░░░░░
    ░░┌───────┬───┐░░    ░░┌───────────┐░░
    ░░│ ·   · │ · │░░    ░░│ ·   ·   · │░░
    ░░├───┬───┤   │░░    ░░│   ┌───┬───┤░░
    ░░│ · │░░░│ · │░░    ░░│ · │░░░│ · │░░
    ░░│   ├───┴───┤░░    ░░├───┴───┘   │░░
    ░░│ · │ ·   · │░░    ░░│ ·   ·   · │░░
    ░░└───┴───────┘░░    ░░└───────────┘░░
    ░░░░░░░░░░░░░░░░░    ░░░░░░░░░░░░░░░░░

    """
}

test "a flipped piece is marked and counted" {
  expect drawn("S4 I2", ["/.ba/..dc"], ["/.ab", "//..ab"]) == """
    First: 1 piece, 1 flipped (*)    Second: 2 pieces
    ░░░░░░░░░░░░░░░░░                ░░░░░░░░░░░░░░░░░
    ░░┌───────┐░░░░░░                ░░┌───────┐░░░░░░
    ░░│ *   * │░░░░░░                ░░│ ·   · │░░░░░░
    ░░└───┐   └───┐░░                ░░└───┬───┴───┐░░
    ░░░░░░│ *   * │░░                ░░░░░░│ ·   · │░░
    ░░░░░░└───────┘░░                ░░░░░░└───────┘░░
    ░░░░░░░░░░░░░░░░░                ░░░░░░░░░░░░░░░░░

    """
}

test "only the flipped pieces are marked, in whichever order they're laid" {
  (turned, flipped) = ("a/b/cd", "...a/...b/..dc")
  dominoes = ["a/b", "//ab", "//..ab", "...a/...b"]
  expect drawn("L4 I2", each([turned, flipped], [flipped, turned]), dominoes) == """
    First: 2 pieces, 1 flipped (*)    Second: 4 pieces
    ░░░░░░░░░░░░░░░░░░░░░             ░░░░░░░░░░░░░░░░░░░░░
    ░░┌───┐░░░░░░░┌───┐░░             ░░┌───┐░░░░░░░┌───┐░░
    ░░│ · │░░░░░░░│ * │░░             ░░│ · │░░░░░░░│ · │░░
    ░░│   │░░░░░░░│   │░░             ░░│   │░░░░░░░│   │░░
    ░░│ · │░░░░░░░│ * │░░             ░░│ · │░░░░░░░│ · │░░
    ░░│   └───┬───┘   │░░             ░░├───┴───┬───┴───┤░░
    ░░│ ·   · │ *   * │░░             ░░│ ·   · │ ·   · │░░
    ░░└───────┴───────┘░░             ░░└───────┴───────┘░░
    ░░░░░░░░░░░░░░░░░░░░░             ░░░░░░░░░░░░░░░░░░░░░

    """
}

test "a piece is starred and counted exactly when no turn of its shape covers its cells" (
  seed: u32,
) {
  var rng = random.new(seed)
  shape = planted.any_shape(edit rng, rng.between(1, 9))
  pose = Pose { turn: each(Turn.all), is_flipped: each(false, true) }
  piece = shape.squares.map(square => pose.apply(square))
  steps = piece.map(cell => cell.minus(piece[0])).sorted_by(step => (step.y, step.x))
  needs_flip = not plain_growth.placements_of(shape, false).has(steps)

  lines = panel("First", [piece], shape, Bounds.around(piece))
  expect lines[0] == if needs_flip { "First: 1 piece, 1 flipped (*)" } else { "First: 1 piece" }
  expect lines[1..].join("").count(if needs_flip { "*" } else { "·" }) == shape.size()
}

test "wide tilings are one above the other" {
  expect drawn("xxxxxxxxx I3", ["abcdefghi"], ["abc", "...abc", "......abc"]) == """
    First: 1 piece
    ░░░░░░░░░░░░░░░░░░░░░░░░░░░░░░░░░░░░░░░░░
    ░░┌───────────────────────────────────┐░░
    ░░│ ·   ·   ·   ·   ·   ·   ·   ·   · │░░
    ░░└───────────────────────────────────┘░░
    ░░░░░░░░░░░░░░░░░░░░░░░░░░░░░░░░░░░░░░░░░

    Second: 3 pieces
    ░░░░░░░░░░░░░░░░░░░░░░░░░░░░░░░░░░░░░░░░░
    ░░┌───────────┬───────────┬───────────┐░░
    ░░│ ·   ·   · │ ·   ·   · │ ·   ·   · │░░
    ░░└───────────┴───────────┴───────────┘░░
    ░░░░░░░░░░░░░░░░░░░░░░░░░░░░░░░░░░░░░░░░░

    """
}

// Reads each cell back from the page: it's wood unless a piece is there, and it has a line on a
// side only where a piece ends.
test "the drawing shows the pieces that were found" {
  shapes = each("T4 X5", "V5 W5", "F5 U5", "L3 O4", "L5 N5")
  found = smallest_tray(puzzle_of(shapes, true))
  (pieces, shape) =
    each((found.tilings.first, found.puzzle.first), (found.tilings.second, found.puzzle.second))
  bounds = Bounds.around(found.cells)
  page = panel("", pieces, shape, bounds)[1..].map(line => line.char_list())
  for y in 0..bounds.height {
    for x in 0..bounds.width {
      cell = Cell { x, y }
      owner = pieces.find_where(piece => piece.has(cell))
      expect (page[2 * y + 2][4 * x + 4] == '░') == (owner is none)
      for beside in cell.neighbors() {
        between = page[2 + y + beside.y][4 + 2 * (x + beside.x)]
        is_edge = owner != pieces.find_where(piece => piece.has(beside))
        expect (between is '│' | '─') == is_edge
      }
    }
  }
}
