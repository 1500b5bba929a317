import ./helpers { pieces_of, puzzle_of }

fn drawn(shapes: Str, first: [Str], second: [Str]) -> Text {
  draw(Tray.check(puzzle_of(shapes, true), pieces_of(first), pieces_of(second)))
}

test "the tilings are side by side, and a hole is wood" {
  first = ["ab", "..a/..b", "//.ab", "/a/b"]
  expect drawn("I2 L4", first, ["cba/d", "/..d/abc"]) == """
    First: 4 pieces      Second: 2 pieces
    ░░░░░░░░░░░░░░░░░    ░░░░░░░░░░░░░░░░░
    ░░┌───────┬───┐░░    ░░┌───────────┐░░
    ░░│ ·   · │ · │░░    ░░│ ·   ·   · │░░
    ░░├───┬───┤   │░░    ░░│   ┌───┬───┤░░
    ░░│ · │░░░│ · │░░    ░░│ · │░░░│ · │░░
    ░░│   ├───┴───┤░░    ░░├───┴───┘   │░░
    ░░│ · │ ·   · │░░    ░░│ ·   ·   · │░░
    ░░└───┴───────┘░░    ░░└───────────┘░░
    ░░░░░░░░░░░░░░░░░    ░░░░░░░░░░░░░░░░░

    """
}

test "a flipped piece is marked and counted" {
  expect drawn("S4 I2", ["/.ba/..dc"], ["/.ab", "//..ab"]) == """
    First: 1 piece, 1 flipped (*)    Second: 2 pieces
    ░░░░░░░░░░░░░░░░░                ░░░░░░░░░░░░░░░░░
    ░░┌───────┐░░░░░░                ░░┌───────┐░░░░░░
    ░░│ *   * │░░░░░░                ░░│ ·   · │░░░░░░
    ░░└───┐   └───┐░░                ░░└───┬───┴───┐░░
    ░░░░░░│ *   * │░░                ░░░░░░│ ·   · │░░
    ░░░░░░└───────┘░░                ░░░░░░└───────┘░░
    ░░░░░░░░░░░░░░░░░                ░░░░░░░░░░░░░░░░░

    """
}

test "wide tilings are one above the other" {
  expect drawn("xxxxxxxxx I3", ["abcdefghi"], ["abc", "...abc", "......abc"]) == """
    First: 1 piece
    ░░░░░░░░░░░░░░░░░░░░░░░░░░░░░░░░░░░░░░░░░
    ░░┌───────────────────────────────────┐░░
    ░░│ ·   ·   ·   ·   ·   ·   ·   ·   · │░░
    ░░└───────────────────────────────────┘░░
    ░░░░░░░░░░░░░░░░░░░░░░░░░░░░░░░░░░░░░░░░░

    Second: 3 pieces
    ░░░░░░░░░░░░░░░░░░░░░░░░░░░░░░░░░░░░░░░░░
    ░░┌───────────┬───────────┬───────────┐░░
    ░░│ ·   ·   · │ ·   ·   · │ ·   ·   · │░░
    ░░└───────────┴───────────┴───────────┘░░
    ░░░░░░░░░░░░░░░░░░░░░░░░░░░░░░░░░░░░░░░░░

    """
}
