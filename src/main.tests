// These tests run the real main on a simulated machine.
import server/scenarios { CommandResult, main_host, read_file, run_command, write_file }
import ./helpers { puzzle_of, solid }
import ./runs

fn with_tool(scene: fn()) { scenarios.run(main, autostart: false, scene) }

test "a bad shape is named" with scenarios {
  with_tool(() => {
    expect run_command("T4 x.x") == CommandResult {
      exit_code: 2,
      stderr: "twotile: shape x.x: its squares aren't all joined by their edges\n",
    }
  })
}

fn printed(arguments: Str) -> (Int, Text) {
  result = run_command(arguments)
  (result.exit_code, result.stdout)
}

test "squares that only touch at a corner are refused, and so are more than 64" with scenarios {
  (arguments, reason) =
    each(("x./.x O1", "joined"), ("O1 {List.filled(5, "x".repeat(13)).join("/")}", "64"))
  with_tool(() => {
    result = run_command(arguments)
    expect (result.exit_code, result.stdout) == (2, "") and result.stderr.contains(reason)
  })
}

test "a space beside a slash is refused, and the message says what to type" with scenarios {
  arguments = each("'xxx / .x.' O1", "O1 'xx/ xx'", "'xx /xx' O1")
  with_tool(() => {
    result = run_command(arguments)
    expect (result.exit_code, result.stdout) == (2, "")
    expect result.stderr.contains("space") and result.stderr.contains("dots for gaps")
  })
}

test "a space inside a row is a gap" with scenarios {
  expected = """
    Found a tray of area 8, which measures 3x3.
    It's the smallest that fits in a window of 64x64, with no flips.
    It has 1 island of loose wood.

    First: 1 piece       Second: 8 pieces
    ░░░░░░░░░░░░░░░░░    ░░░░░░░░░░░░░░░░░
    ░░┌───────────┐░░    ░░┌───┬───┬───┐░░
    ░░│ ·   ·   · │░░    ░░│ · │ · │ · │░░
    ░░│   ┌───┐   │░░    ░░├───┼───┼───┤░░
    ░░│ · │░░░│ · │░░    ░░│ · │░░░│ · │░░
    ░░│   └───┘   │░░    ░░├───┼───┼───┤░░
    ░░│ ·   ·   · │░░    ░░│ · │ · │ · │░░
    ░░└───────────┘░░    ░░└───┴───┴───┘░░
    ░░░░░░░░░░░░░░░░░    ░░░░░░░░░░░░░░░░░

    """
  with_tool(() => { expect printed("'xxx/x x/xxx' O1") == (0, expected) })
}

test "a space beside a line break is a gap" with scenarios {
  expected = """
    Found a tray of area 5, which measures 3x3.
    It's the smallest that fits in a window of 64x64, with no flips.

    First: 1 piece       Second: 5 pieces
    ░░░░░░░░░░░░░░░░░    ░░░░░░░░░░░░░░░░░
    ░░░░░░┌───┐░░░░░░    ░░░░░░┌───┐░░░░░░
    ░░░░░░│ · │░░░░░░    ░░░░░░│ · │░░░░░░
    ░░┌───┘   └───┐░░    ░░┌───┼───┼───┐░░
    ░░│ ·   ·   · │░░    ░░│ · │ · │ · │░░
    ░░└───┐   ┌───┘░░    ░░└───┼───┼───┘░░
    ░░░░░░│ · │░░░░░░    ░░░░░░│ · │░░░░░░
    ░░░░░░└───┘░░░░░░    ░░░░░░└───┘░░░░░░
    ░░░░░░░░░░░░░░░░░    ░░░░░░░░░░░░░░░░░

    """
  with_tool(() => { expect printed("' x \nxxx\n x ' O1") == (0, expected) })
}

test "a tray is described, and drawn with both tilings" with scenarios {
  expected = """
    Found a tray of area 6, which measures 3x2.
    It's the smallest that fits in a window of 64x64, with no flips.

    First: 2 pieces      Second: 3 pieces
    ░░░░░░░░░░░░░░░░░    ░░░░░░░░░░░░░░░░░
    ░░┌───┬───────┐░░    ░░┌───────┬───┐░░
    ░░│ · │ ·   · │░░    ░░│ ·   · │ · │░░
    ░░│   └───┐   │░░    ░░├───────┤   │░░
    ░░│ ·   · │ · │░░    ░░│ ·   · │ · │░░
    ░░└───────┴───┘░░    ░░└───────┴───┘░░
    ░░░░░░░░░░░░░░░░░    ░░░░░░░░░░░░░░░░░

    """
  with_tool(() => { expect printed("L3 xx") == (0, expected) })
}

test "a tray stands upright in a window that's taller than it's wide" with scenarios {
  expected = """
    Found a tray of area 3, which measures 1x3.
    It's the smallest that fits in a window of 2x3, with no flips.

    First: 1 piece      Second: 3 pieces
    ░░░░░░░░░           ░░░░░░░░░
    ░░┌───┐░░           ░░┌───┐░░
    ░░│ · │░░           ░░│ · │░░
    ░░│   │░░           ░░├───┤░░
    ░░│ · │░░           ░░│ · │░░
    ░░│   │░░           ░░├───┤░░
    ░░│ · │░░           ░░│ · │░░
    ░░└───┘░░           ░░└───┘░░
    ░░░░░░░░░           ░░░░░░░░░

    """
  with_tool(() => { expect printed("i3 '#' --window 2x3") == (0, expected) })
}

test "a tray's islands are counted on a third line" with scenarios {
  expected = """
    Found a tray of area 7, which measures 3x3.
    It's the smallest that fits in a window of 64x64, with no flips.
    It has 1 island of loose wood.

    First: 1 piece       Second: 7 pieces
    ░░░░░░░░░░░░░░░░░    ░░░░░░░░░░░░░░░░░
    ░░┌───────┐░░░░░░    ░░┌───┬───┐░░░░░░
    ░░│ ·   · │░░░░░░    ░░│ · │ · │░░░░░░
    ░░│   ┌───┼───┐░░    ░░├───┼───┼───┐░░
    ░░│ · │░░░│ · │░░    ░░│ · │░░░│ · │░░
    ░░│   └───┘   │░░    ░░├───┼───┼───┤░░
    ░░│ ·   ·   · │░░    ░░│ · │ · │ · │░░
    ░░└───────────┘░░    ░░└───┴───┴───┘░░
    ░░░░░░░░░░░░░░░░░    ░░░░░░░░░░░░░░░░░

    """
  with_tool(() => {
    expect printed("xx./x.x/xxx O1") == (0, expected)
    expect printed("xxxxx/x.x.x/xxxxx O1").1.lines()[2] == "It has 2 islands of loose wood."
  })
}

test "--solid draws a tray with no islands, and says so" with scenarios {
  expected = """
    Found a tray of area 20, which measures 6x6.
    It's the smallest that fits in a window of 64x64, with no flips and no islands.

    First: 4 pieces                  Second: 4 pieces
    ░░░░░░░░░░░░░░░░░░░░░░░░░░░░░    ░░░░░░░░░░░░░░░░░░░░░░░░░░░░░
    ░░░░░░┌───┐░░░░░░░░░░░░░░░░░░    ░░░░░░┌───┐░░░░░░░░░░░░░░░░░░
    ░░░░░░│ · │░░░░░░░░░░░░░░░░░░    ░░░░░░│ · │░░░░░░░░░░░░░░░░░░
    ░░░░░░│   ├───────────────┐░░    ░░░░░░│   └───────┬───────┐░░
    ░░░░░░│ · │ ·   ·   ·   · │░░    ░░░░░░│ ·   ·   · │ ·   · │░░
    ░░░░░░│   │   ┌───────┬───┘░░    ░░░░░░├───────┐   │   ┌───┘░░
    ░░░░░░│ · │ · │ ·   · │░░░░░░    ░░░░░░│ ·   · │ · │ · │░░░░░░
    ░░░░░░│   └───┼───┐   │░░░░░░    ░░░░░░│   ┌───┼───┘   │░░░░░░
    ░░░░░░│ ·   · │ · │ · │░░░░░░    ░░░░░░│ · │ · │ ·   · │░░░░░░
    ░░┌───┴───────┘   │   │░░░░░░    ░░┌───┘   │   └───────┤░░░░░░
    ░░│ ·   ·   ·   · │ · │░░░░░░    ░░│ ·   · │ ·   ·   · │░░░░░░
    ░░└───────────────┤   │░░░░░░    ░░└───────┴───────┐   │░░░░░░
    ░░░░░░░░░░░░░░░░░░│ · │░░░░░░    ░░░░░░░░░░░░░░░░░░│ · │░░░░░░
    ░░░░░░░░░░░░░░░░░░└───┘░░░░░░    ░░░░░░░░░░░░░░░░░░└───┘░░░░░░
    ░░░░░░░░░░░░░░░░░░░░░░░░░░░░░    ░░░░░░░░░░░░░░░░░░░░░░░░░░░░░

    """
  with_tool(() => { expect printed("L5 x../xxx/..x --solid") == (0, expected) })
}

test "with --solid, only trays with no islands are ruled out" with scenarios {
  stopped = """
    No tray of area less than 8 fits in a window of 64x64, with no flips and no islands.
    Time ran out at area 8, so there may be a tray of that area or more.

    """
  with_tool(() => {
    expect printed("xx./x.x/xxx O1 --solid --window 8x8")
      == (1, "No tray of area 64 or less fits in a window of 8x8, with no flips and no islands.\n")
    expect printed("F5 V5 --flip --solid --max-area 29")
      == (
        1,
        "No tray of area 29 or less fits in a window of 64x64, with flips allowed and no islands.\n",
      )
    expect printed("T4 O4 --solid --time-limit 0s") == (3, stopped)
  })
}

test "pieces are flipped only with --flip" with scenarios {
  with_tool(() => {
    (_, unflipped) = printed("L4 .x/.x/xx")
    expect unflipped.starts_with("Found a tray of area 8,") and not unflipped.contains("*")
    (_, flipped) = printed("L4 .x/.x/xx --flip")
    expect flipped.starts_with("Found a tray of area 4,") and flipped.contains("1 flipped (*)")
  })
}

test "a piece that only has to be turned isn't starred, even in a mirrored part of a tray"
    with scenarios {
  expected = """
    Found a tray of area 16, which measures 8x3.
    It's the smallest of area 16 or more that fits in a window of 8x3, with flips allowed and no islands.

    First: 4 pieces                          Second: 2 pieces, 1 flipped (*)
    ░░░░░░░░░░░░░░░░░░░░░░░░░░░░░░░░░░░░░    ░░░░░░░░░░░░░░░░░░░░░░░░░░░░░░░░░░░░░
    ░░┌───────────┐░░░░░░░┌───────────┐░░    ░░┌───────────┐░░░░░░░┌───────────┐░░
    ░░│ ·   ·   · │░░░░░░░│ ·   ·   · │░░    ░░│ ·   ·   · │░░░░░░░│ *   *   * │░░
    ░░└───┐   ┌───┤░░░░░░░├───┐   ┌───┘░░    ░░└───┐       │░░░░░░░│       ┌───┘░░
    ░░░░░░│ · │ · │░░░░░░░│ · │ · │░░░░░░    ░░░░░░│ ·   · │░░░░░░░│ *   * │░░░░░░
    ░░░░░░├───┘   └───┬───┘   └───┤░░░░░░    ░░░░░░│       └───┬───┘       │░░░░░░
    ░░░░░░│ ·   ·   · │ ·   ·   · │░░░░░░    ░░░░░░│ ·   ·   · │ *   *   * │░░░░░░
    ░░░░░░└───────────┴───────────┘░░░░░░    ░░░░░░└───────────┴───────────┘░░░░░░
    ░░░░░░░░░░░░░░░░░░░░░░░░░░░░░░░░░░░░░    ░░░░░░░░░░░░░░░░░░░░░░░░░░░░░░░░░░░░░

    """
  with_tool(() => {
    expect printed("T4 xxx./.xx./.xxx --flip --solid --window 8x3 --min-area 16") == (0, expected)
    expect printed("O4 P5 --flip --min-area 40").1.lines()[3] == "First: 10 pieces"
    expect printed("T4 L4 --flip --min-area 16").1.lines()[3].starts_with("First: 4 pieces  ")
  })
}

test "an empty search names its window and its range" with scenarios {
  with_tool(() => {
    expect printed("T4 O4 --max-area 15")
      == (1, "No tray of area 15 or less fits in a window of 64x64, with no flips.\n")
    expect printed("T4 O4 --window 3x7 --max-area 9000")
      == (1, "No tray of area 21 or less fits in a window of 3x7, with no flips.\n")
    expect printed("T4 O4 --window 3x7 --max-area 9000 --flip")
      == (1, "No tray of area 21 or less fits in a window of 3x7, with flips allowed.\n")
  })
}

test "a search that runs out of time rules out only the areas before the one it was on"
    with scenarios {
  expected = """
    No tray of area less than 8 fits in a window of 64x64, with no flips.
    Time ran out at area 8, so there may be a tray of that area or more.

    """
  with_tool(() => { expect printed("T4 O4 --time-limit 0s") == (3, expected) })
}

test "a bad limit is refused by name" with scenarios {
  option = each("--window 65x4", "--window 4x0", "--window 4", "--window 4x4x4", "--max-area 0")
  with_tool(() => {
    result = run_command("T4 O4 {option}")
    expect (result.exit_code, result.stdout) == (2, "")
    expect result.stderr.contains(option.cut(' ').0)
  })
}

test "--cut writes a sheet at the scale that's asked for, and prints the same" with scenarios {
  // The tray is 6 squares wide, so the page is 8 squares and 4 mm.
  (option, width) = each(
    ("", "164"),
    ("--square 12.5", "104"),
    ("--square 1", "12"),
    ("--square 1.01", "12.08"),
    ("--square 100.00", "804"),
  )

  puzzle = "I3 x../xxx/.x./.x. --solid"
  with_tool(() => {
    write_file("tray.svg", "an earlier sheet")
    expect run_command("{puzzle} --cut tray.svg {option}") == run_command(puzzle)
    expect read_file("tray.svg") is some(svg) and svg.contains(" width=\"{width}mm\"")
    expect read_file("tray.svg") is some(svg) and svg.count("<path") == 2 + 8 + 4
  })
}

test "a solid tray that's cut is the one that's drawn" with scenarios {
  expected = """
    Found a tray of area 24, which measures 6x6.
    It's the smallest that fits in a window of 64x64, with no flips and no islands.

    First: 8 pieces                  Second: 4 pieces
    ░░░░░░░░░░░░░░░░░░░░░░░░░░░░░    ░░░░░░░░░░░░░░░░░░░░░░░░░░░░░
    ░░░░░░░░░░░░░░┌───┬───┐░░░░░░    ░░░░░░░░░░░░░░┌───────┐░░░░░░
    ░░░░░░░░░░░░░░│ · │ · │░░░░░░    ░░░░░░░░░░░░░░│ ·   · │░░░░░░
    ░░┌───────────┤   │   │░░░░░░    ░░┌───┬───────┘   ┌───┤░░░░░░
    ░░│ ·   ·   · │ · │ · │░░░░░░    ░░│ · │ ·   ·   · │ · │░░░░░░
    ░░├───────────┤   │   │░░░░░░    ░░│   └───────┐   │   │░░░░░░
    ░░│ ·   ·   · │ · │ · │░░░░░░    ░░│ ·   ·   · │ · │ · │░░░░░░
    ░░└───┬───┬───┼───┴───┴───┐░░    ░░└───┐   ┌───┼───┘   └───┐░░
    ░░░░░░│ · │ · │ ·   ·   · │░░    ░░░░░░│ · │ · │ ·   ·   · │░░
    ░░░░░░│   │   ├───────────┤░░    ░░░░░░│   │   └───────┐   │░░
    ░░░░░░│ · │ · │ ·   ·   · │░░    ░░░░░░│ · │ ·   ·   · │ · │░░
    ░░░░░░│   │   ├───────────┘░░    ░░░░░░├───┘   ┌───────┴───┘░░
    ░░░░░░│ · │ · │░░░░░░░░░░░░░░    ░░░░░░│ ·   · │░░░░░░░░░░░░░░
    ░░░░░░└───┴───┘░░░░░░░░░░░░░░    ░░░░░░└───────┘░░░░░░░░░░░░░░
    ░░░░░░░░░░░░░░░░░░░░░░░░░░░░░    ░░░░░░░░░░░░░░░░░░░░░░░░░░░░░

    """
  outline = "M 52,14.5 L 77,14.5 L 77,52 L 89.5,52 L 89.5,77 L 52,77 L 52,89.5 L 27,89.5 L 27,52 "
    + "L 14.5,52 L 14.5,27 L 52,27 Z"
  with_tool(() => {
    expect printed("I3 x../xxx/.x./.x. --solid --cut tray.svg --square 12.5") == (0, expected)
    expect read_file("tray.svg") is some(svg) and svg.contains(outline)
  })
}

test "with no tray, the file is left alone" with scenarios {
  (arguments, code) = each(("T4 O4 --max-area 15", 1), ("T4 x.x", 2), ("T4 O4 --time-limit 0s", 3))
  with_tool(() => {
    expect printed("{arguments} --cut tray.svg").0 == code and read_file("tray.svg") is none
    write_file("tray.svg", "an earlier sheet")
    expect printed("{arguments} --cut tray.svg").0 == code
    expect read_file("tray.svg") == "an earlier sheet"
  })
}

test "if the sheet can't be written, the answer is printed and the file is named" with scenarios {
  expected = """
    Found a tray of area 13, which measures 5x3.
    It's the smallest that fits in a window of 64x64, with no flips.
    It has 2 islands of loose wood.

    First: 1 piece               Second: 13 pieces
    ░░░░░░░░░░░░░░░░░░░░░░░░░    ░░░░░░░░░░░░░░░░░░░░░░░░░
    ░░┌───────────────────┐░░    ░░┌───┬───┬───┬───┬───┐░░
    ░░│ ·   ·   ·   ·   · │░░    ░░│ · │ · │ · │ · │ · │░░
    ░░│   ┌───┐   ┌───┐   │░░    ░░├───┼───┼───┼───┼───┤░░
    ░░│ · │░░░│ · │░░░│ · │░░    ░░│ · │░░░│ · │░░░│ · │░░
    ░░│   └───┘   └───┘   │░░    ░░├───┼───┼───┼───┼───┤░░
    ░░│ ·   ·   ·   ·   · │░░    ░░│ · │ · │ · │ · │ · │░░
    ░░└───────────────────┘░░    ░░└───┴───┴───┴───┴───┘░░
    ░░░░░░░░░░░░░░░░░░░░░░░░░    ░░░░░░░░░░░░░░░░░░░░░░░░░

    """
  with_tool(() => {
    result = run_command("xxxxx/x.x.x/xxxxx O1 --cut missing/tray.svg")
    expect (result.exit_code, result.stdout) == (4, expected)
    expect result.stderr.contains("missing/tray.svg")
  })
}

test "a disk that fills up leaves no partial sheet, and spoils no earlier one" with scenarios {
  with_tool(() => {
    write_file("earlier.svg", "an earlier sheet")
    main_host().edit_disk(disk => { disk.free_bytes = 300 })
    expect printed("T4 O4 --cut earlier.svg") == (4, printed("T4 O4").1)
    expect read_file("earlier.svg") == "an earlier sheet"
    expect printed("T4 O4 --cut new.svg").0 == 4 and read_file("new.svg") is none
  })
}

test "a bad --square is refused by name" with scenarios {
  side = each("12.345", "12.500", "0", "0.99", "100.01", "-5", "+5", "1e1", "5.", "1,5", "20mm")
  with_tool(() => {
    result = run_command("O1 O4 --cut tray.svg --square {side}")
    expect (result.exit_code, result.stdout) == (2, "") and result.stderr.contains("--square")
    expect read_file("tray.svg") is none
  })
}

test "--square needs --cut" with scenarios {
  with_tool(() => {
    result = run_command("O1 O4 --square 20")
    expect (result.exit_code, result.stdout) == (2, "") and result.stderr.contains("--cut")
  })
}

test "--min-area finds a larger tray, and says so" with scenarios {
  expected = """
    Found a tray of area 24, which measures 7x5.
    It's the smallest of area 17 or more that fits in a window of 64x64, with no flips.
    It has 1 island of loose wood.

    First: 6 pieces                      Second: 6 pieces
    ░░░░░░░░░░░░░░░░░░░░░░░░░░░░░░░░░    ░░░░░░░░░░░░░░░░░░░░░░░░░░░░░░░░░
    ░░░░░░░░░░┌───────┬───────┐░░░░░░    ░░░░░░░░░░┌───────┬───────┐░░░░░░
    ░░░░░░░░░░│ ·   · │ ·   · │░░░░░░    ░░░░░░░░░░│ ·   · │ ·   · │░░░░░░
    ░░┌───────┤       │       │░░░░░░    ░░┌───┬───┘   ┌───┘   ┌───┤░░░░░░
    ░░│ ·   · │ ·   · │ ·   · │░░░░░░    ░░│ · │ ·   · │ ·   · │ · │░░░░░░
    ░░│       ├───────┴───┬───┴───┐░░    ░░│   └───┬───┴───────┤   └───┐░░
    ░░│ ·   · │░░░░░░░░░░░│ ·   · │░░    ░░│ ·   · │░░░░░░░░░░░│ ·   · │░░
    ░░└───┬───┴───┬───────┤       │░░    ░░└───┐   ├───────┬───┴───┐   │░░
    ░░░░░░│ ·   · │ ·   · │ ·   · │░░    ░░░░░░│ · │ ·   · │ ·   · │ · │░░
    ░░░░░░│       │       ├───────┘░░    ░░░░░░├───┘   ┌───┘   ┌───┴───┘░░
    ░░░░░░│ ·   · │ ·   · │░░░░░░░░░░    ░░░░░░│ ·   · │ ·   · │░░░░░░░░░░
    ░░░░░░└───────┴───────┘░░░░░░░░░░    ░░░░░░└───────┴───────┘░░░░░░░░░░
    ░░░░░░░░░░░░░░░░░░░░░░░░░░░░░░░░░    ░░░░░░░░░░░░░░░░░░░░░░░░░░░░░░░░░

    """
  with_tool(() => { expect printed("O4 S4 --min-area 17") == (0, expected) })
}

test "--min-area may be --max-area, and the tray's own area" with scenarios {
  expected = """
    Found a tray of area 16, which measures 5x5.
    It's the smallest of area 16 or more that fits in a window of 64x64, with no flips.
    It has 1 island of loose wood.

    First: 4 pieces              Second: 4 pieces
    ░░░░░░░░░░░░░░░░░░░░░░░░░    ░░░░░░░░░░░░░░░░░░░░░░░░░
    ░░░░░░░░░░┌───────┐░░░░░░    ░░░░░░░░░░┌───────┐░░░░░░
    ░░░░░░░░░░│ ·   · │░░░░░░    ░░░░░░░░░░│ ·   · │░░░░░░
    ░░┌───────┤       │░░░░░░    ░░┌───┬───┘   ┌───┤░░░░░░
    ░░│ ·   · │ ·   · │░░░░░░    ░░│ · │ ·   · │ · │░░░░░░
    ░░│       ├───┬───┴───┐░░    ░░│   └───┬───┤   └───┐░░
    ░░│ ·   · │░░░│ ·   · │░░    ░░│ ·   · │░░░│ ·   · │░░
    ░░└───┬───┴───┤       │░░    ░░└───┐   ├───┴───┐   │░░
    ░░░░░░│ ·   · │ ·   · │░░    ░░░░░░│ · │ ·   · │ · │░░
    ░░░░░░│       ├───────┘░░    ░░░░░░├───┘   ┌───┴───┘░░
    ░░░░░░│ ·   · │░░░░░░░░░░    ░░░░░░│ ·   · │░░░░░░░░░░
    ░░░░░░└───────┘░░░░░░░░░░    ░░░░░░└───────┘░░░░░░░░░░
    ░░░░░░░░░░░░░░░░░░░░░░░░░    ░░░░░░░░░░░░░░░░░░░░░░░░░

    """
  with_tool(() => {
    expect printed("O4 S4 --min-area 16 --max-area 16") == (0, expected)
  })
}

test "--min-area needn't be a multiple of a piece's size" with scenarios {
  expected = """
    Found a tray of area 30, which measures 9x7.
    It's the smallest of area 21 or more that fits in a window of 64x64, with no flips.
    It has 3 islands of loose wood.

    First: 6 pieces
    ░░░░░░░░░░░░░░░░░░░░░░░░░░░░░░░░░░░░░░░░░
    ░░░░░░░░░░┌───────┬───────┐░░░░░░░░░░░░░░
    ░░░░░░░░░░│ ·   · │ ·   · │░░░░░░░░░░░░░░
    ░░░░░░░░░░└───┐   ├───┐   │░░░░░░░░░░░░░░
    ░░░░░░░░░░░░░░│ · │░░░│ · │░░░░░░░░░░░░░░
    ░░░░░░░░░░┌───┘   ├───┘   ├───┐░░░┌───┐░░
    ░░░░░░░░░░│ ·   · │ ·   · │ · │░░░│ · │░░
    ░░┌───────┴───┬───┴───────┤   └───┘   │░░
    ░░│ ·   ·   · │░░░░░░░░░░░│ ·   ·   · │░░
    ░░│   ┌───┐   ├───────┬───┴───┬───────┘░░
    ░░│ · │░░░│ · │ ·   · │ ·   · │░░░░░░░░░░
    ░░└───┘░░░└───┤   ┌───┤   ┌───┘░░░░░░░░░░
    ░░░░░░░░░░░░░░│ · │░░░│ · │░░░░░░░░░░░░░░
    ░░░░░░░░░░░░░░│   └───┤   └───┐░░░░░░░░░░
    ░░░░░░░░░░░░░░│ ·   · │ ·   · │░░░░░░░░░░
    ░░░░░░░░░░░░░░└───────┴───────┘░░░░░░░░░░
    ░░░░░░░░░░░░░░░░░░░░░░░░░░░░░░░░░░░░░░░░░

    Second: 6 pieces
    ░░░░░░░░░░░░░░░░░░░░░░░░░░░░░░░░░░░░░░░░░
    ░░░░░░░░░░┌───────┬───────┐░░░░░░░░░░░░░░
    ░░░░░░░░░░│ ·   · │ ·   · │░░░░░░░░░░░░░░
    ░░░░░░░░░░└───┐   ├───┐   │░░░░░░░░░░░░░░
    ░░░░░░░░░░░░░░│ · │░░░│ · │░░░░░░░░░░░░░░
    ░░░░░░░░░░┌───┤   └───┤   └───┐░░░┌───┐░░
    ░░░░░░░░░░│ · │ ·   · │ ·   · │░░░│ · │░░
    ░░┌───────┘   ├───────┴───┬───┴───┘   │░░
    ░░│ ·   ·   · │░░░░░░░░░░░│ ·   ·   · │░░
    ░░│   ┌───┬───┴───┬───────┤   ┌───────┘░░
    ░░│ · │░░░│ ·   · │ ·   · │ · │░░░░░░░░░░
    ░░└───┘░░░└───┐   ├───┐   ├───┘░░░░░░░░░░
    ░░░░░░░░░░░░░░│ · │░░░│ · │░░░░░░░░░░░░░░
    ░░░░░░░░░░░░░░│   └───┤   └───┐░░░░░░░░░░
    ░░░░░░░░░░░░░░│ ·   · │ ·   · │░░░░░░░░░░
    ░░░░░░░░░░░░░░└───────┴───────┘░░░░░░░░░░
    ░░░░░░░░░░░░░░░░░░░░░░░░░░░░░░░░░░░░░░░░░

    """
  with_tool(() => { expect printed("U5 Z5 --min-area 21") == (0, expected) })
}

test "--min-area works with a window, --solid and --cut" with scenarios {
  expected = """
    Found a tray of area 18, which measures 3x6.
    It's the smallest of area 13 or more that fits in a window of 4x7, with no flips and no islands.

    First: 3 pieces      Second: 3 pieces
    ░░░░░░░░░░░░░░░░░    ░░░░░░░░░░░░░░░░░
    ░░┌───────────┐░░    ░░┌───┬───┬───┐░░
    ░░│ ·   ·   · │░░    ░░│ · │ · │ · │░░
    ░░│           │░░    ░░│   │   │   │░░
    ░░│ ·   ·   · │░░    ░░│ · │ · │ · │░░
    ░░├───────────┤░░    ░░│   │   │   │░░
    ░░│ ·   ·   · │░░    ░░│ · │ · │ · │░░
    ░░│           │░░    ░░│   │   │   │░░
    ░░│ ·   ·   · │░░    ░░│ · │ · │ · │░░
    ░░├───────────┤░░    ░░│   │   │   │░░
    ░░│ ·   ·   · │░░    ░░│ · │ · │ · │░░
    ░░│           │░░    ░░│   │   │   │░░
    ░░│ ·   ·   · │░░    ░░│ · │ · │ · │░░
    ░░└───────────┘░░    ░░└───┴───┴───┘░░
    ░░░░░░░░░░░░░░░░░    ░░░░░░░░░░░░░░░░░

    """
  with_tool(() => {
    expect printed("xx/xx/xx xxxxxx --min-area 13 --window 4x7 --solid --cut tray.svg")
      == (0, expected)
    expect read_file("tray.svg") is some(svg) and svg.count("<path") == 2 + 3 + 3
  })
}

test "a --min-area that changes nothing is still named" with scenarios {
  with_tool(() => {
    expected = printed("T4 O4").1.replace("smallest that", "smallest of area 1 or more that")
    expect printed("T4 O4 --min-area 1") == (0, expected)
  })
}

test "an empty search from --min-area names both ends of its range" with scenarios {
  (arguments, range) = each(
    ("O4 S4 --min-area 17 --max-area 23", "17 to 23 fits in a window of 64x64, with no flips"),
    ("O4 S4 --min-area 17 --max-area 17", "17 to 17 fits in a window of 64x64, with no flips"),
    (
      "I2 I2 --min-area 9 --window 3x3 --max-area 99",
      "9 to 9 fits in a window of 3x3, with no flips",
    ),
    (
      "I2 O4 --window 63x63 --min-area 3845",
      "3845 to 3969 fits in a window of 63x63, with no flips",
    ),
    (
      "T4 O4 --min-area 8 --window 3x7 --flip --solid",
      "8 to 21 fits in a window of 3x7, with flips allowed and no islands",
    ),
  )

  with_tool(() => {
    expect printed(arguments) == (1, "No tray of area {range}.\n")
  })
}

test "a search that runs out of time rules out the areas from --min-area, if there are any"
    with scenarios {
  (min_area, ruled_out) = each(
    (33, "No tray of area 33 to 39 fits in a window of 64x64, with no flips.\n"),
    (39, "No tray of area 39 to 39 fits in a window of 64x64, with no flips.\n"),
    (40, ""),
  )

  expected = ruled_out + "Time ran out at area 40, so there may be a tray of that area or more.\n"
  with_tool(() => {
    expect printed("T4 O4 --min-area {min_area} --time-limit 0s") == (3, expected)
  })
}

test "areas that no tray can have count as searched, even with no time at all" with scenarios {
  expected = """
    No tray of area 17 to 19 fits in a window of 64x64, with no flips.
    Time ran out at area 20, so there may be a tray of that area or more.

    """
  with_tool(() => {
    expect printed("O4 S4 --min-area 17 --time-limit 0s") == (3, expected)
  })
}

test "a bad --min-area is refused by name" with scenarios {
  rest = each(
    "30 --max-area 29",
    "22 --window 3x7",
    "22 --window 3x7 --max-area 30",
    "4097",
    "0",
    "-1",
    "1.5",
    "1e1",
    "many",
    "99999999999999999999",
    "",
  )

  with_tool(() => {
    result = run_command("O4 S4 --min-area {rest}")
    expect (result.exit_code, result.stdout) == (2, "") and result.stderr.contains("--min-area")
  })
}

test "the help lists every name" with scenarios {
  with_tool(() => {
    expect run_command("--help").stdout.contains(shape.named.map(pair => pair.0).join(" "))
  })
}

// A simulated clock stands still while the search works. This one ticks each time that it's read.
type TickingClock { ticks: Int = 0 }

const tick = 100ms

TickingClock is Clock {
  fn now(edit self) -> Moment { panic("the wall clock can jump, so it can't time a search") }

  fn monotonic(edit self) -> MonotonicTime {
    @ticks += 1
    MonotonicTime.distant_past() + tick * @ticks
  }

  fn monotonic_micros(edit self) -> Int { panic("the search doesn't read this") }
}

// No tray is known for this pair, so only the clock ends the search.
fn area_when_stopped(limit: Duration) -> Int {
  var clock = TickingClock {}
  with Clock = edit clock {
    :stopped_at(area) =
      timed_search(puzzle_of("W5 X5", true), 4096, limit) else panic("it wasn't stopped")
    area
  }
}

test "a search goes on for just the rounds that begin before its time limit"
    with Clock = TickingClock {} {
  (limit, rounds) = each((0s, 0), (tick, 0), (250ms, 2), (3s, 29))
  puzzle = puzzle_of("W5 X5", true)
  asked = runs.run(Request { puzzle }, rounds).asked.size

  // The clock is read at the start, and whenever the search asks. A rehearsal that's stopped leaves
  // it to ask once more.
  expect timed_search(puzzle, 4096, limit) is :stopped_at(_)
  expect Clock.ticks == 1 + asked and asked <= rounds + 2
}

test "after a second, each area is reported once, and it's the one that stopping would name" {
  last_tick = 30
  _ = area_when_stopped(tick * last_tick)
  reports = Log.line.calls.map(call => "{call.args.s}")

  var areas = List<Int>()
  for ticks in 1s.ms() / tick.ms()..last_tick { areas.push_unique(area_when_stopped(tick * ticks)) }
  expect areas.size > 1
  expect reports == areas.map(area => {
    "twotile: searching area {area}, since nothing smaller fits in the window"
  })
}

test "with --solid, the reports say that they're about trays without islands"
    with Clock = TickingClock {} {
  :stopped_at(area) =
    timed_search(solid(puzzle_of("W5 X5", true)), 4096, 1s + tick) else panic("it wasn't stopped")
  expect Log.line.calls.map(call => "{call.args.s}")
    == ["twotile: searching area {area}, since nothing smaller fits in the window without islands"]
}

test "with --min-area, the reports say that they're about trays of that many squares or more"
    with Clock = TickingClock {} {
  puzzle = solid(puzzle_of("W5 X5", true))
  expect timed_search(puzzle, 4096, 1s + tick, 301) is :stopped_at(305)
  expect Log.line.calls.map(call => "{call.args.s}") == [
    "twotile: searching area 305, since no smaller tray of 301 squares or more fits in the window without islands",
  ]
}
