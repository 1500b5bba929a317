// These tests run the real main on a simulated machine.
import server/scenarios { CommandResult, run_command }

fn with_tool(scene: fn()) { scenarios.run(main, autostart: false, scene) }

test "a bad shape is named" with scenarios {
  with_tool(() => {
    expect run_command("T4 x.x") == CommandResult {
      exit_code: 2,
      stderr: "twotile: shape x.x: its squares aren't all joined by their edges\n",
    }
  })
}

fn printed(arguments: Str) -> (Int, Text) {
  result = run_command(arguments)
  (result.exit_code, result.stdout)
}

test "a tray is described, and drawn with both tilings" with scenarios {
  expected = """
    Found a tray of area 6, which measures 3x2.
    It's the smallest that fits in a window of 64x64, with no flips.

    First: 2 pieces      Second: 3 pieces
    ░░░░░░░░░░░░░░░░░    ░░░░░░░░░░░░░░░░░
    ░░┌───┬───────┐░░    ░░┌───────┬───┐░░
    ░░│ · │ ·   · │░░    ░░│ ·   · │ · │░░
    ░░│   └───┐   │░░    ░░├───────┤   │░░
    ░░│ ·   · │ · │░░    ░░│ ·   · │ · │░░
    ░░└───────┴───┘░░    ░░└───────┴───┘░░
    ░░░░░░░░░░░░░░░░░    ░░░░░░░░░░░░░░░░░

    """
  with_tool(() => { expect printed("L3 xx") == (0, expected) })
}

test "pieces are flipped only with --flip" with scenarios {
  with_tool(() => {
    (_, unflipped) = printed("L4 .x/.x/xx")
    expect unflipped.starts_with("Found a tray of area 8,") and not unflipped.contains("*")
    (_, flipped) = printed("L4 .x/.x/xx --flip")
    expect flipped.starts_with("Found a tray of area 4,") and flipped.contains("1 flipped (*)")
  })
}

test "an empty search names its window and its range" with scenarios {
  with_tool(() => {
    expect printed("T4 O4 --max-area 15")
      == (1, "No tray of area 15 or less fits in a window of 64x64, with no flips.\n")
    expect printed("T4 O4 --window 3x7 --max-area 9000 --flip")
      == (1, "No tray of area 21 or less fits in a window of 3x7, with flips allowed.\n")
  })
}

test "a search that runs out of time rules out only the areas before the one it was on"
    with scenarios {
  expected = """
    No tray of area less than 8 fits in a window of 64x64, with no flips.
    Time ran out at area 8, so there may be a tray of that area or more.

    """
  with_tool(() => { expect printed("T4 O4 --time-limit 0s") == (3, expected) })
}

test "a bad limit is refused" with scenarios {
  option = each("--window 65x4", "--window 4x0", "--window 4", "--window 4x4x4", "--max-area 0")
  with_tool(() => { expect printed("T4 O4 {option}") == (2, "") })
}

test "the help lists every name" with scenarios {
  with_tool(() => {
    expect run_command("--help").stdout.contains(shape.named.map(pair => pair.0).join(" "))
  })
}
