// These tests run the real main on a simulated machine.
import server/scenarios { CommandResult, run_command }
import ./helpers { puzzle_of, solid }

fn with_tool(scene: fn()) { scenarios.run(main, autostart: false, scene) }

test "a bad shape is named" with scenarios {
  with_tool(() => {
    expect run_command("T4 x.x") == CommandResult {
      exit_code: 2,
      stderr: "twotile: shape x.x: its squares aren't all joined by their edges\n",
    }
  })
}

fn printed(arguments: Str) -> (Int, Text) {
  result = run_command(arguments)
  (result.exit_code, result.stdout)
}

test "a tray is described, and drawn with both tilings" with scenarios {
  expected = """
    Found a tray of area 6, which measures 3x2.
    It's the smallest that fits in a window of 64x64, with no flips.

    First: 2 pieces      Second: 3 pieces
    ░░░░░░░░░░░░░░░░░    ░░░░░░░░░░░░░░░░░
    ░░┌───┬───────┐░░    ░░┌───────┬───┐░░
    ░░│ · │ ·   · │░░    ░░│ ·   · │ · │░░
    ░░│   └───┐   │░░    ░░├───────┤   │░░
    ░░│ ·   · │ · │░░    ░░│ ·   · │ · │░░
    ░░└───────┴───┘░░    ░░└───────┴───┘░░
    ░░░░░░░░░░░░░░░░░    ░░░░░░░░░░░░░░░░░

    """
  with_tool(() => { expect printed("L3 xx") == (0, expected) })
}

test "a tray's islands are counted on a third line" with scenarios {
  expected = """
    Found a tray of area 7, which measures 3x3.
    It's the smallest that fits in a window of 64x64, with no flips.
    It has 1 island of loose wood.

    First: 1 piece       Second: 7 pieces
    ░░░░░░░░░░░░░░░░░    ░░░░░░░░░░░░░░░░░
    ░░┌───────┐░░░░░░    ░░┌───┬───┐░░░░░░
    ░░│ ·   · │░░░░░░    ░░│ · │ · │░░░░░░
    ░░│   ┌───┼───┐░░    ░░├───┼───┼───┐░░
    ░░│ · │░░░│ · │░░    ░░│ · │░░░│ · │░░
    ░░│   └───┘   │░░    ░░├───┼───┼───┤░░
    ░░│ ·   ·   · │░░    ░░│ · │ · │ · │░░
    ░░└───────────┘░░    ░░└───┴───┴───┘░░
    ░░░░░░░░░░░░░░░░░    ░░░░░░░░░░░░░░░░░

    """
  with_tool(() => {
    expect printed("xx./x.x/xxx O1") == (0, expected)
    expect printed("xxxxx/x.x.x/xxxxx O1").1.lines()[2] == "It has 2 islands of loose wood."
  })
}

test "--solid draws a tray with no islands, and says so" with scenarios {
  expected = """
    Found a tray of area 20, which measures 6x6.
    It's the smallest that fits in a window of 64x64, with no flips and no islands.

    First: 4 pieces                  Second: 4 pieces
    ░░░░░░░░░░░░░░░░░░░░░░░░░░░░░    ░░░░░░░░░░░░░░░░░░░░░░░░░░░░░
    ░░░░░░┌───┐░░░░░░░░░░░░░░░░░░    ░░░░░░┌───┐░░░░░░░░░░░░░░░░░░
    ░░░░░░│ · │░░░░░░░░░░░░░░░░░░    ░░░░░░│ · │░░░░░░░░░░░░░░░░░░
    ░░░░░░│   ├───────────────┐░░    ░░░░░░│   └───────┬───────┐░░
    ░░░░░░│ · │ ·   ·   ·   · │░░    ░░░░░░│ ·   ·   · │ ·   · │░░
    ░░░░░░│   │   ┌───────┬───┘░░    ░░░░░░├───────┐   │   ┌───┘░░
    ░░░░░░│ · │ · │ ·   · │░░░░░░    ░░░░░░│ ·   · │ · │ · │░░░░░░
    ░░░░░░│   └───┼───┐   │░░░░░░    ░░░░░░│   ┌───┼───┘   │░░░░░░
    ░░░░░░│ ·   · │ · │ · │░░░░░░    ░░░░░░│ · │ · │ ·   · │░░░░░░
    ░░┌───┴───────┘   │   │░░░░░░    ░░┌───┘   │   └───────┤░░░░░░
    ░░│ ·   ·   ·   · │ · │░░░░░░    ░░│ ·   · │ ·   ·   · │░░░░░░
    ░░└───────────────┤   │░░░░░░    ░░└───────┴───────┐   │░░░░░░
    ░░░░░░░░░░░░░░░░░░│ · │░░░░░░    ░░░░░░░░░░░░░░░░░░│ · │░░░░░░
    ░░░░░░░░░░░░░░░░░░└───┘░░░░░░    ░░░░░░░░░░░░░░░░░░└───┘░░░░░░
    ░░░░░░░░░░░░░░░░░░░░░░░░░░░░░    ░░░░░░░░░░░░░░░░░░░░░░░░░░░░░

    """
  with_tool(() => { expect printed("L5 x../xxx/..x --solid") == (0, expected) })
}

test "with --solid, only trays with no islands are ruled out" with scenarios {
  stopped = """
    No tray of area less than 8 fits in a window of 64x64, with no flips and no islands.
    Time ran out at area 8, so there may be a tray of that area or more.

    """
  with_tool(() => {
    expect printed("xx./x.x/xxx O1 --solid --window 8x8")
      == (1, "No tray of area 64 or less fits in a window of 8x8, with no flips and no islands.\n")
    expect printed("F5 V5 --flip --solid --max-area 29")
      == (
        1,
        "No tray of area 29 or less fits in a window of 64x64, with flips allowed and no islands.\n",
      )
    expect printed("T4 O4 --solid --time-limit 0s") == (3, stopped)
  })
}

test "pieces are flipped only with --flip" with scenarios {
  with_tool(() => {
    (_, unflipped) = printed("L4 .x/.x/xx")
    expect unflipped.starts_with("Found a tray of area 8,") and not unflipped.contains("*")
    (_, flipped) = printed("L4 .x/.x/xx --flip")
    expect flipped.starts_with("Found a tray of area 4,") and flipped.contains("1 flipped (*)")
  })
}

test "an empty search names its window and its range" with scenarios {
  with_tool(() => {
    expect printed("T4 O4 --max-area 15")
      == (1, "No tray of area 15 or less fits in a window of 64x64, with no flips.\n")
    expect printed("T4 O4 --window 3x7 --max-area 9000 --flip")
      == (1, "No tray of area 21 or less fits in a window of 3x7, with flips allowed.\n")
  })
}

test "a search that runs out of time rules out only the areas before the one it was on"
    with scenarios {
  expected = """
    No tray of area less than 8 fits in a window of 64x64, with no flips.
    Time ran out at area 8, so there may be a tray of that area or more.

    """
  with_tool(() => { expect printed("T4 O4 --time-limit 0s") == (3, expected) })
}

test "a bad limit is refused" with scenarios {
  option = each("--window 65x4", "--window 4x0", "--window 4", "--window 4x4x4", "--max-area 0")
  with_tool(() => { expect printed("T4 O4 {option}") == (2, "") })
}

test "the help lists every name" with scenarios {
  with_tool(() => {
    expect run_command("--help").stdout.contains(shape.named.map(pair => pair.0).join(" "))
  })
}

// A simulated clock stands still while the search works. This one ticks each time that it's read.
type TickingClock { ticks: Int = 0 }

const tick = 100ms

TickingClock is Clock {
  fn now(edit self) -> Moment { panic("the wall clock can jump, so it can't time a search") }

  fn monotonic(edit self) -> MonotonicTime {
    @ticks += 1
    MonotonicTime.distant_past() + tick * @ticks
  }

  fn monotonic_micros(edit self) -> Int { panic("the search doesn't read this") }
}

// No tray is known for this pair, so only the clock ends the search.
fn area_when_stopped(limit: Duration) -> Int {
  var clock = TickingClock {}
  with Clock = edit clock {
    :stopped_at(area) =
      timed_search(puzzle_of("W5 X5", true), 4096, limit) else panic("it wasn't stopped")
    area
  }
}

test "a search goes on for just the rounds that begin before its time limit"
    with Clock = TickingClock {} {
  (limit, rounds) = each((0s, 0), (tick, 0), (250ms, 2), (3s, 29))
  puzzle = puzzle_of("W5 X5", true)
  var asked = 0
  _ = search.search(puzzle, 4096, _ => {
    asked += 1
    asked <= rounds
  })

  // The clock is read at the start, and whenever the search asks. A rehearsal that's stopped leaves
  // it to ask once more.
  expect timed_search(puzzle, 4096, limit) is :stopped_at(_)
  expect Clock.ticks == 1 + asked and asked <= rounds + 2
}

test "after a second, each area is reported once, and it's the one that stopping would name" {
  last_tick = 30
  _ = area_when_stopped(tick * last_tick)
  reports = Log.line.calls.map(call => "{call.args.s}")

  var areas = List<Int>()
  for ticks in 1s.ms() / tick.ms()..last_tick { areas.push_unique(area_when_stopped(tick * ticks)) }
  expect areas.size > 1
  expect reports == areas.map(area => {
    "twotile: searching area {area}, since nothing smaller fits in the window"
  })
}

test "with --solid, the reports say that they're about trays without islands"
    with Clock = TickingClock {} {
  :stopped_at(area) =
    timed_search(solid(puzzle_of("W5 X5", true)), 4096, 1s + tick) else panic("it wasn't stopped")
  expect Log.line.calls.map(call => "{call.args.s}")
    == ["twotile: searching area {area}, since nothing smaller fits in the window without islands"]
}
