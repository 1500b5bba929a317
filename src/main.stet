// twotile FIRST SECOND
//
// Finds a smallest tray that can be filled with copies of either shape, and draws both tilings.
import cli
import io
import ./outcome { Outcome }
import ./page { Millimetres }
import ./puzzle { Puzzle, Window, max_side }
import ./report
import ./request { Area, Request }
import ./search
import ./shape { Shape, ShapeError }
import ./sheet { Scale }
import ./tray { Tray }

// Finds a smallest tray that can be filled with copies of either of two shapes.
// A shape is a drawing with a slash between rows, such as xxx/.x., or one of these names:
// O1 I2 I3 L3 I4 L4 O4 S4 T4 F5 I5 L5 N5 P5 T5 U5 V5 W5 X5 Y5 Z5
data Options {
  first: Text,
  second: Text,
  flip: Bool,  // let pieces be flipped over
  solid: Bool,  // find a tray with no islands of loose wood
  window: Window = Window { width: max_side, height: max_side },  // what the tray has to fit in
  min_area: Area?,  // find the smallest tray with this many squares or more
  max_area: Area?,  // try no tray with more squares than this
  time_limit: Duration?,  // give up after this long, such as 30s or 5m
  cut: cli.File?,  // also write an SVG sheet for cutting the tray and its pieces, at true size
  square: Square?,  // the side of one square on that sheet, from 1 to 100 mm (default 20)
}
  where square is none or cut is not none, "--square needs --cut",
    is_within(min_area, max_area), "--min-area is above --max-area",
    is_within(min_area, window.area()), "--min-area is above the window's area"

fn is_within(area: Int?, limit: Int?) -> Bool {
  not (area is some(given) and limit is some(most) and given > most)
}

type Square { side: Scale }

const default_square = Square { side: 20 }

Square is Shown {
  fn text(self) -> Text { @side.text() }
}

Square is FromText {
  misfit = "must be from 1 to 100, with two decimals at most"

  // A Decimal by itself would also take 1e1 and 12.500.
  fn read(text: Str) -> Square? {
    (whole, fraction) = text.cut('.')
    decimals = fraction else "0"
    if whole.parse_digits(10) is none or decimals.parse_digits(10) is none { return none }
    if decimals.size > 2 { return none }
    Square { side: try Scale.of(try Millimetres.read(text)) }
  }
}

Options is cli.Cli {
  first as "FIRST",
  second as "SECOND",
  window as "--window WxH",
  cut as "--cut FILE",
  square as "--square MM"
}

const found: u8 = 0
const no_tray: u8 = 1
const bad_usage: u8 = 2
const out_of_time: u8 = 3
const lost_output: u8 = 4

type BadShape { text: Text, reason: ShapeError }

fn read_shape(text: Str) -> Shape {
  Shape.parse(text) catch reason { fail BadShape { text, reason } }
}

fn read_puzzle(options: Options) -> Puzzle {
  Puzzle {
    first: read_shape(options.first),
    second: read_shape(options.second),
    may_flip: options.flip,
    window: options.window,
    must_be_solid: options.solid,
  }
}

// A search that ends sooner than this doesn't report its progress.
const quiet_time = 1s

fn timed_search(
  puzzle: Puzzle,
  max_area: Int,
  time_limit: Duration?,
  min_area: Area? = none,
) -> Outcome {
  start = Clock.monotonic()
  var reported_area = 0
  search.search(Request { puzzle, min_area: min_area else 1, max_area }, progress => {
    area = progress.area
    elapsed = Clock.monotonic() - start
    if time_limit is some(limit) and elapsed >= limit { return false }
    if elapsed >= quiet_time and area > reported_area {
      scope: LogLine = if puzzle.must_be_solid { " without islands" } else { "" }
      smaller: LogLine = if min_area is some(least) {
        "no smaller tray of {least} squares or more"
      } else {
        "nothing smaller"
      }

      Log.line("twotile: searching area {area}, since {smaller} fits in the window{scope}")
      reported_area = area
    }

    true
  })
}

// Returns `code`, or another if the text couldn't be printed.
fn finish(text: Str, code: u8) -> u8 {
  io.with_stdout(add => add(text)) catch e {
    return io.report(lost_output, "twotile: the output is incomplete: {e}")
  }

  code
}

// Returns the exit code. The file is replaced whole, or else left as it was.
fn save_sheet(file: Path, tray: Tray, square: Square) -> u8 {
  io.save_or_print(file, add => add(sheet.draw(tray, square.side))) catch e {
    return io.report(lost_output, "twotile: the sheet wasn't written: {e}")
  }

  found
}

fn main() -> u8 {
  // No file is touched, except to save the sheet of the tray that the search found.
  claim never uses files except [save_sheet]
  claim before save_sheet(_, tray, _) {
    any timed_search returned :smallest(smallest) { smallest == tray }
  }

  // The tray never has fewer squares than --min-area, or more than --max-area.
  claim before report.describe(_, _, answer) {
    any cli.read<Options> returned asked {
      if answer is :smallest(tray) {
        (asked.min_area else 1) <= tray.cells.size <= (asked.max_area else tray.cells.size)
      }
    }
  }

  options = cli.read<Options>("twotile", prints_help: false) catch e {
    if e.reason is not :help { return cli.report(e) }
    return finish(e.help.map(line => "{line}\n").join(""), 0)
  }

  puzzle = read_puzzle(options) catch bad {
    return io.report(bad_usage, "twotile: shape {bad.text}: {bad.reason.message}")
  }

  max_area = options.max_area else puzzle.window.area()
  outcome = timed_search(puzzle, max_area, options.time_limit, options.min_area)

  // The sheet comes first, since printing to a closed pipe ends the program.
  code = match outcome {
    :smallest(tray) if options.cut is some(file) => {
      save_sheet(file.path(), tray, options.square else default_square)
    }
    :smallest(_) => found
    :none_up_to(_) => no_tray
    :stopped_at(_) => out_of_time
  }

  finish(report.describe(puzzle, options.min_area, outcome), code)
}
