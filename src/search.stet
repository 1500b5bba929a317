// Deepens by area, until a tray is found and every smaller area has been ruled out.
import ./contest { Contest }
import ./grid { Bounds, Pose }
import ./growth { Growth, Tables }
import ./pace { Pace }
import ./placements
import ./puzzle { Puzzle, Window }
import ./tactic { slanted }
import ./tray { Tray }

pub type Outcome =
  | smallest(Tray)         // No smaller tray fits in the window.
  | none_up_to(area: Int)  // No tray of this area or less fits in the window.
  | stopped_at(area: Int)  // No smaller tray fits, but this area wasn't searched in full.

const effort_per_turn = 1 << 16  // about a millisecond

// Before each round, `may_go_on` is told the smallest area that isn't yet ruled out.
pub fn search(
  puzzle: Puzzle,
  max_area: Int,
  may_go_on: fn(Int) -> Bool,
  effort: Int = effort_per_turn,
) -> Outcome {
  // A tray solves the puzzle that was asked, within the area that was allowed.
  claim if result is :smallest(tray) { tray.puzzle == puzzle and tray.cells.size <= max_area }

  // An area is only said to be ruled out if a search that covers it was finished.
  claim is_backed<1>(result, puzzle)
    or is_backed<2>(result, puzzle)
    or is_backed<4>(result, puzzle)
    or is_backed<8>(result, puzzle)

  // "None" covers all that was asked for.
  claim if result is :none_up_to(area) {
    area == min(max_area, puzzle.window.width * puzzle.window.height)
  }

  bits = max(
    placements.bits_needed(puzzle.first, puzzle.may_flip),
    placements.bits_needed(puzzle.second, puzzle.may_flip),
  )

  // The search is built once for each size of set, so that small shapes don't pay for large ones.
  match bits {
    0..=64 => deepen<1>(puzzle, max_area, may_go_on, effort)
    65..=128 => deepen<2>(puzzle, max_area, may_go_on, effort)
    129..=256 => deepen<4>(puzzle, max_area, may_go_on, effort)
    else => deepen<8>(puzzle, max_area, may_go_on, effort)
  }
}

spec fn is_backed<words>(outcome: Outcome, puzzle: Puzzle) -> Bool {
  match outcome {
    :smallest(tray) => is_searched_below<words>(tray.cells.size, puzzle)
    :none_up_to(area) => is_searched_below<words>(area + 1, puzzle)
    :stopped_at(area) => is_searched_below<words>(area, puzzle)
  }
}

// Each smaller area is either within a search that was finished, or isn't a multiple of the step.
spec fn is_searched_below<words>(area: Int, puzzle: Puzzle) -> Bool {
  any Tables<words>.area_step(stepped) returned step {
    stepped.puzzle == puzzle
      and (area <= step
        or any Contest.attempt<words>(tables: searched, area: done) returned :exhausted(_) {
          searched.puzzle == puzzle and done % step == 0 and area <= done + step
        })
  }
}

fn deepen<words>(
  puzzle: Puzzle,
  max_area: Int,
  may_go_on: fn(Int) -> Bool,
  effort: Int,
) -> Outcome {
  claim if result is :smallest(tray) { tray.puzzle == puzzle and tray.cells.size <= max_area }
  claim is_backed<words>(result, puzzle)
  claim if result is :none_up_to(area) {
    area == min(max_area, puzzle.window.width * puzzle.window.height)
  }

  var tables = Tables.new<words>(puzzle, slanted)

  // A move takes longer with larger shapes.
  turn = effort.ceil_div(words * (puzzle.first.size() + puzzle.second.size()))
  last_area = min(max_area, puzzle.window.area())
  step = tables.area_step()

  // No tray has an area of `ruled_out` or less, and those above `last_open` don't matter.
  var ruled_out = 0, last_open = last_area, best: Growth<words>? = none
  var pace = Pace.new(puzzle.window.area() / 2 / step), contest = Contest.new(turn)
  while ruled_out + step <= last_open {
    invariant ruled_out % step == 0
    invariant ruled_out == 0
      or any Contest.attempt<words>(tables: searched, area: done) returned :exhausted(_) {
        searched.puzzle == puzzle and done == ruled_out
      }

    leap = pace.next_leap((last_open - ruled_out) / step)
    area = ruled_out + leap.steps * step
    if leap.is_crowded { contest.crowd(edit tables) }
    expected = contest.rehearse(edit tables, leap.expected, () => may_go_on(ruled_out + step))
    pace.revise(leap, expected)
    allowance = leap.allowance() else Int.max_value()
    match contest.attempt(edit tables, area, allowance, () => may_go_on(ruled_out + step)) {
      :exhausted(moves) => {
        ruled_out = area
        pace.finish(leap, moves)
      }
      :found(growth) => {
        last_open = growth.covered_area(tables) - 1
        best = growth
      }
      :unfinished => pace.abandon(leap)
      :stopped => return :stopped_at(ruled_out + step)
    }
  }

  prove any Tables<words>.area_step(stepped) returned given {
    stepped.puzzle == puzzle and given == step
  }

  prove last_open < ruled_out + step
  prove if best is none { last_open == last_area }
  prove is_searched_below<words>(ruled_out + step, puzzle)
  growth = best else return :none_up_to(last_area)
  tray = tray_from(tables, growth)
  if tray.area() != ruled_out + step or tray.area() > last_area {
    panic("the search proposed a tray of another area")
  }

  :smallest(tray)
}

// The search finds a figure that fits one way round or the other. It's laid with its longer side
// across, unless the window is taller than it's wide.
fn pose_for(figure: Bounds, window: Window) -> Pose {
  is_turned = (figure.height > figure.width) != (window.height > window.width)
  Pose { turn: if is_turned { :clockwise } else { :upright }, is_flipped: false }
}

fn tray_from<words>(tables: Tables<words>, growth: Growth<words>) -> Tray {
  var (first, second) = growth.pieces(tables)
  cells = first.flatten()
  pose = pose_for(Bounds.around(cells), tables.puzzle.window)
  corner = Bounds.around(cells.map(cell => pose.apply(cell))).corner
  for edit piece in first { piece = piece.map(cell => pose.apply(cell).minus(corner)) }
  for edit piece in second { piece = piece.map(cell => pose.apply(cell).minus(corner)) }
  Tray.check(tables.puzzle, first, second) catch flaw {
    panic("the search proposed a wrong tray: {flaw}")
  }
}
