// Deepens by area, until a tray is found and every smaller area has been ruled out.
//
// The search's main loop is `deepen`, which comes first. Without --min-area, one call of it does
// all the work. The rest of this file is for larger trays, and decides what each call looks for.
import ./contest { Contest }
import ./goal { Goal }
import ./growth { Growth }
import ./outcome { Outcome }
import ./pace { Pace }
import ./packing { Stock }
import ./placements
import ./proposal { checked_tray }
import ./puzzle { Puzzle }
import ./tables { Tables }
import ./tactic { slanted }

part proofs/deepening

const packing_effort = 64  // roughly, for each square of each try

// Finds the smallest tray that the tables' goal wants, given that there's none of `start` or less.
fn deepen<words>(
  edit tables: Tables<words>,
  step: Int,
  start: Int,
  last_area: Int,
  may_go_on: fn(Int, Int) -> Bool,
  turn_effort: Int,
) -> Outcome {
  require step > 0, start >= 0, start % step == 0
  claim tables.puzzle == old tables.puzzle
  claim if result is :smallest(tray) {
    tray.puzzle == tables.puzzle
      and start < tray.cells.size <= last_area
      and tray.cells.size % step == 0
  }

  claim if result is :none_up_to(area) { area == last_area }
  claim if result is :stopped_at(area) { start + step <= area <= last_area }
  claim rules_out_wanted<words>(
    old tables.goal,
    start + 1,
    result.first_open_area(),
    step,
    tables.puzzle,
  )

  // A move takes longer with larger shapes.
  move_effort = words * (tables.puzzle.first.size() + tables.puzzle.second.size())
  turn = turn_effort.ceil_div(move_effort)

  // No tray that's wanted has an area of `ruled_out` or less, and those above `last_open` don't
  // matter.
  proof none_between(start, step)
  var ruled_out = start, last_open = last_area, best: Growth<words>? = none
  var pace = Pace.new((tables.puzzle.window.area() / 2 - start) / step), contest = Contest.new(turn)
  while ruled_out + step <= last_open {
    invariant tables.puzzle == old tables.puzzle and tables.goal == old tables.goal
    invariant ruled_out >= start and ruled_out % step == 0 and last_open <= last_area
    invariant rules_out_wanted<words>(tables.goal, start + 1, ruled_out + step, step, tables.puzzle)

    leap = pace.next_leap((last_open - ruled_out) / step)
    area = ruled_out + leap.steps * step
    if leap.is_crowded { contest.crowd(edit tables) }
    expected = contest.rehearse(
      edit tables,
      leap.expected,
      moves => may_go_on(ruled_out + step, moves * move_effort),
    )
    pace.revise(leap, expected)
    allowance = leap.allowance() else Int.max_value()
    match contest.attempt(
      edit tables,
      area,
      allowance,
      moves => may_go_on(ruled_out + step, moves * move_effort),
    ) {
      :exhausted(moves) => {
        proof none_between(area, step)
        ruled_out = area
        pace.finish(leap, moves)
      }
      :found(growth) => {
        last_open = growth.covered_area(tables) - 1
        if last_open >= last_area { panic("the search went past its last area") }
        best = growth
      }
      :unfinished => pace.abandon(leap)
      :stopped => return :stopped_at(ruled_out + step)
    }
  }

  prove last_open < ruled_out + step
  prove if best is none { last_open == last_area }
  growth = best else return :none_up_to(last_area)
  tray = checked_tray(tables.puzzle, growth.pieces(tables))
  if tray.area() != ruled_out + step or tray.area() > last_area {
    panic("the search proposed a tray of another area")
  }

  :smallest(tray)
}

// Searches with no detours. `may_go_on` is also told the effort that the last round took,
// and the small trays that have been found.
pub fn unaided(
  puzzle: Puzzle,
  min_area: Int,
  max_area: Int,
  may_go_on: fn(Int, Int, Stock) -> Bool,
  turn_effort: Int,
) -> Outcome {
  require min_area >= 1
  claim if result is :smallest(tray) {
    tray.puzzle == puzzle and min_area <= tray.cells.size <= max_area
  }

  // An area is only said to be ruled out if a search that covers it was finished.
  claim skips_no_area(result.first_open_area(), puzzle, min_area)
  claim if result is :stopped_at(area) { min_area <= area <= max_area }
  claim if result is :none_up_to(area) {
    area == min(max_area, puzzle.window.width * puzzle.window.height)
  }

  bits = max(
    placements.bits_needed(puzzle.first, puzzle.may_flip),
    placements.bits_needed(puzzle.second, puzzle.may_flip),
  )

  // The search is built once for each size of set, so that small shapes don't pay for large ones.
  match bits {
    0..=64 => solve<1>(puzzle, min_area, max_area, may_go_on, turn_effort)
    65..=128 => solve<2>(puzzle, min_area, max_area, may_go_on, turn_effort)
    129..=256 => solve<4>(puzzle, min_area, max_area, may_go_on, turn_effort)
    else => solve<8>(puzzle, min_area, max_area, may_go_on, turn_effort)
  }
}

// A tray of several groups is slow to search for, so that's left for an area that may need it: a
// sum of smaller trays' areas (goal.stet). Those trays are found first, and are called parts.
fn solve<words>(
  puzzle: Puzzle,
  min_area: Int,
  max_area: Int,
  may_go_on: fn(Int, Int, Stock) -> Bool,
  turn_effort: Int,
) -> Outcome {
  require min_area >= 1
  claim if result is :smallest(tray) {
    tray.puzzle == puzzle and min_area <= tray.cells.size <= max_area
  }

  claim leaves_no_gap<words>(result.first_open_area(), puzzle, min_area)
  claim if result is :stopped_at(area) { min_area <= area <= max_area }
  claim if result is :none_up_to(area) {
    area == min(max_area, puzzle.window.width * puzzle.window.height)
  }

  var tables = Tables.new<words>(puzzle, slanted)
  step = tables.area_step()
  (first_area, last_area) = (min_area.round_up(step), min(max_area, puzzle.window.area()))

  prove first_area % step == 0 and first_area - step < min_area <= first_area
  proof none_between(first_area - step, step)
  prove covers_multiples<words>(min_area, first_area, step, puzzle)
  prove any Tables<words>.area_step(stepped) returned given {
    stepped.puzzle == puzzle and given == step
  }

  var stock = Stock.new(last_area), last_part = 0, first_sum = first_area
  loop {
    invariant tables.puzzle == puzzle and 0 <= last_part < min_area and last_part % step == 0

    first_sum = next_sum(stock.sums, first_area, last_area, step)
    if first_sum == first_area { break }
    tables.aim_at(:other_than(stock.sums))
    limit = min(first_sum - 1, last_area)
    outcome = deepen(edit tables, step, last_part, limit, (area, spent) => {
      may_go_on(max(area, first_area), spent, stock)
    }, turn_effort)

    prove covers_multiples<words>(min_area, min(outcome.first_open_area(), first_sum), step, puzzle)
    match outcome {
      :smallest(tray) => {
        if tray.cells.size >= min_area { return outcome }
        last_part = tray.cells.size
        stock.add(tray)
      }
      :stopped_at(area) => return :stopped_at(max(area, first_area))
      :none_up_to(_) => break
    }
  }

  prove covers_multiples<words>(min_area, min(first_sum, last_area + 1), step, puzzle)
  outcome = join(
    edit tables,
    stock,
    step,
    first_sum,
    last_area,
    (area, spent) => may_go_on(area, spent, stock),
    turn_effort,
  )
  prove covers_multiples<words>(min_area, outcome.first_open_area(), step, puzzle)
  outcome
}

// Returns the first area from `first_area` on that's one of the sums, or else is past `last_area`.
fn next_sum(sums: Set<Int>, first_area: Int, last_area: Int, step: Int) -> Int {
  require step > 0, first_area >= 0, first_area % step == 0
  claim result >= first_area and result % step == 0
  claim result == first_area or first_area <= last_area
  claim every area in first_area..result { area % step != 0 or not sums.has(area) }

  var area = first_area
  while area <= last_area and not sums.has(area) { area += step }
  area
}

// Finds the smallest tray in the range, of any number of groups. Each area has its own search,
// since the less wood that's to spare, the sooner a branch ends.
fn join<words>(
  edit tables: Tables<words>,
  stock: Stock,
  step: Int,
  first_area: Int,
  last_area: Int,
  may_go_on: fn(Int, Int) -> Bool,
  turn_effort: Int,
) -> Outcome {
  require step > 0, first_area > 0, first_area % step == 0
  claim if result is :smallest(tray) {
    tray.puzzle == old tables.puzzle and first_area <= tray.cells.size <= last_area
  }

  claim covers_multiples<words>(first_area, result.first_open_area(), step, old tables.puzzle)
  claim if result is :none_up_to(area) { area == last_area }
  claim if result is :stopped_at(area) { first_area <= area <= last_area }

  var area = first_area
  while area <= last_area {
    invariant tables.puzzle == old tables.puzzle and area >= first_area and area % step == 0
    invariant covers_multiples<words>(first_area, area, step, old tables.puzzle)

    packed = stock.pack(tables.puzzle, area, () => may_go_on(area, area * packing_effort))
    if packed is some(tilings) {
      tray = checked_tray(tables.puzzle, tilings)
      if tray.area() != area { panic("the parts made a tray of another area") }
      return :smallest(tray)
    }

    tables.aim_at(:at_least(area))
    outcome = deepen(edit tables, step, area - step, area, may_go_on, turn_effort)
    if outcome is not :none_up_to(_) { return outcome }
    proof none_between(area, step)
    area += step
  }

  :none_up_to(last_area)
}
