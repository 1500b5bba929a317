// Deepens by area, until a tray is found and every smaller area has been ruled out.
//
// The main loop is `deepen`, which comes first. The way in is `unaided`, which has `solve` decide
// what that loop looks for. Without --min-area, one call of `deepen` does all the work. With it,
// `solve` first collects smaller trays, and `join` searches the areas that those add up to.
import ./contest { Contest }
import ./effort { effort_per_move }
import ./goal { Goal }
import ./growth { Growth }
import ./outcome { Outcome }
import ./pace { Pace }
import ./packing { Stock }
import ./placements
import ./progress { Progress }
import ./proposal { checked_tray }
import ./puzzle { Puzzle }
import ./request { Request }
import ./tables { Tables }
import ./tactic { slanted }

part proofs/deepening

// A search that's under way. It only tries the areas that are multiples of `step`.
type Deepening<words> {
  request: Request,
  step: Int,
  tables: Tables<words>,
  stock: Stock,  // the trays below --min-area that have been found
}

// Finds the smallest tray that the tables' goal wants, given that there's none below `first`.
fn Deepening.deepen(edit self, first: Int, last: Int, may_go_on: fn(Progress) -> Bool) -> Outcome {
  require @step > 0, first > 0, first % @step == 0
  claim @tables.puzzle == old @tables.puzzle
  claim if result is :smallest(tray) {
    tray.puzzle == @tables.puzzle
      and first <= tray.cells.size <= last
      and tray.cells.size % @step == 0
  }

  claim if result is :none_up_to(area) { area == last }
  claim if result is :stopped_at(area) { first <= area <= last }
  claim rules_out_wanted<words>(
    old @tables.goal,
    first - @step + 1,
    result.first_open_area(),
    @step,
    @tables.puzzle,
  )

  var contest = Contest.new(@request.turn_effort.ceil_div(effort_per_move(@tables.puzzle, words)))

  // No tray that's wanted has an area of `ruled_out` or less, and those above `last_open` don't
  // matter.
  (step, start) = (@step, first - @step)
  proof none_between(start, step)
  var ruled_out = start, last_open = last, best: Growth<words>? = none
  var pace = Pace.new((@tables.puzzle.window.area() / 2 - start) / step)
  while ruled_out + step <= last_open {
    invariant @tables.puzzle == old @tables.puzzle and @tables.goal == old @tables.goal
    invariant ruled_out >= start and ruled_out % step == 0 and last_open <= last
    invariant rules_out_wanted<words>(
      @tables.goal,
      start + 1,
      ruled_out + step,
      step,
      @tables.puzzle,
    )

    leap = pace.next_leap((last_open - ruled_out) / step)
    area = ruled_out + leap.steps * step
    if leap.is_crowded { contest.crowd(edit @tables) }

    // Whoever asked isn't concerned with the areas below --min-area.
    open = max(ruled_out + step, @request.min_area.round_up(step))
    expected = contest.rehearse(edit @tables, leap.expected, effort => {
      may_go_on(Progress { area: open, effort, stock: @stock })
    })

    pace.revise(leap, expected)
    allowance = leap.allowance() else Int.max_value()
    attempt = contest.attempt(edit @tables, area, allowance, effort => {
      may_go_on(Progress { area: open, effort, stock: @stock })
    })

    match attempt {
      :exhausted(moves) => {
        proof none_between(area, step)
        ruled_out = area
        pace.finish(leap, moves)
      }
      :found(growth) => {
        last_open = growth.covered_area(@tables) - 1
        if last_open >= last { panic("the search went past its last area") }
        best = growth
      }
      :unfinished => pace.abandon(leap)
      :stopped => return :stopped_at(ruled_out + step)
    }
  }

  prove last_open < ruled_out + step
  prove if best is none { last_open == last }
  growth = best else return :none_up_to(last)
  tray = checked_tray(@tables.puzzle, growth.pieces(@tables))
  if tray.area() != ruled_out + step or tray.area() > last {
    panic("the search proposed a tray of another area")
  }

  :smallest(tray)
}

// Searches with no detours.
pub fn unaided(request: Request, may_go_on: fn(Progress) -> Bool) -> Outcome {
  claim keeps_to(result, request)

  // An area is only said to be ruled out if a search that covers it was finished.
  claim skips_no_area(result.first_open_area(), request.puzzle, request.min_area)

  Puzzle { first, second, may_flip, .. } = request.puzzle
  bits = max(placements.bits_needed(first, may_flip), placements.bits_needed(second, may_flip))

  // The search is built once for each size of set, so that small shapes don't pay for large ones.
  match bits {
    0..=64 => solve<1>(request, may_go_on)
    65..=128 => solve<2>(request, may_go_on)
    129..=256 => solve<4>(request, may_go_on)
    else => solve<8>(request, may_go_on)
  }
}

// A tray of several groups is slow to search for, so that's left for an area that may need it: a
// sum of smaller trays' areas (goal.stet). Those trays are found first, and are called parts.
fn solve<words>(request: Request, may_go_on: fn(Progress) -> Bool) -> Outcome {
  claim keeps_to(result, request)
  claim leaves_no_gap<words>(result.first_open_area(), request.puzzle, request.min_area)

  Request { puzzle, min_area, .. } = request
  tables = Tables.new<words>(puzzle, slanted)
  step = tables.area_step()
  (first_area, last_area) = (min_area.round_up(step), request.last_area())

  prove first_area % step == 0 and first_area - step < min_area <= first_area
  proof none_between(first_area - step, step)
  prove covers_multiples<words>(min_area, first_area, step, puzzle)
  prove any Tables<words>.area_step(stepped) returned given {
    stepped.puzzle == puzzle and given == step
  }

  var search = Deepening { request, step, tables, stock: Stock.new(last_area) }
  var last_part = 0, first_sum = first_area
  loop {
    invariant search.tables.puzzle == puzzle and search.step == step
    invariant 0 <= last_part < min_area and last_part % step == 0

    first_sum = next_sum(search.stock.sums, first_area, last_area, step)
    if first_sum == first_area { break }
    search.tables.aim_at(:other_than(search.stock.sums))
    outcome = search.deepen(last_part + step, min(first_sum - 1, last_area), may_go_on)
    prove covers_multiples<words>(min_area, min(outcome.first_open_area(), first_sum), step, puzzle)
    match outcome {
      :smallest(tray) => {
        if tray.cells.size >= min_area { return outcome }
        last_part = tray.cells.size
        search.stock.add(tray)
      }
      :stopped_at(area) => return :stopped_at(max(area, first_area))
      :none_up_to(_) => break
    }
  }

  prove covers_multiples<words>(min_area, min(first_sum, last_area + 1), step, puzzle)
  outcome = search.join(first_sum, last_area, may_go_on)
  prove covers_multiples<words>(min_area, outcome.first_open_area(), step, puzzle)
  outcome
}

// Returns the first area from `first` on that's one of the sums, or else is past `last`.
fn next_sum(sums: Set<Int>, first: Int, last: Int, step: Int) -> Int {
  require step > 0, first >= 0, first % step == 0
  claim result >= first and result % step == 0
  claim result == first or first <= last
  claim every area in first..result { area % step != 0 or not sums.has(area) }

  var area = first
  while area <= last and not sums.has(area) { area += step }
  area
}

// Finds the smallest tray in the range, of any number of groups. Each area has its own search,
// since the less wood that's to spare, the sooner a branch ends.
fn Deepening.join(edit self, first: Int, last: Int, may_go_on: fn(Progress) -> Bool) -> Outcome {
  require @step > 0, first > 0, first % @step == 0
  claim if result is :smallest(tray) {
    tray.puzzle == old @tables.puzzle and first <= tray.cells.size <= last
  }

  claim covers_multiples<words>(first, result.first_open_area(), @step, old @tables.puzzle)
  claim if result is :none_up_to(area) { area == last }
  claim if result is :stopped_at(area) { first <= area <= last }

  var area = first
  while area <= last {
    invariant @tables.puzzle == old @tables.puzzle and area >= first and area % @step == 0
    invariant covers_multiples<words>(first, area, @step, old @tables.puzzle)

    packed = @stock.pack(@tables.puzzle, area, effort => {
      may_go_on(Progress { area, effort, stock: @stock })
    })

    if packed is some(tilings) {
      tray = checked_tray(@tables.puzzle, tilings)
      if tray.area() != area { panic("the parts made a tray of another area") }
      return :smallest(tray)
    }

    @tables.aim_at(:at_least(area))
    outcome = @deepen(area, area, may_go_on)
    if outcome is not :none_up_to(_) { return outcome }
    proof none_between(area, @step)
    area += @step
  }

  :none_up_to(last)
}
