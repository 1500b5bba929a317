// A search that's stopped has to name the first area that it hasn't ruled out.
import ./helpers { puzzle_of }
import ./puzzle { Side }
import ./request { Request }
import ./runs { Run, run }

// Stops the search at each of its rounds in turn, and expects it to name the area that it was on.
// Returns the run that isn't stopped.
fn expect_to_stop_at_every_round(request: Request) -> Run {
  whole = run(request)
  expect whole.asked.is_sorted()
  for rounds, area in whole.asked {
    expect run(request, rounds).outcome is :stopped_at(stopped) and stopped == area
  }

  whole
}

test "a search that's stopped names the area that it hadn't finished" {
  request = Request { puzzle: puzzle_of("T4 O4", false), max_area: 99, turn_effort: 1 }
  Run { outcome, asked } = expect_to_stop_at_every_round(request)
  expect outcome is :smallest(_) and Set.of(asked) == Set.of([8, 16])
}

// In each of these, the search leaps over the smallest tray, gives that leap up, and comes back.
table Overshot | shapes: Str                      | may_flip: Bool | width: Side | height: Side | smallest: Int {
  sevens       | ".x../xxx./x.xx .x./.xx/xx./xx." | true           | 7           | 20           | 28
  unequal      | ".x../xxxx/.xx./.x.. x./xx/.x"   | false          | 64          | 12           | 64
}

test "a leap that's given up or stopped rules nothing out" {
  overshot = each(Overshot.all)
  puzzle = puzzle_of(overshot.shapes, overshot.may_flip, overshot.width, overshot.height)
  Run { outcome, asked } = expect_to_stop_at_every_round(Request { puzzle, max_area: 99 })
  expect outcome is :smallest(tray) and tray.area() == overshot.smallest
  expect asked.last() == overshot.smallest
}

test "a search from a least area never names one below it, while it runs or when it's stopped" {
  puzzle = puzzle_of("O4 S4", false)
  (min_area, expected): (Int, List<Int>) = each((16, [16]), (17, [20, 24]), (25, [28, 32]))
  request = Request { puzzle, min_area, max_area: 99, turn_effort: 1 }
  Run { outcome, asked } = run(request)
  expect outcome is :smallest(_) and Set.of(asked).keys() == expected
  expect run(request, rounds: 0).outcome is :stopped_at(area) and area == expected[0]
}

test "stopping while parts are found, packed or joined names the first area that's left" {
  // Two of its smallest trays don't fit in the window, so each larger area has to be searched.
  puzzle = puzzle_of("O4 S4", false, width: 7, height: 7)
  min_area = each(17, 25)
  whole = expect_to_stop_at_every_round(Request { puzzle, min_area, max_area: 99 })
  expect whole.asked[0] == min_area + 3
}
