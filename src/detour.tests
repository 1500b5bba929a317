import ./helpers { puzzle_of }
import ./model
import ./planted { any_puzzle }
import ./search
import ./tray { Tray }

// This is enough effort for every kind of detour to be taken.
const long_search = 1 << 30

// The search settles a small window before any detour is taken, so this takes them at every area.
test "what a detour shows of an area agrees with the plain solver" (
  seed: u32,
  must_be_solid: Bool,
) {
  set_time_limit(120s)
  (sizes, width, height) =
    each(((1, 4), 4, 4), ((2, 3), 3, 5), ((3, 4), 6, 4), ((4, 4), 4, 6), ((5, 5), 6, 5))
  puzzle = Puzzle { ..any_puzzle(seed, sizes, width, height), must_be_solid }
  areas = model.areas(puzzle)
  var stock = Stock.new(puzzle.window.area())
  if search.search(Request { puzzle }, _ => true) is :smallest(part) { stock.add(part) }

  // A tray may lie either way round until the search has turned it.
  roomy = Puzzle { ..puzzle, window: Window { width: 6, height: 6 } }
  for area in 1..=puzzle.window.area() {
    var detours = Detours.new(Request { puzzle, min_area: area })
    match detours.explore(Progress { area, effort: long_search, stock }, _ => true) {
      some(:tilings(tilings)) => {
        expect areas.has(area) and Tray.check(roomy, tilings).area() == area
      }
      some(:too_large(_)) => expect areas.all(other => other < area)
      none => {}
    }
  }
}

test "no detour is taken until one area has had enough effort, and then not until that doubles" {
  var detours = Detours.new(Request { puzzle: puzzle_of("I2 O4", false, 7, 9), min_area: 49 })
  rounds = [
    (52, first_detour - 1),
    (56, first_detour - 1),
    (56, 1),
    (56, first_detour - 1),
    (56, 1),
  ]
  taken = rounds.map(((area, effort)) => {
    detours.explore(Progress { area, effort, stock: Stock.new(63) }, _ => true) is not none
  })

  expect taken == [false, false, true, false, true]
}

test "a turned puzzle's tray is given back in the shapes that were typed, unless it's stopped" {
  // They fill no rectangle, so no other detour finds this tray.
  (puzzle, may_go_on) = (puzzle_of("O4 S4", false), each(true, false))
  var detours = Detours.new(Request { puzzle })
  stock = Stock.new(4096)
  finding = detours.explore(Progress { area: 16, effort: long_search, stock }, _ => may_go_on)
  expect (finding is not none) == may_go_on
  if finding is some(:tilings(tilings)) { expect Tray.check(puzzle, tilings).area() == 16 }
}
