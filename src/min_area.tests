// Searches that begin at a least area, whose trays may be smaller ones side by side.
import ./crew { Crew }
import ./deepening { unaided }
import ./effort { usual_turn_effort }
import ./grid { Bounds }
import ./helpers { puzzle_of }
import ./model
import ./packing { Stock }
import ./planted { any_puzzle }
import ./proposal { checked_tray }
import ./puzzle { Puzzle, Side }
import ./request { Request }
import ./runs { smallest_area, smallest_tray }
import ./shape
import ./tables { Tables }
import ./tactic { cornering, straight }

fn expect_from_every_area(puzzle: Puzzle, turn_effort: Int = usual_turn_effort) {
  areas = model.areas(puzzle)
  for min_area in 1..=puzzle.window.area() {
    expected = areas.filter(area => area >= min_area).first()
    expect (puzzle, min_area, smallest_area(puzzle, 4096, turn_effort, min_area))
      == (puzzle, min_area, expected)
  }
}

test "from every least area, every pair of named shapes agrees with the plain solver" {
  set_time_limit(120s)
  (width, height) = each((4, 4), (3, 6))
  (may_flip, must_be_solid) = (each(false, true), each(false, true))
  for (first, _) in shape.named {
    for (second, _) in shape.named {
      puzzle = puzzle_of("{first} {second}", may_flip, width, height)
      expect_from_every_area(Puzzle { ..puzzle, must_be_solid })
    }
  }
}

test "from every least area, random shapes agree with the plain solver" (
  seed: u32,
  must_be_solid: Bool,
) {
  set_time_limit(120s)
  (sizes, width, height) = each(
    ((2, 4), 5, 4),
    ((3, 3), 3, 7),
    ((4, 4), 5, 5),
    ((3, 6), 4, 6),
    ((5, 5), 6, 5),
    ((4, 8), 2, 14),
    ((6, 6), 6, 6),
  )
  puzzle = any_puzzle(seed, sizes, width, height)
  expect_from_every_area(Puzzle { ..puzzle, must_be_solid }, turn_effort: 1 << (seed % 17))
}

// Packing finds most trays of several groups first, so this puts the search for them to work alone.
test "joining groups finds just the areas that the plain solver does" (
  seed: u32,
  must_be_solid: Bool,
) {
  set_time_limit(120s)
  (sizes, width, height) =
    each(((1, 4), 4, 4), ((2, 3), 4, 4), ((3, 4), 5, 5), ((4, 4), 4, 6), ((5, 5), 5, 6))
  puzzle = Puzzle { ..any_puzzle(seed, sizes, width, height), must_be_solid }
  areas = model.areas(puzzle)
  var tables = Tables.new<1>(puzzle, if seed % 2 == 0 { straight } else { cornering })
  step = tables.area_step()
  for area in step..=puzzle.window.area() by step {
    tables.aim_at(:at_least(area))
    var crew = Crew.new(tables, area, 20)
    match crew.work(tables, Int.max_value(), _ => true) {
      :found(growth) =>
        expect areas.has(area) and checked_tray(puzzle, growth.pieces(tables)).area() == area
      else => expect not areas.has(area)
    }
  }
}

test "a tray may be smaller ones side by side, whose pieces can't be linked" {
  expect smallest_area(puzzle_of("O1 O1", false), min_area: 7) == 7
  expect smallest_area(puzzle_of("X5 X5", false), min_area: 11) == 15
}

test "an area that's no sum of smaller trays is ruled out without joining any" {
  // O4 and S4 have trays of 16 and 24, but none of 68. There are too many ways to join them.
  expect smallest_area(puzzle_of("O4 S4", false), min_area: 65) == 72
}

test "a tray of many groups is found at once, and lies with its longer side as the window's does" {
  (width, height) = each((64, 20), (20, 64))
  puzzle = puzzle_of("O4 S4", false, Side(width), Side(height))
  tray = smallest_tray(puzzle, min_area: 400)
  bounds = Bounds.around(tray.cells)
  expect tray.area() == 400 and (bounds.width > bounds.height) == (width > height)
}

// test/large.sh and test/run.sh can't see how a tray was found. If this fails, find them
// other puzzles to join.
test "the scripts' large joins aren't settled by packing or by a detour" {
  set_time_limit(120s)
  (puzzle, min_area) = each(
    (puzzle_of("T4 L4", false, 12, 12), 144),
    (puzzle_of("O1 L3", false), 4090),
    (puzzle_of("O4 P5", true), 3891),
  )

  var stock = Stock.new(0)
  outcome = unaided(Request { puzzle, min_area }, progress => {
    stock = progress.stock
    true
  })

  :smallest(joined) = outcome else panic("there's a tray")
  expect stock.sums.has(joined.area()) and stock.pack(puzzle, joined.area(), _ => true) is none
  expect smallest_tray(puzzle, min_area).tilings == joined.tilings
}
