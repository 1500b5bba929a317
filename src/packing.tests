import ./helpers { puzzle_of, solid }
import ./puzzle { Side }
import ./runs { smallest_tray }

// Returns the tray that's packed, once it has passed the check in a window that's square.
fn packed(puzzle: Puzzle, parts: [Tray], area: Int, may_go_on: Bool = true) -> Tray? {
  var stock = Stock.new(area)
  for part in parts { stock.add(part) }
  tilings = try stock.pack(puzzle, area, _ => may_go_on)
  Tray.check(puzzle, tilings) catch flaw { panic("it isn't a tray: {flaw}") }
}

test "parts of two areas add up to every sum" {
  puzzle = puzzle_of("O4 S4", false)
  parts = [smallest_tray(puzzle), smallest_tray(puzzle, 17)]
  area = each(32, 40, 48, 56, 200)
  expect packed(puzzle, parts, area)?.area() == area
}

test "parts of a solid tray enclose nothing between them" {
  puzzle = solid(puzzle_of(each("X5 X5", "T4 L4", "F5 V5", "U5 U5"), true))
  part = smallest_tray(puzzle)
  expect packed(puzzle, [part], 20 * part.area())?.islands == []
}

test "parts fill a window if they can, and otherwise make no tray" {
  (roomy, odd) = (puzzle_of("I4 O4", false, 8, 8), puzzle_of("I4 O4", false, 7, 7))
  expect packed(roomy, [smallest_tray(roomy)], 64)?.area() == 64
  expect packed(odd, [smallest_tray(odd)], 48) is none
}

test "a few parts are packed compactly, even in a large window" {
  puzzle = puzzle_of("O1 O1", false)
  tray = packed(puzzle, [smallest_tray(puzzle)], 25) else panic("none")
  expect Bounds.around(tray.cells) == Bounds { corner: Cell { x: 0, y: 0 }, width: 5, height: 5 }
}

test "parts go beside a rectangle or below it, if the window has room for them" {
  (width, height, area, corners): (Side, Side, Int, List<(Int, Int)>?) = each(
    (4, 4, 16, some([])),
    (6, 4, 24, some([(4, 0), (4, 2)])),
    (5, 6, 24, some([(0, 4), (2, 4)])),
    (5, 5, 20, none),
  )

  puzzle = puzzle_of("O4 O4", false, width, height)
  var stock = Stock.new(area)
  stock.add(smallest_tray(puzzle))
  rest = stock.pack_beside(puzzle, Window { width: 4, height: 4 }, area)
  expect rest.map(
    both => both.first.map(piece => Bounds.around(piece).corner).map(at => (at.x, at.y))
  ) == corners
}

test "packing can be stopped" {
  puzzle = puzzle_of("O1 O1", false)
  expect packed(puzzle, [smallest_tray(puzzle)], 25, may_go_on: false) is none
}

type Part = Int where 1 <= it <= 30

test "the sums are the parts' areas, and the sums of two sums" (areas: [Part; 3], limit: u8) {
  var sums = Set<Int>()
  for area in areas { sums = with_part(sums, area, limit) }
  for total in 0..=Int(limit) {
    expect sums.has(total)
      == (areas.any(area => area == total) or sums.any(sum => sums.has(total - sum)))
  }
}
