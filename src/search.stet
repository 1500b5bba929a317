// Searches each area in turn, from the smallest, so the first tray that's found is a smallest one.
import ./grid { Bounds }
import ./growth { Growth, Move, Tables }
import ./placements
import ./puzzle { Puzzle }
import ./tray { Tray }

pub type Outcome =
  | smallest(Tray)         // No smaller tray fits in the window.
  | none_up_to(area: Int)  // No tray of this area or less fits in the window.

pub fn search(puzzle: Puzzle, max_area: Int) -> Outcome {
  bits = max(
    placements.bits_needed(puzzle.first, puzzle.may_flip),
    placements.bits_needed(puzzle.second, puzzle.may_flip),
  )

  // The search is built once for each size of set, so that small shapes don't pay for large ones.
  match bits {
    0..=64 => deepen(Tables.new<1>(puzzle), max_area)
    65..=128 => deepen(Tables.new<2>(puzzle), max_area)
    129..=256 => deepen(Tables.new<4>(puzzle), max_area)
    else => deepen(Tables.new<8>(puzzle), max_area)
  }
}

fn deepen<words>(tables: Tables<words>, max_area: Int) -> Outcome {
  last_area = min(max_area, tables.puzzle.window.area())
  for area in 1..=last_area {
    if not tables.allows_area(area) { continue }
    var growth = Growth.new(tables, area)
    if growth.explore() { return :smallest(tray_from(tables, growth.moves)) }
  }

  :none_up_to(last_area)
}

fn tray_from<words>(tables: Tables<words>, moves: [Move]) -> Tray {
  var first = tables.pieces(moves, :first), second = tables.pieces(moves, :second)
  corner = Bounds.around(first.flatten()).corner
  for edit piece in first { piece = piece.map(cell => cell.minus(corner)) }
  for edit piece in second { piece = piece.map(cell => cell.minus(corner)) }
  Tray.check(tables.puzzle, first, second) catch flaw {
    panic("the search proposed a wrong tray: {flaw}")
  }
}
