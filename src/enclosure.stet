// Finds the wood that the pieces so far have enclosed. The search asks after every move toward a
// solid tray, so this works on bitboards. A finished tray's islands are found by island.stet.
import ./bits { Board }
import ./grid { Bounds, Cell }
import ./puzzle { max_side }

// A word for each row of some bounds, with their left column in bit 0.
pub type Rows = [u64; max_side]

spec fn has(rows: Rows, x: Int, y: Int) -> Bool {
  0 <= x < max_side and 0 <= y < max_side and (rows[y] >> x) & 1 == 1
}

spec fn is_covered(first: Board, second: Board, bounds: Bounds, x: Int, y: Int) -> Bool {
  first.is_set(bounds.corner.x + x, bounds.corner.y + y)
    or second.is_set(bounds.corner.x + x, bounds.corner.y + y)
}

// Down to that row, each cell of wood is either loose or held, and none on the rim is loose.
spec fn are_sorted_to(
  loose: Rows,
  held: Rows,
  first: Board,
  second: Board,
  bounds: Bounds,
  end: Int,
) -> Bool {
  every y in 0..max_side {
    every x in 0..max_side {
      is_wood = y < end and x < bounds.width and not is_covered(first, second, bounds, x, y)
      (has(loose, x, y) or has(held, x, y)) == is_wood
        and (not has(loose, x, y) or (0 < x < bounds.width - 1 and 0 < y < bounds.height - 1))
    }
  }
}

// Returns the cells that are on neither board, and aren't joined to the wood around the bounds.
pub fn enclosed(first: Board, second: Board, bounds: Bounds) -> Rows {
  require 1 <= bounds.width <= max_side, 1 <= bounds.height <= max_side

  // Each is wood, and has only pieces or more such wood beside it. So a solid tray has to cover it.
  claim every y in 0..max_side {
    every x in 0..max_side {
      if has(result, x, y) {
        not is_covered(first, second, bounds, x, y)
          and (has(result, x - 1, y) or is_covered(first, second, bounds, x - 1, y))
          and (has(result, x + 1, y) or is_covered(first, second, bounds, x + 1, y))
          and (has(result, x, y - 1) or is_covered(first, second, bounds, x, y - 1))
          and (has(result, x, y + 1) or is_covered(first, second, bounds, x, y + 1))
      }
    }
  }

  Bounds { corner, width, height } = bounds
  within = u64.max_value() >> (max_side - width)
  inside_rim = (within >> 1) & ~u64(1)
  var loose: Rows = [0; max_side], held: Rows = [0; max_side]
  for y in 0..height {
    invariant are_sorted_to(loose, held, first, second, bounds, y)

    start = Cell { x: corner.x, y: corner.y + y }
    wood = ~(first.row_from(start) | second.row_from(start)) & within
    if 0 < y < height - 1 { loose[y] = wood & inside_rim }
    held[y] = wood & ~loose[y]
  }

  // Wood is held if it's on the rim, or beside other wood that's held.
  loop {
    var has_spread = false
    for y in 1..height - 1 {
      invariant are_sorted_to(loose, held, first, second, bounds, height)
      invariant has_spread or every k in 1..y { loose[k] & beside(held, k) == 0 }

      joined = loose[y] & beside(held, y)
      held[y] |= joined
      loose[y] &= ~joined
      has_spread |= joined != 0
    }

    if not has_spread { return loose }
  }
}

// Returns the first enclosed cell in reading order that passes the test.
pub inline fn first_where(
  first: Board,
  second: Board,
  bounds: Bounds,
  passes: fn(Cell) -> Bool,
) -> Cell? {
  rows = enclosed(first, second, bounds)
  for y, row in rows[..bounds.height] {
    var rest = row
    while rest != 0 {
      cell = bounds.corner.plus(Cell { x: rest.trailing_zeros(), y })
      if passes(cell) { return cell }
      rest &= rest - 1
    }
  }

  none
}

// Returns the cells of that row that share an edge with one of the cells in `rows`.
inline fn beside(rows: Rows, y: Int) -> u64 {
  claim every x in 0..max_side {
    ((result >> x) & 1 == 1)
      == (has(rows, x - 1, y) or has(rows, x + 1, y) or has(rows, x, y - 1) or has(rows, x, y + 1))
  }

  rows[y - 1] | rows[y + 1] | (rows[y] <<% 1) | (rows[y] >> 1)
}
