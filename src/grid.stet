// Cells of the square grid, and the ways to turn a figure on it.

// x grows to the right, and y grows downward.
pub data Cell { x: Int, y: Int }

pub fn Cell.plus(self, other: Cell) -> Cell { Cell { x: @x + other.x, y: @y + other.y } }

pub fn Cell.minus(self, other: Cell) -> Cell { Cell { x: @x - other.x, y: @y - other.y } }

pub fn Cell.neighbors(self) -> [Cell; 4] {
  [
    Cell { x: @x + 1, y: @y },
    Cell { x: @x, y: @y + 1 },
    Cell { x: @x - 1, y: @y },
    Cell { x: @x, y: @y - 1 },
  ]
}

pub spec fn touches(a: Cell, b: Cell) -> Bool { (a.x - b.x).abs() + (a.y - b.y).abs() == 1 }

// Every cell after the first shares an edge with an earlier one.
pub spec fn is_connected(cells: [Cell]) -> Bool {
  every i in 1..cells.size {
    any j in 0..i { touches(cells[i], cells[j]) }
  }
}

pub type Turn = upright | clockwise | half | counterclockwise

// A flipped figure is mirrored from left to right, and then turned.
pub data Pose { turn: Turn, is_flipped: Bool }

pub fn Pose.apply(self, cell: Cell) -> Cell {
  x = if @is_flipped { -cell.x } else { cell.x }
  match @turn {
    :upright => Cell { x, y: cell.y }
    :clockwise => Cell { x: -cell.y, y: x }
    :half => Cell { x: -x, y: -cell.y }
    :counterclockwise => Cell { x: cell.y, y: -x }
  }
}

// The smallest rectangle around some cells.
pub data Bounds { corner: Cell, width: Int, height: Int }

pub fn Bounds.around(cells: [Cell]) -> Bounds {
  require not cells.is_empty()
  claim every cell in cells {
    0 <= cell.x - result.corner.x < result.width and 0 <= cell.y - result.corner.y < result.height
  }

  claim any cell in cells { cell.x == result.corner.x }
  claim any cell in cells { cell.y == result.corner.y }
  claim any cell in cells { cell.x == result.corner.x + result.width - 1 }
  claim any cell in cells { cell.y == result.corner.y + result.height - 1 }

  var low = cells[0], high = cells[0]
  for cell in cells {
    low = Cell { x: min(low.x, cell.x), y: min(low.y, cell.y) }
    high = Cell { x: max(high.x, cell.x), y: max(high.y, cell.y) }
  }

  Bounds { corner: low, width: high.x - low.x + 1, height: high.y - low.y + 1 }
}

// Returns the cells that can be reached from the first one by crossing edges. Each is listed once,
// and after one of its neighbors.
pub fn flood(cells: [Cell]) -> List<Cell> {
  start = cells.first() else return []
  var unreached = Set.of(cells)
  take_patch(edit unreached, start)
}

// Like `flood`, but takes the cells that it reaches out of the set.
pub fn take_patch(edit unreached: Set<Cell>, start: Cell) -> List<Cell> {
  claim result.size > 0 and result[0] == start and is_connected(result)
  claim every cell in result { cell == start or (old unreached).has(cell) }
  claim every cell: Cell {
    unreached.has(cell) == ((old unreached).has(cell) and not result.has(cell))
  }

  // It stops only where the set does.
  claim every cell in result {
    every other in unreached { not touches(cell, other) }
  }

  var reached: List<Cell> = [start], at = 0
  _ = unreached.swap_remove(start)
  while at < reached.size {
    invariant at <= reached.size
      and reached.size > 0
      and reached[0] == start
      and is_connected(reached)
    invariant every cell in reached { cell == start or (old unreached).has(cell) }
    invariant every cell: Cell {
      unreached.has(cell) == ((old unreached).has(cell) and not reached.has(cell))
    }

    invariant every cell in reached[..at] {
      every other in unreached { not touches(cell, other) }
    }

    for neighbor in reached[at].neighbors() {
      if unreached.has(neighbor) {
        _ = unreached.swap_remove(neighbor)
        reached.push(neighbor)
      }
    }

    at += 1
  }

  reached
}
