// The cells beside a figure that a search has decided to leave out of it. This is only for the
// straight view, in which the figure has nothing above the origin, or to its left in that row.
import ./bits { Board }
import ./extent { Room }
import ./grid { Bounds, Cell }
import ./puzzle { Window, max_side }

// Each cell has the depth at which it was left out, and the deepest is last. A Board wouldn't do,
// since a cell that's beside a figure can share a bit with one on its far side.
pub type Wood { depths: Map<Cell, Int> = Map() }

pub fn Wood.new() -> Wood { Wood {} }

pub fn Wood.has(self, cell: Cell) -> Bool { @depths.has(cell) }

pub fn Wood.add(edit self, cell: Cell, depth: Int) { @depths[cell] = depth }

// Forgets what was decided below that depth.
pub fn Wood.rewind(edit self, depth: Int) {
  while @depths.size > 0 and @depths.value_at(@depths.size - 1) > depth {
    _ = @depths.swap_remove(@depths.key_at(@depths.size - 1))
  }
}

// Returns false if too much has been left out for the figure to reach that area, wherever it lies
// in the window. The window's shorter side is across.
pub fn Wood.leaves_room_for(self, area: Int, window: Window, bounds: Bounds, room: Room) -> Bool {
  columns = window.upright().width
  for left in bounds.corner.x + bounds.width - columns..=bounds.corner.x {
    left_out = @depths.count((cell, _) => left <= cell.x < left + columns and cell.y <= room.bottom)
    before_origin = -left
    if columns * (Int(room.bottom) + 1) - before_origin - left_out >= area { return true }
  }

  false
}

// Returns a topmost cell that the figure could spread to next, and that hasn't been left out. The
// figure is what's on either board.
pub fn Wood.first_undecided(
  self,
  first: Board,
  second: Board,
  bounds: Bounds,
  room: Room,
) -> Cell? {
  Bounds { corner, width, height } = bounds
  within = u64.max_value() >> (max_side - width)
  var above: u64 = 0, here = covered_row(first, second, bounds, 0)
  for y in 0..=min(height, room.bottom) {
    below = covered_row(first, second, bounds, y + 1)
    if here & 1 == 1 and @is_open_to(corner.x - 1, y, room) { return Cell { x: corner.x - 1, y } }
    var beside = (above | below | (here <<% 1) | (here >> 1)) & ~here & within
    while beside != 0 {
      x = corner.x + beside.trailing_zeros()
      if @is_open_to(x, y, room) { return Cell { x, y } }
      beside &= beside - 1
    }

    end = corner.x + width
    if here >> (width - 1) == 1 and @is_open_to(end, y, room) { return Cell { x: end, y } }
    (above, here) = (here, below)
  }

  none
}

fn Wood.is_open_to(self, x: Int, y: Int, room: Room) -> Bool {
  room.left <= x <= room.right and (y > 0 or x > 0) and not @has(Cell { x, y })
}

// Returns a row of the figure, with the left column of its bounds in bit 0.
fn covered_row(first: Board, second: Board, bounds: Bounds, y: Int) -> u64 {
  start = Cell { x: bounds.corner.x, y }
  if y < bounds.height { first.row_from(start) | second.row_from(start) } else { 0 }
}
