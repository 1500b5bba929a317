// Finds the wood that the pieces so far have enclosed. The search asks after every move toward a
// solid tray, so this works on bitboards. A finished tray's islands are found by island.stet.
import ./bits { Board }
import ./grid { Bounds, Cell }
import ./puzzle { max_side }

// A word for each row of some bounds, with their left column in bit 0.
pub type Rows = [u64; max_side]

// Returns the cells that are on neither board, and aren't joined to the wood around the bounds.
pub fn enclosed(first: Board, second: Board, bounds: Bounds) -> Rows {
  Bounds { corner, width, height } = bounds
  within = u64.max_value() >> (max_side - width)
  inside_rim = (within >> 1) & ~u64(1)
  var loose: Rows = [0; max_side], held: Rows = [0; max_side]
  for y in 0..height {
    start = Cell { x: corner.x, y: corner.y + y }
    wood = ~(first.row_from(start) | second.row_from(start)) & within
    if 0 < y < height - 1 { loose[y] = wood & inside_rim }
    held[y] = wood & ~loose[y]
  }

  // Wood is held if it's on the rim, or beside other wood that's held.
  loop {
    var has_spread = false
    for y in 1..height - 1 {
      joined = loose[y] & (held[y - 1] | held[y + 1] | (held[y] <<% 1) | (held[y] >> 1))
      held[y] |= joined
      loose[y] &= ~joined
      has_spread |= joined != 0
    }

    if not has_spread { return loose }
  }
}
