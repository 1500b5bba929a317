// Packing loses nothing, in either view, and keys only confuse cells that no window could hold.
part of spot

spec fn packing(x: Int, y: Int, tactic: Tactic) -> Int {
  seen = image.seen(image.Point { x, y }, tactic)
  y * max_side + x + (y << 16) + (seen.x << 32) + (seen.y << 48)
}

spec fn Spot.is_at(self, x: Int, y: Int, tactic: Tactic) -> Bool {
  @packed == Spot.origin().packed + packing(x, y, tactic)
}

// The search looks no further from the origin than a window and then a shape.
spec fn is_in_reach(cell: Cell) -> Bool { cell.x.abs() <= 126 and cell.y.abs() <= 126 }

pub proof fn a_step_moves_a_spot(spot: Spot, cell: Cell, step: Cell, tactic: Tactic) {
  require spot.is_at(cell.x, cell.y, tactic), is_in_reach(cell), is_in_reach(step)
  claim spot.plus(Step.of(step, tactic)).is_at(cell.x + step.x, cell.y + step.y, tactic)
  claim spot.minus(Step.of(step, tactic)).is_at(cell.x - step.x, cell.y - step.y, tactic)
}

pub proof fn a_spot_reads_back(spot: Spot, cell: Cell, tactic: Tactic) {
  require spot.is_at(cell.x, cell.y, tactic), is_in_reach(cell)
  claim spot.cell() == cell
  claim image.point_of(spot.seen()) == image.seen_at(cell, tactic)
  claim spot.on_board() == Cell { x: cell.x.floor_mod(max_side), y: cell.y.floor_mod(max_side) }
  claim spot.key() == key_of(cell)
}

pub proof fn keys_subtract(spot: Spot, cell: Cell, other: Cell) {
  require is_in_reach(cell), is_in_reach(other), spot.key() == key_of(cell)
  claim spot.key_from(u16(key_of(other))) == key_of(cell.minus(other))
}

pub proof fn a_window_has_each_key_once(a: Cell, b: Cell) {
  require is_in_reach(a), is_in_reach(b), puzzle.can_share_a_window(a, b), key_of(a) == key_of(b)
  claim a == b
}
