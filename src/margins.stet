// Tables of the placements that keep a figure inside the room that it has (extent.stet).
import ./bits { Bits }
import ./grid { Bounds, Cell }
import ./placements { Placements }
import ./puzzle { max_side }

// The leftmost and rightmost columns, and the lowest row, that a piece may cover.
pub data Room { left: Int, right: Int, bottom: Int }

// Entry n of each table has the placements that reach at most n cells that way.
pub type Margins<words> {
  left: List<Bits<words>>,
  right: List<Bits<words>>,
  up: List<Bits<words>>,
  down: List<Bits<words>>,
  start: List<Bits<words>>,  // This is for their first cell, and n columns to the left.
}

// A placement's first cell can be to the right, so `start` is also for n below 0.
const start_bias = max_side

pub fn Margins.new<words>(placements: Placements<words>) -> Margins<words> {
  empty = List.filled(max_side, Bits.empty<words>())
  var margins = Margins { left: empty, right: empty, up: empty, down: empty, start: empty + empty }
  for number, placement in placements.all {
    figure = placements.figures[placement.pose]
    corner = figure.bounds.corner.minus(placement.step)
    first = figure.steps.min_by(step => (step.y, step.x)) else panic("a shape has squares")
    margins.left[-corner.x].add(number)
    margins.right[corner.x + figure.bounds.width - 1].add(number)
    margins.up[-corner.y].add(number)
    margins.down[corner.y + figure.bounds.height - 1].add(number)
    margins.start[start_bias + placement.step.x - first.x].add(number)
  }

  accumulate(edit margins.left)
  accumulate(edit margins.right)
  accumulate(edit margins.up)
  accumulate(edit margins.down)
  accumulate(edit margins.start)
  margins
}

fn accumulate<words>(edit sets: [Bits<words>]) {
  for n in 1..sets.size { sets[n] = sets[n].union(sets[n - 1]) }
}

// Returns the placements over a cell that cover nothing before the origin.
pub inline fn Margins.after_origin(self, cell: Cell) -> Bits<words> {
  in_top_row = @up[cell.y].intersection(@start[start_bias + cell.x])
  if cell.y == 0 { in_top_row } else { in_top_row.union(@up[cell.y - 1]) }
}

pub inline fn Margins.within(self, room: Room, cell: Cell) -> Bits<words> {
  @left[cell.x - room.left]
    .intersection(@right[room.right - cell.x])
    .intersection(@down[room.bottom - cell.y])
}
