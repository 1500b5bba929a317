// Tables of the placements that keep a figure inside the room that it has (extent.stet). Rows and
// columns here are those of a tactic's view.
import ./bits { Bits }
import ./extent { Outline, Room }
import ./grid { Cell }
import ./placements { Placements }
import ./puzzle { max_side }
import ./tactic { Tactic }

// Entry n of each table has the placements that reach at most n cells that way.
pub type Margins<words> {
  left: List<Bits<words>>,
  right: List<Bits<words>>,
  up: List<Bits<words>>,
  down: List<Bits<words>>,
  start: List<Bits<words>>,  // This is for their first cell, and n columns to the left.
}

// A window's diagonal is less than this long, in a slanted view.
const max_reach = 2 * max_side

// A placement's first cell can be to the right, so `start` is also for n below 0.
const start_bias = max_reach

// `outlines` has one for each pose.
pub fn Margins.new<words>(
  placements: Placements<words>,
  outlines: [Outline],
  tactic: Tactic,
) -> Margins<words> {
  empty = List.filled(max_reach, Bits.empty<words>())
  var margins = Margins { left: empty, right: empty, up: empty, down: empty, start: empty + empty }
  for number, placement in placements.all {
    (outline, square) = (outlines[placement.pose], tactic.view(placement.step))
    margins.left[square.x - outline.left].add(number)
    margins.right[outline.right - square.x].add(number)
    margins.up[square.y - outline.top].add(number)
    margins.down[outline.bottom - square.y].add(number)
    margins.start[start_bias + square.x - outline.top_start].add(number)
  }

  accumulate(edit margins.left)
  accumulate(edit margins.right)
  accumulate(edit margins.up)
  accumulate(edit margins.down)
  accumulate(edit margins.start)
  margins
}

fn accumulate<words>(edit sets: [Bits<words>]) {
  for n in 1..sets.size { sets[n] = sets[n].union(sets[n - 1]) }
}

// Returns the placements over a cell that cover nothing before the origin.
pub inline fn Margins.after_origin(self, cell: Cell) -> Bits<words> {
  in_top_row = @up[cell.y].intersection(@start[start_bias + cell.x])
  if cell.y == 0 { in_top_row } else { in_top_row.union(@up[cell.y - 1]) }
}

pub inline fn Margins.within(self, room: Room, cell: Cell) -> Bits<words> {
  @left[cell.x - room.left]
    .intersection(@right[room.right - cell.x])
    .intersection(@down[room.bottom - cell.y])
}
