// Tables of the placements that keep a figure inside the room that it has (extent.stet). Rows and
// columns here are those of a tactic's view.
import ./bits { Bits }
import ./extent { Outline, Room }
import ./grid { Cell }
import ./image { Point, seen_at }
import ./placements { Placement, Placements }
import ./puzzle { max_side }
import ./tactic { Tactic }

part proofs/margins

// A window's diagonal is less than this long, in a slanted view.
const max_reach = 2 * max_side

// Entry n of each table has the placements that reach at most n cells that way.
pub type Margins<words> {
  left: [Bits<words>; max_reach],
  right: [Bits<words>; max_reach],
  up: [Bits<words>; max_reach],
  down: [Bits<words>; max_reach],
  start: [Bits<words>; 2 * max_reach],  // This is for their first cell, and n columns to the left.
}

// A placement's first cell can be to the right, so `start` is also for n below 0.
const start_bias = max_reach

pub fn Margins.empty<words>() -> Margins<words> {
  empty = [Bits.empty<words>(); max_reach]
  Margins {
    left: empty,
    right: empty,
    up: empty,
    down: empty,
    start: [Bits.empty<words>(); 2 * max_reach],
  }
}

// `outlines` has one for each pose.
pub fn Margins.fill(edit self, placements: Placements<words>, outlines: [Outline], tactic: Tactic) {
  claim every number, placement in placements.all {
    if outlines.get(placement.pose) is some(outline)
        and placements.figures.get(placement.pose) is some(figure)
        and outline.describes(figure.steps, tactic) {
      @lets_in(number, placement, figure.steps, tactic)
    }
  }

  self = Margins.empty<words>()
  for number, placement in placements.all {
    invariant every n, earlier in placements.all[..number] { @lists(n, earlier, outlines, tactic) }

    (outline, square) = (outlines[placement.pose], tactic.view(placement.step))
    @left[square.x - outline.left].add(number)
    @right[outline.right - square.x].add(number)
    @up[square.y - outline.top].add(number)
    @down[outline.bottom - square.y].add(number)
    @start[start_bias + square.x - outline.top_start].add(number)
  }

  accumulate(edit @left)
  accumulate(edit @right)
  accumulate(edit @up)
  accumulate(edit @down)
  accumulate(edit @start)
}

fn accumulate<words>(edit sets: [Bits<words>]) {
  claim every n in 0..sets.size {
    every k in 0..=n {
      every number: Int {
        if (old sets)[k].holds(number) { sets[n].holds(number) }
      }
    }
  }

  for n in 1..sets.size {
    invariant every i in n..sets.size { sets[i] == (old sets)[i] }

    sets[n] = sets[n].union(sets[n - 1])
  }
}

// Returns the placements over a cell that cover nothing before the origin.
pub inline fn Margins.after_origin(self, cell: Cell) -> Bits<words> {
  claim every number: Int { result.holds(number) == @says_after_origin(cell, number) }

  in_top_row = @up[cell.y].intersection(@start[start_bias + cell.x])
  if cell.y == 0 { in_top_row } else { in_top_row.union(@up[cell.y - 1]) }
}

pub inline fn Margins.within(self, room: Room, cell: Cell) -> Bits<words> {
  claim every number: Int { result.holds(number) == @says_within(room, cell, number) }

  @left[cell.x - Int(room.left)]
    .intersection(@right[Int(room.right) - cell.x])
    .intersection(@down[Int(room.bottom) - cell.y])
}
