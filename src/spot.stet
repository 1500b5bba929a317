// A cell, packed into one number with all that the search looks up about it. The packing is linear,
// so one addition moves a spot by a step.
import ./grid { Cell }
import ./image
import ./puzzle { max_side }
import ./tactic { Tactic }

part proofs/spot

// From the lowest, its 16-bit fields are a key, y, and the column and the row in a tactic's view.
pub type Spot { packed: Int }

pub type Step { packed: Int }

// This is added to each field of a spot, so that none is negative and borrows from the next.
const bias = 1 << 13

// Keys wrap around, as a Board does. So a table by key only confuses steps that would put two cells
// too far apart for any window.
pub const key_count = max_side * max_side

pub type Key = u16 where it < key_count

pub spec fn wrapped(x: Int, y: Int) -> Int { (y * max_side + x).floor_mod(key_count) }

pub inline fn key_of(step: Cell) -> Int {
  claim result == wrapped(step.x, step.y)

  (step.y * max_side + step.x) & (key_count - 1)
}

pub fn Step.of(step: Cell, tactic: Tactic) -> Step {
  seen = tactic.view(step)
  Step { packed: pack(step.y * max_side + step.x, step.y, seen.x, seen.y) }
}

fn pack(key: Int, y: Int, column: Int, row: Int) -> Int {
  key + y * (1 << 16) + column * (1 << 32) + row * (1 << 48)
}

pub fn Spot.origin() -> Spot { Spot { packed: pack(bias, bias, bias, bias) } }

pub inline fn Spot.plus(self, step: Step) -> Spot { Spot { packed: @packed + step.packed } }

pub inline fn Spot.minus(self, step: Step) -> Spot { Spot { packed: @packed - step.packed } }

inline fn Spot.field(self, n: Int) -> Int { ((@packed >> (16 * n)) & 0xffff) - bias }

pub inline fn Spot.key(self) -> Key { u16(@packed & (key_count - 1)) }

// Returns the key of the step to here from the cell with that key.
pub inline fn Spot.key_from(self, other: Key) -> Int {
  (Int(@key()) - Int(other)) & (key_count - 1)
}

pub inline fn Spot.cell(self) -> Cell { Cell { x: @field(0) - max_side * @field(1), y: @field(1) } }

// This is the same as `cell` on a Board, and is quicker.
pub inline fn Spot.on_board(self) -> Cell {
  Cell { x: @packed & (max_side - 1), y: (@packed >> 16) & (max_side - 1) }
}

pub inline fn Spot.seen(self) -> Cell { Cell { x: @field(2), y: @field(3) } }
