// The ways that a search can go about it. Each one finds a tray if there is one, but for some pairs
// of shapes it takes a hundred times the moves of another.
import ./grid { Cell }

// A search begins at an outermost cell of the figure, since few pieces fit against an edge. That
// cell is in the top row, or with a slant it's on the diagonal that's nearest the top left.
//
// It branches on an open cell that has few placements and is near that edge. Being one row further
// from it adds `row_cost`, and having twice the placements adds `doubling_cost`.
pub data Tactic { is_slanted: Bool, row_cost: u8 }

pub const doubling_cost = 32

// This is the best for most pairs.
pub const slanted = Tactic { is_slanted: true, row_cost: 32 }

// This is the best in a crowded window, since it sees the window's sides coming.
pub const straight = Tactic { is_slanted: false, row_cost: 32 }

// This suits a pair that can form an edge but not a corner.
pub const cornering = Tactic { is_slanted: false, row_cost: 12 }

pub const tactics: List<Tactic> = [slanted, straight, cornering]

// Returns where a cell is in the view of the search, whose rows are along the edge where it begins.
// A slanted view is turned by an eighth, and enlarged so that its cells are still whole numbers.
pub inline fn Tactic.view(self, cell: Cell) -> Cell {
  slant = Int(@is_slanted)
  Cell { x: cell.x - slant * cell.y, y: cell.y + slant * cell.x }
}
