// Which trays a search is after, apart from the most area that they may have.
//
// A group is some pieces that are linked by overlaps. Each group is a tray by itself, so a tray
// with several has an area that's a sum of smaller trays' areas. The smallest tray whose area is no
// such sum is therefore one group, and a search for it can end a branch as soon as the masks are
// equal.
//
// If trays have to be solid, the same goes for a group together with whatever fills its islands. An
// island has no islands of its own, so one that's filled both ways is a smaller solid tray. That's
// why the smallest solid tray of all has no island to fill.
//
// A search for any tray from some area up has no such shortcut. When the masks are equal, it takes
// a cell beside the figure, and tries both a new group there and leaving it as wood. That's far
// slower.
import ./tactic { Tactic }

pub type Goal =
  | other_than(sums: Set<Int>)  // The sum of two of these is one too, as far as the search goes.
  | at_least(area: Int)

// A search for the smallest tray of all passes over no area.
pub fn Goal.any_area() -> Goal { :other_than(Set()) }

pub fn Goal.wants(self, area: Int) -> Bool {
  match self {
    :other_than(sums) => not sums.has(area)
    :at_least(least) => area >= least
  }
}

// Returns false if a group with an island is a dead end on the way to a solid tray.
pub fn Goal.fills_islands(self) -> Bool {
  match self {
    :other_than(sums) => not sums.is_empty()
    :at_least(_) => true
  }
}

// The wood that's left beside a figure is only kept track of in the straight view.
pub fn Goal.suits(self, tactic: Tactic) -> Bool {
  self is not :at_least(_) or not tactic.is_slanted
}
