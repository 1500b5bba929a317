// Which trays a search is after, apart from the most area that they may have.
//
// A group is some pieces that are linked by overlaps. Each group is a tray by itself, so a tray
// with several has an area that's a sum of smaller trays' areas. The smallest tray whose area is no
// such sum is therefore one group, and a search for it can end a branch as soon as the masks are
// equal.
//
// If trays have to be solid, the same goes for a group together with whatever fills its islands. An
// island has no islands of its own, so one that's filled both ways is a smaller solid tray. That's
// why the smallest solid tray of all has no island to fill.

pub type Goal =
  // The sum of two of these is one too, unless it's beyond the search.
  | other_than(sums: Set<Int>)

// A search for the smallest tray of all passes over no area.
pub fn Goal.any_area() -> Goal { :other_than(Set()) }

pub fn Goal.wants(self, area: Int) -> Bool {
  match self {
    :other_than(sums) => not sums.has(area)
  }
}

// Returns false if a group with an island is a dead end on the way to a solid tray.
pub fn Goal.fills_islands(self) -> Bool {
  match self {
    :other_than(sums) => not sums.is_empty()
  }
}
