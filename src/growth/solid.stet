// With --solid, every cell that the pieces enclose has to be covered in the end.
part of growth

fn Growth.first_enclosed(self, depth: Int) -> Cell? {
  bounds = @nodes[depth].extent.bounds()
  enclosure.first_where(@tilings[0].board, @tilings[1].board, bounds, _ => true)
}

// Returns true if the pieces so far enclose a cell that will stay wood.
fn Growth.leaves_an_island(self, tables: Tables<words>, depth: Int) -> Bool {
  bounds = @nodes[depth].extent.bounds()
  enclosure.first_where(
    @tilings[0].board,
    @tilings[1].board,
    bounds,
    cell => @stays_wood(tables, cell),
  ) is not none
}

// Returns true if the cell was left out, or one tiling has no way to cover it.
inline fn Growth.stays_wood(self, tables: Tables<words>, cell: Cell) -> Bool {
  if @wood.has(cell) { return true }
  spot = Spot.origin().plus(Step.of(cell, tables.tactic))
  for number, tiling in @tilings {
    if not tiling.can_cover(tables.kits[number], spot) { return true }
  }

  false
}
