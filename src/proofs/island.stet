// Taking the wood within a figure's bounds a patch at a time finds each island, and just once.
part of island

spec fn is_within(cell: Cell, bounds: Bounds) -> Bool {
  0 <= cell.x - bounds.corner.x < bounds.width and 0 <= cell.y - bounds.corner.y < bounds.height
}

spec fn is_inner(cell: Cell, bounds: Bounds) -> Bool {
  0 < cell.x - bounds.corner.x < bounds.width - 1
    and 0 < cell.y - bounds.corner.y < bounds.height - 1
}

// It has the wood within the bounds that comes before that cell, in reading order.
spec fn has_wood_before(wood: Set<Cell>, figure: [Cell], bounds: Bounds, x: Int, y: Int) -> Bool {
  every cell: Cell {
    is_before = cell.y < y or (cell.y == y and cell.x < x)
    wood.has(cell) == (is_before and is_within(cell, bounds) and not figure.has(cell))
  }
}

// It's made of whole patches of the wood within the bounds.
spec fn is_whole(wood: Set<Cell>, figure: [Cell], bounds: Bounds) -> Bool {
  every cell in wood {
    is_within(cell, bounds) and not figure.has(cell) and every other: Cell {
      if touches(cell, other) and is_within(other, bounds) { wood.has(other) or figure.has(other) }
    }
  }
}

// Beyond each of an island's outermost cells, there's a cell of the figure.
proof fn islands_are_inside_the_rim(island: [Cell], figure: [Cell], bounds: Bounds) {
  require is_island(island, figure), every cell in figure { is_within(cell, bounds) }
  claim every cell in island { is_inner(cell, bounds) }

  points = island.map(cell => image.point_of(cell))
  frame = image.frame_of(points)
  prove every i, cell in island { points[i] == image.point_of(cell) and frame.holds(points[i]) }
  prove frame.left > bounds.corner.x
  prove frame.top > bounds.corner.y
  prove frame.right < bounds.corner.x + bounds.width - 1
  prove frame.bottom < bounds.corner.y + bounds.height - 1
}

// A patch of wood has either all its cells in an island, or none.
proof fn patches_stay_in_islands(patch: [Cell], island: [Cell], figure: [Cell], count: Int) {
  require is_island(island, figure), is_connected(patch), 0 <= count <= patch.size
  require every cell in patch { not figure.has(cell) }
  decreases count
  claim every i in 0..count { island.has(patch[i]) == island.has(patch[0]) }

  if count > 1 { patches_stay_in_islands(patch, island, figure, count - 1) }
}

proof fn inner_patches_are_islands(
  patch: [Cell],
  before: Set<Cell>,
  after: Set<Cell>,
  figure: [Cell],
  bounds: Bounds,
) {
  require patch.size > 0, is_connected(patch), is_whole(before, figure, bounds)
  require bounds.corner.x + bounds.width <= Int.max_value() + 1
  require bounds.corner.y + bounds.height <= Int.max_value() + 1
  require every cell in patch { before.has(cell) and is_inner(cell, bounds) }
  require every cell in before { patch.has(cell) or after.has(cell) }
  require every cell in patch {
    every other in after { not touches(cell, other) }
  }

  claim is_island(patch, figure)

  prove every cell in patch { is_hemmed_in(cell, patch, figure) } by {
    prove every other: Cell {
      if touches(cell, other) { patch.has(other) or figure.has(other) }
    }

    prove touches(cell, Cell { x: cell.x - 1, y: cell.y })
    prove touches(cell, Cell { x: cell.x + 1, y: cell.y })
    prove touches(cell, Cell { x: cell.x, y: cell.y - 1 })
    prove touches(cell, Cell { x: cell.x, y: cell.y + 1 })
  }
}
