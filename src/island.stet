// The wood that drops out when a figure is cut from a board.
import ./grid { Bounds, Cell, is_connected, touches }
import ./image

part proofs/island

// A patch of wood, joined by edges, that isn't joined to the wood around the figure.
pub type Island = List<Cell>

spec fn has_at(cells: [Cell], x: Int, y: Int) -> Bool {
  any cell in cells { cell.x == x and cell.y == y }
}

// The cell has nothing but the patch and the figure across any of its edges.
spec fn is_hemmed_in(cell: Cell, patch: [Cell], figure: [Cell]) -> Bool {
  (x, y) = (cell.x, cell.y)
  (has_at(patch, x - 1, y) or has_at(figure, x - 1, y))
    and (has_at(patch, x + 1, y) or has_at(figure, x + 1, y))
    and (has_at(patch, x, y - 1) or has_at(figure, x, y - 1))
    and (has_at(patch, x, y + 1) or has_at(figure, x, y + 1))
}

pub spec fn is_island(patch: [Cell], figure: [Cell]) -> Bool {
  opaque
  patch.size > 0
    and is_connected(patch)
    and every cell in patch { not figure.has(cell) and is_hemmed_in(cell, patch, figure) }
}

// Each is an island, none is listed twice, and none is left out.
pub spec fn are_all_in(islands: [Island], figure: [Cell]) -> Bool {
  (every island in islands { is_island(island, figure) })
    and are_apart(islands)
    and every patch: [Cell] {
      if is_island(patch, figure) {
        patch.size > 0 and any island in islands { island.has(patch[0]) }
      }
    }
}

spec fn are_apart(islands: [Island]) -> Bool {
  every j in 0..islands.size {
    every i in 0..j {
      every cell in islands[i] { not islands[j].has(cell) }
    }
  }
}

pub fn all_in(figure: [Cell]) -> List<Island> {
  claim are_all_in(result, figure)

  bounds = Bounds.around(figure)
  var wood = wood_within(bounds, figure), islands = List<Island>()
  prove every patch: [Cell] {
    if is_island(patch, figure) { patch.size > 0 and wood.has(patch[0]) }
  } by {
    if is_island(patch, figure) { islands_are_inside_the_rim(patch, figure, bounds) }
  }

  while not wood.is_empty() {
    invariant is_whole(wood, figure, bounds) and are_apart(islands)
    invariant every island in islands {
      is_island(island, figure) and every cell in island { not wood.has(cell) }
    }

    invariant every other: [Cell] {
      if is_island(other, figure) {
        other.size > 0 and (wood.has(other[0]) or any island in islands { island.has(other[0]) })
      }
    }

    start = wood.key_at(0)
    spec before = wood
    patch = grid.take_patch(edit wood, start)
    prove every other: [Cell] {
      if is_island(other, figure) and patch.has(other[0]) {
        every cell in patch { is_inside_rim(cell, bounds) }
      }
    } by {
      if is_island(other, figure) {
        patches_stay_in_islands(patch, other, figure, patch.size)
        islands_are_inside_the_rim(other, figure, bounds)
      }
    }

    // All that's outside the bounds is wood, so a patch that reaches their rim is held by it.
    if patch.all(cell => is_inside_rim(cell, bounds)) {
      proof inner_patches_are_islands(patch, before, wood, figure, bounds)
      islands.push(patch)
    }
  }

  islands
}

fn wood_within(bounds: Bounds, figure: [Cell]) -> Set<Cell> {
  claim every cell: Cell {
    result.has(cell) == (is_within(cell, bounds) and not figure.has(cell))
  }

  taken = Set.of(figure)
  var wood = Set<Cell>()
  for y in bounds.corner.y..bounds.corner.y + bounds.height {
    invariant has_wood_before(wood, figure, bounds, bounds.corner.x, y)

    for x in bounds.corner.x..bounds.corner.x + bounds.width {
      invariant has_wood_before(wood, figure, bounds, x, y)

      if not taken.has(Cell { x, y }) { wood.add(Cell { x, y }) }
    }
  }

  wood
}

fn is_inside_rim(cell: Cell, bounds: Bounds) -> Bool {
  0 < cell.x - bounds.corner.x < bounds.width - 1
    and 0 < cell.y - bounds.corner.y < bounds.height - 1
}
