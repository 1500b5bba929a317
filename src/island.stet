// The wood that drops out when a figure is cut from a board.
import ./grid { Bounds, Cell }

// A patch of wood, joined by edges, that isn't joined to the wood around the figure.
pub type Island = List<Cell>

pub fn all_in(figure: [Cell]) -> List<Island> {
  bounds = Bounds.around(figure)
  var wood = wood_within(bounds, figure), islands = List<Island>()
  while not wood.is_empty() {
    start = wood.key_at(0)
    patch = grid.take_patch(edit wood, start)

    // All that's outside the bounds is wood, so a patch that reaches their rim is held by it.
    if patch.all(cell => is_inside_rim(cell, bounds)) { islands.push(patch) }
  }

  islands
}

fn wood_within(bounds: Bounds, figure: [Cell]) -> Set<Cell> {
  taken = Set.of(figure)
  var wood = Set<Cell>()
  for y in bounds.corner.y..bounds.corner.y + bounds.height {
    for x in bounds.corner.x..bounds.corner.x + bounds.width {
      if not taken.has(Cell { x, y }) { wood.add(Cell { x, y }) }
    }
  }

  wood
}

fn is_inside_rim(cell: Cell, bounds: Bounds) -> Bool {
  0 < cell.x - bounds.corner.x < bounds.width - 1
    and 0 < cell.y - bounds.corner.y < bounds.height - 1
}
