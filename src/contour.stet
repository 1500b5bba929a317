// The closed lines along which a figure is cut out.
import ./grid { Cell }
import ./island

// The corners where a line turns, in order. Each is given as the cell whose top left corner it is.
pub type Contour = List<Cell>

// Returns the line around a connected figure, and then one around each of its islands.
pub fn all_of(figure: [Cell]) -> List<Contour> {
  islands = island.all_in(figure)
  [around(figure + islands.flatten())] + islands.map(cells => around(cells))
}

// The patch is connected and has no islands, so its edge is one line that never meets itself.
fn around(patch: [Cell]) -> Contour {
  next = edges_of(patch)
  start = patch.min_by(cell => (cell.y, cell.x)) else panic("a patch has a cell")
  var corners = List<Cell>(), at = start, heading = Cell { x: 0, y: 0 }
  for _ in 0..next.size {
    to = next.get(at) else panic("each edge begins where another ends")
    if to.minus(at) != heading { corners.push(at) }
    (at, heading) = (to, to.minus(at))
  }

  corners
}

// Maps each corner on the patch's edge to the next one clockwise.
fn edges_of(patch: [Cell]) -> Map<Cell, Cell> {
  cells = Set.of(patch)
  var next = Map<Cell, Cell>()
  for cell in patch {
    [right, below, left, above] = cell.neighbors()
    opposite = Cell { x: right.x, y: below.y }
    if not cells.has(above) { next[cell] = right }
    if not cells.has(right) { next[right] = opposite }
    if not cells.has(below) { next[opposite] = below }
    if not cells.has(left) { next[below] = cell }
  }

  next
}
