// A tray and its two tilings. The search only proposes these, and the check here decides.
import ./grid { Cell, Pose, Turn, is_connected }
import ./island { Island }
import ./pair { TilingPair }
import ./puzzle { Puzzle, Window }
import ./shape { Piece, Shape }

// Cells are counted from the window's top left corner.
pub type Tray {
  pub readonly puzzle: Puzzle,
  pub readonly cells: List<Cell>,
  pub readonly islands: List<Island>,
  pub readonly tilings: TilingPair,
}
  claim @cells.size > 0 and @cells.all_distinct(cell => cell)
  claim is_connected(@cells)
  claim every cell in @cells {
    0 <= cell.x < @puzzle.window.width and 0 <= cell.y < @puzzle.window.height
  }
  claim is_tiling(@tilings.first, @puzzle.first, @puzzle.may_flip, @cells)
  claim is_tiling(@tilings.second, @puzzle.second, @puzzle.may_flip, @cells)
  claim island.are_all_in(@islands, @cells)
  claim if @puzzle.must_be_solid {
    every patch: [Cell] { not island.is_island(patch, @cells) }
  }

// The pieces are copies of the shape, and between them they list each of the cells just once.
spec fn is_tiling(pieces: [Piece], shape: Shape, may_flip: Bool, cells: [Cell]) -> Bool {
  is_permutation(pieces.flat_map(piece => piece), cells)
    and every piece in pieces { is_copy(piece, shape.squares, may_flip) }
}

// A rigid move keeps every distance, and one with no flip also keeps left and right.
spec fn is_copy(piece: [Cell], squares: [Cell], may_flip: Bool) -> Bool {
  piece.size == squares.size and every i in 0..piece.size {
    every j in 0..piece.size {
      distance_squared(piece[i], piece[j]) == distance_squared(squares[i], squares[j])
        and (may_flip
          or signed_area(piece[0], piece[i], piece[j])
            == signed_area(squares[0], squares[i], squares[j]))
    }
  }
}

spec fn distance_squared(a: Cell, b: Cell) -> Int {
  (a.x - b.x) * (a.x - b.x) + (a.y - b.y) * (a.y - b.y)
}

// Twice the triangle's area. Its sign changes if the triangle is flipped over.
spec fn signed_area(a: Cell, b: Cell, c: Cell) -> Int {
  (b.x - a.x) * (c.y - a.y) - (b.y - a.y) * (c.x - a.x)
}

pub type Flaw = outside_window | disconnected | not_the_shape | gap_or_overlap | has_island

// Fails unless the two tilings solve the puzzle.
pub fn Tray.check(take puzzle: Puzzle, take tilings: TilingPair) -> Tray {
  claim if succeeds {
    result.puzzle == old puzzle and result.tilings == old tilings
  }

  covered = tilings.first.flat_map(piece => piece)
  cells = grid.flood(covered)
  if cells.is_empty() or cells.size < Set.of(covered).size { fail Flaw.disconnected }
  check_figure(cells, puzzle.window)
  check_tiling(tilings.first, puzzle.first, puzzle.may_flip, cells)
  check_tiling(tilings.second, puzzle.second, puzzle.may_flip, cells)
  islands = island.all_in(cells)
  if puzzle.must_be_solid and not islands.is_empty() { fail Flaw.has_island }
  Tray { puzzle, cells, islands, tilings }
}

fn is_inside(cell: Cell, window: Window) -> Bool {
  0 <= cell.x < window.width and 0 <= cell.y < window.height
}

fn check_figure(cells: [Cell], window: Window) {
  claim if succeeds { is_connected(cells) and cells.all_distinct(cell => cell) }
  claim if succeeds {
    every cell in cells { is_inside(cell, window) }
  }

  for i, cell in cells {
    if not is_inside(cell, window) { fail Flaw.outside_window }
    if cells[..i].has(cell) { fail Flaw.gap_or_overlap }
    touches = cells[..i].any(other => (cell.x - other.x).abs() + (cell.y - other.y).abs() == 1)
    if i > 0 and not touches { fail Flaw.disconnected }
  }
}

fn check_tiling(pieces: [Piece], shape: Shape, may_flip: Bool, cells: [Cell]) {
  claim if succeeds { is_tiling(pieces, shape, may_flip, cells) }

  for piece in pieces {
    pose = pose_of(piece, shape) else fail Flaw.not_the_shape
    if pose.is_flipped and not may_flip { fail Flaw.not_the_shape }
  }

  covered = pieces.flat_map(piece => piece)
  if in_reading_order(covered) != in_reading_order(cells) { fail Flaw.gap_or_overlap }
}

fn in_reading_order(cells: [Cell]) -> List<Cell> {
  claim is_permutation(result, cells)

  cells.sorted_by(cell => (cell.y, cell.x))
}

// Returns the pose that takes each square to its place in the piece, or none if there's none. It
// may be a flipped one though a turn would cover the same cells, so it can't say what to turn over.
fn pose_of(piece: [Cell], shape: Shape) -> Pose? {
  claim if result is some(pose) { is_copy(piece, shape.squares, pose.is_flipped) }

  for is_flipped in [false, true] {
    for turn in Turn.all {
      pose = Pose { turn, is_flipped }
      if lies_in(piece, shape.squares, pose) { return pose }
    }
  }

  none
}

fn lies_in(piece: [Cell], squares: [Cell], pose: Pose) -> Bool {
  require squares.size > 0
  claim if result { is_copy(piece, squares, pose.is_flipped) }

  if piece.size != squares.size { return false }
  offset = piece[0].minus(pose.apply(squares[0]))
  for i, square in squares {
    if piece[i] != pose.apply(square).plus(offset) { return false }
  }

  prove every i in 0..piece.size {
    every j in 0..piece.size {
      distance_squared(piece[i], piece[j]) == distance_squared(squares[i], squares[j])
        and (pose.is_flipped
          or signed_area(piece[0], piece[i], piece[j])
            == signed_area(squares[0], squares[i], squares[j]))
    }
  } by {
    moves_are_rigid(squares[0], squares[i], squares[j], piece[0], piece[i], piece[j], pose, offset)
  }

  true
}

spec fn is_moved(from: Cell, to: Cell, pose: Pose, offset: Cell) -> Bool {
  x = if pose.is_flipped { -from.x } else { from.x }
  match pose.turn {
    :upright => to.x == offset.x + x and to.y == offset.y + from.y
    :clockwise => to.x == offset.x - from.y and to.y == offset.y + x
    :half => to.x == offset.x - x and to.y == offset.y - from.y
    :counterclockwise => to.x == offset.x + from.y and to.y == offset.y - x
  }
}

// The cells a, b and c are moved to p, q and r.
proof fn moves_are_rigid(
  a: Cell,
  b: Cell,
  c: Cell,
  p: Cell,
  q: Cell,
  r: Cell,
  pose: Pose,
  offset: Cell,
) {
  require is_moved(a, p, pose, offset), is_moved(b, q, pose, offset), is_moved(c, r, pose, offset)
  claim distance_squared(q, r) == distance_squared(b, c)
  claim pose.is_flipped or signed_area(p, q, r) == signed_area(a, b, c)
}

proof fn size_of_all(pieces: [Piece], size: Int) {
  require every piece in pieces { piece.size == size }
  claim pieces.flat_map(piece => piece).size == pieces.size * size

  if pieces.size > 0 { size_of_all(pieces[..pieces.size - 1], size) }
}

pub fn Tray.area(self) -> Int {
  // The area is a multiple of both piece sizes.
  claim result == @tilings.first.size * @puzzle.first.squares.size
  claim result == @tilings.second.size * @puzzle.second.squares.size

  proof size_of_all(@tilings.first, @puzzle.first.squares.size)
  proof size_of_all(@tilings.second, @puzzle.second.squares.size)
  @cells.size
}
