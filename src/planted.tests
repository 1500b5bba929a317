// Makes trays at random, far larger than a plain solver could find. They needn't be smallest ones.
import random { Rng }
import ./grid { Bounds, Cell, Pose, Turn }
import ./island
import ./puzzle { Puzzle, Window }
import ./shape { Shape }
import ./tactic { Tactic }
import ./wander

// Two tilings of one figure. Unless it's been `joined`, its pieces are all linked by overlaps.
// Unlike a TilingPair's, they list their cells in any order.
pub data Planted { tilings: [List<List<Cell>>; 2], may_flip: Bool }

pub fn Planted.cells(self) -> List<Cell> { @tilings[0].flatten() }

// The window is the smallest that holds the tray.
pub fn Planted.puzzle(self) -> Puzzle {
  Bounds { width, height, .. } = Bounds.around(@cells())
  Puzzle {
    first: shape_of(@tilings[0][0]),
    second: shape_of(@tilings[1][0]),
    may_flip: @may_flip,
    window: Window { width, height },
  }
}

// Puts some other cells in the place of each cell.
pub fn Planted.redrawn(self, cells_for: fn(Cell) -> List<Cell>) -> Planted {
  var tilings = @tilings
  for edit tiling in tilings {
    for edit piece in tiling { piece = piece.flat_map(cells_for) }
  }

  Planted { tilings, may_flip: @may_flip }
}

// Returns the images that extent.stet says the search has to reach, each with its first cell at the
// origin.
pub fn Planted.wanted_images(self, tactic: Tactic) -> List<Planted> {
  can_mirror = @puzzle().can_mirror()
  var images = List<Planted>()
  for is_flipped in [false, true] {
    if is_flipped and not can_mirror { continue }
    for turn in Turn.all {
      image = @redrawn(cell => [Pose { turn, is_flipped }.apply(cell)])
      first = image.cells().min_by(cell => (tactic.view(cell).y, tactic.view(cell).x))
        else panic("a tray has cells")
      moved = image.redrawn(cell => [cell.minus(first)])
      if is_wanted(moved.cells().map(cell => tactic.view(cell)), can_mirror) { images.push(moved) }
    }
  }

  images
}

fn is_wanted(cells: [Cell], can_mirror: Bool) -> Bool {
  Bounds { corner, width, height } = Bounds.around(cells)
  above = cells.count(cell => 2 * cell.y < height - 1)
  below = cells.count(cell => 2 * cell.y > height - 1)
  top_row = Bounds.around(cells.filter(cell => cell.y == 0))
  gap_on_left = top_row.corner.x - corner.x
  gap_on_right = width - top_row.width - gap_on_left
  width <= height and above <= below and (not can_mirror or gap_on_left <= gap_on_right)
}

// Adds up to so many turned copies of the tray, each of which touches what's there already.
pub fn Planted.joined(self, copies: Int, seed: Int) -> Planted {
  var rng = random.new(seed), whole = self, left = copies
  for _ in 0..40 * copies {
    (cells, pose) = (whole.cells(), Pose { turn: Turn.all[rng.below(4)], is_flipped: false })
    beside = cells[rng.below(cells.size)].neighbors()[rng.below(4)]
    offset = beside.minus(pose.apply(@cells()[rng.below(@cells().size)]))
    another = @redrawn(cell => [pose.apply(cell).plus(offset)])
    all = cells + another.cells()
    Bounds { width, height, .. } = Bounds.around(all)
    if left == 0 or max(width, height) > 64 or Set.of(all).size < all.size { continue }
    for number in 0..2 { whole.tilings[number].extend(another.tilings[number]) }
    left -= 1
  }

  whole
}

pub type Kind =
  | narrow     // over 32 rows long and at most 5 wide, with pieces of unequal sizes
  | diagonal   // over 32 rows and columns, so that it's longest in the slanted view
  | sprawling  // at least 12 rows and columns, with pieces of unequal sizes
  | lopsided   // several pieces of 9 to 64 squares, against many small ones
  | magnified  // at least six pieces each, of 12 to 64 squares
  | pinwheel   // two or four straggling pieces of up to 64 squares, so every balance is a tie

pub fn plant(kind: Kind, seed: Int) -> Planted {
  var rng = random.new(seed)
  loop {
    if try_to_plant(kind, edit rng) is some(planted) { return planted }
  }
}

pub fn plant_solid(kind: Kind, seed: Int) -> Planted {
  var rng = random.new(seed)
  loop {
    planted = try_to_plant(kind, edit rng) else continue
    if island.all_in(planted.cells()).is_empty() { return planted }
  }
}

fn try_to_plant(kind: Kind, edit rng: Rng) -> Planted? {
  (small, larger) = (rng.between(2, 4), rng.between(3, 6))
  match kind {
    :narrow => {
      width = rng.between(3, 5)
      planted = try wandered(edit rng, small, small + rng.between(1, 3), cell => cell.x < width)
      if Bounds.around(planted.cells()).height > 32 { planted } else { none }
    }
    :diagonal => {
      planted = try wandered(edit rng, small, larger, cell => (cell.x - cell.y).abs() <= 2)
      if shorter_side(planted) > 32 { planted } else { none }
    }
    :sprawling => {
      planted = try wandered(edit rng, small, small + rng.between(1, 3), _ => true)
      if shorter_side(planted) >= 12 { planted } else { none }
    }
    :lopsided => {
      planted = try wandered(edit rng, rng.between(2, 3), rng.between(9, 64), _ => true)
      if planted.tilings.all(tiling => tiling.size >= 2) { planted } else { none }
    }
    :magnified => {
      scale = rng.between(2, 4)
      (first, second) = (rng.between(3, 4), rng.between(3, min(64 / (scale * scale), 6)))
      planted = try wandered(edit rng, first, second, cell => cell.x < 6 and cell.y < 64 / scale)
      if planted.tilings.any(tiling => tiling.size < 6) { return none }
      planted.redrawn(cell => List.filled_by(scale * scale, n => {
        Cell { x: scale * cell.x + n % scale, y: scale * cell.y + n / scale }
      }))
    }
    :pinwheel => pinwheel(edit rng)
  }
}

fn shorter_side(planted: Planted) -> Int {
  bounds = Bounds.around(planted.cells())
  min(bounds.width, bounds.height)
}

// Picks shapes of those sizes, in either order, and looks for a tray on the ground that's given.
fn wandered(edit rng: Rng, size: Int, other_size: Int, is_ground: fn(Cell) -> Bool) -> Planted? {
  var shapes = [any_shape(edit rng, size), any_shape(edit rng, other_size)]
  rng.shuffle(edit shapes)
  may_flip = rng.chance(0.5)
  Planted { tilings: try wander.largest_tray(shapes, may_flip, is_ground, rng.next()), may_flip }
}

// Returns where a cell goes in so many quarter turns about the top left corner of the origin.
fn spun(cell: Cell, turns: Int) -> Cell {
  if turns == 0 { cell } else { spun(Cell { x: -1 - cell.y, y: cell.x }, turns - 1) }
}

// Grows a figure that a quarter turn leaves alone, four cells at a time. The first shape takes one
// of each four, and the second takes one or two. Their turned copies then cover the rest.
fn pinwheel(edit rng: Rng) -> Planted? {
  share = rng.between(1, 2)
  origin = Cell { x: 0, y: 0 }
  var quarter: List<Cell> = [origin]
  var other: List<Cell> = List.filled_by(share, turns => spun(origin, turns))
  var heading = 0
  for _ in 1..rng.between(9, 100) {
    if rng.chance(0.15) { heading = rng.below(4) }
    from = if rng.chance(0.9) { quarter.size - 1 } else { rng.below(quarter.size) }
    cell = quarter[from].neighbors()[heading]
    four = List.filled_by(4, turns => spun(cell, turns))
    if other.size == 64 or four.any(image => quarter.has(image) or image.x >= 32) { continue }
    quarter.push(cell)
    for part in 0..share {
      choices = List.filled_by(4 / share, n => four[part + share * n])
      beside = choices.filter(image => image.neighbors().any(next => other.has(next)))
      other.push(try rng.choice(beside))
    }
  }

  var tilings = [
    List.filled_by(4, turns => quarter.map(cell => spun(cell, turns))),
    List.filled_by(4 / share, n => other.map(cell => spun(cell, share * n))),
  ]

  // All the pieces are linked if the second shape lies on one more quarter than it has to.
  touched = tilings[0].map(piece => piece.any(cell => other.has(cell)))
  is_linked = if share == 1 { touched[1] or touched[3] } else { touched[2] or touched[3] }
  if not is_linked { return none }
  rng.shuffle(edit tilings)
  Planted { tilings, may_flip: rng.chance(0.5) }
}

// The shapes come in either order, and may be drawn with gaps above them and to their left.
pub fn any_puzzle(seed: Int, sizes: (Int, Int), width: Int, height: Int) -> Puzzle {
  var rng = random.new(seed)
  margin = seed % 9
  var shapes = [any_shape(edit rng, sizes.0, margin), any_shape(edit rng, sizes.1, margin)]
  rng.shuffle(edit shapes)
  Puzzle {
    first: shapes[0],
    second: shapes[1],
    may_flip: rng.chance(0.5),
    window: Window { width, height },
  }
}

pub fn any_shape(edit rng: Rng, size: Int, margin: Int = 0) -> Shape {
  var squares: List<Cell> = [Cell { x: 0, y: 0 }]
  while squares.size < size {
    squares.push_unique(squares[rng.below(squares.size)].neighbors()[rng.below(4)])
  }

  shape_of(squares, margin)
}

fn shape_of(squares: [Cell], margin: Int = 0) -> Shape {
  Bounds { corner, width, height } = Bounds.around(squares)
  var drawing = ""
  for y in -margin..height {
    for x in -margin..width {
      drawing.add(if squares.has(corner.plus(Cell { x, y })) { "x" } else { "." })
    }

    drawing.add("/")
  }

  Shape.parse(drawing) catch e { panic("the squares are a shape: {e}") }
}
