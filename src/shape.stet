// A shape made of joined squares, and how it's written on the command line.
import ./grid { Cell, Pose, Turn }
import ./image { Point }

pub const max_squares = 64

// The squares are joined by their edges, and none is listed twice.
pub type Shape { pub readonly squares: List<Cell> } where 1 <= squares.size <= max_squares

// The cells that a piece covers, in the order of its shape's squares.
pub type Piece = List<Cell>

pub table ShapeError | message: LogLine {
  unknown            | "expected a name such as T4 or F5, or a drawing such as xxx/.x."
  empty              | "it has no squares"
  too_big            | "it has more than 64 squares"
  in_parts           | "its squares aren't all joined by their edges"
  padded             | "a space beside a slash could be a gap or padding, so use dots for gaps"
}

// Every shape of up to five squares, by its usual letter and its size.
pub const named: List<(Text, Text)> = [
  ("O1", "x"),
  ("I2", "xx"),
  ("I3", "xxx"),
  ("L3", "x./xx"),
  ("I4", "xxxx"),
  ("L4", "x./x./xx"),
  ("O4", "xx/xx"),
  ("S4", ".xx/xx."),
  ("T4", "xxx/.x."),
  ("F5", ".xx/xx./.x."),
  ("I5", "xxxxx"),
  ("L5", "x./x./x./xx"),
  ("N5", "xx../.xxx"),
  ("P5", "xx/xx/x."),
  ("T5", "xxx/.x./.x."),
  ("U5", "x.x/xxx"),
  ("V5", "x../x../xxx"),
  ("W5", "x../xx./.xx"),
  ("X5", ".x./xxx/.x."),
  ("Y5", "..x./xxxx"),
  ("Z5", "xx./.x./.xx"),
]

// Reads a name, or a drawing whose rows are separated by slashes or line breaks.
pub fn Shape.parse(text: Str) -> Shape {
  for (name, drawing) in named {
    if text.equals_no_case_ascii(name) { return Shape.from_drawing(drawing) }
  }

  Shape.from_drawing(text)
}

fn Shape.from_drawing(drawing: Str) -> Shape {
  if drawing.contains(" /") or drawing.contains("/ ") { fail ShapeError.padded }
  var squares = List<Cell>()
  for y, row in drawing.replace("/", "\n").lines() {
    for x, symbol in row.bytes {
      match symbol {
        'x' | '#' => squares.push(Cell { x, y })
        '.' | ' ' => {}
        else => fail ShapeError.unknown
      }
    }
  }

  if squares.is_empty() { fail ShapeError.empty }
  if squares.size > max_squares { fail ShapeError.too_big }
  if grid.flood(squares).size < squares.size { fail ShapeError.in_parts }
  Shape { squares }
}

pub fn Shape.size(self) -> Int { @squares.size }

// The cells of a piece in that pose, once it's been slid into the top left corner.
spec fn cornered(squares: [Cell], pose: Pose) -> [Point] {
  points = squares.map(square => image.posed(image.point_of(square), pose))
  frame = image.frame_of(points)
  points.map(point => Point { x: point.x - frame.left, y: point.y - frame.top })
}

// A piece in one pose can be slid onto a piece in the other.
pub spec fn Shape.lies_alike(self, one: Pose, other: Pose) -> Bool {
  opaque
  is_permutation(cornered(@squares, one), cornered(@squares, other))
}

// The unflipped ones come first.
pub const all_poses: List<Pose> =
  [false, true].flat_map(is_flipped => Turn.all.map(turn => Pose { turn, is_flipped }))

// Returns one pose for each different way that the shape can lie. Where flipping it changes nothing
// that turning can't, the pose isn't a flipped one.
pub fn Shape.poses(self, may_flip: Bool) -> List<Pose> {
  // No way that it's allowed to lie is left out.
  claim every pose: Pose {
    if may_flip or not pose.is_flipped {
      any kept in result { @lies_alike(kept, pose) }
    }
  }

  var poses = List<Pose>(), seen = List<List<Cell>>()
  for done, pose in all_poses {
    invariant seen.size == poses.size and every i, kept in poses { @has_outline(kept, seen[i]) }
    invariant every earlier in all_poses[..done] {
      if may_flip or not earlier.is_flipped {
        any kept in poses { @lies_alike(kept, earlier) }
      }
    }

    if pose.is_flipped and not may_flip { continue }
    outline = @outline(pose)
    prove every other: Pose {
      if @has_outline(other, outline) { @lies_alike(other, pose) }
    }

    if seen.has(outline) { continue }
    seen.push(outline)
    poses.push(pose)
  }

  // Each pose is in the list, so it has had its turn.
  prove every pose: Pose { all_poses[4 * Int(pose.is_flipped) + Int(pose.turn)] == pose }

  poses
}

// Returns a pose in which the shape covers just those cells, whatever order they're in. It's only a
// flipped one if turning won't do.
pub fn Shape.pose_over(self, cells: [Cell]) -> Pose? {
  if cells.size != @size() { return none }
  wanted = Shape { squares: cells }.outline(Pose { turn: :upright, is_flipped: false })
  all_poses.first_where(pose => @outline(pose) == wanted)
}

// Returns those cells, which a copy of the shape has to cover, in the order of its squares.
pub fn Shape.laid_over(self, cells: [Cell]) -> Piece {
  pose = @pose_over(cells) else panic("the cells are a copy of the shape")
  turned = @squares.map(square => pose.apply(square))
  offset = grid.Bounds.around(cells).corner.minus(grid.Bounds.around(turned).corner)
  turned.map(square => square.plus(offset))
}

// Returns the shape as it would be typed each way up, beginning with its own.
pub fn Shape.turns(self) -> List<Shape> {
  @poses(false).map(pose => Shape { squares: @outline(pose) })
}

pub fn Shape.is_own_mirror_image(self) -> Bool {
  claim if result { @needs_no_flip() }

  @poses(true).all(pose => not pose.is_flipped)
}

// However a piece lies, turning it is enough to lay it that way.
pub spec fn Shape.needs_no_flip(self) -> Bool {
  every pose: Pose {
    any turned: Pose { not turned.is_flipped and @lies_alike(turned, pose) }
  }
}

spec fn Shape.has_outline(self, pose: Pose, outline: [Cell]) -> Bool {
  opaque
  is_permutation(outline.map(cell => image.point_of(cell)), cornered(@squares, pose))
}

// Returns the squares in reading order, measured from the top left corner of their bounds.
pub fn Shape.outline(self, pose: Pose) -> List<Cell> {
  claim @has_outline(pose, result)

  turned = @squares.map(square => pose.apply(square))
  corner = grid.Bounds.around(turned).corner
  moved = turned.map(square => square.minus(corner))
  spec points = @squares.map(square => image.posed(image.point_of(square), pose))
  prove every i in 0..turned.size { points[i] == image.point_of(turned[i]) }
  prove moved.map(cell => image.point_of(cell)) == cornered(@squares, pose)
  spec unsorted = moved
  sorted = moved.sorted_by(square => (square.y, square.x))
  proof permutation_map(sorted, unsorted, cell => image.point_of(cell))
  sorted
}
