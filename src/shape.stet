// A shape made of joined squares, and how it's written on the command line.
import ./grid { Cell, Pose, Turn }

pub const max_squares = 64

// The squares are joined by their edges, and none is listed twice.
pub type Shape { pub readonly squares: List<Cell> } where 1 <= squares.size <= max_squares

pub table ShapeError | message: LogLine {
  unknown            | "expected a name such as T4 or F5, or a drawing such as xxx/.x."
  empty              | "it has no squares"
  too_big            | "it has more than 64 squares"
  in_parts           | "its squares aren't all joined by their edges"
}

// Every shape of up to five squares, by its usual letter and its size.
pub const named: List<(Text, Text)> = [
  ("O1", "x"),
  ("I2", "xx"),
  ("I3", "xxx"),
  ("L3", "x./xx"),
  ("I4", "xxxx"),
  ("L4", "x./x./xx"),
  ("O4", "xx/xx"),
  ("S4", ".xx/xx."),
  ("T4", "xxx/.x."),
  ("F5", ".xx/xx./.x."),
  ("I5", "xxxxx"),
  ("L5", "x./x./x./xx"),
  ("N5", "xx../.xxx"),
  ("P5", "xx/xx/x."),
  ("T5", "xxx/.x./.x."),
  ("U5", "x.x/xxx"),
  ("V5", "x../x../xxx"),
  ("W5", "x../xx./.xx"),
  ("X5", ".x./xxx/.x."),
  ("Y5", "..x./xxxx"),
  ("Z5", "xx./.x./.xx"),
]

// Reads a name, or a drawing whose rows are separated by slashes or line breaks.
pub fn Shape.parse(text: Str) -> Shape {
  for (name, drawing) in named {
    if text.equals_no_case_ascii(name) { return Shape.from_drawing(drawing) }
  }

  Shape.from_drawing(text)
}

fn Shape.from_drawing(drawing: Str) -> Shape {
  var squares = List<Cell>()
  for y, row in drawing.replace("/", "\n").lines() {
    for x, symbol in row.bytes {
      match symbol {
        'x' | '#' => squares.push(Cell { x, y })
        '.' | ' ' => {}
        else => fail ShapeError.unknown
      }
    }
  }

  if squares.is_empty() { fail ShapeError.empty }
  if squares.size > max_squares { fail ShapeError.too_big }
  if grid.flood(squares).size < squares.size { fail ShapeError.in_parts }
  Shape { squares }
}

pub fn Shape.size(self) -> Int { @squares.size }

// Returns one pose for each different way that the shape can lie. Where flipping it changes nothing
// that turning can't, the pose isn't a flipped one.
pub fn Shape.poses(self, may_flip: Bool) -> List<Pose> {
  var poses = List<Pose>(), seen = List<List<Cell>>()
  for is_flipped in [false, true] {
    if is_flipped and not may_flip { continue }
    for turn in Turn.all {
      pose = Pose { turn, is_flipped }
      outline = @outline(pose)
      if seen.has(outline) { continue }
      seen.push(outline)
      poses.push(pose)
    }
  }

  poses
}

pub fn Shape.is_own_mirror_image(self) -> Bool { @poses(true).all(pose => not pose.is_flipped) }

// Returns the squares in reading order, measured from the top left corner of their bounds.
pub fn Shape.outline(self, pose: Pose) -> List<Cell> {
  turned = @squares.map(square => pose.apply(square))
  corner = grid.Bounds.around(turned).corner
  turned.map(square => square.minus(corner)).sorted_by(square => (square.y, square.x))
}
