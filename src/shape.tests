import random
import ./planted

test "a shape can be named, or drawn on one line or several" {
  expected = Shape.parse("xxx/.x.").squares
  expect expected.map(square => (square.x, square.y)) == [(0, 0), (1, 0), (2, 0), (1, 1)]
  expect Shape.parse(each("T4", "t4", "###/.#", "xxx\n x\n", "xxx\r\n.x.")).squares == expected
}

// Returns the shape that's read, or none if the drawing is refused.
fn read_as(drawing: Str) -> List<Cell>? {
  shape = Shape.parse(drawing) catch _ { return none }
  shape.outline(Pose { turn: :upright, is_flipped: false })
}

test "a drawing is read as the shape that was meant, or refused if it's padded" (seed: u32) {
  var rng = random.new(seed)
  meant = planted.any_shape(edit rng, rng.between(1, 12)).squares
  var drawing = "", is_padded = false
  for y in 0..grid.Bounds.around(meant).height {
    // Gaps can be spaces wherever there's no slash beside them.
    separator = rng.choice(["/", "\n", "\r\n", " /", "/ ", " / ", "/  "]) else panic("there's one")
    if y > 0 {
      drawing.add(separator)
      is_padded |= separator.has(' ')
    }

    for x in 0..=12 {
      gap = if 0 < x < 12 and rng.chance(0.5) { " " } else { "." }
      drawing.add(if meant.has(Cell { x, y }) { "x" } else { gap })
    }
  }

  expect read_as(drawing) == if is_padded { none } else { meant }
}

test "a bad shape is refused" {
  expect Shape.parse(each("T9", "X", "xox", "é")) fails :unknown
  expect Shape.parse(each("", "../..")) fails :empty
  expect Shape.parse(each("x.x", "x./.x", "x//x")) fails :in_parts
  expect Shape.parse("x".repeat(65)) fails :too_big
  expect Shape.parse("x".repeat(64)).size() == 64
}

// 1, 2, 6, 19 and 63 are the well-known counts of fixed polyominoes.
test "the names cover every shape of up to five squares" {
  (size, turned, fixed) = each((1, 1, 1), (2, 2, 2), (3, 6, 6), (4, 13, 19), (5, 41, 63))
  var outlines = Set<List<Cell>>(), unflipped = 0
  for (name, _) in named {
    if not name.ends_with("{size}") { continue }
    shape = Shape.parse(name)
    expect shape.size() == size
    unflipped += shape.poses(false).size
    for pose in shape.poses(true) { expect outlines.add(shape.outline(pose)) }
  }

  expect outlines.size == fixed and unflipped == turned
}

test "a pose is flipped only if that's allowed, and makes a difference" {
  expect Shape.parse("F5").poses(false).all(pose => not pose.is_flipped)
  expect Shape.parse("T5").poses(true).all(pose => not pose.is_flipped)
  expect Shape.parse("F5").poses(true).count(pose => pose.is_flipped) == 4
}

test "a shape is its own mirror image if turning it can stand in for flipping it" {
  expect Shape.parse(each("O1", "L3", "T5", "W5")).is_own_mirror_image()
  expect not Shape.parse(each("S4", "L5", "Z5")).is_own_mirror_image()
}

test "a shape can be typed each way up that looks different" {
  (name, drawings): (Str, List<Text>) = each(
    ("O4", ["xx/xx"]),
    ("S4", [".xx/xx.", "x./xx/.x"]),
    ("T4", ["xxx/.x.", ".x/xx/.x", ".x./xxx", "x./xx/x."]),
  )

  expect Shape.parse(name).turns() == drawings.map(drawing => Shape.parse(drawing))
}
