import ./shape { Shape }

fn range_of(name: Str) -> Range {
  shape = Shape.parse(name)
  Range.of(shape.poses(true).map(pose => Shading.of(shape.outline(pose))))
}

test "a piece's dark cells depend on where it lies" {
  shading = Shading.of(Shape.parse("T4").squares)
  expect shading.by_kind[kind_of(Cell { x: 0, y: 0 })] == [1, 2, 1]
  expect shading.by_kind[kind_of(Cell { x: -1, y: 0 })] == [3, 2, 1]
  expect shading.by_kind[kind_of(Cell { x: 4, y: 7 })] == [3, 2, 3]
}

// A checkerboard shows it for T, and stripes for L.
test "it takes an even number of T or L tetrominoes to match squares" {
  (name, count) = (each("T4", "L4"), each(1..9))
  expect allows_counts(range_of(name), count, range_of("O4"), count) == (count % 2 == 0)
}

test "shapes that always cover half dark and half light rule nothing out" {
  expect allows_counts(range_of("O4"), 1, range_of("O4"), 1)
  expect allows_counts(range_of("O4"), 3, range_of("I2"), 6)
}

test "a tiling that gets too far ahead in dark cells can't be matched" {
  (tee, square, is_first) = (range_of("T4"), range_of("O4"), each(false, true))
  var slack = if is_first { Slack.new(tee, 4, square, 4) } else { Slack.new(square, 4, tee, 4) }
  toll = Toll.new(Shading { by_kind: [[3, 2, 2]; 4] }, tee, is_first)
  for laid in 1..=3 {
    slack = slack.after(toll, Cell { x: 0, y: 0 })
    expect slack.is_overdrawn() == (laid > 2)
  }
}
