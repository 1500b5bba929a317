type Row = Int where 0 <= it <= 20

fn weight(rows: [Int], extent: Int) -> Int {
  2 * rows.count(row => 2 * row < extent) + rows.count(row => 2 * row == extent)
}

test "weights agree with counting the cells above the middle" (
  pieces: [(Row, [Row; 4]); 3],
  area: Row,
) {
  var weights = Weights.new(), rows = List<Int>()
  for (top, below) in pieces {
    piece: List<Int> = [0, below[0], below[1], below[2], below[3]]
    weights.add(Profile.of(piece), top)
    rows.extend(piece.map(row => top + row))
  }

  for extent, lane in weights.lanes { expect lane == weight(rows, extent) }

  greatest = weights.greatest_extent(u16(area), 63)
  expect greatest == 63 or weight(rows, greatest + 1) > area
  expect greatest < 0 or weight(rows, min(greatest, lane_count - 1)) <= area
}

test "a figure or its half turn weighs no more than its area" (cells: List<Row>) {
  rows = cells.map(row => Int(row))
  extent = rows.max() else 0
  expect weight(rows, extent) + weight(rows.map(row => extent - row), extent) == 2 * rows.size
}

test "the lightest profile is that of the pose that hangs lowest" {
  (flat, upright) = (Profile.of([0, 0, 0]), Profile.of([0, 1, 2]))
  expect Profile.lightest([flat, upright]) == upright
}

test "adding four pieces at once is the same as adding each" (rows: [Row; 4]) {
  profile = Profile.of([0, 0, 1, 3])
  var together = Weights.new(), singly = Weights.new()
  together.add_four(profile, [
    level_of(rows[0]),
    level_of(rows[1]),
    level_of(rows[2]),
    level_of(rows[3]),
  ])
  for row in rows { singly.add(profile, row) }
  expect together == singly
}
