fn cells(pairs: [(Int, Int)]) -> List<Cell> { pairs.map(((x, y)) => Cell { x, y }) }

test "a figure is flipped before it's turned" {
  cell = Cell { x: 2, y: 1 }
  expect Pose { turn: :clockwise, is_flipped: false }.apply(cell) == Cell { x: -1, y: 2 }
  expect Pose { turn: :upright, is_flipped: true }.apply(cell) == Cell { x: -2, y: 1 }
  expect Pose { turn: :clockwise, is_flipped: true }.apply(cell) == Cell { x: -1, y: -2 }
}

test "bounds touch the outermost cells" {
  expect Bounds.around(cells([(1, 5), (-2, 6), (0, 4)]))
    == Bounds { corner: Cell { x: -2, y: 4 }, width: 4, height: 3 }
}

test "a flood crosses edges, and not corners" {
  expect flood(cells([(0, 0), (2, 0), (3, 1), (1, 0), (0, 0)])) == cells([(0, 0), (1, 0), (2, 0)])
  expect flood([]).is_empty()
}
