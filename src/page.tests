fn arranged(board_width: Millimetres, pieces: [(Millimetres, Millimetres)]) -> Page {
  arrange(
    Dimensions { width: board_width, height: 10 },
    pieces.map(((width, height)) => Dimensions { width, height }),
  )
}

test "a row may be just as wide as the board, and no wider" {
  expect arranged(12, [(5, 1), (5, 1)]).pieces
    == [Position { x: 2, y: 14 }, Position { x: 9, y: 14 }]
  expect arranged(11.99, [(5, 1), (5, 1)]).pieces
    == [Position { x: 2, y: 14 }, Position { x: 2, y: 17 }]
}

test "a row is as tall as its tallest piece, and the page ends 2 mm past it" {
  page = arranged(12, [(5, 7), (5, 1), (1, 3), (1, 2)])
  expect page.pieces[2] == Position { x: 2, y: 23 }
  expect page.size == Dimensions { width: 16, height: 28 }
}
