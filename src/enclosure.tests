import ./helpers { riddled_figure }
import ./island
import ./puzzle { Side }

fn expect_to_find_islands(figure: [Cell]) {
  // Some cells are on one board, some on the other, and some on both.
  var first = Board.new(), second = Board.new()
  for i, cell in figure {
    if i % 3 != 0 { first.toggle(cell) }
    if i % 3 != 1 { second.toggle(cell) }
  }

  bounds = Bounds.around(figure)
  var found = Set<Cell>()
  for y, row in enclosed(first, second, bounds) {
    for x in 0..max_side {
      if (row >> x) & 1 == 1 { found.add(bounds.corner.plus(Cell { x, y })) }
    }
  }

  expect found == Set.of(island.all_in(figure).flatten())
  expect first_where(first, second, bounds, cell => cell.x % 3 == 0)
    == found.keys().filter(cell => cell.x % 3 == 0).min_by(cell => (cell.y, cell.x))
}

test "what's enclosed is the figure's islands, wherever it wraps around the board" (
  seed: u32,
  side: Side,
  offset: (i8, i8),
) {
  figure = riddled_figure(seed, each(side, max_side))
  expect_to_find_islands(figure.map(cell => cell.plus(Cell { x: offset.0, y: offset.1 })))
}
