table Sample | text: Str {
  domino     | "I2"
  skew       | "S4"
  f          | "F5"
  ring       | "xxx/x.x/xxx"
  long_hook  | "xxxxxxxxxxx/x"  // It needs two words, and several probes for a row.
}

fn numbers(set: Bits<2>) -> List<Int> { List.filled_by(128, n => n).filter(n => set.has(n)) }

fn numbers_where(tables: Placements<2>, at: Cell, test: fn([Cell]) -> Bool) -> List<Int> {
  List
    .filled_by(tables.all.size, n => n)
    .filter(n => { test(tables.all[n].steps.map(step => at.plus(step))) })
}

fn fits(cells: [Cell], window: Window) -> Bool {
  Bounds.around(cells).width <= window.width
    and cells.all(cell => cell.y < window.height and (cell.y, cell.x) >= (0, 0))
}

test "a key gives back its cell" {
  cell = Cell { x: each(-63, -1, 0, 63), y: each(-63, 0, 1, 63) }
  expect cell_at(key_of(cell)) == cell
}

test "there's a placement for each square of each pose that fits the window" {
  window = Window { width: 4, height: 2 }
  expect Placements.new<1>(Shape.parse("L4"), true, window).all.size == 4 * 4
  expect Placements.new<1>(Shape.parse("L4"), false, window).all.size == 2 * 4
  expect Placements.new<1>(Shape.parse("X5"), true, window).all.is_empty()
}

type Height = Int where 1 <= it <= 14

// It lays pieces over random cells, and compares every table with a test of one square at a time.
test "the tables agree with plain geometry" (
  sample: Sample,
  may_flip: Bool,
  width: puzzle.Side,
  height: Height,
  choices: List<(u8, u8, u8)>,
) {
  window = Window { width, height }
  tables = Placements.new<2>(Shape.parse(sample.text), may_flip, window)
  var board = Board.new(), taken = List<Cell>(), seen: List<Cell> = [Cell { x: 0, y: 0 }]
  for (x, y, choice) in choices.first_items(8) {
    cell = Cell { x: Int(x) % (2 * width - 1) - (width - 1), y: Int(y) % height }
    if not fits(seen + [cell], window) { continue }
    seen.push(cell)
    bounds = Bounds.around(seen)
    span = Span { left: bounds.corner.x, right: bounds.corner.x + bounds.width - 1 }
    free = numbers(tables.free_at(cell, board, span))
    expect free == numbers_where(tables, cell, cells => {
      fits(seen + cells, window) and not cells.any(square => taken.has(square))
    })

    if free.is_empty() { continue }
    laid = tables.all[free[Int(choice) % free.size]]
    piece = laid.steps.map(step => cell.plus(step))
    for square in piece { board.toggle(square) }
    taken.extend(piece)
    seen.extend(piece)
    for other in seen.last_items(16) {
      step = key_of(other) - key_of(cell)
      expect numbers(tables.also_covering(step))
        == numbers_where(tables, cell, cells => cells.has(other))
      expect numbers(tables.overlapping(laid, step))
        == numbers_where(tables, other, cells => cells.any(square => piece.has(square)))
    }
  }
}
