table Sample | text: Str {
  domino     | "I2"
  skew       | "S4"
  f          | "F5"
  ring       | "xxx/x.x/xxx"
  long_hook  | "xxxxxxxxxxx/x"  // It needs two words, and several probes for a row.
}

fn numbers(set: Bits<2>) -> List<Int> { List.filled_by(128, n => n).filter(n => set.has(n)) }

fn cells_of(tables: Placements<2>, number: Int, over: Cell) -> List<Cell> {
  placement = tables.all[number]
  tables.figures[placement.pose].steps.map(step => over.minus(placement.step).plus(step))
}

fn numbers_where(tables: Placements<2>, over: Cell, test: fn([Cell]) -> Bool) -> List<Int> {
  List.filled_by(tables.all.size, n => n).filter(n => test(cells_of(tables, n, over)))
}

test "there's a placement for each square of each pose" {
  expect Placements.new<1>(Shape.parse("L4"), true).all.size == 8 * 4
  expect Placements.new<1>(Shape.parse("L4"), false).all.size == 4 * 4
  expect Placements.new<1>(Shape.parse("X5"), true).all.size == 5
}

// It lays pieces over random cells, and compares every table with a test of one square at a time.
// The cells are on both sides of where a board wraps around.
test "the tables agree with plain geometry" (
  sample: Sample,
  may_flip: Bool,
  choices: List<(u8, u8, u8)>,
) {
  tables = Placements.new<2>(Shape.parse(sample.text), may_flip)
  var board = Board.new(), taken = List<Cell>(), seen = List<Cell>()
  for (x, y, choice) in choices.first_items(8) {
    cell = Cell { x: Int(x) % 20 - 10, y: Int(y) % 14 - 7 }
    seen.push(cell)
    blocked = numbers(tables.blocked_at(Spot.origin().plus(Step.of(cell, straight)), board))
    expect blocked == numbers_where(tables, cell, cells => cells.any(square => taken.has(square)))

    free = List.filled_by(tables.all.size, n => n).filter(n => not blocked.has(n))
    if free.is_empty() { continue }
    number = free[Int(choice) % free.size]
    (pose, piece) = (tables.all[number].pose, cells_of(tables, number, cell))
    for square in piece { board.toggle(square) }
    taken.extend(piece)
    seen.extend(piece)
    for other in seen.last_items(16) {
      key = key_of(other.minus(piece[0]))
      relation = tables.relation(key)
      expect relation.is_under[pose] == piece.has(other)
      expect numbers(tables.covering(key)) == numbers_where(tables, other, cells => {
        cells.any(square => square.x == piece[0].x and (square.y - piece[0].y) % 32 == 0)
      })

      expect numbers(relation.overlapping[pose])
        == numbers_where(tables, other, cells => cells.any(square => piece.has(square)))
    }
  }
}

// This shape is so tall that steps which are 32 rows apart share an entry, and both are in use.
test "the table of what a placement covers loses nothing where it wraps around" {
  tables = Placements.new<2>(Shape.parse("xx{"/x".repeat(19)}"), false)
  for number in 0..tables.all.size {
    for cell in cells_of(tables, number, Cell { x: 0, y: 0 }) {
      expect tables.covering(key_of(Cell { x: -cell.x, y: -cell.y })).has(number)
    }
  }
}

test "the table of what a placement covers wraps around after 32 rows" {
  tables = Placements.new<2>(Shape.parse("I2"), false)
  (near, wrapped) = (Cell { x: 0, y: 1 }, Cell { x: 0, y: 33 })
  expect tables.covering(key_of(near)).count() == 1
  expect tables.covering(key_of(wrapped)) == tables.covering(key_of(near))
}
