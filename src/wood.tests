import ./helpers { cells_of, riddled_figure }
import ./puzzle { Side }

test "the undecided cells are those beside the figure, after its origin and in its room" (
  seed: u32,
  side: Side,
  margin: (Bool, Bool, Bool),
) {
  riddled = riddled_figure(seed, each(side, max_side))
  origin = riddled.min_by(cell => (cell.y, cell.x)) else panic("a figure has cells")
  figure = Set.of(riddled.map(cell => cell.minus(origin)))
  var first = Board.new(), second = Board.new()
  for i, cell in figure.keys() {
    if i % 3 != 0 { first.toggle(cell) }
    if i % 3 != 1 { second.toggle(cell) }
  }

  bounds = Bounds.around(figure.keys())
  room = Room {
    left: i8(bounds.corner.x - Int(margin.0)),
    right: i8(bounds.corner.x + bounds.width - 1 + Int(margin.1)),
    bottom: i8(bounds.height - 1 + Int(margin.2)),
  }

  var wood = Wood.new(), found = List<Cell>()
  while wood.first_undecided(first, second, bounds, room) is some(cell) {
    found.push(cell)
    wood.add(cell, 1)
  }

  beside = figure.keys().flat_map(cell => cell.neighbors().filter(next => not figure.has(next)))
  expect found.map(cell => cell.y).is_sorted()
    and Set.of(found) == Set.of(beside.filter(cell => {
      (cell.y, cell.x) > (0, 0) and room.left <= cell.x <= room.right and cell.y <= room.bottom
    }))
}

test "going back to a depth keeps what was decided there" {
  var wood = Wood.new()
  for x, depth in [1, 2, 2, 5, 6] { wood.add(Cell { x, y: 1 }, depth) }
  wood.rewind(2)
  expect [0, 1, 2, 3, 4].map(x => wood.has(Cell { x, y: 1 })) == [true, true, true, false, false]
}

test "wood only counts against a figure if it's in the window wherever that lies" {
  (window, bounds) = (Window { width: 9, height: 3 }, Bounds.around(cells_of("ab/cd")))
  room = Room { left: -1, right: 2, bottom: 8 }
  short_room = Room { ..room, bottom: 1 }
  var wood = Wood.new()
  expect wood.leaves_room_for(27, window, bounds, room)
  expect not wood.leaves_room_for(7, window, bounds, short_room)

  // Moving the window to the left would avoid these, but loses the cell before the origin.
  for y in 0..3 { wood.add(Cell { x: 2, y }, 1) }
  expect wood.leaves_room_for(26, window, bounds, room)
  expect not wood.leaves_room_for(27, window, bounds, room)

  for y in 2..6 { wood.add(Cell { x: -1, y }, 1) }
  expect wood.leaves_room_for(24, window, bounds, room)
  expect not wood.leaves_room_for(25, window, bounds, room)
  expect wood.leaves_room_for(5, window, bounds, short_room)
}
