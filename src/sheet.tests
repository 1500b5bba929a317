import ./helpers { cells_within, pair_of, puzzle_of }
import ./pair { TilingPair }
import ./planted { Kind }
import ./runs { smallest_tray }

test "a small sheet, in full" {
  style = `fill="none" stroke="black" stroke-width="0.1"`
  tray = Tray.check(puzzle_of("I2 O1", false), pair_of(["ab"], ["a", ".a"]))
  expect draw(tray, 12.5) == """
    <?xml version="1.0" encoding="UTF-8"?>
    <svg xmlns="http://www.w3.org/2000/svg" width="54mm" height="68.5mm" viewBox="0 0 54 68.5">
    <g id="tray">
      <path d="M 2,2 L 52,2 L 52,39.5 L 2,39.5 Z" {style}/>
      <path d="M 14.5,14.5 L 39.5,14.5 L 39.5,27 L 14.5,27 Z" {style}/>
    </g>
    <g id="first">
      <path d="M 2,41.5 L 14.5,41.5 L 14.5,66.5 L 2,66.5 Z" {style}/>
    </g>
    <g id="second">
      <path d="M 16.5,41.5 L 29,41.5 L 29,54 L 16.5,54 Z" {style}/>
      <path d="M 31,41.5 L 43.5,41.5 L 43.5,54 L 31,54 Z" {style}/>
    </g>
    </svg>

    """
}

// What follows reads a sheet back from its text. Its lengths are in hundredths of a millimetre.
type Drawn { lines: List<List<Cell>>, low: Cell, high: Cell }

fn between(text: Str, start: Str, end: Str) -> Str {
  (text.cut_text(start).1 else panic("{start} is missing")).cut_text(end).0
}

fn length(text: Str) -> Int {
  (Millimetres.read(text) else panic("{text} isn't a length")).units
}

fn paths_in(svg: Str, id: Str) -> List<Drawn> {
  between(svg, "<g id=\"{id}\">\n", "</g>").lines().map(element => {
    var lines = List<List<Cell>>()
    for word in between(element, `<path d="`, `"`).words() {
      if word == "M" { lines.push([]) }
      if word.cut(',') is (x, some(y)) {
        lines[lines.size - 1].push(Cell { x: length(x), y: length(y) })
      }
    }

    expect element.count("Z") == lines.size
    Bounds { corner, width, height } = Bounds.around(lines.flatten())
    Drawn { lines, low: corner, high: corner.plus(Cell { x: width - 1, y: height - 1 }) }
  })
}

// Returns the squares that some lines cut out, counted from the one whose corner is at `origin`.
fn squares_within(lines: [List<Cell>], origin: Cell, scale: Scale) -> Set<Cell> {
  cells_within(lines.map(corners => corners.map(corner => {
    Cell { x, y } = corner.minus(origin)
    expect x % scale.units == 0 and y % scale.units == 0
    Cell { x: x / scale.units, y: y / scale.units }
  })))
}

fn expect_the_tray(paths: [Drawn], tray: Tray, scale: Scale) {
  (board, bounds) = (paths[0], Bounds.around(tray.cells))
  expect paths.size == 2 + tray.islands.size and paths.all(path => path.lines.size == 1)
  expect board.lines[0].size == 4
  expect board.high.minus(board.low)
    == Cell { x: scale.units * (bounds.width + 2), y: scale.units * (bounds.height + 2) }

  origin = board.low.plus(Cell { x: scale.units, y: scale.units })
  expect squares_within(paths[1..].flat_map(path => path.lines), origin, scale)
    == Set.of(tray.cells.map(cell => cell.minus(bounds.corner)))
}

fn expect_the_pieces(paths: [Drawn], shape: Shape, tray: Tray, scale: Scale) {
  expect paths.size * shape.size() == tray.cells.size
  var turned = shape.squares, unmirrored = List<Set<Cell>>()
  for _ in 0..4 {
    turned = turned.map(cell => Cell { x: cell.y, y: -cell.x })
    corner = Bounds.around(turned).corner
    unmirrored.push(Set.of(turned.map(cell => cell.minus(corner))))
  }

  for path in paths {
    expect unmirrored.has(squares_within(path.lines, path.low, scale))
  }
}

// Each piece is 2 mm past the one before it, or if it can't be, 2 mm below all that came before.
fn expect_full_rows(svg: Str, board: Drawn, pieces: [Drawn]) {
  expect board.low == Cell { x: 200, y: 200 }
  var previous = board, bottom = board.high.y
  for piece in pieces {
    beside = Cell { x: previous.high.x + 200, y: previous.low.y }
    has_room = beside.x + piece.high.x - piece.low.x <= board.high.x
    expect piece.low == if has_room { beside } else { Cell { x: 200, y: bottom + 200 } }
    expect piece.high.x <= board.high.x
    (previous, bottom) = (piece, max(bottom, piece.high.y))
  }

  (width, height) = (between(svg, ` width="`, `mm"`), between(svg, ` height="`, `mm"`))
  expect (length(width), length(height)) == (board.high.x + 200, bottom + 200)
  expect between(svg, `viewBox="`, `"`) == "0 0 {width} {height}"
}

fn expect_to_read_back(tray: Tray, scale: Scale) {
  svg = draw(tray, scale)
  (board, first, second) = (paths_in(svg, "tray"), paths_in(svg, "first"), paths_in(svg, "second"))
  expect_the_tray(board, tray, scale)
  expect_the_pieces(first, tray.puzzle.first, tray, scale)
  expect_the_pieces(second, tray.puzzle.second, tray, scale)
  expect_full_rows(svg, board[0], first + second)
}

test "the sheet has the tray, and its pieces unmirrored, whatever holes they have" {
  shapes = each("F5 N5", "F5 V5", "L4 .x/.x/xx", "xx./x.x/xxx I2", "O1 xxxxx/x.x.x/xxxxx", "O1 O1")
  expect_to_read_back(smallest_tray(puzzle_of(shapes, true)), each(1, 1.01, 12.5, 20, 100))
}

test "a piece that's typed wider than the board is turned" {
  expect_to_read_back(smallest_tray(puzzle_of("xxxxxxx/x I2", false, width: 2, height: 7)), 20)
}

test "the sheet for any tray reads back" (seed: u32, scale: Scale) {
  tray = planted.plant(each(Kind.all), seed)
  (puzzle, corner) = (tray.puzzle(), Bounds.around(tray.cells()).corner)
  moved = tray.redrawn(cell => [cell.minus(corner)])
  tilings = TilingPair.over(puzzle, moved.tilings[0], moved.tilings[1])
  expect_to_read_back(Tray.check(puzzle, tilings), scale)
}
