// A slow and plain solver, which shares nothing with the search. It lists every figure in the
// window that each shape can tile, and looks for a connected one that's in both lists.
import ./puzzle { Puzzle }
import ./shape { Shape }

// Returns a mask for each way to put the shape in the window.
fn positions(shape: Shape, puzzle: Puzzle) -> Set<u64> {
  (width, height) = (puzzle.window.width, puzzle.window.height)
  var masks = Set<u64>(), squares = shape.squares.map(square => (square.x, square.y))
  for turn in 0..if puzzle.may_flip { 8 } else { 4 } {
    squares = squares.map(((x, y)) => if turn == 4 { (y, x) } else { (y, -x) })
    for top in 0..height {
      for left in 0..width {
        moved = squares.map(((x, y)) => (left + x - squares[0].0, top + y - squares[0].1))
        if moved.all(((x, y)) => 0 <= x < width and 0 <= y < height) {
          masks.add(moved.sum(((x, y)) => u64(1) << (y * width + x)))
        }
      }
    }
  }

  masks
}

fn with_one_more(figures: Set<u64>, pieces: Set<u64>) -> Set<u64> {
  var larger = Set<u64>()
  for figure in figures {
    for piece in pieces {
      if figure & piece == 0 { larger.add(figure | piece) }
    }
  }

  larger
}

// Returns true if all the cells are joined by edges.
fn is_joined(take cells: Set<(Int, Int)>) -> Bool {
  var waiting: List<(Int, Int)> = [cells.key_at(0)]
  while waiting.pop() is some((x, y)) {
    if cells.swap_remove((x, y)) {
      waiting.extend([(x - 1, y), (x + 1, y), (x, y - 1), (x, y + 1)])
    }
  }

  cells.is_empty()
}

// A tray is in one piece. If it's solid then so is the wood, with a border of it around the window.
fn is_allowed(figure: u64, puzzle: Puzzle) -> Bool {
  (width, height) = (puzzle.window.width, puzzle.window.height)
  var tray = Set<(Int, Int)>(), wood = Set<(Int, Int)>()
  for y in -1..=height {
    for x in -1..=width {
      is_tray = 0 <= x < width and 0 <= y < height and (figure >> (y * width + x)) & 1 == 1
      if is_tray { tray.add((x, y)) } else { wood.add((x, y)) }
    }
  }

  is_joined(tray) and (not puzzle.must_be_solid or is_joined(wood))
}

pub fn smallest_area(puzzle: Puzzle) -> Int? { areas(puzzle, 1).first() }

// Returns the areas that a tray can have, from the smallest, but no more than `count` of them.
pub fn areas(puzzle: Puzzle, count: Int = 64) -> List<Int> {
  require puzzle.window.width * puzzle.window.height <= 64

  (first_pieces, second_pieces) =
    (positions(puzzle.first, puzzle), positions(puzzle.second, puzzle))
  var first = first_pieces, first_area = puzzle.first.squares.size
  var second = second_pieces, second_area = puzzle.second.squares.size
  var found = List<Int>()
  while first.size > 0 and second.size > 0 {
    if first.any(figure => second.has(figure) and is_allowed(figure, puzzle)) {
      found.push(first_area)
      if found.size == count { break }
    }

    if first_area <= second_area {
      first = with_one_more(first, first_pieces)
      first_area += puzzle.first.squares.size
    } else {
      second = with_one_more(second, second_pieces)
      second_area += puzzle.second.squares.size
    }
  }

  found
}

// Returns how many pieces of the first shape fit in the window, whether or not they touch.
pub fn most_pieces(puzzle: Puzzle) -> Int {
  require puzzle.window.width * puzzle.window.height <= 64

  pieces = positions(puzzle.first, puzzle)
  var figures = pieces, count = 0
  while figures.size > 0 {
    figures = with_one_more(figures, pieces)
    count += 1
  }

  count
}
