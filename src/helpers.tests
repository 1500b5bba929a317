import random
import ./grid { Cell }
import ./pair { TilingPair }
import ./puzzle { Puzzle, Side, Window }
import ./shape { Piece, Shape }

// `shapes` has two names or drawings, with a space between them.
pub fn puzzle_of(shapes: Str, may_flip: Bool, width: Side = 64, height: Side = 64) -> Puzzle {
  names = shapes.words().list()
  Puzzle {
    first: Shape.parse(names[0]),
    second: Shape.parse(names[1]),
    may_flip,
    window: Window { width, height },
  }
}

pub fn solid(puzzle: Puzzle) -> Puzzle { Puzzle { ..puzzle, must_be_solid: true } }

// Expects copies of the shape that are inside the window, and don't overlap.
pub fn expect_laid_in(window: Window, pieces: [List<Cell>], shape: Shape, may_flip: Bool) {
  var covered = Set<Cell>()
  for piece in pieces {
    expect shape.pose_over(piece) is some(pose) and (may_flip or not pose.is_flipped)
    for cell in piece {
      expect 0 <= cell.x < window.width and 0 <= cell.y < window.height and covered.add(cell)
    }
  }
}

// Each drawing has one piece, whose cells are put in order by their letters.
pub fn pieces_of(drawings: [Str]) -> List<Piece> {
  drawings.map(drawing => {
    var lettered = List<(u8, Cell)>()
    for y, row in drawing.split('/').list() {
      for x, letter in row.bytes {
        if letter != '.' { lettered.push((letter, Cell { x, y })) }
      }
    }

    lettered.sorted_by(pair => pair.0).map(pair => pair.1)
  })
}

pub fn pair_of(first: [Str], second: [Str]) -> TilingPair {
  TilingPair { first: pieces_of(first), second: pieces_of(second) }
}

pub fn cells_of(drawing: Str) -> List<Cell> { pieces_of([drawing])[0] }

// Returns a connected figure that's full of holes, many of which touch at their corners.
pub fn riddled_figure(seed: Int, side: Side, share: F64 = 0.7) -> List<Cell> {
  var rng = random.new(seed)
  all = List.filled_by(side * side, n => Cell { x: n % side, y: n / side })
  grid.flood([Cell { x: side / 2, y: side / 2 }] + all.filter(_ => rng.chance(share)))
}

// Returns the cells that are inside an odd number of the closed lines. It expects each line to turn
// at every corner, and nothing to be cut twice.
pub fn cells_within(lines: [List<Cell>]) -> Set<Cell> {
  var top_edges = Set<Cell>(), left_edges = Set<Cell>()
  for corners in lines {
    expect corners.size >= 4 and Set.of(corners).size == corners.size
    for i, from in corners {
      (to, after) = (corners[(i + 1) % corners.size], corners[(i + 2) % corners.size])
      expect (from.x == to.x) != (from.y == to.y) and (from.x == to.x) != (to.x == after.x)
      for x in min(from.x, to.x)..max(from.x, to.x) { expect top_edges.add(Cell { x, y: to.y }) }
      for y in min(from.y, to.y)..max(from.y, to.y) { expect left_edges.add(Cell { x: to.x, y }) }
    }
  }

  var cells = Set<Cell>()
  for pair in left_edges.keys().sorted_by(cell => (cell.y, cell.x)).chunks(2) {
    for x in pair[0].x..pair[1].x { cells.add(Cell { x, y: pair[0].y }) }
  }

  cells
}
