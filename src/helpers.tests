import random
import ./grid { Cell }
import ./puzzle { Puzzle, Side, Window }
import ./shape { Shape }
import ./tray { Piece }

// `shapes` has two names or drawings, with a space between them.
pub fn puzzle_of(shapes: Str, may_flip: Bool, width: Side = 64, height: Side = 64) -> Puzzle {
  names = shapes.words().list()
  Puzzle {
    first: Shape.parse(names[0]),
    second: Shape.parse(names[1]),
    may_flip,
    window: Window { width, height },
  }
}

pub fn solid(puzzle: Puzzle) -> Puzzle { Puzzle { ..puzzle, must_be_solid: true } }

// Each drawing has one piece, whose cells are put in order by their letters.
pub fn pieces_of(drawings: [Str]) -> List<Piece> {
  drawings.map(drawing => {
    var lettered = List<(u8, Cell)>()
    for y, row in drawing.split('/').list() {
      for x, letter in row.bytes {
        if letter != '.' { lettered.push((letter, Cell { x, y })) }
      }
    }

    lettered.sorted_by(pair => pair.0).map(pair => pair.1)
  })
}

pub fn cells_of(drawing: Str) -> List<Cell> { pieces_of([drawing])[0] }

// Returns a connected figure that's full of holes, many of which touch at their corners.
pub fn riddled_figure(seed: Int, side: Side) -> List<Cell> {
  var rng = random.new(seed)
  all = List.filled_by(side * side, n => Cell { x: n % side, y: n / side })
  grid.flood([Cell { x: side / 2, y: side / 2 }] + all.filter(_ => rng.chance(0.7)))
}
