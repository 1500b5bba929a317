// The search with nothing clever in it: no bitboards, no pruning and no use of symmetry. It's slow,
// but unlike the solver in model.tests it doesn't need a small window.
import ./grid { Bounds, Cell, Pose, Turn }
import ./island
import ./puzzle { Puzzle }
import ./shape { Shape }

// Returns the steps to a piece's squares, for each way to lay it over a cell.
pub fn placements_of(shape: Shape, may_flip: Bool) -> List<List<Cell>> {
  var all = Set<List<Cell>>()
  for is_flipped in [false, may_flip] {
    for turn in Turn.all {
      figure = shape.squares.map(square => Pose { turn, is_flipped }.apply(square))
      for chosen in figure {
        all.add(figure.map(square => square.minus(chosen)).sorted_by(step => (step.y, step.x)))
      }
    }
  }

  all.keys()
}

type Tiling { placements: List<List<Cell>>, cells: List<Cell> = [] }

// The origin is the figure's first cell in reading order.
fn can_finish(edit tilings: [Tiling; 2], puzzle: Puzzle, area: Int) -> Bool {
  var open = List<(Int, Cell)>()
  for lacking in 0..2 {
    for cell in tilings[1 - lacking].cells {
      if not tilings[lacking].cells.has(cell) { open.push((lacking, cell)) }
    }
  }

  if tilings[0].cells.is_empty() { open.push((0, Cell { x: 0, y: 0 })) }

  // Unlike the search, this doesn't take an island for a dead end. It tries to fill it.
  if open.is_empty() and puzzle.must_be_solid {
    open = island.all_in(tilings[0].cells).flatten().map(cell => (0, cell))
  }

  (mover, at) = open.min_by(((_, cell)) => (cell.y, cell.x)) else return true
  if tilings[0].cells.size + open.count(((lacking, _)) => lacking == 0) > area { return false }

  covered = tilings[mover].cells.size
  for number in 0..tilings[mover].placements.size {
    piece = tilings[mover].placements[number].map(step => at.plus(step))
    if piece.any(cell => (cell.y, cell.x) < (0, 0) or tilings[mover].cells.has(cell)) { continue }
    tilings[mover].cells.extend(piece)
    bounds = Bounds.around(tilings[0].cells + tilings[1].cells)
    fits = bounds.width <= puzzle.window.width and bounds.height <= puzzle.window.height
    if fits and covered + piece.size <= area and can_finish(edit tilings, puzzle, area) {
      return true
    }

    tilings[mover].cells.truncate(covered)
  }

  false
}

pub fn smallest_area(puzzle: Puzzle, max_area: Int) -> Int? {
  var tilings = [
    Tiling { placements: placements_of(puzzle.first, puzzle.may_flip) },
    Tiling { placements: placements_of(puzzle.second, puzzle.may_flip) },
  ]

  for area in 1..=max_area {
    if area % puzzle.first.size() != 0 or area % puzzle.second.size() != 0 { continue }
    if can_finish(edit tilings, puzzle, area) { return area }
  }

  none
}
