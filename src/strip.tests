// A plain solver for a long, narrow window, which shares nothing with the search. It goes through
// the cells in reading order. All that matters about the pieces so far is which of the cells ahead
// they cover, so it keeps just the least area for each such pair of masks.
import ./grid { Cell }
import ./plain_growth
import ./puzzle { Puzzle }
import ./shape { Shape }

// What each tiling covers, with the current cell in bit 0.
type Ahead = (u64, u64)

// Returns a mask for each piece in the window whose first cell is that one.
fn pieces_from(at: Cell, shape: Shape, puzzle: Puzzle) -> List<u64> {
  (width, height) = (puzzle.window.width, puzzle.window.height)
  plain_growth.placements_of(shape, puzzle.may_flip)
    .filter(steps => steps[0] == Cell { x: 0, y: 0 })
    .filter(steps => steps.all(step => 0 <= at.x + step.x < width and at.y + step.y < height))
    .map(steps => steps.sum(step => u64(1) << (step.y * width + step.x)))
}

// Returns each way that a tiling can have the current cell covered.
fn coverings(ahead: u64, pieces: [u64]) -> List<u64> {
  if ahead & 1 == 1 { return [ahead] }
  pieces.filter(piece => piece & ahead == 0).map(piece => piece | ahead)
}

pub fn smallest_area(puzzle: Puzzle) -> Int? {
  require not puzzle.must_be_solid

  var smallest: Int? = none, reached = Map<Ahead, Int>()

  // Having been in a column before, with the same masks and no more area, leaves more room.
  var least = Map<(Int, Ahead), Int>()
  for y in 0..puzzle.window.height {
    for x in 0..puzzle.window.width {
      if y == 0 { reached[(0, 0)] = 0 }
      first_pieces = pieces_from(Cell { x, y }, puzzle.first, puzzle)
      second_pieces = pieces_from(Cell { x, y }, puzzle.second, puzzle)
      var next = List<(Ahead, Int)>()
      for (first, second), area in reached {
        if area > 0 and (first | second) & 1 == 0 { next.push(((first >> 1, second >> 1), area)) }
        for one in coverings(first, first_pieces) {
          for other in coverings(second, second_pieces) {
            next.push(((one >> 1, other >> 1), area + 1))
          }
        }
      }

      reached = Map()
      for (ahead, area) in next {
        if smallest is some(best) and area >= best { continue }
        if ahead == (0, 0) {
          smallest = area
        } else if area < (least.get((x, ahead)) else Int.max_value()) {
          least[(x, ahead)] = area
          reached[ahead] = area
        }
      }
    }
  }

  smallest
}
