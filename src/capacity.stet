// Shows that a window can't hold an area, because so many pieces of one shape don't fit in it. The
// search is slow to see that, since it tries every tiling by the other shape along the way.
import ./grid { Cell }
import ./puzzle { Puzzle, Window }
import ./shape { Shape }
import ./sweep

// Returns true only if no tray has that area or more. `steps` is the most that each sweep may take.
pub fn is_exceeded(puzzle: Puzzle, area: Int, steps: Int) -> Bool {
  // A packing can be turned, so it doesn't matter which way round the window is.
  (window, may_flip) = (puzzle.window.upright(), puzzle.may_flip)
  shapes = [puzzle.first, puzzle.second]
  shapes.any(shape => area > most_by_colors(shape, may_flip, window)) or shapes.any(shape => {
    sweep.fit(shape, may_flip, window, area.ceil_div(shape.size()), steps) is :too_many
  })
}

// Diagonal stripes suit a bar, and a square of colors that repeats suits a square piece. In both,
// sliding a piece only exchanges the colors.
data Pattern { period: Int, is_striped: Bool }

fn Pattern.color_count(self) -> Int {
  if @is_striped { @period } else { @period * @period }
}

// Returns the area that the cells would have if no color were commoner than their rarest.
fn Pattern.balanced_area(self, cells: [Cell]) -> Int {
  var counts = List.filled(@color_count(), 0)
  for Cell { x, y } in cells {
    counts[if @is_striped { (x + y) % @period } else { y % @period * @period + x % @period }] += 1
  }

  counts.size * (counts.min() else panic("a pattern has a color"))
}

// Returns an area that the shape's pieces can't cover more than. If each piece has as much of one
// color as of another, then so do all of them together, and the window's rarest color limits them.
// Unlike a sweep, this is quick in a window of any size.
fn most_by_colors(shape: Shape, may_flip: Bool, window: Window) -> Int {
  outlines = shape.poses(may_flip).map(pose => shape.outline(pose))
  cells = List.filled_by(window.area(), n => Cell { x: n % window.width, y: n / window.width })
  var most = window.area()
  for period in 2..=shape.size() {
    for is_striped in [true, false] {
      pattern = Pattern { period, is_striped }
      if shape.size() % pattern.color_count() != 0 { continue }
      if outlines.all(outline => pattern.balanced_area(outline) == shape.size()) {
        most = min(most, pattern.balanced_area(cells))
      }
    }
  }

  most
}
