// Coloring tests. If the grid is colored dark and light, two tilings of one figure cover the same
// number of dark cells. That can rule out a whole area, or a branch of the search.
import ./grid { Cell }

table Coloring | per_column: Int | per_row: Int {
  checkerboard | 1               | 1
  columns      | 1               | 0
  rows         | 0               | 1
}

const coloring_count = 3

fn Coloring.is_dark(self, cell: Cell) -> Bool {
  (@per_column * cell.x + @per_row * cell.y) & 1 == 1
}

// A number of dark cells for each coloring.
pub type Darks = [Int; coloring_count]

// Every coloring repeats after two cells, so there are four kinds of cell to lay a piece over.
pub type Shading { by_kind: [Darks; 4] }

pub fn Shading.of(steps: [Cell]) -> Shading {
  var by_kind = [[0; coloring_count]; 4]
  for kind, edit darks in by_kind {
    at = Cell { x: kind % 2, y: kind / 2 }
    for i, coloring in Coloring.all {
      darks[i] = steps.count(step => coloring.is_dark(at.plus(step)))
    }
  }

  Shading { by_kind }
}

pub inline fn Shading.at(self, cell: Cell) -> Darks { @by_kind[(cell.x & 1) + 2 * (cell.y & 1)] }

// How many dark cells one piece of a shape can cover. It's from `least` to `most`, and is more than
// `least` by a multiple of `step`.
pub type Range { least: Darks, most: Darks, step: Darks }

pub fn Range.of(shadings: [Shading]) -> Range {
  var range = Range {
    least: [0; coloring_count],
    most: [0; coloring_count],
    step: [0; coloring_count],
  }

  for i in 0..coloring_count {
    counts = shadings.flat_map(shading => shading.by_kind.map(darks => darks[i])).sorted()
    if counts.is_empty() { continue }  // The shape doesn't fit in the window.
    range.least[i] = counts[0]
    range.most[i] = counts[counts.size - 1]
    for count in counts { range.step[i] = range.step[i].gcd(count - counts[0]) }
  }

  range
}

// Returns false if so many pieces of each shape can never cover the same number of dark cells,
// because the two numbers leave different remainders.
pub fn allows_counts(first: Range, first_count: Int, second: Range, second_count: Int) -> Bool {
  for i in 0..coloring_count {
    gap = first_count * first.least[i] - second_count * second.least[i]
    step = first.step[i].gcd(second.step[i])
    if gap != 0 and (step == 0 or gap % step != 0) { return false }
  }

  true
}

// The fewest and the most dark cells that a tiling can end up with.
pub type Forecast { least: Darks, most: Darks }

pub fn Forecast.new(range: Range, piece_count: Int) -> Forecast {
  var forecast = Forecast { least: range.least, most: range.most }
  for edit darks in forecast.least { darks *= piece_count }
  for edit darks in forecast.most { darks *= piece_count }
  forecast
}

// Narrows the forecast, now that one more piece's dark cells are known.
pub inline fn Forecast.settle(edit self, range: Range, darks: Darks) {
  for i in 0..coloring_count {
    @least[i] += darks[i] - range.least[i]
    @most[i] += darks[i] - range.most[i]
  }
}

pub inline fn Forecast.can_meet(self, other: Forecast) -> Bool {
  var is_possible = true
  for i in 0..coloring_count {
    is_possible = is_possible & (@least[i] <= other.most[i]) & (other.least[i] <= @most[i])
  }

  is_possible
}
