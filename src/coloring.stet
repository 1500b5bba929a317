// Coloring tests. If the grid is colored dark and light, two tilings of one figure cover the same
// number of dark cells. That can rule out a whole area, or a branch of the search.
import ./grid { Cell }
import ./image { Point }

part proofs/coloring, proofs/slack

table Coloring | per_column: Int | per_row: Int {
  checkerboard | 1               | 1
  columns      | 1               | 0
  rows         | 0               | 1
}

const coloring_count = 3

fn Coloring.is_dark(self, cell: Cell) -> Bool {
  (@per_column * cell.x + @per_row * cell.y) & 1 == 1
}

// A number of dark cells for each coloring.
pub type Darks = [Int; coloring_count]

pub spec fn dark_count(cells: [Point], coloring: Int) -> Int {
  cells.count(cell => {
    stripe = if coloring == 0 { cell.x + cell.y } else if coloring == 1 { cell.x } else { cell.y }
    stripe % 2 != 0
  })
}

// Every coloring repeats after two cells, so there are four kinds of cell to lay a piece over.
pub type Shading { by_kind: [Darks; 4] }

// It has the dark cells of a piece with those steps, wherever that's laid.
pub spec fn Shading.is_of(self, steps: [Cell]) -> Bool {
  every at: Cell {
    every i in 0..coloring_count {
      @by_kind[kind_of(at)][i] == dark_count(image.laid(steps, at), i)
    }
  }
}

pub fn Shading.of(steps: [Cell]) -> Shading {
  claim result.is_of(steps)

  var by_kind = [[0; coloring_count]; 4]
  for kind, edit darks in by_kind {
    at = Cell { x: kind % 2, y: kind / 2 }
    for i, coloring in Coloring.all {
      darks[i] = steps.count(step => coloring.is_dark(at.plus(step)))
    }
  }

  proof four_kinds_are_enough(Shading { by_kind }, steps)
  Shading { by_kind }
}

inline fn kind_of(cell: Cell) -> Int { (cell.x & 1) + 2 * (cell.y & 1) }

// How many dark cells one piece of a shape can cover. It's from `least` to `most`, and is more than
// `least` by a multiple of `step`.
pub type Range { least: Darks, most: Darks, step: Darks }
  claim every n in @step { n >= 0 }

pub spec fn is_multiple(n: Int, of: Int) -> Bool {
  if of == 0 { n == 0 } else { n % of == 0 }
}

pub spec fn Range.has(self, coloring: Int, count: Int) -> Bool {
  @least[coloring] <= count <= @most[coloring]
    and is_multiple(count - @least[coloring], @step[coloring])
}

pub spec fn Range.has_all(self, shading: Shading) -> Bool {
  every kind in 0..4 {
    every i in 0..coloring_count { @has(i, shading.by_kind[kind][i]) }
  }
}

pub fn Range.of(shadings: [Shading]) -> Range {
  claim every shading in shadings { result.has_all(shading) }

  sample = shadings[0].by_kind[0]
  var range = Range { least: sample, most: sample, step: [0; coloring_count] }
  for shading in shadings {
    for darks in shading.by_kind {
      for i, count in darks { range.widen(i, count) }
    }
  }

  range
}

fn Range.widen(edit self, coloring: Int, count: Int) {
  claim @has(coloring, count)
  claim every i in 0..coloring_count {
    every other: Int {
      if (old self).has(i, other) { @has(i, other) }
    }
  }

  @step[coloring] = @step[coloring].gcd((count - @least[coloring]).abs())
  @least[coloring] = min(@least[coloring], count)
  @most[coloring] = max(@most[coloring], count)
}

pub spec fn can_match(first: Range, first_count: Int, second: Range, second_count: Int) -> Bool {
  every i in 0..coloring_count {
    gap = first_count * first.least[i] - second_count * second.least[i]
    is_multiple(gap, first.step[i].gcd(second.step[i]))
  }
}

// Returns false if so many pieces of each shape can never cover the same number of dark cells,
// because the two numbers leave different remainders.
pub fn allows_counts(first: Range, first_count: Int, second: Range, second_count: Int) -> Bool {
  claim result == can_match(first, first_count, second, second_count)

  for i in 0..coloring_count {
    gap = first_count * first.least[i] - second_count * second.least[i]
    step = first.step[i].gcd(second.step[i])
    if gap != 0 and (step == 0 or gap % step != 0) { return false }
  }

  true
}

// For each coloring, how many more dark cells the first tiling could still end up with than the
// second, and then how many fewer. If one is negative, they can't end up equal. The last two lanes
// only fill out a vector.
pub type Slack { lanes: [i16; 8] }

// Both counts are for one area. The slack is sound for any smaller area too, since a piece that's
// never laid is like one that's half dark.
pub fn Slack.new(first: Range, first_count: Int, second: Range, second_count: Int) -> Slack {
  var lanes = [i16(0); 8]
  for i in 0..coloring_count {
    lanes[i] = i16(first_count * first.most[i] - second_count * second.least[i])
    lanes[coloring_count + i] = i16(second_count * second.most[i] - first_count * first.least[i])
  }

  Slack { lanes }
}

// The slack that a piece uses up, for each kind of cell that it can be at.
pub type Toll { by_kind: [[i16; 8]; 4] }

pub fn Toll.new(shading: Shading, range: Range, is_first: Bool) -> Toll {
  claim every kind, lanes in result.by_kind {
    lanes[6] == 0 and lanes[7] == 0 and every i, darks in shading.by_kind[kind] {
      (lanes[i], lanes[coloring_count + i])
        == if is_first {
          (range.most[i] - darks, darks - range.least[i])
        } else {
          (darks - range.least[i], range.most[i] - darks)
        }
    }
  }

  (ahead, behind) = if is_first { (0, coloring_count) } else { (coloring_count, 0) }
  var by_kind = [[i16(0); 8]; 4]
  for kind, darks in shading.by_kind {
    for i in 0..coloring_count {
      by_kind[kind][ahead + i] = i16(range.most[i] - darks[i])
      by_kind[kind][behind + i] = i16(darks[i] - range.least[i])
    }
  }

  Toll { by_kind }
}

pub inline fn Slack.after(self, toll: Toll, at: Cell) -> Slack {
  claim every k in 0..8 { result.lanes[k] == @lanes[k] - toll.by_kind[kind_of(at)][k] }

  var lanes = @lanes
  for k in 0..8 { lanes[k] -= toll.by_kind[kind_of(at)][k] }
  Slack { lanes }
}

pub inline fn Slack.is_overdrawn(self) -> Bool {
  claim result == any lane in @lanes { lane < 0 }

  var signs: i16 = 0
  for lane in @lanes { signs |= lane }
  signs < 0
}
