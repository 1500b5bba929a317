// Two tilings of one figure pass the test of their counts.
part of coloring

proof fn four_kinds_are_enough(shading: Shading, steps: [Cell]) {
  require every kind in 0..4 {
    every i in 0..coloring_count {
      shading.by_kind[kind][i]
        == dark_count(image.laid(steps, Cell { x: kind % 2, y: kind / 2 }), i)
    }
  }

  claim shading.is_of(steps)

  prove every at: Cell {
    every i in 0..coloring_count {
      shading.by_kind[kind_of(at)][i] == dark_count(image.laid(steps, at), i)
    }
  } by {
    only_parity_matters(steps, at, Cell { x: kind_of(at) % 2, y: kind_of(at) / 2 }, i)
  }
}

proof fn only_parity_matters(steps: [Cell], at: Cell, other: Cell, coloring: Int) {
  require (at.x - other.x) % 2 == 0, (at.y - other.y) % 2 == 0
  claim dark_count(image.laid(steps, at), coloring)
    == dark_count(image.laid(steps, other), coloring)
}

proof fn multiples_add(a: Int, b: Int, of: Int) {
  require is_multiple(a, of), is_multiple(b, of)
  claim is_multiple(a + b, of) and is_multiple(a - b, of)
}

proof fn multiple_of_a_multiple(a: Int, b: Int, c: Int) {
  require is_multiple(a, b), is_multiple(b, c)
  claim is_multiple(a, c)
}

// The range has the dark cells of each piece.
pub spec fn Range.covers(self, pieces: [List<Point>]) -> Bool {
  every piece in pieces {
    every i in 0..coloring_count { @has(i, dark_count(piece, i)) }
  }
}

spec fn total(pieces: [List<Point>], coloring: Int) -> Int {
  pieces.sum(piece => dark_count(piece, coloring))
}

pub spec fn is_one_figure(first: [List<Point>], second: [List<Point>]) -> Bool {
  is_permutation(first.flat_map(piece => piece), second.flat_map(piece => piece))
}

proof fn total_is_the_figures(pieces: [List<Point>], coloring: Int) {
  claim total(pieces, coloring) == dark_count(pieces.flat_map(piece => piece), coloring)

  if pieces.size > 0 { total_is_the_figures(pieces[..pieces.size - 1], coloring) }
}

proof fn totals_are_equal(first: [List<Point>], second: [List<Point>], coloring: Int) {
  require is_one_figure(first, second)
  claim total(first, coloring) == total(second, coloring)

  // Each total is the figure's own count, however it's cut up.
  total_is_the_figures(first, coloring)
  total_is_the_figures(second, coloring)
}

proof fn total_is_in_step(range: Range, pieces: [List<Point>], i: Int, divisor: Int) {
  require range.covers(pieces), 0 <= i < coloring_count, is_multiple(range.step[i], divisor)
  claim is_multiple(total(pieces, i) - pieces.size * range.least[i], divisor)

  last = pieces.last() else return
  rest = pieces[..pieces.size - 1]
  total_is_in_step(range, rest, i, divisor)
  multiple_of_a_multiple(dark_count(last, i) - range.least[i], range.step[i], divisor)
  multiples_add(
    total(rest, i) - rest.size * range.least[i],
    dark_count(last, i) - range.least[i],
    divisor,
  )
}

pub proof fn a_trays_counts_can_match(
  first: Range,
  first_pieces: [List<Point>],
  second: Range,
  second_pieces: [List<Point>],
) {
  require first.covers(first_pieces), second.covers(second_pieces)
  require is_one_figure(first_pieces, second_pieces)
  claim can_match(first, first_pieces.size, second, second_pieces.size)

  prove every i in 0..coloring_count {
    gap = first_pieces.size * first.least[i] - second_pieces.size * second.least[i]
    is_multiple(gap, first.step[i].gcd(second.step[i]))
  } by {
    divisor = first.step[i].gcd(second.step[i])
    totals_are_equal(first_pieces, second_pieces, i)
    total_is_in_step(first, first_pieces, i, divisor)
    total_is_in_step(second, second_pieces, i, divisor)
  }
}

pub proof fn matches_subtract(first: Range, second: Range, a: Int, b: Int, c: Int, d: Int) {
  require can_match(first, a, second, b), can_match(first, c, second, d)
  claim can_match(first, a - c, second, b - d)
}
