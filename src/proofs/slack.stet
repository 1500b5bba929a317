// The slack is never overdrawn on the way to a tray, even if it was worked out for a larger area.
// It starts with enough for all the tray's pieces, and each piece takes just its own share.
part of coloring

// The slack that some pieces use up in the lane where their tiling is ahead, and where it's behind.
spec fn shortfall(range: Range, pieces: [List<Point>], i: Int) -> Int {
  pieces.sum(piece => range.most[i] - dark_count(piece, i))
}

spec fn excess(range: Range, pieces: [List<Point>], i: Int) -> Int {
  pieces.sum(piece => dark_count(piece, i) - range.least[i])
}

// The pieces of one tiling that are still to be laid.
spec data Unlaid { range: Range, pieces: List<List<Point>> }

spec fn Slack.is_enough_for(self, first: Unlaid, second: Unlaid) -> Bool {
  @lanes[6] >= 0 and @lanes[7] >= 0 and every i in 0..coloring_count {
    @lanes[i] >= shortfall(first.range, first.pieces, i) + excess(second.range, second.pieces, i)
      and @lanes[coloring_count + i]
        >= excess(first.range, first.pieces, i) + shortfall(second.range, second.pieces, i)
  }
}

// A piece that's half dark would be within the range.
spec fn Range.spans_half_of(self, size: Int) -> Bool {
  every i in 0..coloring_count { 2 * @least[i] <= size <= 2 * @most[i] }
}

pub proof fn a_shapes_range_spans_half(range: Range, shading: Shading, steps: [Cell]) {
  require shading.is_of(steps), range.has_all(shading)
  claim range.spans_half_of(steps.size)

  prove every i in 0..coloring_count { 2 * range.least[i] <= steps.size <= 2 * range.most[i] } by {
    (here, beside) =
      (Cell { x: 0, y: 0 }, if i == 2 { Cell { x: 0, y: 1 } } else { Cell { x: 1, y: 0 } })
    a_step_swaps_the_colors(steps, here, beside, i)
  }
}

proof fn a_step_swaps_the_colors(steps: [Cell], here: Cell, beside: Cell, i: Int) {
  require here.x == 0,
    here.y == 0,
    0 <= i < coloring_count,
    beside.x == Int(i != 2),
    beside.y == Int(i == 2)
  claim dark_count(image.laid(steps, here), i) + dark_count(image.laid(steps, beside), i)
    == steps.size

  if steps.size > 0 {
    a_step_swaps_the_colors(steps[..steps.size - 1], here, beside, i)
  }
}

proof fn shares_add_up(range: Range, pieces: [List<Point>], i: Int) {
  require 0 <= i < coloring_count
  claim shortfall(range, pieces, i) == pieces.size * range.most[i] - total(pieces, i)
  claim excess(range, pieces, i) == total(pieces, i) - pieces.size * range.least[i]

  if pieces.size > 0 { shares_add_up(range, pieces[..pieces.size - 1], i) }
}

// The pieces that a smaller tray never lays can only add to the slack.
proof fn spare_pieces_add_slack(
  count: Int,
  size: Int,
  most: Int,
  other_count: Int,
  other_size: Int,
  least: Int,
) {
  require count >= 0, other_count >= 0, count * size == other_count * other_size
  require size <= 2 * most, 2 * least <= other_size
  claim count * most >= other_count * least
}

pub proof fn it_starts_with_enough(
  first: Unlaid,
  first_size: Int,
  first_count: Size,
  second: Unlaid,
  second_size: Int,
  second_count: Size,
) {
  require is_one_figure(first.pieces, second.pieces)
  require first.range.spans_half_of(first_size), second.range.spans_half_of(second_size)
  require first_size > 0, second_size > 0, first_count * first_size == second_count * second_size
  require first.pieces.size * first_size == second.pieces.size * second_size,
    first.pieces.size <= first_count
  claim if Slack.new(first.range, first_count, second.range, second_count) returns slack {
    slack.is_enough_for(first, second)
  }

  (spare, other_spare) = (first_count - first.pieces.size, second_count - second.pieces.size)
  prove spare * first_size == other_spare * second_size and other_spare >= 0
  prove every i in 0..coloring_count {
    first_count * first.range.most[i] - second_count * second.range.least[i]
        >= shortfall(first.range, first.pieces, i) + excess(second.range, second.pieces, i)
      and second_count * second.range.most[i] - first_count * first.range.least[i]
        >= excess(first.range, first.pieces, i) + shortfall(second.range, second.pieces, i)
  } by {
    totals_are_equal(first.pieces, second.pieces, i)
    shares_add_up(first.range, first.pieces, i)
    shares_add_up(second.range, second.pieces, i)
    spare_pieces_add_slack(
      spare,
      first_size,
      first.range.most[i],
      other_spare,
      second_size,
      second.range.least[i],
    )
    spare_pieces_add_slack(
      other_spare,
      second_size,
      second.range.most[i],
      spare,
      first_size,
      first.range.least[i],
    )
  }
}

spec fn Unlaid.with_piece(self, piece: [Point]) -> Unlaid {
  Unlaid { range: @range, pieces: @pieces + [piece] }
}

// `first` and `second` are what's left once this piece has been laid.
pub proof fn a_piece_leaves_enough(
  slack: Slack,
  first: Unlaid,
  second: Unlaid,
  is_first: Bool,
  shading: Shading,
  steps: [Cell],
  at: Cell,
) {
  require shading.is_of(steps)
  require if is_first {
    slack.is_enough_for(first.with_piece(image.laid(steps, at)), second)
  } else {
    slack.is_enough_for(first, second.with_piece(image.laid(steps, at)))
  }

  claim if Toll.new(
    shading,
    if is_first { first.range } else { second.range },
    is_first,
  ) returns toll {
    if slack.after(toll, at) returns left { left.is_enough_for(first, second) }
  }
}

pub proof fn enough_is_not_overdrawn(slack: Slack, first: Unlaid, second: Unlaid) {
  require slack.is_enough_for(first, second),
    first.range.covers(first.pieces),
    second.range.covers(second.pieces)
  claim not slack.is_overdrawn()
}
