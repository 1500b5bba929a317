// The weights never come to more than those of the cells that were added, and so they never cut off
// a figure that's light on top.
part of balance

spec fn Weights.is_at_most(self, rows: [Int]) -> Bool {
  every k in 0..lane_count { @lanes[k] <= weight_of(rows, k) }
}

proof fn nothing_weighs_below_zero(rows: [Int]) {
  require every row in rows { row >= 0 }
  claim every extent in -2 * lane_count..0 { weight_of(rows, extent) == 0 }
}

proof fn weight_never_falls(rows: [Int], extent: Int, greater: Int) {
  require extent <= greater
  claim 0 <= weight_of(rows, extent) <= weight_of(rows, greater)
}

// A piece weighs at least what its own profile says, or a lighter one, for its top row or a lower
// one.
pub proof fn a_profile_is_no_heavier_than_its_piece(
  profiles: [Profile],
  pose: Int,
  rows: [Int],
  top_row: Int,
  lower_row: Int,
  extent: Int,
) {
  require 0 <= pose < profiles.size, profiles[pose].is_of(rows), top_row <= lower_row

  spec weight = weight_of(rows.map(row => top_row + row), extent)
  claim profiles[pose].at(lower_row, extent) <= weight
  claim Profile.lightest(profiles).at(lower_row, extent) <= weight
}

// `rows` are those of the cells that have been weighed, and `rest` are those of the figure's
// others.
pub proof fn a_light_figure_keeps_its_extent(
  weights: Weights,
  view: [Point],
  rows: [Int],
  rest: [Int],
  area: u16,
  limit: Int,
) {
  require image.starts_at_origin(view), image.is_light_on_top(view), 0 < view.size <= area
  require is_permutation(rows + rest, view.map(point => point.y)), weights.is_at_most(rows)
  require image.frame_of(view).bottom <= limit
  claim image.frame_of(view).bottom <= weights.greatest_extent(area, limit)

  bottom = image.frame_of(view).bottom
  prove weight_of(rows, bottom) <= area
  prove every k in 0..min(bottom + 1, lane_count) { weights.lanes[k] <= area } by {
    weight_never_falls(rows, k, bottom)
  }
}
