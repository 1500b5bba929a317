// Of a figure and its half turn, at least one has no more than half its area above its middle. The
// search only looks for that one, so it has just half the area to spend on the top rows. That's a
// far greater gain than half, since the top is where it begins and the middle moves down as the
// figure grows.
//
// A figure's extent is the number of its last row. A cell above the middle weighs 2, and one on the
// middle weighs 1, so the figure that's wanted weighs no more than its area.
import ./image { Point, row_weight }

part proofs/balance

// Past this extent, a figure is only known to weigh at least what it does here.
const lane_count = 32

// What some cells weigh, for each extent that the figure could end up with. The lanes never fall.
pub type Weights { lanes: [u16; lane_count] = [0; lane_count] }

pub fn Weights.new() -> Weights { Weights {} }

// What a piece weighs. Its lanes for a top row of 0 are the second half, and each row further down
// moves them back by two.
pub type Profile { lanes: [u8; 2 * lane_count] }
  claim every i in 0..lane_count { @lanes[i] == 0 }

// What cells in those rows weigh, if the figure has that extent.
pub spec fn weight_of(rows: [Int], extent: Int) -> Int { rows.sum(row => row_weight(row, extent)) }

// What the profile has for a piece with that top row.
pub spec fn Profile.at(self, top_row: Int, extent: Int) -> Int {
  if 0 <= extent - 2 * top_row < lane_count { @lanes[lane_count + extent - 2 * top_row] } else { 0 }
}

pub spec fn Profile.is_of(self, rows: [Int]) -> Bool {
  every extent in 0..lane_count { @at(0, extent) == weight_of(rows, extent) }
}

// `rows` has the row of each of the piece's squares, counted from its top one.
pub fn Profile.of(rows: [Int]) -> Profile {
  require rows.all(row => row >= 0)
  claim result.is_of(rows)

  var lanes = [u8(0); 2 * lane_count]
  for done, row in rows {
    invariant every i in 0..2 * lane_count {
      lanes[i]
        == weight_of(rows[..done], i - lane_count) - weight_of(rows[..done], i - lane_count - 1)
    }

    for extent in 2 * row..min(2 * row + 2, lane_count) { lanes[lane_count + extent] += 1 }
  }

  proof nothing_weighs_below_zero(rows)
  for i in lane_count..2 * lane_count {
    invariant every k in 0..2 * lane_count {
      lanes[k]
        == weight_of(rows, k - lane_count)
          - if k < i { 0 } else { weight_of(rows, k - lane_count - 1) }
    }

    lanes[i] += lanes[i - 1]
  }

  Profile { lanes }
}

// Any piece over a cell weighs at least this, with that cell's row as the top one.
pub fn Profile.lightest(profiles: [Profile]) -> Profile {
  claim every profile in profiles {
    every i in 0..2 * lane_count { result.lanes[i] <= profile.lanes[i] }
  }

  var lanes = profiles[0].lanes
  for profile in profiles {
    for i, edit lane in lanes { lane = min(lane, profile.lanes[i]) }
  }

  Profile { lanes }
}

pub inline fn Weights.add(edit self, profile: Profile, top_row: Int) {
  claim every k in 0..lane_count { @lanes[k] == old @lanes[k] + profile.at(top_row, k) }

  from = Int(level_of(top_row))
  for k in 0..lane_count { @lanes[k] += u16(profile.lanes[from + k]) }
}

// Where a piece's lanes begin in its profile. One that's far enough down has 0, and weighs nothing.
pub type Level = u8 where it <= lane_count

pub inline fn level_of(top_row: Int) -> Level {
  require top_row >= 0
  claim every profile: Profile {
    every k in 0..lane_count { profile.lanes[result + k] == profile.at(top_row, k) }
  }

  u8(lane_count - 2 * min(top_row, lane_count / 2))
}

pub inline fn Weights.add_four(edit self, profile: Profile, levels: [Level; 4]) {
  claim every k in 0..lane_count {
    @lanes[k] == old @lanes[k] + levels.sum(level => profile.lanes[level + k])
  }

  var sum = [u16(0); lane_count]
  for level in levels {
    for k in 0..lane_count { sum[k] += u16(profile.lanes[Int(level) + k]) }
  }

  for k in 0..lane_count { @lanes[k] += sum[k] }
}

pub inline fn Weights.max(self, other: Weights) -> Weights {
  claim every k in 0..lane_count { result.lanes[k] == max(@lanes[k], other.lanes[k]) }

  var lanes = @lanes
  for k in 0..lane_count { lanes[k] = max(lanes[k], other.lanes[k]) }
  Weights { lanes }
}

// Returns the greatest extent, up to `limit`, at which the cells weigh no more than `area`.
pub inline fn Weights.greatest_extent(self, area: u16, limit: Int) -> Int {
  claim result <= limit
  claim every extent in 0..=limit {
    if every k in 0..min(extent + 1, lane_count) { @lanes[k] <= area } { extent <= result }
  }

  var light: u32 = 0
  for k in 0..lane_count {
    light |= if @lanes[k] <= area { u32(1) << k } else { 0 }
  }

  count = light.count_ones()
  if count == lane_count { limit } else { min(count - 1, limit) }
}
