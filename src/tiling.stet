// One of the two tilings, as the search lays its pieces.
//
// A cell is open in a tiling if only the other one covers it.
import ./balance { Level, Weights, level_of }
import ./bits { Bits, Board }
import ./extent { Room }
import ./kit { Kit, Template }
import ./placements { PoseNumber }
import ./shape
import ./spot { Key, Spot }
import ./tactic { Tactic, doubling_cost }

// `free` has every placement that can still go over the cell. It isn't updated as the figure's room
// closes in, so it may also have some that now leave it.
pub data Open<words> { free: Bits<words>, spot: Spot }

// `open` is a stack, and a Front says which of its cells are the current ones. A move only writes
// above those, so going back to an earlier Front undoes all of it but the board.
pub type Tiling<words> { pub readonly board: Board = Board.new(), open: List<Open<words>> = [] }

pub fn Tiling.new<words>() -> Tiling<words> { Tiling {} }

// Empties the board, and copies as much of another tiling's stack as that front needs.
pub fn Tiling.reset(edit self, source: Tiling<words>, front: Front) {
  @board = Board.new()
  @open.clear()
  @open.extend(source.open[..front.open_to])
}

// Any number of cells gives a sound bound, and few figures have more than this.
const max_apart = 31

type ApartCount = Int where 0 <= it <= max_apart

// Some of the open cells, no two of which can be covered by one piece. Each of them needs a piece
// of its own, so there can't be more of them than there are pieces left.
//
// The arrays are read four at a time, so what's past the last cell has to be harmless. There,
// `keys` repeats its first and `levels` is 0.
type Apart {
  keys: [Key; max_apart + 1] = [0; max_apart + 1],
  levels: [Level; max_apart + 1] = [0; max_apart + 1],
}

pub type Front {
  open_from: Size = 0,
  open_to: Size = 0,
  pub readonly pieces_left: Int,
  apart_count: ApartCount = 0,
  apart: Apart = Apart {},
}

pub fn Front.new(piece_count: Int) -> Front { Front { pieces_left: piece_count } }

// Returns the placements over a cell that also cover one of the cells in `apart`.
inline fn reaching<words>(
  kit: Kit<words>,
  apart: Apart,
  count: ApartCount,
  spot: Spot,
) -> Bits<words> {
  var found = Bits.empty<words>()
  for from in 0..count by 4 {
    for k in 0..4 {
      found = found.union(kit.placements.covering(spot.key_from(apart.keys[from + k])))
    }
  }

  found
}

// Adds the cell to `apart` if it belongs there. That's too hard to predict for a branch.
inline fn sort_out<words>(
  kit: Kit<words>,
  cell: Open<words>,
  edit apart: Apart,
  edit count: ApartCount,
) {
  if count == 0 { apart = Apart { keys: [cell.spot.key(); max_apart + 1] } }
  shared = cell.free.intersection(reaching(kit, apart, count, cell.spot))
  is_apart = shared.is_empty() & (count < max_apart)
  (key, first, level) = (cell.spot.key(), apart.keys[0], level_of(cell.spot.seen().y))
  apart.keys[count] = if is_apart { key } else { first }
  apart.levels[count] = if is_apart { level } else { 0 }
  count += Int(is_apart)
}

inline fn Tiling.make_room(edit self, size: Int) {
  if size > @open.size {
    @open.grow_to(size + size / 8, Open { free: Bits.empty<words>(), spot: Spot.origin() })
  }
}

// Works out what's left open by a piece of this tiling. Returns false at a dead end.
pub simd fn Tiling.close_under(
  edit self,
  kit: Kit<words>,
  before: Front,
  edit after: Front,
  pose: PoseNumber,
  at: Spot,
) -> Bool {
  @make_room(2 * before.open_to - before.open_from)
  var count: ApartCount = 0, to: Size = before.open_to
  pieces_left = before.pieces_left - 1
  for i in before.open_from..before.open_to {
    Open { free, spot } = @open[i]
    relation = kit.placements.relation(spot.key_from(at.key()))
    if relation.is_under[pose] { continue }
    cell = Open { free: free.without(relation.overlapping[pose]), spot }
    @open[to] = cell
    to += 1
    sort_out(kit, cell, edit after.apart, edit count)
    if cell.free.is_empty() | (count > pieces_left) { return false }
  }

  (after.open_from, after.open_to) = (before.open_to, to)
  (after.pieces_left, after.apart_count) = (pieces_left, count)
  true
}

// Returns the placements over a cell that stay in the room, and overlap nothing on the board.
pub inline fn placements_over<words>(
  kit: Kit<words>,
  board: Board,
  spot: Spot,
  room: Room,
) -> Bits<words> {
  seen = spot.seen()
  inside = kit.margins.after_origin(seen).intersection(kit.margins.within(room, seen))
  inside.without(kit.placements.blocked_at(spot, board))
}

// Opens the cells that a piece of the other tiling adds to the figure. Returns false at a dead end.
pub simd fn Tiling.open_under(
  edit self,
  kit: Kit<words>,
  before: Front,
  edit after: Front,
  template: Template,
  at: Spot,
  room: Room,
) -> Bool {
  @make_room(before.open_to + template.steps.size)
  var to: Size = before.open_to
  for step in template.steps {
    spot = at.plus(step)
    @open[to].spot = spot
    to += Int(not @board.has(spot.on_board()))
  }

  after.apart = before.apart
  var count: ApartCount = before.apart_count
  for edit cell in @open[before.open_to..to] {
    cell.free = placements_over(kit, @board, cell.spot, room)
    sort_out(kit, cell, edit after.apart, edit count)
    if cell.free.is_empty() | (count > before.pieces_left) { return false }
  }

  (after.open_from, after.open_to) = (before.open_from, to)
  (after.pieces_left, after.apart_count) = (before.pieces_left, count)
  true
}

// Returns the least that the finished tiling can weigh, given what its pieces so far do.
pub inline fn Front.least_weights<words>(self, kit: Kit<words>, laid: Weights) -> Weights {
  var weights = laid
  levels = @apart.levels
  for from in 0..@apart_count by 4 {
    weights.add_four(kit.lightest, [
      levels[from],
      levels[from + 1],
      levels[from + 2],
      levels[from + 3],
    ])
  }

  weights
}

// Returns false if every placement over the cell would overlap a piece of this tiling.
pub fn Tiling.can_cover(self, kit: Kit<words>, spot: Spot) -> Bool {
  kit.placements.blocked_at(spot, @board).count() < kit.placements.all.size
}

// Puts a piece on the board, or takes it off again.
pub inline fn Tiling.toggle(edit self, template: Template, at: Spot) {
  for step in template.steps { @board.toggle(at.plus(step).on_board()) }
}

// A cell with no placement is a dead end, and one with a single placement comes before any choice.
const count_costs: [i32; 8 * shape.max_squares + 1] = costs_by_count()

fn costs_by_count() -> [i32; 8 * shape.max_squares + 1] {
  var costs = [i32(0); 8 * shape.max_squares + 1]
  for count in 1..costs.size {
    cost = (F64(doubling_cost) * F64(count).log2()).to_int() else panic("the cost is small")
    costs[count] = i32(cost + (1 << 14) * min(count, 2))
  }

  costs
}

// An open cell to branch on, as its cost and then its place among the open cells, in one number.
// The lowest is the best.
pub type Choice = Int

pub const nothing_open: Choice = Int.max_value()

pub inline fn cost_of(choice: Choice) -> Int { choice >> 16 }

pub inline fn Tiling.best_choice(
  self,
  kit: Kit<words>,
  front: Front,
  room: Room,
  row_cost: u8,
) -> Choice {
  var best = nothing_open
  for i, cell in @open[front.open_from..front.open_to] {
    count = viable(kit, front, room, cell).count()
    cost = Int(count_costs[count]) + Int(row_cost) * cell.spot.seen().y
    best = min(best, cost * (1 << 16) + i)
  }

  best
}

// Returns the chosen cell, with the placements to try there.
pub inline fn Tiling.chosen(
  self,
  kit: Kit<words>,
  front: Front,
  room: Room,
  choice: Choice,
) -> Open<words> {
  cell = @open[front.open_from + (choice & 0xffff)]
  Open { free: viable(kit, front, room, cell), spot: cell.spot }
}

inline fn viable<words>(
  kit: Kit<words>,
  front: Front,
  room: Room,
  cell: Open<words>,
) -> Bits<words> {
  inside = cell.free.intersection(kit.margins.within(room, cell.spot.seen()))
  if front.apart_count < front.pieces_left { return inside }

  // With no piece to spare, each one that's left has to cover one of the cells in `apart`.
  inside.intersection(reaching(kit, front.apart, front.apart_count, cell.spot))
}
