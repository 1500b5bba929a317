// One of the two tilings, as the search lays its pieces.
//
// A cell is open in a tiling if only the other one covers it.
import hint
import ./balance { Weights }
import ./bits { Bits, Board }
import ./extent { Room }
import ./kit { Kit, Piece }
import ./placements { PoseNumber }
import ./shape
import ./spot { Key, Spot }
import ./tactic { Tactic, doubling_cost }

// `free` has every placement that can still go over the cell. It isn't updated as the figure's room
// closes in, so it may also have some that now leave it.
pub data Open<words> { free: Bits<words>, spot: Spot }

// `open` is a stack, and a Front says which of its cells are the current ones. A move only writes
// above those, so going back to an earlier Front undoes all of it but the board.
pub type Tiling<words> { board: Board = Board.new(), open: List<Open<words>> = [] }

pub fn Tiling.new<words>() -> Tiling<words> { Tiling {} }

// Any number of cells gives a sound bound, and few figures have more than this.
const max_apart = 31

type ApartCount = Int where 0 <= it <= max_apart

// `apart` has the keys of some of the open cells, no two of which can be covered by one piece. Each
// of them needs a piece of its own, so there can't be more of them than there are pieces left. The
// rest of the array repeats the first key, so it can be read four at a time.
pub type Front {
  open_from: Size = 0,
  open_to: Size = 0,
  pieces_left: Int,
  apart_count: ApartCount = 0,
  apart: [Key; max_apart + 1] = [0; max_apart + 1],
  laid: Weights = Weights.new(),                // what the pieces so far weigh
  pub readonly least: Weights = Weights.new(),  // That's with a piece for each cell in `apart`.
}

pub fn Front.new(piece_count: Int) -> Front { Front { pieces_left: piece_count } }

// Returns the placements over a cell that also cover one of the cells in `apart`.
inline fn reaching<words>(
  kit: Kit<words>,
  apart: [Key; max_apart + 1],
  count: ApartCount,
  spot: Spot,
) -> Bits<words> {
  var found = Bits.empty<words>()
  for from in 0..count by 4 {
    for k in 0..4 {
      found = found.union(kit.placements.covering(spot.key_from(apart[from + k])))
    }
  }

  found
}

// Adds the cell to `apart` if it belongs there. That's too hard to predict for a branch.
inline fn sort_out<words>(
  kit: Kit<words>,
  cell: Open<words>,
  edit apart: [Key; max_apart + 1],
  edit count: ApartCount,
  edit least: Weights,
) {
  if count == 0 { apart = [cell.spot.key(); max_apart + 1] }
  shared = cell.free.intersection(reaching(kit, apart, count, cell.spot))
  is_apart = shared.is_empty() & (count < max_apart)
  (key, first) = (cell.spot.key(), apart[0])
  apart[count] = if is_apart { key } else { first }
  count += Int(is_apart)
  least.add_if(is_apart, kit.lightest, cell.spot.seen().y)
}

inline fn Tiling.make_room(edit self, size: Int) {
  if size > @open.size {
    hint.cold_path()
    @open.grow_to(2 * size, Open { free: Bits.empty<words>(), spot: Spot.origin() })
  }
}

// Works out what's left open by a piece of this tiling. Returns false at a dead end.
pub simd fn Tiling.close_under(
  edit self,
  kit: Kit<words>,
  before: Front,
  edit after: Front,
  pose: PoseNumber,
  at: Spot,
) -> Bool {
  hint.no_inline()
  @make_room(2 * before.open_to - before.open_from)
  piece = kit.pieces[pose]
  var least = before.laid, count: ApartCount = 0, to: Size = before.open_to
  least.add(piece.profile, at.seen().y + piece.outline.top)
  after.laid = least
  pieces_left = before.pieces_left - 1
  for i in before.open_from..before.open_to {
    Open { free, spot } = @open[i]
    relation = kit.placements.relation(spot.key_from(at.key()))
    if relation.is_under[pose] { continue }
    cell = Open { free: free.without(relation.overlapping[pose]), spot }
    @open[to] = cell
    to += 1
    sort_out(kit, cell, edit after.apart, edit count, edit least)
    if cell.free.is_empty() | (count > pieces_left) { return false }
  }

  (after.open_from, after.open_to) = (before.open_to, to)
  (after.pieces_left, after.apart_count, after.least) = (pieces_left, count, least)
  true
}

// Opens the cells that a piece of the other tiling adds to the figure. Returns false at a dead end.
pub simd fn Tiling.open_under(
  edit self,
  kit: Kit<words>,
  before: Front,
  edit after: Front,
  piece: Piece,
  at: Spot,
  room: Room,
) -> Bool {
  hint.no_inline()
  @make_room(before.open_to + piece.steps.size)
  var to: Size = before.open_to
  for step in piece.steps {
    spot = at.plus(step)
    @open[to].spot = spot
    to += Int(not @board.has(spot.on_board()))
  }

  after.apart = before.apart
  var least = before.least, count: ApartCount = before.apart_count
  for edit cell in @open[before.open_to..to] {
    seen = cell.spot.seen()
    inside = kit.margins.after_origin(seen).intersection(kit.margins.within(room, seen))
    cell.free = inside.without(kit.placements.blocked_at(cell.spot, @board))
    sort_out(kit, cell, edit after.apart, edit count, edit least)
    if cell.free.is_empty() | (count > before.pieces_left) { return false }
  }

  (after.open_from, after.open_to, after.laid) = (before.open_from, to, before.laid)
  (after.pieces_left, after.apart_count, after.least) = (before.pieces_left, count, least)
  true
}

// Puts a piece on the board, or takes it off again.
pub inline fn Tiling.toggle(edit self, piece: Piece, at: Spot) {
  for step in piece.steps { @board.toggle(at.plus(step).on_board()) }
}

// A cell with no placement is a dead end, and one with a single placement comes before any choice.
const count_costs: [i32; 8 * shape.max_squares + 1] = costs_by_count()

fn costs_by_count() -> [i32; 8 * shape.max_squares + 1] {
  var costs = [i32(0); 8 * shape.max_squares + 1]
  for count in 1..costs.size {
    cost = (F64(doubling_cost) * F64(count).log2()).to_int() else panic("the cost is small")
    costs[count] = i32(cost + (1 << 14) * min(count, 2))
  }

  costs
}

// An open cell to branch on, as its cost and then its place among the open cells, in one number.
// The lowest is the best.
pub type Choice = Int

pub const nothing_open: Choice = Int.max_value()

pub inline fn cost_of(choice: Choice) -> Int { choice >> 16 }

pub simd fn Tiling.best_choice(
  self,
  kit: Kit<words>,
  front: Front,
  room: Room,
  row_cost: u8,
) -> Choice {
  hint.no_inline()
  var best = nothing_open
  for i, cell in @open[front.open_from..front.open_to] {
    count = viable(kit, front, room, cell).count()
    cost = Int(count_costs[count]) + Int(row_cost) * cell.spot.seen().y
    best = min(best, cost * (1 << 16) + i)
  }

  best
}

// Returns the chosen cell, with the placements to try there.
pub inline fn Tiling.chosen(
  self,
  kit: Kit<words>,
  front: Front,
  room: Room,
  choice: Choice,
) -> Open<words> {
  cell = @open[front.open_from + (choice & 0xffff)]
  Open { free: viable(kit, front, room, cell), spot: cell.spot }
}

inline fn viable<words>(
  kit: Kit<words>,
  front: Front,
  room: Room,
  cell: Open<words>,
) -> Bits<words> {
  inside = cell.free.intersection(kit.margins.within(room, cell.spot.seen()))
  if front.apart_count < front.pieces_left { return inside }

  // With no piece to spare, each one that's left has to cover one of the cells in `apart`.
  inside.intersection(reaching(kit, front.apart, front.apart_count, cell.spot))
}
