// One of the two tilings, as the search lays its pieces.
//
// A cell is open in a tiling if only the other one covers it.
import hint
import ./balance { Profile, Weights }
import ./bits { Bits, Board }
import ./coloring { Toll }
import ./extent { Outline, Room }
import ./grid { Cell }
import ./margins { Margins }
import ./placements { Figure, Placements, key_of }
import ./shape { Shape }
import ./tactic { Tactic, doubling_cost }

// All that's worked out once for a shape, apart from `guide`, which depends on the tactic.
pub type Kit<words> {
  pub readonly placements: Placements<words>,
  pub readonly tolls: List<Toll>,  // by pose
  pub readonly guide: Guide<words>,
}

pub data Guide<words> {
  tactic: Tactic,
  margins: Margins<words>,
  outlines: List<Outline>,  // by pose
  profiles: List<Profile>,  // by pose
  lightest: Profile,
}

pub fn Kit.new<words>(shape: Shape, may_flip: Bool, is_first: Bool, tactic: Tactic) -> Kit<words> {
  placements = Placements.new<words>(shape, may_flip)
  Kit {
    tolls: placements.figures.map(figure => Toll.new(figure.shading, placements.darks, is_first)),
    guide: guide_for(placements, tactic),
    placements,
  }
}

pub fn Kit.adopt(edit self, tactic: Tactic) { @guide = guide_for(@placements, tactic) }

fn guide_for<words>(placements: Placements<words>, tactic: Tactic) -> Guide<words> {
  outlines = placements.figures.map(figure => Outline.of(figure.steps, tactic))
  profiles = List.filled_by(outlines.size, pose => {
    Profile.of(placements.figures[pose].steps.map(step => tactic.view(step).y - outlines[pose].top))
  })

  Guide {
    tactic,
    margins: Margins.new(placements, outlines, tactic),
    lightest: Profile.lightest(profiles),
    outlines,
    profiles,
  }
}

// `free` has every placement that can still go over the cell. It isn't updated as the window's
// sides close in, so it may also have some that now cross them.
data Open<words> { free: Bits<words>, key: i16, x: i8, y: i8, column: i8, row: i8 }

inline fn Open.new<words>(cell: Cell, seen: Cell, free: Bits<words>) -> Open<words> {
  Open {
    free,
    key: i16(key_of(cell)),
    x: i8(cell.x),
    y: i8(cell.y),
    column: i8(seen.x),
    row: i8(seen.y),
  }
}

inline fn Open.cell(self) -> Cell { Cell { x: @x, y: @y } }

inline fn Open.seen(self) -> Cell { Cell { x: @column, y: @row } }

data Apart { key: i16, row: i8 }

// `apart` has some of the open cells, no two of which can be covered by one piece. Each
// of them needs a piece of its own, so there can't be more of them than there are pieces left.
//
// Both lists are stacks, and a Front says which of their cells are the current ones. A move only
// writes above those, so going back to an earlier Front undoes all of it but the board.
pub type Tiling<words> {
  board: Board = Board.new(),
  open: List<Open<words>> = [],
  apart: List<Apart> = [],
}

pub type Front {
  open_from: Size = 0,
  open_to: Size = 0,
  apart_from: Size = 0,
  apart_to: Size = 0,
  pub readonly pieces_left: Size,
}

pub fn Front.new(piece_count: Size) -> Front { Front { pieces_left: piece_count } }

// Returns how many pieces are left once each cell in `apart` has had one.
inline fn Front.spare(self) -> Int { @pieces_left - (@apart_to - @apart_from) }

pub fn Tiling.new<words>() -> Tiling<words> { Tiling {} }

// No more cells are ever in `apart` than in `open`.
inline fn Tiling.make_room(edit self, size: Int) {
  if size > @open.size {
    hint.cold_path()
    @open.grow_to(2 * size, Open {
      free: Bits.empty<words>(),
      key: 0,
      x: 0,
      y: 0,
      column: 0,
      row: 0,
    })

    @apart.grow_to(2 * size, Apart { key: 0, row: 0 })
  }
}

// Returns the placements over a cell that also cover one of the cells in `apart`.
inline fn Tiling.reaching_apart(self, kit: Kit<words>, front: Front, key: i16) -> Bits<words> {
  var reaching = Bits.empty<words>()
  for other in @apart[front.apart_from..front.apart_to] {
    reaching = reaching.union(kit.placements.relation(Int(key) - Int(other.key)).covering)
  }

  reaching
}

inline fn Tiling.add_open(edit self, kit: Kit<words>, edit front: Front, cell: Open<words>) {
  is_apart = cell.free.intersection(@reaching_apart(kit, front, cell.key)).is_empty()
  @apart[front.apart_to] = Apart { key: cell.key, row: cell.row }
  front.apart_to += Int(is_apart)
  @open[front.open_to] = cell
  front.open_to += 1
}

// Returns the open cells that are left by a piece of this tiling, or none at a dead end.
pub inline fn Tiling.close_under(
  edit self,
  kit: Kit<words>,
  before: Front,
  pose: Int,
  at: Cell,
) -> Front? {
  var front = Front {
    open_from: before.open_to,
    open_to: before.open_to,
    apart_from: before.apart_to,
    apart_to: before.apart_to,
    pieces_left: before.pieces_left - 1,
  }

  @make_room(2 * before.open_to - before.open_from)
  key = key_of(at)
  for i in before.open_from..before.open_to {
    cell = @open[i]
    relation = kit.placements.relation(Int(cell.key) - key)
    if relation.is_under[pose] { continue }
    free = cell.free.without(relation.overlapping[pose])
    if free.is_empty() { return none }
    @add_open(kit, edit front, Open { ..cell, free })
    if front.spare() < 0 { return none }
  }

  front
}

// Opens the cells that a piece of the other tiling adds to the figure. Returns none at a dead end.
pub inline fn Tiling.open_under(
  edit self,
  kit: Kit<words>,
  before: Front,
  piece: Figure,
  at: Cell,
  room: Room,
) -> Front? {
  var front = before
  @make_room(front.open_to + piece.steps.size)
  for step in piece.steps {
    cell = at.plus(step)
    if @board.has(cell) { continue }
    seen = kit.guide.tactic.view(cell)
    inside = kit.guide.margins.after_origin(seen).intersection(kit.guide.margins.within(room, seen))
    free = inside.without(kit.placements.blocked_at(cell, @board))
    if free.is_empty() { return none }
    @add_open(kit, edit front, Open.new(cell, seen, free))
    if front.spare() < 0 { return none }
  }

  front
}

// Returns the least that the finished tiling can weigh, given the weights of the pieces it has.
pub inline fn Tiling.least_weights(self, kit: Kit<words>, front: Front, laid: Weights) -> Weights {
  var weights = laid
  for cell in @apart[front.apart_from..front.apart_to] { weights.add(kit.guide.lightest, cell.row) }
  weights
}

// Puts a piece on the board, or takes it off again.
pub inline fn Tiling.toggle(edit self, kit: Kit<words>, pose: Int, at: Cell) {
  for step in kit.placements.figures[pose].steps { @board.toggle(at.plus(step)) }
}

// An open cell to branch on, and the placements to try there. The lowest cost is the best.
pub data Choice<words> { cell: Cell, free: Bits<words>, cost: Int }

pub const nothing_open = Int.max_value()

const count_costs: List<Int> = List.filled_by(8 * shape.max_squares + 1, count => {
  (F64(doubling_cost) * F64(max(count, 1)).log2()).to_int() else panic("the cost is small")
})

// A cell with no choice comes first, and otherwise the tactic decides.
pub inline fn Tiling.best_choice(self, kit: Kit<words>, front: Front, room: Room) -> Choice<words> {
  var best = Choice { cell: Cell { x: 0, y: 0 }, free: Bits.empty<words>(), cost: nothing_open }
  for open in @open[front.open_from..front.open_to] {
    var free = open.free.intersection(kit.guide.margins.within(room, open.seen()))

    // With no piece to spare, each one that's left has to cover one of the cells in `apart`.
    if front.spare() == 0 {
      free = free.intersection(@reaching_apart(kit, front, open.key))
    }

    count = free.count()
    cost = if count <= 1 {
      count
    } else {
      count_costs[count] + kit.guide.tactic.row_cost * open.row
    }

    if cost < best.cost { best = Choice { cell: open.cell(), free, cost } }
  }

  best
}
