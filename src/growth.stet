// Grows both tilings together, toward a figure of a given area.
//
// A cell is open in one tiling if only the other covers it. Any figure that holds the pieces so far
// has a piece over each open cell, so it's enough to pick one such cell and try every placement
// there. When no cell is open, the two masks are equal.
//
// This only reaches figures whose pieces are all linked by overlaps. A smallest figure is one of
// those, since a linked group of its pieces would otherwise be a smaller figure.
import ./bits { Bits, Board }
import ./coloring { Forecast }
import ./grid { Cell }
import ./margins { Margins, Room }
import ./placements { Figure, Placements, key_of }
import ./puzzle { Puzzle, Window }
import ./tray { Piece }

// All that's worked out once for a puzzle.
pub type Tables<words> {
  pub readonly puzzle: Puzzle,
  first: Placements<words>,
  second: Placements<words>,
  first_margins: Margins<words>,
  second_margins: Margins<words>,
}

pub fn Tables.new<words>(take puzzle: Puzzle) -> Tables<words> {
  first = Placements.new<words>(puzzle.first, puzzle.may_flip)
  second = Placements.new<words>(puzzle.second, puzzle.may_flip)
  Tables {
    first_margins: Margins.new(first),
    second_margins: Margins.new(second),
    first,
    second,
    puzzle,
  }
}

// Returns false if the piece sizes or a coloring show that no tray has this area.
pub fn Tables.allows_area(self, area: Int) -> Bool {
  (first_size, second_size) = (@puzzle.first.size(), @puzzle.second.size())
  area % first_size == 0
    and area % second_size == 0
    and coloring.allows_counts(@first.darks, area / first_size, @second.darks, area / second_size)
}

pub type Which = first | second

// Lays a piece of one tiling, with its first square at that cell.
pub data Move { which: Which, pose: Int, at: Cell }

pub fn Tables.pieces(self, moves: [Move], which: Which) -> List<Piece> {
  figures = if which is :first { @first.figures[..] } else { @second.figures[..] }
  moves
    .filter(move => move.which == which)
    .map(move => { figures[move.pose].steps.map(step => move.at.plus(step)) })
}

// `free` has every placement that can still go over the cell. It isn't updated as the window's
// sides close in, so it may also have some that now cross them.
data Open<words> { at: Cell, free: Bits<words> }

// `apart` has the keys of some of the open cells, no two of which can be covered by one piece. Each
// of them needs a piece of its own, so there can't be more of them than there are pieces left.
//
// Both lists are stacks. Their cells from `open_from` and `apart_from` on are the current ones, and
// those below are what to go back to.
type Tiling<words> {
  placements: read Placements<words>,
  margins: read Margins<words>,
  board: Board = Board.new(),
  open: List<Open<words>> = [],
  open_from: Int = 0,
  apart: List<Int> = [],
  apart_from: Int = 0,
  pieces_left: Int,
  forecast: Forecast,
}

fn Tiling.new<words>(
  placements: Placements<words>,
  margins: Margins<words>,
  piece_count: Int,
) -> Tiling<words> {
  Tiling {
    placements,
    margins,
    pieces_left: piece_count,
    forecast: Forecast.new(placements.darks, piece_count),
  }
}

// What it takes to undo a move, apart from clearing the piece off the board.
data Mark {
  open_from: Int,
  open_to: Int,
  apart_from: Int,
  apart_to: Int,
  pieces_left: Int,
  forecast: Forecast,
}

inline fn Tiling.mark(self) -> Mark {
  Mark {
    open_from: @open_from,
    open_to: @open.size,
    apart_from: @apart_from,
    apart_to: @apart.size,
    pieces_left: @pieces_left,
    forecast: @forecast,
  }
}

inline fn Tiling.restore(edit self, mark: Mark) {
  @open_from = mark.open_from
  @open.truncate(mark.open_to)
  @apart_from = mark.apart_from
  @apart.truncate(mark.apart_to)
  @pieces_left = mark.pieces_left
  @forecast = mark.forecast
}

// Returns the placements over a cell that also cover one of the cells in `apart`.
inline fn Tiling.reaching_apart(self, cell: Cell) -> Bits<words> {
  var reaching = Bits.empty<words>()
  for other in @apart[@apart_from..] {
    reaching = reaching.union(@placements.relation(key_of(cell) - other).covering)
  }

  reaching
}

// Returns false if the pieces that are left can't cover this cell as well as the others.
inline fn Tiling.add_open(edit self, cell: Open<words>) -> Bool {
  if cell.free.intersection(@reaching_apart(cell.at)).is_empty() {
    if cell.free.is_empty() or @apart.size - @apart_from == @pieces_left { return false }
    @apart.push(key_of(cell.at))
  }

  @open.push(cell)
  true
}

// Updates the open cells for a piece of this tiling. Returns false at a dead end.
inline fn Tiling.close_under(edit self, move: Move) -> Bool {
  placements = @placements
  (from, to) = (@open_from, @open.size)
  @open_from = to
  @apart_from = @apart.size
  @pieces_left -= 1
  for i in from..to {
    cell = @open[i]
    relation = placements.relation(key_of(cell.at) - key_of(move.at))
    if relation.is_under[move.pose] { continue }
    free = cell.free.without(relation.overlapping[move.pose])
    if not @add_open(Open { at: cell.at, free }) { return false }
  }

  true
}

// Opens the cells that a piece of the other tiling adds to the figure. Returns false at a dead end.
inline fn Tiling.open_under(edit self, move: Move, piece: Figure, room: Room) -> Bool {
  for step in piece.steps {
    cell = move.at.plus(step)
    if @board.has(cell) { continue }
    free = @margins.after_origin(cell)
      .intersection(@margins.within(room, cell))
      .without(@placements.blocked_at(cell, @board))
    if not @add_open(Open { at: cell, free }) { return false }
  }

  true
}

inline fn Tiling.toggle(edit self, move: Move) {
  for step in @placements.figures[move.pose].steps { @board.toggle(move.at.plus(step)) }
}

// Lays one of this tiling's pieces. At a dead end it returns false, with the board as it was.
inline fn Tiling.lay(
  edit self,
  edit other: Tiling<words>,
  edit room: Room,
  width: Int,
  move: Move,
) -> Bool {
  placements = @placements
  piece = placements.figures[move.pose]
  @forecast.settle(placements.darks, piece.shading.at(move.at))
  if not @forecast.can_meet(other.forecast) { return false }
  if not @close_under(move) { return false }

  left = move.at.x + piece.bounds.corner.x
  room.left = max(room.left, left + piece.bounds.width - width)
  room.right = min(room.right, left + width - 1)
  if piece.bounds.width > width or not other.open_under(move, piece, room) { return false }

  @toggle(move)
  true
}

// An open cell to branch on. The lowest cost is the best.
data Choice<words> { cell: Open<words>, cost: Int }

const origin = Cell { x: 0, y: 0 }
const nothing_open = Int.max_value()

// Cells with few placements come first, and so do those near the top, where the window's edge soon
// ends a bad start.
inline fn Tiling.best_choice(self) -> Choice<words> {
  // With no piece to spare, each one that's left has to cover one of the cells in `apart`.
  has_no_spare = @apart.size - @apart_from == @pieces_left
  var best = Choice { cell: Open { at: origin, free: Bits.empty<words>() }, cost: nothing_open }
  for cell in @open[@open_from..] {
    free = if has_no_spare { cell.free.intersection(@reaching_apart(cell.at)) } else { cell.free }
    count = free.count()
    cost = if count <= 1 { count } else { (count + cell.at.y) * 127 + cell.at.x }
    if cost < best.cost { best = Choice { cell: Open { at: cell.at, free }, cost } }
  }

  best
}

// A part of the search: all that follows from these moves, apart from the next move's placements
// that are numbered below `resume_at`.
pub data Job { moves: List<Move> = [], resume_at: Int = 0 }

pub type Ending =
  | found(List<Move>)  // These moves make both tilings fill one figure of the full area.
  | left(List<Job>)    // The rest of the job, in order. It's empty if the job was searched in full.

// Works on a job until it has tried `budget` new moves. The whole search of an area is `Job {}`.
pub fn Tables.run(self, area: Int, job: Job, budget: Int) -> Ending {
  require budget > 0

  var growth = Growth.new(self, area)
  for move in job.moves {
    if not growth.make(move) { panic("a job's moves have been made before") }
  }

  growth.budget = budget
  if growth.explore(job.resume_at) {
    :found(take growth.moves)
  } else {
    :left(take growth.postponed)
  }
}

type Growth<words> {
  first: Tiling<words>,
  second: Tiling<words>,
  window: Window,
  room: Room,
  moves: List<Move> = [],
  budget: Int = 0,
  postponed: List<Job> = [],
}

fn Growth.new<words>(tables: Tables<words>, area: Int) -> Growth<words> {
  require area > 0
  require area % tables.puzzle.first.size() == 0, area % tables.puzzle.second.size() == 0

  puzzle = tables.puzzle
  var growth = Growth {
    first: Tiling.new(tables.first, tables.first_margins, area / puzzle.first.size()),
    second: Tiling.new(tables.second, tables.second_margins, area / puzzle.second.size()),
    window: puzzle.window,
    room: Room {
      left: 1 - puzzle.window.width,
      right: puzzle.window.width - 1,
      bottom: puzzle.window.height - 1,
    },
  }

  // Every figure covers the origin, so the search begins by treating that as open.
  growth.first.open.push(Open { at: origin, free: tables.first_margins.after_origin(origin) })
  growth.first.apart.push(0)
  growth
}

// Returns true once both tilings fill one figure of the full area, which `moves` then describes.
fn Growth.explore(edit self, resume_at: Int) -> Bool {
  (first, second) = (@first.best_choice(), @second.best_choice())
  if min(first.cost, second.cost) == nothing_open { return @first.pieces_left == 0 }

  which: Which = if first.cost <= second.cost { :first } else { :second }
  tiling = if which is :first { @first } else { @second }
  cell = if which is :first { first.cell } else { second.cell }
  var free = cell.free.intersection(tiling.margins.within(@room, cell.at))
  placements = tiling.placements
  (first_mark, second_mark, room) = (@first.mark(), @second.mark(), @room)
  while free.pop() is some(placement) {
    if placement < resume_at { continue }
    if @budget == 0 {
      @postponed.push(Job { moves: @moves, resume_at: placement })
      break
    }

    @budget -= 1
    chosen = placements.all[placement]
    move = Move { which, pose: chosen.pose, at: cell.at.minus(chosen.step) }
    if @make(move) {
      if @explore(0) { return true }
      _ = @moves.pop()
      if which is :first { @first.toggle(move) } else { @second.toggle(move) }
    }

    @first.restore(first_mark)
    @second.restore(second_mark)
    @room = room
  }

  false
}

// Returns false if the move is a dead end.
inline fn Growth.make(edit self, move: Move) -> Bool {
  is_alive = match move.which {
    :first => @first.lay(edit @second, edit @room, @window.width, move)
    :second => @second.lay(edit @first, edit @room, @window.width, move)
  }

  if is_alive { @moves.push(move) }
  is_alive
}
