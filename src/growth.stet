// Grows both tilings together, toward a figure of at most a given area.
//
// Any figure that holds the pieces so far has a piece over each open cell, so it's enough to pick
// one such cell and try every placement there. When no cell is open, the two masks are equal.
//
// This only reaches figures whose pieces are all linked by overlaps. A smallest figure is one of
// those, since a linked group of its pieces would otherwise be a smaller figure.
import ./balance { Weights }
import ./coloring { Slack }
import ./extent { Extent, Rules }
import ./grid { Cell }
import ./margins { Room }
import ./puzzle { Puzzle }
import ./tiling { Front, Kit, Tiling, nothing_open }
import ./tray { Piece }

// All that's worked out once for a puzzle.
pub type Tables<words> {
  pub readonly puzzle: Puzzle,
  first: Kit<words>,
  second: Kit<words>,
  rules: Rules,
}

pub fn Tables.new<words>(take puzzle: Puzzle) -> Tables<words> {
  Tables {
    first: Kit.new<words>(puzzle.first, puzzle.may_flip, is_first: true),
    second: Kit.new<words>(puzzle.second, puzzle.may_flip, is_first: false),
    rules: Rules.new(puzzle.window, puzzle.can_mirror()),
    puzzle,
  }
}

// Returns false if the piece sizes or a coloring show that no tray has this area.
pub fn Tables.allows_area(self, area: Int) -> Bool {
  (first_size, second_size) = (@puzzle.first.size(), @puzzle.second.size())
  (first, second) = (@first.placements.darks, @second.placements.darks)
  area % first_size == 0
    and area % second_size == 0
    and coloring.allows_counts(first, area / first_size, second, area / second_size)
}

pub type Which = first | second

// Lays a piece of one tiling, with its first square at that cell.
pub data Move { which: Which, pose: Int, at: Cell }

pub fn Tables.pieces(self, moves: [Move], which: Which) -> List<Piece> {
  kit = if which is :first { @first } else { @second }
  moves.filter(move => move.which == which).map(move => {
    kit.placements.figures[move.pose].steps.map(step => move.at.plus(step))
  })
}

// A part of the search: all that follows from these moves, apart from the next move's placements
// that are numbered below `resume_at`.
pub data Job { moves: List<Move> = [], resume_at: Int = 0 }

pub type Ending =
  | found(List<Move>)  // These moves make both tilings fill one figure.
  | left(List<Job>)    // The rest of the job, in order. It's empty if the job was searched in full.

// Works on a job until it has tried `budget` new moves. The whole search of an area is `Job {}`.
pub simd fn Tables.run(self, area: Int, job: Job, budget: Int) -> Ending {
  require budget > 0

  var growth = Growth {
    first: Tiling.new(@first),
    second: Tiling.new(@second),
    rules: @rules,
    area: i16(area),
    budget,
  }

  var node = @root(area)
  growth.first.open_origin(edit node.first)
  for move in job.moves {
    before = node
    if not growth.make(before, move, edit node) { panic("a job's moves have been made before") }
  }

  if growth.explore(node, job.resume_at) {
    :found(take growth.moves)
  } else {
    :left(take growth.postponed)
  }
}

// The state of the search after some moves, apart from what's in the tilings' boards and stacks.
type Node {
  first: Front,
  second: Front,
  first_weights: Weights = Weights.new(),
  second_weights: Weights = Weights.new(),
  slack: Slack,
  extent: Extent,
  room: Room,
}

fn Tables.root(self, area: Int) -> Node {
  require area > 0
  require area % @puzzle.first.size() == 0, area % @puzzle.second.size() == 0

  (first_count, second_count) = (area / @puzzle.first.size(), area / @puzzle.second.size())
  extent = Extent.new(@puzzle.window)
  Node {
    first: Front.new(first_count),
    second: Front.new(second_count),
    slack: Slack.new(@first.placements.darks, first_count, @second.placements.darks, second_count),
    extent,
    room: extent.room(@rules) else panic("a window has room for one cell"),
  }
}

type Growth<words> {
  first: Tiling<words>,
  second: Tiling<words>,
  rules: Rules,
  area: i16,
  budget: Int,
  moves: List<Move> = [],
  postponed: List<Job> = [],
}

// Returns true once both tilings fill one figure, which `moves` then describes.
simd fn Growth.explore(edit self, node: Node, resume_at: Int) -> Bool {
  first = @first.best_choice(node.first, node.room)
  second = @second.best_choice(node.second, node.room)
  if min(first.cost, second.cost) == nothing_open { return true }

  which: Which = if first.cost <= second.cost { :first } else { :second }
  kit = if which is :first { @first.kit } else { @second.kit }
  choice = if which is :first { first } else { second }
  var free = copy choice.free, next = node
  while free.pop() is some(number) {
    if number < resume_at { continue }
    if @budget == 0 {
      @postponed.push(Job { moves: @moves, resume_at: number })
      break
    }

    @budget -= 1
    placement = kit.placements.all[number]
    move = Move { which, pose: placement.pose, at: choice.cell.minus(placement.step) }
    if @make(node, move, edit next) {
      if @explore(next, 0) { return true }
      _ = @moves.pop()
      @toggle(move)
    }
  }

  false
}

// Sets `next` to what follows from a move. Returns false at a dead end, with the boards unchanged.
inline fn Growth.make(edit self, node: Node, move: Move, edit next: Node) -> Bool {
  kit = if move.which is :first { @first.kit } else { @second.kit }
  (piece, footprint) = (kit.placements.figures[move.pose], kit.footprints[move.pose])
  next.slack = node.slack.after(footprint.toll, move.at)
  if next.slack.is_overdrawn() { return false }

  next.extent = node.extent.with_piece(footprint.outline, move.at)
  room = next.extent.room(@rules) else return false
  (next.first_weights, next.second_weights) = (node.first_weights, node.second_weights)
  top_row = move.at.y + footprint.outline.top
  match move.which {
    :first => {
      next.second = @second.open_under(node.second, piece, move.at, room) else return false
      next.first = @first.close_under(node.first, move.pose, move.at) else return false
      next.first_weights.add(footprint.profile, top_row)
    }
    :second => {
      next.first = @first.open_under(node.first, piece, move.at, room) else return false
      next.second = @second.close_under(node.second, move.pose, move.at) else return false
      next.second_weights.add(footprint.profile, top_row)
    }
  }

  first = @first.least_weights(next.first, next.first_weights)
  second = @second.least_weights(next.second, next.second_weights)
  next.extent.max_bottom =
    first.greatest_extent(@area, second.greatest_extent(@area, node.extent.max_bottom))
  next.room = next.extent.room(@rules) else return false

  @toggle(move)
  @moves.push(move)
  true
}

inline fn Growth.toggle(edit self, move: Move) {
  match move.which {
    :first => @first.toggle(move.pose, move.at)
    :second => @second.toggle(move.pose, move.at)
  }
}
