// Grows both tilings together, toward a figure of at most a given area.
//
// Any figure that holds the pieces so far has a piece over each open cell, so it's enough to pick
// one such cell and try every placement there. When no cell is open, the two masks are equal.
//
// This only reaches figures whose pieces are all linked by overlaps. A smallest figure is one of
// those, since a linked group of its pieces would otherwise be a smaller figure.
import ./balance { Weights }
import ./bits { Bits }
import ./coloring { Slack }
import ./extent { Extent, Rules }
import ./grid { Cell }
import ./puzzle { Puzzle }
import ./tactic { Tactic }
import ./tiling { Choice, Front, Kit, Tiling, nothing_open }
import ./tray { Piece }

// All that's worked out for a puzzle and a tactic.
pub type Tables<words> {
  pub readonly puzzle: Puzzle,
  first: Kit<words>,
  second: Kit<words>,
  rules: Rules,
}

pub fn Tables.new<words>(take puzzle: Puzzle, tactic: Tactic) -> Tables<words> {
  Tables {
    first: Kit.new<words>(puzzle.first, puzzle.may_flip, is_first: true, tactic: tactic),
    second: Kit.new<words>(puzzle.second, puzzle.may_flip, is_first: false, tactic: tactic),
    rules: Rules.new(puzzle.window, puzzle.can_mirror(), tactic),
    puzzle,
  }
}

pub inline fn Tables.tactic(self) -> Tactic { @first.guide.tactic }

// A search that's under way can't go on after this.
pub fn Tables.adopt(edit self, tactic: Tactic) {
  @first.adopt(tactic)
  @second.adopt(tactic)
  @rules = Rules.new(@puzzle.window, @puzzle.can_mirror(), tactic)
}

// Returns false if the piece sizes or a coloring show that no tray has this area.
fn Tables.allows_area(self, area: Int) -> Bool {
  (first_size, second_size) = (@puzzle.first.size(), @puzzle.second.size())
  (first, second) = (@first.placements.darks, @second.placements.darks)
  area % first_size == 0
    and area % second_size == 0
    and coloring.allows_counts(first, area / first_size, second, area / second_size)
}

// Returns the least area that's allowed. Each test is for a multiple of something, so the others
// are this one's multiples.
pub fn Tables.area_step(self) -> Int {
  (first_size, second_size) = (@puzzle.first.size(), @puzzle.second.size())
  common = first_size * second_size / first_size.gcd(second_size)
  var area = common
  while not @allows_area(area) { area += common }
  area
}

type Which = first | second

// The state of the search after some moves, apart from what's in the tilings' boards and stacks.
type Node<words> {
  first: Front,
  second: Front,
  first_weights: Weights = Weights.new(),
  second_weights: Weights = Weights.new(),
  slack: Slack,
  extent: Extent,
  which: Which,          // the tiling that moves next
  cell: Cell,            // the open cell that it covers
  untried: Bits<words>,  // the placements that are still to be tried there
  move: Move,            // the one that's being tried
}

// A piece, with its first square at that cell.
data Move { pose: Int, at: Cell }

pub type Status = growing | exhausted | found

// A depth-first search, which can be paused and divided. The nodes up to `depth` are its path.
pub type Growth<words> {
  pub readonly status: Status = :growing,
  area: i16,
  first: Tiling<words>,
  second: Tiling<words>,
  nodes: List<Node<words>>,
  depth: Size = 0,
}

// Every figure covers the origin, so the search begins with the first tiling's piece there.
pub fn Growth.new<words>(tables: Tables<words>, area: Int) -> Growth<words> {
  require area > 0
  require area % tables.puzzle.first.size() == 0, area % tables.puzzle.second.size() == 0

  (first, second) = (tables.first, tables.second)
  first_count = area / tables.puzzle.first.size()
  second_count = area / tables.puzzle.second.size()
  origin = Cell { x: 0, y: 0 }
  extent = Extent.new(tables.rules)
  room = extent.room(tables.rules) else panic("a window has room for one cell")
  margins = first.guide.margins
  root = Node {
    first: Front.new(first_count),
    second: Front.new(second_count),
    slack: Slack.new(first.placements.darks, first_count, second.placements.darks, second_count),
    extent,
    which: :first,
    cell: origin,
    untried: margins.after_origin(origin).intersection(margins.within(room, origin)),
    move: Move { pose: 0, at: origin },
  }

  Growth { area: i16(area), first: Tiling.new<words>(), second: Tiling.new<words>(), nodes: [root] }
}

// Searches until its status changes, or it has tried `budget` moves. Returns how many it tried.
pub simd fn Growth.run(edit self, tables: Tables<words>, budget: Int) -> Int {
  var tried = 0
  while @status is :growing {
    depth = @depth
    if @nodes[depth].untried.is_empty() {
      if depth == 0 { @status = :exhausted } else { @step_back(tables) }
      continue
    }

    if tried == budget { break }
    tried += 1
    if depth + 1 == @nodes.size { @nodes.push(@nodes[depth]) }
    if @try_next(tables) {
      @toggle(tables)
      @depth += 1
    }
  }

  tried
}

inline fn Growth.step_back(edit self, tables: Tables<words>) {
  @depth -= 1
  @toggle(tables)
}

// Puts the current node's piece on its board, or takes it off again.
inline fn Growth.toggle(edit self, tables: Tables<words>) {
  node = @nodes[@depth]
  match node.which {
    :first => @first.toggle(tables.first, node.move.pose, node.move.at)
    :second => @second.toggle(tables.second, node.move.pose, node.move.at)
  }
}

// Tries the current node's next placement, and fills in the node after it. Returns false at a dead
// end.
inline fn Growth.try_next(edit self, tables: Tables<words>) -> Bool {
  depth = @depth
  outcome =
    try_move(tables, @area, edit @first, edit @second, edit @nodes[depth], edit @nodes[depth + 1])
  if outcome is :found { @status = :found }
  outcome is not :exhausted
}

inline fn try_move<words>(
  tables: Tables<words>,
  area: i16,
  edit first: Tiling<words>,
  edit second: Tiling<words>,
  edit node: Node<words>,
  edit next: Node<words>,
) -> Status {
  kit = if node.which is :first { tables.first } else { tables.second }
  placement = kit.placements.all[node.untried.pop() else panic("a placement is untried")]
  (pose, at) = (placement.pose, node.cell.minus(placement.step))
  node.move = Move { pose, at }
  (piece, outline) = (kit.placements.figures[pose], kit.guide.outlines[pose])
  next.slack = node.slack.after(kit.tolls[pose], at)
  if next.slack.is_overdrawn() { return :exhausted }

  seen = tables.tactic().view(at)
  next.extent = node.extent.with_piece(outline, at, seen)
  if not next.extent.fits(tables.rules) { return :exhausted }
  var room = next.extent.room(tables.rules) else return :exhausted
  (next.first_weights, next.second_weights) = (node.first_weights, node.second_weights)
  top_row = seen.y + outline.top
  match node.which {
    :first => {
      next.second =
        second.open_under(tables.second, node.second, piece, at, room) else return :exhausted
      next.first = first.close_under(tables.first, node.first, pose, at) else return :exhausted
      next.first_weights.add(kit.guide.profiles[pose], top_row)
    }
    :second => {
      next.first =
        first.open_under(tables.first, node.first, piece, at, room) else return :exhausted
      next.second = second.close_under(tables.second, node.second, pose, at) else return :exhausted
      next.second_weights.add(kit.guide.profiles[pose], top_row)
    }
  }

  first_weights = first.least_weights(tables.first, next.first, next.first_weights)
  second_weights = second.least_weights(tables.second, next.second, next.second_weights)
  next.extent.max_bottom = first_weights.greatest_extent(
    area,
    second_weights.greatest_extent(area, node.extent.max_bottom),
  )
  room = next.extent.room(tables.rules) else return :exhausted

  first_choice = first.best_choice(tables.first, next.first, room)
  second_choice = second.best_choice(tables.second, next.second, room)
  next.which = if first_choice.cost <= second_choice.cost { :first } else { :second }
  choice = if next.which is :first { first_choice } else { second_choice }
  (next.cell, next.untried) = (choice.cell, choice.free)
  if choice.cost == nothing_open {
    :found
  } else if choice.free.is_empty() {
    :exhausted
  } else {
    :growing
  }
}

// Returns the depth of the first node whose untried placements could be given away, if there is
// one. The shallower it is, the more work they're likely to be.
pub fn Growth.spare_depth(self) -> Int? {
  @nodes[..@depth].find_where(node => not node.untried.is_empty())
}

// Gives that node's untried placements to a new search.
pub fn Growth.divide(edit self, tables: Tables<words>) -> Growth<words> {
  depth = @spare_depth() else panic("there's work to spare")
  var other = copy self
  while other.depth > depth { other.step_back(tables) }
  @nodes[depth].untried = Bits.empty<words>()
  other
}

pub fn Growth.covered_area(self, tables: Tables<words>) -> Int {
  @nodes[..@depth].count(node => node.which is :first) * tables.puzzle.first.size()
}

// Returns each tiling's pieces so far.
pub fn Growth.pieces(self, tables: Tables<words>) -> (List<Piece>, List<Piece>) {
  var first = List<Piece>(), second = List<Piece>()
  for node in @nodes[..@depth] {
    kit = if node.which is :first { tables.first } else { tables.second }
    piece = kit.placements.figures[node.move.pose].steps.map(step => node.move.at.plus(step))
    if node.which is :first { first.push(piece) } else { second.push(piece) }
  }

  (first, second)
}
