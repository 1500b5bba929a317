// Grows both tilings together, toward a figure of at most a given area.
//
// Any figure that holds the pieces so far has a piece over each open cell, so it's enough to pick
// one such cell and try every placement there. When no cell is open, the two masks are equal.
//
// The pieces that are laid in that way are all linked by overlaps. What happens once the masks are
// equal depends on the goal, and goal.stet says why that's enough.
//
// What --solid adds to the search is in growth/solid.stet, and what --min-area adds is in
// growth/joining.stet. A search with neither option calls nothing there.
import ./balance { Weights }
import ./bits { Bits }
import ./coloring { Slack }
import ./enclosure
import ./extent { Extent, Room }
import ./grid { Cell }
import ./kit { Lay }
import ./pair { TilingPair }
import ./placements { PoseNumber }
import ./spot { Spot, Step }
import ./tables { Tables }
import ./tiling { Front, Open, Tiling, nothing_open }
import ./wood { Wood }

part growth/joining, growth/solid

// The first tiling, or the second.
type TilingNumber = Int where 0 <= it <= 1

// The state of the search after some moves, apart from what's in the tilings' boards and stacks.
type Node<words> {
  fronts: [Front; 2],
  laid: [Weights; 2] = [Weights.new(); 2],  // what each tiling's pieces weigh
  slack: Slack,
  extent: Extent,
  mover: TilingNumber,     // the tiling that moves next
  cell: Open<words>,       // the cell that it covers, and the placements that are still to be tried
  move: Move,              // the one that's being tried
  may_skip: Bool = false,  // Leaving the cell as wood is still to be tried too.
}

fn Node.room(self, tables: Tables<words>) -> Room {
  @extent.room(tables.rules) else panic("a move that leaves no room is a dead end")
}

fn Node.has_untried(self) -> Bool { @may_skip or not @cell.free.is_empty() }

fn Node.give_up(edit self) { (@cell.free, @may_skip) = (Bits.empty<words>(), false) }

// A piece, with its first square at that spot.
data Move { pose: PoseNumber, at: Spot }

pub type Status = growing | exhausted | found

// A depth-first search, which can be paused and divided. The nodes up to `depth` are its path.
pub type Growth<words> {
  pub readonly status: Status = :growing,
  pub readonly area: u16,
  tilings: [Tiling<words>; 2],
  nodes: List<Node<words>>,
  depth: Size = 0,
  wood: Wood = Wood.new(),
}

// Every figure covers the origin, so the search begins with the first tiling's piece there.
pub fn Growth.new<words>(tables: Tables<words>, area: Int) -> Growth<words> {
  require area > 0
  require area % tables.puzzle.first.size() == 0, area % tables.puzzle.second.size() == 0

  (first, second) = (tables.kits[0], tables.kits[1])
  first_count = area / tables.puzzle.first.size()
  second_count = area / tables.puzzle.second.size()
  spot = Spot.origin()
  extent = Extent.new(tables.rules)
  room = extent.room(tables.rules) else panic("a window has room for one cell")
  free =
    first.margins.after_origin(spot.seen()).intersection(first.margins.within(room, spot.seen()))
  root = Node {
    fronts: [Front.new(first_count), Front.new(second_count)],
    slack: Slack.new(first.placements.darks, first_count, second.placements.darks, second_count),
    extent,
    mover: 0,
    cell: Open { free, spot },
    move: Move { pose: 0, at: spot },
  }

  Growth { area: u16(area), tilings: [Tiling.new<words>(), Tiling.new<words>()], nodes: [root] }
}

// Searches until its status changes, or it has tried `budget` moves. Returns how many it tried.
pub fn Growth.run(edit self, tables: Tables<words>, budget: Int) -> Int {
  var tried = 0, depth = @depth
  while @status is :growing {
    if @nodes[depth].cell.free.is_empty() {
      if @nodes[depth].may_skip {
        @skip(tables, depth)
      } else if depth == 0 {
        @status = :exhausted
      } else {
        depth -= 1
        @toggle(tables, depth)
      }

      continue
    }

    if tried == budget { break }
    tried += 1
    if depth + 1 == @nodes.size { @nodes.push(@nodes[depth]) }
    status = try_move(tables, @area, edit @tilings, edit @nodes[depth], edit @nodes[depth + 1])
    if status is :exhausted { continue }
    @toggle(tables, depth)
    depth += 1
    @nodes[depth].may_skip = false
    @follow_move(tables, depth, are_masks_equal: status is :found)
  }

  @depth = depth
  tried
}

// Decides what to do at the node that a move has just led to. Unless one of these cases applies,
// it branches on the open cell that the move chose.
inline fn Growth.follow_move(edit self, tables: Tables<words>, depth: Int, are_masks_equal: Bool) {
  if tables.goal is :at_least(_) and @covers_wood(tables, depth - 1) {
    // With --min-area, the trays that have that cell were tried before it was left out.
    @nodes[depth].give_up()
  } else if tables.puzzle.must_be_solid and @leaves_an_island(tables, depth) {
    // With --solid, every tray from here on would have that island.
    @nodes[depth].give_up()
  } else if are_masks_equal {
    @end_group(tables, depth)
  } else if tables.goal is :at_least(least) {
    // With --min-area, a gap beside the figure may have to be settled before the open cell.
    @spread(tables, depth, least, has_open: true)
  }
}

// The masks are equal, so the figure is either a tray that's wanted, or needs another group.
fn Growth.end_group(edit self, tables: Tables<words>, depth: Int) {
  @nodes[depth].give_up()
  if tables.puzzle.must_be_solid and @first_enclosed(depth) is some(cell) {
    // With --solid, it's only a tray once another group has filled that island.
    if tables.goal.fills_islands() { @branch_on(tables, depth, cell) }
  } else if tables.goal.wants(@area_at(tables, depth)) {
    @status = :found
  } else if tables.goal is :at_least(least) {
    // With --min-area, it's still too small, so another group has to join it.
    @spread(tables, depth, least, has_open: false)
  }
}

// Has the node branch on a cell that neither tiling covers, in the one with fewer placements there.
fn Growth.branch_on(edit self, tables: Tables<words>, depth: Int, cell: Cell) {
  edit node = @nodes[depth]
  (spot, room) = (Spot.origin().plus(Step.of(cell, tables.tactic)), node.room(tables))
  var free = [Bits.empty<words>(); 2]
  for number, front in node.fronts {
    if front.pieces_left == 0 { continue }
    free[number] = tiling.placements_over(tables.kits[number], @tilings[number].board, spot, room)
  }

  node.mover = Int(free[1].count() < free[0].count())
  node.cell = Open { free: free[node.mover], spot }
}

// Puts a node's piece on its board, or takes it off again.
inline fn Growth.toggle(edit self, tables: Tables<words>, depth: Int) {
  node = @nodes[depth]
  @tilings[node.mover].toggle(tables.kits[node.mover].templates[node.move.pose], node.move.at)
}

// Tries a node's next placement, and fills in the node after it unless that's a dead end.
// It's quicker as a function of its own, which it stays as long as its caller isn't `simd`.
simd fn try_move<words>(
  tables: Tables<words>,
  area: u16,
  edit tilings: [Tiling<words>; 2],
  edit node: Node<words>,
  edit next: Node<words>,
) -> Status {
  (own, other) = (node.mover, 1 - node.mover)
  kit = tables.kits[own]
  Lay { pose, step } = kit.lays[node.cell.free.pop() else panic("a placement is untried")]
  (template, at) = (kit.templates[pose], node.cell.spot.minus(step))
  node.move = Move { pose, at }
  next.slack = node.slack.after(template.toll, at.on_board())
  next.extent = node.extent.with_piece(template.outline, at.cell(), at.seen())
  if next.slack.is_overdrawn() | (not next.extent.fits(tables.rules)) { return :exhausted }

  // The room is narrowed as soon as it can be, since that ends many moves before they cost much.
  var laid = node.laid[own]
  laid.add(template.profile, at.seen().y + template.outline.top)
  next.extent.max_bottom = laid.greatest_extent(area, node.extent.max_bottom)
  var room = next.extent.room(tables.rules) else return :exhausted
  is_alive = tilings[other].open_under(
    tables.kits[other],
    node.fronts[other],
    edit next.fronts[other],
    template,
    at,
    room,
  ) and tilings[own].close_under(kit, node.fronts[own], edit next.fronts[own], pose, at)
  if not is_alive { return :exhausted }

  next.laid[own] = laid
  next.laid[other] = node.laid[other]
  weights = next.fronts[0].least_weights(tables.kits[0], next.laid[0])
    .max(next.fronts[1].least_weights(tables.kits[1], next.laid[1]))
  next.extent.max_bottom = weights.greatest_extent(area, next.extent.max_bottom)
  room = next.extent.room(tables.rules) else return :exhausted
  choose_cell(tables, tilings, edit next, room)
}

// Has the node branch on the best of its open cells, if it has any.
inline fn choose_cell<words>(
  tables: Tables<words>,
  tilings: [Tiling<words>; 2],
  edit node: Node<words>,
  room: Room,
) -> Status {
  first = tilings[0].best_choice(tables.kits[0], node.fronts[0], room, tables.tactic.row_cost)
  second = tilings[1].best_choice(tables.kits[1], node.fronts[1], room, tables.tactic.row_cost)
  if min(first, second) == nothing_open { return :found }

  mover: TilingNumber = Int(tiling.cost_of(second) < tiling.cost_of(first))
  choice = if mover == 0 { first } else { second }
  node.mover = mover
  node.cell = tilings[mover].chosen(tables.kits[mover], node.fronts[mover], room, choice)
  if node.cell.free.is_empty() { :exhausted } else { :growing }
}

// Returns the depth of the first node whose untried placements could be given away, if there is
// one. The shallower it is, the more work they're likely to be.
pub fn Growth.spare_depth(self) -> Int? { @nodes[..@depth].find_where(node => node.has_untried()) }

// Returns a search that has nothing to do, until it's given some.
pub fn Growth.idle<words>() -> Growth<words> {
  Growth {
    status: :exhausted,
    area: 0,
    tilings: [Tiling.new<words>(), Tiling.new<words>()],
    nodes: [],
  }
}

// Gives that node's untried placements to another search, which reuses its own memory for them.
pub fn Growth.hand_over(edit self, edit other: Growth<words>, tables: Tables<words>) {
  require other.status is :exhausted
  require @status is :growing
  claim other.area == @area and @area == old @area

  depth = @spare_depth() else panic("there's work to spare")
  (other.status, other.area, other.depth) = (:growing, @area, depth)
  other.nodes.clear()
  other.nodes.extend(@nodes[..=depth])
  for number, edit tiling in other.tilings {
    tiling.reset(@tilings[number], @nodes[depth].fronts[number])
  }

  for earlier in 0..depth { other.toggle(tables, earlier) }
  other.wood = @wood
  @nodes[depth].give_up()
}

fn Growth.area_at(self, tables: Tables<words>, depth: Int) -> Int {
  Int(@area) - @nodes[depth].fronts[0].pieces_left * tables.puzzle.first.size()
}

pub fn Growth.covered_area(self, tables: Tables<words>) -> Int { @area_at(tables, @depth) }

// Returns each tiling's pieces so far.
pub fn Growth.pieces(self, tables: Tables<words>) -> TilingPair {
  var pair = TilingPair {}
  for node in @nodes[..@depth] {
    figure = tables.kits[node.mover].placements.figures[node.move.pose]
    piece = figure.steps.map(step => node.move.at.cell().plus(step))
    if node.mover == 0 { pair.first.push(piece) } else { pair.second.push(piece) }
  }

  pair
}
