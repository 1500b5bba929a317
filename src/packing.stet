// Packs small trays side by side into a large one. That takes no search, so it reaches areas that a
// search never would. It's greedy, and may fail in a crowded window, which then rules nothing out.
import ./bits { Board }
import ./effort { Effort, effort_to_pack }
import ./enclosure
import ./grid { Bounds, Cell, Pose }
import ./pair { TilingPair }
import ./puzzle { Puzzle, Window }
import ./shape { all_poses }
import ./tray { Tray }

// A small tray in one pose. Its cells are counted from its first one in reading order.
type Block { cells: List<Cell>, bounds: Bounds, tilings: TilingPair }

fn Block.of(part: Tray, pose: Pose) -> Block {
  turned = part.cells.map(cell => pose.apply(cell))
  start = turned.min_by(cell => (cell.y, cell.x)) else panic("a tray has cells")

  // They keep the tray's order, in which a block that doesn't fit is noticed sooner.
  cells = turned.map(cell => cell.minus(start))
  tilings = part.tilings.moved(cell => pose.apply(cell).minus(start))
  Block { bounds: Bounds.around(cells), cells, tilings }
}

// Some small trays, and the areas up to a limit that they add up to, with any number of each.
pub type Stock { limit: Int, parts: List<Tray> = [], pub readonly sums: Set<Int> = Set() }
  claim are_closed(@sums, @limit)

// The sum of two of them is one too. A search that passes over them relies on that (goal.stet).
spec fn are_closed(sums: Set<Int>, limit: Int) -> Bool {
  every a in sums {
    a > 0 and every b in sums { a + b > limit or sums.has(a + b) }
  }
}

pub fn Stock.new(limit: Int) -> Stock { Stock { limit } }

pub fn Stock.add(edit self, take part: Tray) {
  @sums = with_part(@sums, part.area(), @limit)
  @parts.push(part)
}

fn with_part(sums: Set<Int>, area: Int, limit: Int) -> Set<Int> {
  require area > 0
  proved require are_closed(sums, limit)
  claim are_closed(result, limit)

  var more = sums, total = area
  while total <= limit {
    // This is all that `sums_add_up` needs to know about the new sums.
    invariant total >= area and is_extended(more, sums, area, total)

    if total == area or more.has(total - area) { more.add(total) }
    total += 1
  }

  prove every a in more {
    every b in more { a > 0 and (a + b > limit or more.has(a + b)) }
  } by {
    sums_add_up(more, sums, area, limit, total, a, b)
  }

  more
}

// `more` has the earlier sums, and those below `end` that are made by adding that area.
spec fn is_extended(more: Set<Int>, sums: Set<Int>, area: Int, end: Int) -> Bool {
  every n: Int {
    more.has(n) == (sums.has(n) or (area <= n < end and (n == area or more.has(n - area))))
  }
}

proof fn sums_add_up(
  more: Set<Int>,
  sums: Set<Int>,
  area: Int,
  limit: Int,
  end: Int,
  a: Int,
  b: Int,
) {
  require area > 0, end > limit, are_closed(sums, limit), is_extended(more, sums, area, end)
  require more.has(a), more.has(b)
  decreases a + b
  claim a > 0 and b > 0 and (a + b > limit or more.has(a + b))

  if a + b > limit { return }
  if more.has(a - area) {
    sums_add_up(more, sums, area, limit, end, a - area, b)
  } else if more.has(b - area) {
    sums_add_up(more, sums, area, limit, end, a, b - area)
  }
}

expect with_part(with_part(Set(), 4, 17), 10, 17) == Set.of([4, 8, 10, 12, 14, 16])

// Returns both tilings of a tray with that area, which fits in the window one way round or the
// other.
pub fn Stock.pack(self, puzzle: Puzzle, area: Int, charge: fn(Effort) -> Bool) -> TilingPair? {
  if not @sums.has(area) { return none }
  var blocks = @blocks(puzzle.may_flip)
  order = @choose_parts(area)
  for _ in 0..blocks[0].size {
    for frame in frames(puzzle.window, area) {
      if not charge(effort_to_pack(area)) { return none }
      var packing = Packing { frame, must_be_solid: puzzle.must_be_solid }
      if packing.add(blocks[order[0]][..1]) and order[1..].all(part => packing.add(blocks[part])) {
        return packing.tilings
      }
    }

    // The next pose gets to go first.
    for edit choices in blocks { choices.push(choices.remove(0)) }
  }

  none
}

// Makes up that area beside a rectangle, which is in the window's top left corner. Returns the
// parts' pieces, and not the rectangle's.
pub fn Stock.pack_beside(self, puzzle: Puzzle, rectangle: Window, area: Int) -> TilingPair? {
  var packing = Packing {
    frame: puzzle.window,
    must_be_solid: puzzle.must_be_solid,
    height: rectangle.height,
  }

  for y in 0..rectangle.height {
    for x in 0..rectangle.width { packing.board.toggle(Cell { x, y }) }
  }

  blocks = @blocks(puzzle.may_flip)
  if not @choose_parts(area - rectangle.area()).all(part => packing.add(blocks[part])) {
    return none
  }

  packing.tilings
}

// Returns each part in every pose that's allowed.
fn Stock.blocks(self, may_flip: Bool) -> List<List<Block>> {
  poses = all_poses.filter(pose => may_flip or not pose.is_flipped)
  @parts.map(part => poses.map(pose => Block.of(part, pose)))
}

// Returns the numbers of some parts that add up to the area. Small ones pack best, so it takes as
// many of those as it can, and they come last.
fn Stock.choose_parts(self, area: Int) -> List<Int> {
  var chosen = List<Int>(), left = area
  while left > 0 {
    number = @parts.find_where(part => part.area() == left or @sums.has(left - part.area()))
      else panic("a sum is made of parts")
    chosen.push(number)
    left -= @parts[number].area()
  }

  chosen.reversed()
}

// Returns ever larger rectangles that fit in the window, so that the tray comes out compact.
fn frames(window: Window, area: Int) -> List<Window> {
  Window { width: short, height: long } = window.upright()
  var all = List<Window>()
  for side in 1..=long {
    if min(side, short) * side < area { continue }
    all.push(Window { width: min(side, short), height: side })
    if side > short { all.push(Window { width: side, height: short }) }
  }

  all
}

type Packing {
  frame: Window,
  must_be_solid: Bool,
  board: Board = Board.new(),
  height: Int = 0,
  last_top: Int = 0,  // the top row of the last block
  tilings: TilingPair = TilingPair {},
}

// Lays one of the blocks at the first cell where it can go. Returns false if there's none.
fn Packing.add(edit self, choices: [Block]) -> Bool {
  // The rows that are well above the last block have been tried already.
  reach = max(choices[0].bounds.width, choices[0].bounds.height)
  for y in max(@last_top - reach, 0)..=min(@height, @frame.height - 1) {
    for x in 0..@frame.width {
      at = Cell { x, y }
      if @board.has(at) { continue }
      for block in choices {
        if @lay(block, at) { return true }
      }
    }
  }

  false
}

fn Packing.has(self, cell: Cell) -> Bool {
  0 <= cell.x < @frame.width and 0 <= cell.y < @frame.height and @board.has(cell)
}

// Returns false, and changes nothing, unless the block makes a tray with what's there.
fn Packing.lay(edit self, block: Block, at: Cell) -> Bool {
  (left, bottom) = (at.x + block.bounds.corner.x, at.y + block.bounds.height)
  if left < 0 or left + block.bounds.width > @frame.width or bottom > @frame.height { return false }
  if block.cells.any(cell => @board.has(at.plus(cell))) { return false }
  touches = block.cells.any(cell => at.plus(cell).neighbors().any(beside => @has(beside)))
  if @height > 0 and not touches { return false }

  var board = @board
  for cell in block.cells { board.toggle(at.plus(cell)) }
  bounds = Bounds { corner: Cell { x: 0, y: 0 }, width: @frame.width, height: max(@height, bottom) }
  if @must_be_solid and enclosure.enclosed(board, board, bounds).any(row => row != 0) {
    return false
  }

  (@board, @height, @last_top) = (board, bounds.height, at.y)
  @tilings.append(block.tilings.moved(cell => at.plus(cell)))
  true
}
