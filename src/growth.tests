import ./goal { Goal }
import ./helpers { pieces_of, puzzle_of, riddled_figure, solid }
import ./island
import ./placements
import ./planted { Kind, Planted }
import ./puzzle { Puzzle, Window }
import ./tactic { slanted, tactics }

test "a branch ends once its open cells need more pieces than are left" {
  // Counting pieces alone takes over half a million moves.
  tables = Tables.new<1>(puzzle_of("I5 U5", true), slanted)
  var growth = Growth.new(tables, 45)
  _ = growth.run(tables, 100_000)
  expect growth.status is :exhausted
}

test "a branch toward a solid tray ends once it encloses a cell that can't be covered" {
  // Waiting for the masks to be equal takes millions of moves, for an area of just 64.
  tables = Tables.new<1>(solid(puzzle_of(each("xxx/x.x/xxx I2", "I2 xxx/x.x/xxx"), false)), slanted)
  var growth = Growth.new(tables, 4096)
  _ = growth.run(tables, 100)
  expect growth.status is :exhausted
}

test "a branch that has to fill its window ends at a gap near the top" {
  // Waiting for each group to end takes millions of moves.
  var tables = Tables.new<1>(puzzle_of("L3 W5", false, width: 6, height: 10), slanted)
  tables.aim_at(:at_least(60))
  var growth = Growth.new(tables, 60)
  _ = growth.run(tables, 10_000)
  expect growth.status is :exhausted
}

test "the parts of a search that's paused and divided add up to the whole" {
  tables =
    Tables.new<1>(puzzle_of(each("I5 U5", "T5 W5", "X5 L5"), each(false, true)), each(tactics))
  turn = each(1, 7)
  var parts: List<Growth<1>> = [Growth.new(tables, 35)], finished = List<Growth<1>>(), moves = 0
  while not parts.is_empty() {
    var part = parts.remove(0)
    moves += part.run(tables, turn)
    if part.status is :exhausted {
      finished.push(part)
      continue
    }

    if part.spare_depth() is not none {
      var other = finished.pop() else Growth.idle<1>()
      part.hand_over(edit other, tables)
      parts.push(other)
    }

    parts.push(part)
  }

  var whole = Growth.new(tables, 35)
  expect whole.run(tables, moves + 1) == moves and whole.status is :exhausted
}

// Steers the search down the one branch that leads to this tray, and expects nothing to cut it off.
// That takes a move for each piece, so it works at any size. It also shows each wrong cut, where a
// whole search would only show one that left no other tray of that area.
fn expect_to_reach<words>(tables: Tables<words>, tray: Planted, area: Int) {
  var growth = Growth.new(tables, area), spare = Growth.idle<words>()
  cells = Set.of(tray.cells())
  while growth.status is :growing {
    depth = growth.depth
    while growth.nodes[depth].may_skip and not cells.has(growth.nodes[depth].cell.spot.cell()) {
      growth.skip(tables, depth)
    }

    growth.nodes[depth].may_skip = false
    wanted = placement_in(tray, tables, growth.nodes[depth])
    expect growth.nodes[depth].cell.free.intersection(wanted) == wanted
    growth.nodes[depth].cell.free = wanted
    expect growth.run(tables, 1) == 1 and growth.depth == depth + 1

    // Now and then, the move is made again by a search that it's handed over to.
    if depth % 13 == 5 and growth.status is :growing {
      growth.nodes[depth].cell.free = wanted
      spare.status = :exhausted
      growth.hand_over(edit spare, tables)
      swap(edit growth, edit spare)
      expect growth.run(tables, 1) == 1 and growth.depth == depth + 1
    }
  }

  expect growth.status is :found and growth.covered_area(tables) == tray.cells().size
}

// Returns the placement that's the tray's own piece over the node's cell.
fn placement_in<words>(tray: Planted, tables: Tables<words>, node: Node<words>) -> Bits<words> {
  cell = node.cell.spot.cell()
  piece = tray.tilings[node.mover].first_where(piece => piece.has(cell))
    else panic("the search is outside the tray")
  options = tables.kits[node.mover].placements
  var found = Bits.empty<words>()
  for number, placement in options.all {
    at = cell.minus(placement.step)
    if options.figures[placement.pose].steps.all(step => piece.has(at.plus(step))) {
      found.add(number)
    }
  }

  expect found.count() == 1
  found
}

// The limits are first as tight as the tray allows, and then looser, as they are in a leap.
fn expect_of_every_image<words>(tray: Planted, tight: Puzzle, goal: Goal) {
  area = tray.cells().size
  for window in [tight.window, Window { width: 64, height: 64 }] {
    var tables = Tables.new<words>(Puzzle { ..tight, window }, slanted)
    tables.aim_at(goal)
    step = tables.area_step()
    expect area % step == 0
    for tactic in tactics.filter(tactic => goal.suits(tactic)) {
      tables.adopt(tactic)
      images = tray.wanted_images(tactic)
      expect not images.is_empty()
      for image in images {
        for limit in [area, area + step, window.area() / step * step] {
          expect_to_reach(tables, image, limit)
        }
      }
    }
  }
}

fn expect_never_cut_off(tray: Planted, puzzle: Puzzle, goal: Goal = Goal.any_area()) {
  Puzzle { first, second, may_flip, .. } = puzzle
  bits = max(placements.bits_needed(first, may_flip), placements.bits_needed(second, may_flip))
  match bits {
    0..=64 => expect_of_every_image<1>(tray, puzzle, goal)
    65..=128 => expect_of_every_image<2>(tray, puzzle, goal)
    129..=256 => expect_of_every_image<4>(tray, puzzle, goal)
    else => expect_of_every_image<8>(tray, puzzle, goal)
  }
}

test "no shortcut cuts off a planted tray" (seed: u32) {
  set_time_limit(120s)
  tray = planted.plant(each(Kind.all), seed)
  expect_never_cut_off(tray, tray.puzzle())
}

test "no shortcut cuts off a planted tray with no islands, if it has to be solid" (seed: u32) {
  set_time_limit(120s)
  tray = planted.plant_solid(each(Kind.narrow, Kind.lopsided, Kind.magnified, Kind.pinwheel), seed)
  expect_never_cut_off(tray, solid(tray.puzzle()))
}

type Copies = Int where 0 <= it <= 4

test "no shortcut cuts off a tray of several groups" (seed: u32, copies: Copies) {
  set_time_limit(120s)
  tray = planted.plant(each(Kind.narrow, Kind.magnified, Kind.pinwheel), seed).joined(copies, seed)
  has_islands = not island.all_in(tray.cells()).is_empty()
  puzzle = if has_islands { tray.puzzle() } else { solid(tray.puzzle()) }
  expect_never_cut_off(tray, puzzle, :at_least(tray.cells().size))
}

type Blocks = Int where 4 <= it <= 12

test "no shortcut cuts off a tray that leaves little of its window as wood" (
  seed: u32,
  side: Blocks,
) {
  // Each cell of the figure becomes a block of six, which is one group of dominoes and bars.
  figure = riddled_figure(seed, side, share: 0.9)
  block = Planted {
    tilings: [pieces_of(["a/b", ".a/.b", "..a/..b"]), pieces_of(["abc", "/abc"])],
    may_flip: false,
  }

  copies = figure.map(at => block.redrawn(cell => [cell.plus(Cell { x: 3 * at.x, y: 2 * at.y })]))
  tray = Planted {
    tilings: [copies.flat_map(one => one.tilings[0]), copies.flat_map(one => one.tilings[1])],
    may_flip: false,
  }

  expect_never_cut_off(tray, tray.puzzle(), :at_least(6 * figure.size))
}

test "a tray of several groups can reach the far side of the largest window from wood" {
  // The frame has wood beside its first cells, which is 64 columns from its right side.
  frame = List
    .filled_by(64 * 64, n => Cell { x: n % 64, y: n / 64 })
    .filter(cell => cell.x == 0 or cell.y == 63 or (cell.x == 63 and cell.y > 0))
  tray = Planted { tilings: [frame.map(cell => [cell]); 2], may_flip: false }
  expect_never_cut_off(tray, tray.puzzle(), :at_least(frame.size))
}

test "no shortcut cuts off a tray that fills the largest window" {
  // This tour goes to and fro down the rows, and back up the first column.
  var tour = List<Cell>()
  for y in 0..64 {
    for n in 1..64 {
      tour.push(Cell { x: if y % 2 == 0 { n } else { 64 - n }, y })
    }
  }

  for y in reverse 0..64 { tour.push(Cell { x: 0, y }) }
  tilings = [
    List.filled_by(2048, n => [tour[2 * n], tour[2 * n + 1]].map(cell => cell)),
    List.filled_by(2048, n => [tour[2 * n + 1], tour[(2 * n + 2) % 4096]].map(cell => cell)),
  ]

  tactic = each(tactics)
  tray = Planted { tilings, may_flip: false }
  puzzle = each(tray.puzzle(), solid(tray.puzzle()))
  expect_to_reach(Tables.new<1>(puzzle, tactic), tray.wanted_images(tactic)[0], 4096)
}

// Twelve cells, around an island of four.
fn ring_of_dominoes() -> Planted {
  tilings = [
    pieces_of(["ab", "..ab", "/...a/...b", "///..ab", "///ab", "/a/b"]),
    pieces_of([".ab", "...a/...b", "//...a/...b", "///.ab", "//a/b", "a/b"]),
  ]

  Planted { tilings, may_flip: false }
}

fn grown_along<words>(tables: Tables<words>, tray: Planted, area: Int) -> Growth<words> {
  var growth = Growth.new(tables, area)
  image = tray.wanted_images(tables.tactic)[0]
  for depth in 0..tray.tilings.sum(tiling => tiling.size) {
    growth.nodes[depth].cell.free = placement_in(image, tables, growth.nodes[depth])
    expect growth.run(tables, 1) == 1
  }

  growth
}

test "equal masks aren't a solid tray if they have an island, even one that could be filled" {
  ring = ring_of_dominoes()
  tables = Tables.new<1>(solid(ring.puzzle()), each(tactics))
  expect grown_along(tables, ring, 16).status is :exhausted
}

test "once smaller trays are known, an island is filled if there are pieces left for it" {
  ring = ring_of_dominoes()
  var tables = Tables.new<1>(solid(ring.puzzle()), each(tactics))
  tables.aim_at(:other_than(Set.of([10])))
  var growth = grown_along(tables, ring, 16)
  _ = growth.run(tables, 100)
  expect growth.status is :found and growth.covered_area(tables) == 16

  var short = grown_along(tables, ring, each(12, 14))
  _ = short.run(tables, 100)
  expect short.status is :exhausted
}

test "a group whose area is passed over is a dead end" {
  var tables = Tables.new<1>(puzzle_of("O4 S4", false), each(tactics))
  tables.aim_at(:other_than(Set.of([16, 32])))
  var smaller = Growth.new(tables, 16), larger = Growth.new(tables, 32)
  _ = smaller.run(tables, 100_000)
  _ = larger.run(tables, 100_000)
  expect smaller.status is :exhausted
  expect larger.status is :found and larger.covered_area(tables) == 24
}
