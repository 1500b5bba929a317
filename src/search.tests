import random
import ./crew { Crew }
import ./effort { usual_turn_effort }
import ./grid { Bounds, Cell }
import ./helpers { puzzle_of, solid }
import ./model
import ./plain_growth
import ./planted { any_puzzle }
import ./puzzle { Side, Window }
import ./runs { Run, run, smallest_area, smallest_tray }
import ./shape
import ./strip
import ./tables { Tables }
import ./tactic { cornering, slanted, straight, tactics }

// A search only changes its tactic if it's long, so this puts each one to work by itself.
fn expect_of_every_tactic(puzzle: Puzzle, max_area: Int, expected: Int?) {
  var tables = Tables.new<1>(puzzle, slanted)
  step = tables.area_step()
  ruled_out = if expected is some(area) { area - step } else { max_area / step * step }
  for tactic in tactics {
    tables.adopt(tactic)
    if ruled_out > 0 {
      var crew = Crew.new(tables, ruled_out, 20)
      expect crew.work(tables, Int.max_value(), _ => true) is :exhausted(_)
    }

    if expected is some(area) {
      var crew = Crew.new(tables, area, 20)
      :found(growth) = crew.work(tables, Int.max_value(), _ => true) else panic("a tray was missed")
      expect checked_tray(puzzle, growth.pieces(tables)).area() == area
    }
  }
}

test "every pair of named shapes agrees with the plain solver" {
  (width, height) = each((4, 4), (3, 6), (6, 3), (10, 2))
  may_flip = each(false, true)
  for (first, _) in shape.named {
    for (second, _) in shape.named {
      puzzle = puzzle_of("{first} {second}", may_flip, width, height)
      expect (first, second, smallest_area(puzzle)) == (first, second, model.smallest_area(puzzle))
    }
  }
}

test "every pair of named shapes agrees with the plain solver on solid trays" {
  (width, height) = each((4, 4), (3, 6), (5, 4))
  may_flip = each(false, true)
  for (first, _) in shape.named {
    for (second, _) in shape.named {
      puzzle = solid(puzzle_of("{first} {second}", may_flip, width, height))
      expect (first, second, smallest_area(puzzle)) == (first, second, model.smallest_area(puzzle))
    }
  }
}

type Middling = Int where 4 <= it <= 8
type Width = Int where 3 <= it <= 7

test "random shapes agree with the plain solver" (
  seed: u32,
  sizes: (Middling, Middling),
  width: Width,
) {
  puzzle = any_puzzle(seed, sizes, width, 28 / width)
  expected = model.smallest_area(puzzle)
  expect smallest_area(puzzle) == expected
  expect smallest_area(puzzle, turn_effort: 1) == expected
  expect_of_every_tactic(puzzle, puzzle.window.area(), expected)
}

type Roomy = Int where 4 <= it <= 12

test "random shapes agree with plain growth, in larger windows" (
  seed: u32,
  size: Middling,
  sides: [Roomy; 2],
) {
  puzzle = any_puzzle(seed, (size, size), sides[0], sides[1])
  max_area = 4 * puzzle.first.size()
  expected = plain_growth.smallest_area(puzzle, max_area)
  expect smallest_area(puzzle, max_area) == expected
  expect_of_every_tactic(puzzle, max_area, expected)
}

type Narrow = Int where 2 <= it <= 5
type Small = Int where 2 <= it <= 6
type Large = Int where 4 <= it <= 11

test "random shapes agree with the strip solver, in long narrow windows" (
  seed: u32,
  sizes: (Small, Large),
  width: Narrow,
  height: Side,
) {
  var puzzle = any_puzzle(seed, sizes, width, height)
  expected = strip.smallest_area(puzzle)
  expect smallest_area(puzzle) == expected
  puzzle.window = Window { width: height, height: width }
  expect smallest_area(puzzle, turn_effort: 1) == expected
}

// Random pairs seldom need so much room. A window of `rows` just holds a smallest tray.
test "smallest trays of over 32 rows agree with the strip solver, and so does a row less" {
  (shapes, may_flip, width, rows) = each(
    ("x./x./x./xx/x. xxxxxx/..x...", true, 2, 45),
    ("..x./xxxx xxx./xxxx", false, 2, 36),
    ("xx/xx/x./x. xxxxx/...xx", true, 3, 42),
    ("I5 xxx/.xx/.xx", false, 4, 46),
    (".x/.x/xx xx..../xxxxxx/x...xx", true, 4, 38),
    (".x/.x/.x/xx xxx/.xx/..x/..x", false, 5, 44),
    (".xx/xxx/..x xxx/.xx/..x/..x", true, 5, 53),
  )

  areas = [64, rows, rows - 1].map(height => {
    puzzle = puzzle_of(shapes, may_flip, Side(width), Side(height))
    expected = strip.smallest_area(puzzle)
    expect smallest_area(puzzle) == expected
    expected
  })

  expect areas[0] is not none and areas[1] == areas[0] and areas[2] != areas[0]
}

test "random shapes of unequal sizes, or large ones, agree with plain growth" (seed: u32) {
  (sizes, max_area) = each(((4, 6), 24), ((3, 7), 21), ((5, 10), 20), ((6, 9), 18), ((12, 12), 24))
  puzzle = any_puzzle(seed, sizes, 64, 64)
  expect smallest_area(puzzle, max_area) == plain_growth.smallest_area(puzzle, max_area)
}

// Few pairs need a larger tray to be solid, so this looks for one whose usual tray has an island.
fn puzzle_with_islands(seed: Int, sizes: (Int, Int), max_area: Int) -> Puzzle {
  var rng = random.new(seed)
  loop {
    puzzle = any_puzzle(rng.below(1 << 32), sizes, rng.between(4, 12), rng.between(4, 12))
    if search(Request { puzzle, max_area }, _ => true) is :smallest(tray)
        and not tray.islands.is_empty() {
      return puzzle
    }
  }
}

test "where the usual tray has islands, the solid one agrees with plain growth" (seed: u32) {
  (sizes, max_area) = each(((5, 5), 20), ((4, 6), 24), ((6, 6), 24), ((4, 8), 24), ((2, 8), 16))
  puzzle = solid(puzzle_with_islands(seed, sizes, max_area))
  expected = plain_growth.smallest_area(puzzle, max_area)
  expect smallest_area(puzzle, max_area) == expected
  expect smallest_area(puzzle, max_area, turn_effort: 1) == expected
  expect_of_every_tactic(puzzle, max_area, expected)
}

test "a solid tray may be as small as the usual one, or larger" {
  (shapes, usual, smallest) = each(("F5 N5", 10, 10), ("F5 V5", 20, 30))
  puzzle = puzzle_of(shapes, true)
  expect smallest_area(puzzle) == usual and smallest_area(solid(puzzle)) == smallest
  expect_of_every_tactic(solid(puzzle), 4096, smallest)
}

test "a search of large shapes finds a planted tray, or a smaller one" (seed: u32) {
  tray = planted.plant(:pinwheel, seed)
  expect smallest_area(tray.puzzle()) is some(area) and area <= tray.cells().size
}

test "a shape and its mirror image are the same only if pieces may be flipped" {
  expect smallest_area(puzzle_of("S4 xx./.xx", true)) == 4
  expect smallest_area(puzzle_of("L4 .x/.x/xx", false)) == 8
}

test "the search stops at the largest area that's asked for, or that fits" {
  expect smallest_area(puzzle_of("T4 O4", false), max_area: 16) == 16
  expect search(Request { puzzle: puzzle_of("T4 O4", false), max_area: 15 }, _ => true)
    is :none_up_to(15)
  expect search(
    Request { puzzle: puzzle_of("T4 O4", false, width: 3, height: 7), max_area: 99 },
    _ => true,
  ) is :none_up_to(21)
}

test "a tray can reach both sides of the widest window, and its bottom" {
  bar = "x".repeat(64)
  expect smallest_area(puzzle_of("{bar} I2", false, width: 64, height: 1)) == 64
  expect smallest_area(puzzle_of("I2 {bar}", false, width: 1, height: 64)) == 64
  expect smallest_area(puzzle_of("I2 {bar}", false, width: 63, height: 2)) is none

  // The first cell is at the right, so the figure grows 62 columns to the left of it.
  hook = "{".".repeat(62)}x/{"x".repeat(63)}"
  expect smallest_area(puzzle_of("I2 {hook}", false, width: 63, height: 2)) == 64
}

test "shapes with more placements than one word holds" {
  length = each(9, 17, 33, 63)
  hook = "{"x".repeat(length)}/x"
  mirrored = "x/{"x".repeat(length)}"
  expect smallest_area(puzzle_of("{hook} {mirrored}", true)) == length + 1
  expect smallest_area(puzzle_of("{hook} {mirrored}", false)) == 2 * (length + 1)
}

// These need more room than the plain solver has, so a change that lost a tray would show here.
test "pentominoes that need more than two pieces" {
  (shapes, pieces) = each(("F5 U5", 4), ("P5 X5", 4), ("T5 X5", 4), ("V5 W5", 6), ("I5 U5", 12))

  // With short turns, the search is soon divided among the whole crew.
  expect smallest_area(puzzle_of(shapes, true), turn_effort: each(500, usual_turn_effort))
    == 5 * pieces
  expect_of_every_tactic(puzzle_of(shapes, true), 4096, 5 * pieces)
}

// Stops the search at each of its rounds in turn, and expects it to name the area that it was on.
// Returns the run that isn't stopped.
fn expect_to_stop_at_every_round(request: Request) -> Run {
  whole = run(request)
  expect whole.asked.is_sorted()
  for rounds, area in whole.asked {
    expect run(request, rounds).outcome is :stopped_at(stopped) and stopped == area
  }

  whole
}

test "a search that's stopped names the area that it hadn't finished" {
  request = Request { puzzle: puzzle_of("T4 O4", false), max_area: 99, turn_effort: 1 }
  Run { outcome, asked } = expect_to_stop_at_every_round(request)
  expect outcome is :smallest(_) and Set.of(asked) == Set.of([8, 16])
}

// In each of these, the search leaps over the smallest tray, gives that leap up, and comes back.
table Overshot | shapes: Str                      | may_flip: Bool | width: Side | height: Side | smallest: Int {
  sevens       | ".x../xxx./x.xx .x./.xx/xx./xx." | true           | 7           | 20           | 28
  unequal      | ".x../xxxx/.xx./.x.. x./xx/.x"   | false          | 64          | 12           | 64
}

test "a leap that's given up or stopped rules nothing out" {
  overshot = each(Overshot.all)
  puzzle = puzzle_of(overshot.shapes, overshot.may_flip, overshot.width, overshot.height)
  Run { outcome, asked } = expect_to_stop_at_every_round(Request { puzzle, max_area: 99 })
  expect outcome is :smallest(tray) and tray.area() == overshot.smallest
  expect asked.last() == overshot.smallest
}

fn expect_from_every_area(puzzle: Puzzle, turn_effort: Int = usual_turn_effort) {
  areas = model.areas(puzzle)
  for min_area in 1..=puzzle.window.area() {
    expected = areas.filter(area => area >= min_area).first()
    expect (puzzle, min_area, smallest_area(puzzle, 4096, turn_effort, min_area))
      == (puzzle, min_area, expected)
  }
}

test "from every least area, every pair of named shapes agrees with the plain solver" {
  set_time_limit(120s)
  (width, height) = each((4, 4), (3, 6))
  (may_flip, must_be_solid) = (each(false, true), each(false, true))
  for (first, _) in shape.named {
    for (second, _) in shape.named {
      puzzle = puzzle_of("{first} {second}", may_flip, width, height)
      expect_from_every_area(Puzzle { ..puzzle, must_be_solid })
    }
  }
}

test "from every least area, random shapes agree with the plain solver" (
  seed: u32,
  must_be_solid: Bool,
) {
  set_time_limit(120s)
  (sizes, width, height) = each(
    ((2, 4), 5, 4),
    ((3, 3), 3, 7),
    ((4, 4), 5, 5),
    ((3, 6), 4, 6),
    ((5, 5), 6, 5),
    ((4, 8), 2, 14),
    ((6, 6), 6, 6),
  )
  puzzle = any_puzzle(seed, sizes, width, height)
  expect_from_every_area(Puzzle { ..puzzle, must_be_solid }, turn_effort: 1 << (seed % 17))
}

// Packing finds most trays of several groups first, so this puts the search for them to work alone.
test "joining groups finds just the areas that the plain solver does" (
  seed: u32,
  must_be_solid: Bool,
) {
  set_time_limit(120s)
  (sizes, width, height) =
    each(((1, 4), 4, 4), ((2, 3), 4, 4), ((3, 4), 5, 5), ((4, 4), 4, 6), ((5, 5), 5, 6))
  puzzle = Puzzle { ..any_puzzle(seed, sizes, width, height), must_be_solid }
  areas = model.areas(puzzle)
  var tables = Tables.new<1>(puzzle, if seed % 2 == 0 { straight } else { cornering })
  step = tables.area_step()
  for area in step..=puzzle.window.area() by step {
    tables.aim_at(:at_least(area))
    var crew = Crew.new(tables, area, 20)
    match crew.work(tables, Int.max_value(), _ => true) {
      :found(growth) =>
        expect areas.has(area) and checked_tray(puzzle, growth.pieces(tables)).area() == area
      else => expect not areas.has(area)
    }
  }
}

test "a tray may be smaller ones side by side, whose pieces can't be linked" {
  expect smallest_area(puzzle_of("O1 O1", false), min_area: 7) == 7
  expect smallest_area(puzzle_of("X5 X5", false), min_area: 11) == 15
}

test "a search from a least area never names one below it, while it runs or when it's stopped" {
  puzzle = puzzle_of("O4 S4", false)
  (min_area, expected): (Int, List<Int>) = each((16, [16]), (17, [20, 24]), (25, [28, 32]))
  request = Request { puzzle, min_area, max_area: 99, turn_effort: 1 }
  Run { outcome, asked } = run(request)
  expect outcome is :smallest(_) and Set.of(asked).keys() == expected
  expect run(request, rounds: 0).outcome is :stopped_at(area) and area == expected[0]
}

test "an area that's no sum of smaller trays is ruled out without joining any" {
  // O4 and S4 have trays of 16 and 24, but none of 68. There are too many ways to join them.
  expect smallest_area(puzzle_of("O4 S4", false), min_area: 65) == 72
}

test "a tray of many groups is found at once, and lies with its longer side as the window's does" {
  (width, height) = each((64, 20), (20, 64))
  puzzle = puzzle_of("O4 S4", false, Side(width), Side(height))
  tray = smallest_tray(puzzle, min_area: 400)
  bounds = Bounds.around(tray.cells)
  expect tray.area() == 400 and (bounds.width > bounds.height) == (width > height)
}

test "stopping while parts are found, packed or joined names the first area that's left" {
  // Two of its smallest trays don't fit in the window, so each larger area has to be searched.
  puzzle = puzzle_of("O4 S4", false, width: 7, height: 7)
  min_area = each(17, 25)
  whole = expect_to_stop_at_every_round(Request { puzzle, min_area, max_area: 99 })
  expect whole.asked[0] == min_area + 3
}

// Returns the smallest tray's area, or 0 if there's none, unless that takes more than so many
// rounds. Unlike a time, that's the same on any machine.
fn settled_within(rounds: Int, puzzle: Puzzle, min_area: Int = 1) -> Int? {
  match run(Request { puzzle, min_area }, rounds).outcome {
    :smallest(tray) => tray.area()
    :none_up_to(_) => 0
    :stopped_at(_) => none
  }
}

// This is about a second at most. It allows for the short rounds of packing and of turned puzzles.
const soon = 300

fn block(width: Int, height: Int) -> Text { "{"x".repeat(width)}/".repeat(height) }

test "blocks that are settled at once one way up are soon settled every way up" (seed: u32) {
  set_time_limit(120s)
  var rng = random.new(seed)
  (a, b, c, d) = (rng.between(7, 12), rng.between(2, 5), rng.between(7, 12), rng.between(2, 5))
  puzzles = [block(a, b), block(b, a)].flat_map(first => {
    [block(c, d), block(d, c)].map(second => puzzle_of("{first} {second}", false))
  })

  area = puzzles.filter_map(puzzle => settled_within(3, puzzle)).first() else return
  for puzzle in puzzles { expect settled_within(soon, puzzle) == area }
}

test "blocks whose smallest tray is no rectangle are soon settled every way up" {
  shapes = "{each(block(12, 5), block(5, 12))} {each(block(11, 5), block(5, 11))}"
  expect settled_within(soon, puzzle_of(shapes, false)) == 660
}

// Each shape fills a brick of that size with no flips, and so any rectangle that's made of them.
table Brick | width: Int | height: Int {
  i2        | 1          | 2
  i3        | 1          | 3
  l3        | 2          | 3
  l4        | 2          | 4
  o4        | 2          | 2
  t4        | 4          | 4
  l5        | 2          | 5
  p5        | 2          | 5
}

fn common_side(edit rng: random.Rng, one: Int, other: Int) -> Side {
  least = one * other / one.gcd(other)
  Side(least * rng.between(1, 40 / least))
}

test "a rectangle that both shapes fill is soon found, in any window that holds it" (seed: u32) {
  set_time_limit(120s)
  var rng = random.new(seed)
  [first, second] = rng.sample(Brick.all, 2) else panic("two were drawn")
  width = common_side(edit rng, first.width, second.height)
  height = common_side(edit rng, first.height, second.width)
  margin = rng.below(3)
  (shapes, may_flip) = ("{first.name} {second.name}", rng.chance(0.5))
  puzzle = Puzzle {
    ..puzzle_of(shapes, may_flip, Side(width + margin), Side(height + margin)),
    must_be_solid: rng.chance(0.5),
  }

  expect settled_within(soon, puzzle, width * height) == width * height
}

test "a window holds just so many square pieces, and asking for more is soon refused" (seed: u32) {
  set_time_limit(120s)
  var rng = random.new(seed)
  (side, width, height) = (rng.between(2, 4), rng.between(7, 30), rng.between(7, 30))
  most = (width / side) * (height / side) * side * side
  var shapes = [block(side, side), if side == 3 { "I3" } else { "I2" }]
  rng.shuffle(edit shapes)
  puzzle = puzzle_of(shapes.join(" "), rng.chance(0.5), Side(width), Side(height))
  expect settled_within(soon, puzzle, most) == most
  expect settled_within(soon, puzzle, most + 1) == 0
}

// It's well known that T4 only fills a rectangle whose sides are multiples of 4, that L4 needs a
// multiple of 8 squares, and that S4 fills none. No coloring in rows or columns shows all that.
test "asking for all of a window that a shape can't fill is soon refused" {
  set_time_limit(120s)
  (name, width, height) = each(("T4", 8, 10), ("T4", 6, 12), ("L4", 6, 10), ("S4", 10, 10))
  puzzle = puzzle_of("{each("I2", "I4")} {name}", each(false, true), Side(width), Side(height))
  expect settled_within(60, puzzle, width * height) == 0
}
