// Puzzles that the search alone is slow on, and that a detour has to settle soon.
import random
import ./helpers { puzzle_of }
import ./puzzle { Puzzle, Side }
import ./request { Request }
import ./runs { run }

// Returns the smallest tray's area, or 0 if there's none, unless that takes more than so many
// rounds.
fn settled_within(rounds: Int, puzzle: Puzzle, min_area: Int = 1) -> Int? {
  match run(Request { puzzle, min_area }, rounds).outcome {
    :smallest(tray) => tray.area()
    :none_up_to(_) => 0
    :stopped_at(_) => none
  }
}

// This is about a second at most. It allows for the short rounds of packing and of turned puzzles.
const soon = 300

fn block(width: Int, height: Int) -> Text { "{"x".repeat(width)}/".repeat(height) }

test "blocks that are settled at once one way up are soon settled every way up" (seed: u32) {
  set_time_limit(120s)
  var rng = random.new(seed)
  (a, b, c, d) = (rng.between(7, 12), rng.between(2, 5), rng.between(7, 12), rng.between(2, 5))
  puzzles = [block(a, b), block(b, a)].flat_map(first => {
    [block(c, d), block(d, c)].map(second => puzzle_of("{first} {second}", false))
  })

  area = puzzles.filter_map(puzzle => settled_within(3, puzzle)).first() else return
  for puzzle in puzzles { expect settled_within(soon, puzzle) == area }
}

test "blocks whose smallest tray is no rectangle are soon settled every way up" {
  shapes = "{each(block(12, 5), block(5, 12))} {each(block(11, 5), block(5, 11))}"
  expect settled_within(soon, puzzle_of(shapes, false)) == 660
}

// Each shape fills a brick of that size with no flips, and so any rectangle that's made of them.
table Brick | width: Int | height: Int {
  i2        | 1          | 2
  i3        | 1          | 3
  l3        | 2          | 3
  l4        | 2          | 4
  o4        | 2          | 2
  t4        | 4          | 4
  l5        | 2          | 5
  p5        | 2          | 5
}

fn common_side(edit rng: random.Rng, one: Int, other: Int) -> Side {
  least = one * other / one.gcd(other)
  Side(least * rng.between(1, 40 / least))
}

test "a rectangle that both shapes fill is soon found, in any window that holds it" (seed: u32) {
  set_time_limit(120s)
  var rng = random.new(seed)
  [first, second] = rng.sample(Brick.all, 2) else panic("two were drawn")
  width = common_side(edit rng, first.width, second.height)
  height = common_side(edit rng, first.height, second.width)
  margin = rng.below(3)
  (shapes, may_flip) = ("{first.name} {second.name}", rng.chance(0.5))
  puzzle = Puzzle {
    ..puzzle_of(shapes, may_flip, Side(width + margin), Side(height + margin)),
    must_be_solid: rng.chance(0.5),
  }

  expect settled_within(soon, puzzle, width * height) == width * height
}

test "a window holds just so many square pieces, and asking for more is soon refused" (seed: u32) {
  set_time_limit(120s)
  var rng = random.new(seed)
  (side, width, height) = (rng.between(2, 4), rng.between(7, 30), rng.between(7, 30))
  most = (width / side) * (height / side) * side * side
  var shapes = [block(side, side), if side == 3 { "I3" } else { "I2" }]
  rng.shuffle(edit shapes)
  puzzle = puzzle_of(shapes.join(" "), rng.chance(0.5), Side(width), Side(height))
  expect settled_within(soon, puzzle, most) == most
  expect settled_within(soon, puzzle, most + 1) == 0
}

// It's well known that T4 only fills a rectangle whose sides are multiples of 4, that L4 needs a
// multiple of 8 squares, and that S4 fills none. No coloring in rows or columns shows all that.
test "asking for all of a window that a shape can't fill is soon refused" {
  set_time_limit(120s)
  (name, width, height) = each(("T4", 8, 10), ("T4", 6, 12), ("L4", 6, 10), ("S4", 10, 10))
  puzzle = puzzle_of("{each("I2", "I4")} {name}", each(false, true), Side(width), Side(height))
  expect settled_within(60, puzzle, width * height) == 0
}
