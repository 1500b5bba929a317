import ./helpers { puzzle_of }
import ./model
import ./planted { any_puzzle }
import ./puzzle { Side }

type Few = Int where 0 <= it < 20

test "an area is too much just when the plain solver can't fit one shape's pieces" (
  seed: u32,
  few_steps: Few,
) {
  (sizes, width, height) =
    each(((2, 4), 5, 3), ((3, 4), 4, 4), ((4, 5), 5, 5), ((6, 6), 7, 4), ((8, 9), 6, 7))
  puzzle = any_puzzle(seed, sizes, width, height)
  shapes = [puzzle.first, puzzle.second]
  most = shapes.map(first => first.size() * model.most_pieces(Puzzle { ..puzzle, first })).min()
    else panic("there are two")
  expect not is_exceeded(puzzle, most, few_steps) and not is_exceeded(puzzle, most, 1 << 20)
  expect is_exceeded(puzzle, most + 1, 1 << 20)
}

type Short = Int where 1 <= it <= 8

// Blocks are what the colors suit, and random shapes seldom are blocks.
test "the colors never rule out blocks that a sweep can fit" (
  block: [Short; 2],
  sides: [Short; 2],
) {
  shape = Shape.parse("{"x".repeat(block[0])}/".repeat(block[1]))
  window = Window { width: sides[0] + 2, height: sides[1] + 6 }
  one_more = most_by_colors(shape, false, window) / shape.size() + 1
  expect sweep.fit(shape, false, window, one_more, 1 << 20) is :too_many
}

test "the colors are enough for squares and bars, even in a window that's too wide to sweep" {
  (shape, width, height, most) = each(
    ("O4", 63, 61, 62 * 60),
    ("xxx/xxx/xxx", 64, 62, 63 * 60),
    ("I4", 62, 62, 62 * 62 - 4),
    ("I5", 63, 62, 63 * 62 - 6),
  )

  puzzle = puzzle_of("O1 {shape}", false, Side(width), Side(height))
  expect not is_exceeded(puzzle, most, 0) and is_exceeded(puzzle, most + 1, 0)
}
