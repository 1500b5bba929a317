import ./helpers { expect_laid_in }
import ./shape

test "a rectangle that's said to be filled is, with no flips unless they're allowed" (
  sides: [Side; 2],
  may_flip: Bool,
) {
  (name, _) = each(shape.named)
  (piece, rectangle) = (Shape.parse(name), Window { width: sides[0], height: sides[1] })
  var rectangles = Rectangles.new(piece, may_flip, 100)
  if not rectangles.can_fill(rectangle) { return }
  pieces = rectangles.pieces(rectangle)
  expect pieces.size * piece.size() == rectangle.area()
  expect_laid_in(rectangle, pieces, piece, may_flip)
}

// These are the well-known conditions for each shape, when it may be flipped.
fn is_known_to_fill(name: Str, short: Int, long: Int) -> Bool {
  match name {
    "I4" => short % 4 == 0 or long % 4 == 0
    "L3" => short > 1 and short * long % 3 == 0 and not (short == 3 and long % 2 == 1)
    "L4" => short > 1 and short * long % 8 == 0
    "T4" => short % 4 == 0 and long % 4 == 0
    else => false
  }
}

test "no rectangle is missed that a shape is known to fill" {
  name = each("I4", "L3", "L4", "T4", "S4")
  var rectangles = Rectangles.new(Shape.parse(name), true, 1000)
  for width in 1..=64 {
    for height in 1..=64 {
      expect (width, height, rectangles.can_fill(Window { width, height }))
        == (width, height, is_known_to_fill(name, min(width, height), max(width, height)))
    }
  }
}
