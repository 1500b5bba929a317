import random
import ./helpers { expect_laid_in }
import ./model
import ./planted
import ./puzzle { Puzzle, Side }

test "a sweep fits just as many pieces as the plain solver does" (seed: u32, may_flip: Bool) {
  (size, width, height) = each((2, 3, 5), (3, 4, 4), (4, 5, 5), (4, 9, 3), (5, 5, 6), (8, 7, 7))
  var rng = random.new(seed)
  shape = planted.any_shape(edit rng, size)
  window = Window { width: Side(width), height: Side(height) }
  most = model.most_pieces(Puzzle { first: shape, second: shape, may_flip, window })

  :fits(pieces) = fit(shape, may_flip, window, most, 1 << 20) else panic("they fit")
  expect pieces.size == most
  expect_laid_in(window, pieces, shape, may_flip)
  expect fit(shape, may_flip, window, most + 1, 1 << 20) is :too_many
}

test "a sweep that runs out of steps never says that pieces which fit are too many" {
  (shape, window) = (Shape.parse("T4"), Window { width: 6, height: 7 })
  fits = List.filled_by(400, steps => fit(shape, false, window, 9, steps))
  expect fits[0] is :unknown and fits[399] is :fits(_) and not fits.any(one => one is :too_many)
}

test "a piece has to be within a mask's reach" {
  (shape, reached) = (Shape.parse("I3"), Window { width: 63, height: 3 })
  expect fit(shape, false, reached, 63, 1000) is :fits(_)
  expect fit(shape, false, Window { width: 64, height: 3 }, 64, 1000) is :unknown
}

test "a sweep can lay a piece on every cell of the largest window" {
  window = Window { width: 64, height: 64 }
  expect fit(Shape.parse("O1"), false, window, 4096, 5000) is :fits(pieces) and pieces.size == 4096
}
