import ./bits { Board }
import ./tactic { tactics }

type Offset = Int where -63 <= it <= 63

test "a spot that's been moved by steps is where a cell would be" (offsets: [Offset; 4]) {
  tactic = each(tactics)
  (there, back) = (Cell { x: offsets[0], y: offsets[1] }, Cell { x: offsets[2], y: offsets[3] })
  between = Spot.origin().plus(Step.of(there, tactic))
  (spot, cell) = (between.minus(Step.of(back, tactic)), there.minus(back))
  expect spot.cell() == cell and spot.seen() == tactic.view(cell)
  expect between.key_from(spot.key()) == key_of(back)

  var board = Board.new()
  board.toggle(spot.on_board())
  expect board.has(cell)
}
