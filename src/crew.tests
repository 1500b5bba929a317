import ./helpers { puzzle_of, solid }
import ./puzzle { Side }
import ./tactic { cornering, straight, tactics }

// A part of the search that was dropped, or done twice, would change the count.
test "a crew tries just the moves that one search would, however it's paused" {
  (shapes, area) = each(("I5 U5", 40), ("T5 W5", 30), ("I4 X5", 40))
  expect_the_same_moves(Tables.new<1>(puzzle_of(shapes, true), each(tactics)), area)
}

test "so does a crew that joins groups, and leaves cells as wood" {
  (shapes, side, area) = each(("O4 I2", 5, 20), ("T4 L4", 6, 32), ("L5 P5", 6, 35))
  puzzle = solid(puzzle_of(shapes, false, Side(side), Side(side)))
  var tables = Tables.new<1>(puzzle, each(straight, cornering))
  tables.aim_at(:at_least(area + 1))
  expect_the_same_moves(tables, area)
}

fn expect_the_same_moves(tables: Tables<1>, area: Int) {
  var whole = Growth.new(tables, area)
  moves = whole.run(tables, 1_000_000)
  expect whole.status is :exhausted

  var crew = Crew.new(tables, area, longest_turn: each(1, 50))
  pause = each(37, moves + 1)
  while crew.work(tables, crew.moves + pause, _ => true) is :unfinished {}
  expect crew.work(tables, moves + 1, _ => false) is :exhausted(tried) and tried == moves
}
