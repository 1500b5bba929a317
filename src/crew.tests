import ./helpers { puzzle_of }
import ./tactic { tactics }

// A part of the search that was dropped, or done twice, would change the count.
test "a crew tries just the moves that one search would, however it's paused" {
  (shapes, area) = each(("I5 U5", 40), ("T5 W5", 30), ("I4 X5", 40))
  tables = Tables.new<1>(puzzle_of(shapes, true), each(tactics))
  var whole = Growth.new(tables, area)
  moves = whole.run(tables, 1_000_000)
  expect whole.status is :exhausted

  var crew = Crew.new(tables, area, longest_turn: each(1, 50))
  pause = each(37, moves + 1)
  while crew.work(tables, crew.effort + pause, () => true) is :unfinished {}
  expect crew.work(tables, moves + 1, () => false) is :exhausted(effort) and effort == moves
}
