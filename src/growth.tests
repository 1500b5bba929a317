import ./helpers { puzzle_of }

// Searches one area that has no tray, and returns how many moves that took.
fn moves_to_rule_out(shapes: Str, area: Int) -> Int {
  tables = Tables.new<1>(puzzle_of(shapes, true))
  var growth = Growth.new(tables, area)
  expect not growth.explore()
  growth.tried
}

test "a branch ends once its open cells need more pieces than are left" {
  // Counting pieces alone takes over half a million moves.
  expect moves_to_rule_out("I5 U5", 45) < 100_000
}

test "an area is skipped unless the sizes and the colorings allow it" {
  tables = Tables.new<1>(puzzle_of("T4 I3", false))
  expect List.filled_by(40, n => n + 1).filter(area => tables.allows_area(area)) == [12, 24, 36]
  squares = Tables.new<1>(puzzle_of("T4 O4", false))
  expect List.filled_by(30, n => n + 1).filter(area => squares.allows_area(area)) == [8, 16, 24]
}
