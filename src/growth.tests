import ./helpers { puzzle_of }
import ./tactic { slanted, tactics }

test "a branch ends once its open cells need more pieces than are left" {
  // Counting pieces alone takes over half a million moves.
  tables = Tables.new<1>(puzzle_of("I5 U5", true), slanted)
  var growth = Growth.new(tables, 45)
  _ = growth.run(tables, 100_000)
  expect growth.status is :exhausted
}

test "the parts of a search that's paused and divided add up to the whole" {
  tables =
    Tables.new<1>(puzzle_of(each("I5 U5", "T5 W5", "X5 L5"), each(false, true)), each(tactics))
  turn = each(1, 7)
  var parts: List<Growth<1>> = [Growth.new(tables, 35)], finished = List<Growth<1>>(), moves = 0
  while not parts.is_empty() {
    var part = parts.remove(0)
    moves += part.run(tables, turn)
    if part.status is :exhausted {
      finished.push(part)
      continue
    }

    if part.spare_depth() is not none {
      var other = finished.pop() else Growth.idle<1>()
      part.hand_over(edit other, tables)
      parts.push(other)
    }

    parts.push(part)
  }

  var whole = Growth.new(tables, 35)
  expect whole.run(tables, moves + 1) == moves and whole.status is :exhausted
}

test "an area is skipped unless the sizes and the colorings allow it" {
  tables = Tables.new<1>(puzzle_of("T4 I3", false), slanted)
  expect List.filled_by(40, n => n + 1).filter(area => tables.allows_area(area)) == [12, 24, 36]
  squares = Tables.new<1>(puzzle_of("T4 O4", false), slanted)
  expect List.filled_by(30, n => n + 1).filter(area => squares.allows_area(area)) == [8, 16, 24]
}

test "the areas that are allowed are the multiples of the step" {
  (first, second) = (each("I2", "L3", "T4", "O4", "X5", "xxxxx/x.x.x"), each("I4", "L4", "xxx/xxx"))
  tables = Tables.new<1>(puzzle_of("{first} {second}", false), slanted)
  for area in 1..400 {
    expect tables.allows_area(area) == (area % tables.area_step() == 0)
  }
}
