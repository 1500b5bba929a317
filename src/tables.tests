import ./helpers { puzzle_of }
import ./tactic { slanted }

test "an area is skipped unless the sizes and the colorings allow it" {
  tables = Tables.new<1>(puzzle_of("T4 I3", false), slanted)
  expect List.filled_by(40, n => n + 1).filter(area => tables.allows_area(area)) == [12, 24, 36]
  squares = Tables.new<1>(puzzle_of("T4 O4", false), slanted)
  expect List.filled_by(30, n => n + 1).filter(area => squares.allows_area(area)) == [8, 16, 24]
}

test "the areas that are allowed are the multiples of the step" {
  (first, second) = (each("I2", "L3", "T4", "O4", "X5", "xxxxx/x.x.x"), each("I4", "L4", "xxx/xxx"))
  tables = Tables.new<1>(puzzle_of("{first} {second}", false), slanted)
  for area in 1..400 {
    expect tables.allows_area(area) == (area % tables.area_step() == 0)
  }
}
