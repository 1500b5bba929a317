import ./helpers { puzzle_of }

test "a branch ends once its open cells need more pieces than are left" {
  // Counting pieces alone takes over half a million moves.
  expect Tables.new<1>(puzzle_of("I5 U5", true)).run(45, Job {}, 100_000) == :left([])
}

// A job that's given one move uses it up, so the jobs count the moves.
test "jobs that are postponed add up to the whole search" {
  tables = Tables.new<1>(puzzle_of(each("I5 U5", "T5 W5", "X5 L5"), each(false, true)))
  var jobs: List<Job> = [Job {}], moves = 0
  while jobs.pop() is some(job) {
    :left(rest) = tables.run(25, job, 1) else panic("there's no tray this small")
    jobs.extend(rest)
    moves += 1
  }

  expect tables.run(25, Job {}, moves) == :left([])
  expect tables.run(25, Job {}, moves - 1) != :left([])
}

test "an area is skipped unless the sizes and the colorings allow it" {
  tables = Tables.new<1>(puzzle_of("T4 I3", false))
  expect List.filled_by(40, n => n + 1).filter(area => tables.allows_area(area)) == [12, 24, 36]
  squares = Tables.new<1>(puzzle_of("T4 O4", false))
  expect List.filled_by(30, n => n + 1).filter(area => squares.allows_area(area)) == [8, 16, 24]
}
