// Returns the moves that it takes to rule out every step, given what a search up to each one takes.
fn total_moves(last_step: Int, moves_at: fn(Int) -> Int, crowded: Int = 1000) -> Int {
  var pace = Pace.new(crowded), step = 0, total = 0
  while step < last_step {
    leap = pace.next_leap(last_step - step)
    moves = moves_at(step + leap.steps)
    if leap.allowance() is some(allowance) and moves > allowance {
      total += allowance
      pace.abandon(leap)
    } else {
      total += moves
      step += leap.steps
      pace.finish(leap, moves)
    }
  }

  total
}

test "a count of moves that has stopped growing is only repeated a few times" {
  expect total_moves(800, step => 1000 * min(step, 5)) < 14 * 5000
}

test "a count of moves that grows steadily adds up to little more than the last" {
  (base, last_step) = (each(2, 3, 5), each(12..16))
  expect total_moves(last_step, step => base.pow(step)) < base.pow(last_step) * 3 / 2
}

test "a leap doesn't get stuck in an area that's far harder than the ones before" {
  var pace = Pace.new(1000)
  for _ in 0..5 {
    easy = pace.next_leap(800)
    pace.finish(easy, 10)
  }

  leap = pace.next_leap(800)
  expect leap.steps > 1 and leap.allowance() is some(allowance) and allowance < 1000
}

test "in a crowded window, the search goes straight to its whole area" {
  // These are the moves for I5 and Z5 with flips, in a window of 11x11.
  counts = [
    2, 6, 21, 58, 150, 453, 1053, 2593, 6020, 15_692, 36_186, 87_194, 175_526, 314_820, 473_505,
    627_899, 747_860, 829_227, 870_756, 885_516, 890_118, 890_774, 890_864, 890_866,
  ]

  expect total_moves(24, step => counts[step - 1], crowded: 12) < 1_100_000
}

test "a first search that takes hours doesn't overflow what's expected of the next" {
  var pace = Pace.new(each(1, 1000))
  first = pace.next_leap(9)
  pace.finish(first, 1 << 40)
  next = pace.next_leap(8)
  pace.revise(next, next.expected / 2)
  expect next.expected > 1 << 40 and next.allowance() is not some(0)
}
