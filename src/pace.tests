// Returns the effort of ruling out every step, given what a search up to each one takes.
fn total_effort(last_step: Int, effort_at: fn(Int) -> Int) -> Int {
  var pace = Pace.new(), step = 0, total = 0
  while step < last_step {
    leap = pace.next_leap(last_step - step)
    effort = effort_at(step + leap.steps)
    if leap.allowance() is some(allowance) and effort > allowance {
      total += allowance
      pace.abandon(leap)
    } else {
      total += effort
      step += leap.steps
      pace.finish(leap, effort)
    }
  }

  total
}

test "an effort that has stopped growing is only repeated a few times" {
  expect total_effort(800, step => 1000 * min(step, 5)) < 14 * 5000
}

test "an effort that grows steadily adds up to little more than the last" {
  (base, last_step) = (each(2, 3, 5), each(12..16))
  expect total_effort(last_step, step => base.pow(step)) < base.pow(last_step) * 3 / 2
}

test "a leap doesn't get stuck in an area that's far harder than the ones before" {
  var pace = Pace.new()
  for _ in 0..5 { pace.finish(pace.next_leap(800), 10) }
  leap = pace.next_leap(800)
  expect leap.steps > 1 and leap.allowance() is some(allowance) and allowance < 1000
}
