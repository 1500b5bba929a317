import ./helpers { puzzle_of }

// Without flips, L5 and X5 can't form a corner, and only the last tactic sees that quickly.
fn cornerless() -> Tables<1> { Tables.new<1>(puzzle_of("L5 X5", false), tactics[0]) }

test "a rival that finishes takes over a search that's going nowhere" {
  var tables = cornerless(), contest = Contest.new(1000)
  expect contest.attempt(edit tables, 1000, 1_000_000, () => true) is :exhausted(_)
  expect tables.tactic == tactics[2]
}

test "a rival that wins a rehearsal is adopted, and lowers what's expected" {
  var tables = cornerless(), contest = Contest.new(1000)
  :exhausted(effort) = contest.attempt(edit tables, 90, 1_000_000, () => true) else panic("no tray")
  expect contest.rehearse(edit tables, 2 * effort, () => true) == 2 * effort
  expect tables.tactic == tactics[0]
  expect contest.rehearse(edit tables, 100 * effort, () => true) <= 75 * effort
  expect tables.tactic != tactics[0]
}
