import sim
import tasks
import ./helpers { puzzle_of }
import ./tactic { cornering }

// Without flips, L5 and X5 can't form a corner, and only one tactic sees that quickly.
fn cornerless() -> Tables<1> { Tables.new<1>(puzzle_of("L5 X5", false), slanted) }

test "a rival that finishes takes over a search that's going nowhere" {
  var tables = cornerless(), contest = Contest.new(1000)
  expect contest.attempt(edit tables, 1000, 1_000_000, _ => true) is :exhausted(_)
  expect tables.tactic == cornering
}

test "a rival that wins a rehearsal is adopted, and lowers what's expected" {
  var tables = cornerless(), contest = Contest.new(1000)
  :exhausted(moves) = contest.attempt(edit tables, 90, 1_000_000, _ => true) else panic("no tray")
  expect contest.rehearse(edit tables, 2 * moves, _ => true) == 2 * moves
  expect tables.tactic == slanted
  expect contest.rehearse(edit tables, 100 * moves, _ => true) <= 75 * moves
  expect tables.tactic != slanted
}

test "a rehearsal can be stopped, and then changes nothing that's expected" {
  var tables = cornerless(), contest = Contest.new(1000)
  :exhausted(moves) = contest.attempt(edit tables, 90, 1_000_000, _ => true) else panic("no tray")
  expect contest.rehearse(edit tables, 100 * moves, _ => false) == 100 * moves
}

test "a rehearsal panics if it finds a tray in an area that was ruled out" {
  sim.allow_panics(1)
  expect tasks.isolated(() => {
    var tables = Tables.new<1>(puzzle_of("T4 O4", false), slanted), contest = Contest.new(1000)
    contest.records.push(Record { area: 16, moves: 1000 })
    contest.rehearse(edit tables, 100_000, _ => true)
  }) fails tasks.StopReport { .. }
}
