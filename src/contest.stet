// Finds out which tactic suits a puzzle, by letting the others challenge the one that's in use.
// Only moves are counted, and not time, so the same one wins on any machine.
import ./crew { Attempt, Crew }
import ./effort { Effort }
import ./goal { Goal }
import ./puzzle { Puzzle }
import ./tables { Tables }
import ./tactic { Tactic, slanted, straight, tactics }

// A rehearsal repeats an area that's been ruled out. It's held if that took at least this many
// moves, several times those of the last rehearsal, and a small part of what the next search will.
const least_rehearsal = 200
const rehearsal_spacing = 8
const rehearsal_share = 12

// A long search is first challenged after this many turns' moves, and then whenever it has gone on
// several times as long. Each rival gets a small part of the moves so far.
const first_challenge = 8
const challenge_spacing = 4
const challenge_share = 32

// An area that the tactic in use has ruled out.
type Record { area: Int, moves: Int }

pub type Contest {
  turn: Int,
  records: List<Record> = [],
  rehearsed_moves: Int = 0,
  earlier_moves: Int = 0,
}

// `turn` is the most moves that a member of a crew tries in a round.
pub fn Contest.new(turn: Int) -> Contest { Contest { turn } }

// Lets the rivals try to beat an earlier search by a quarter, before one that's expected to take so
// many moves. Returns what that's now expected to take.
pub fn Contest.rehearse<words>(
  edit self,
  edit tables: Tables<words>,
  expected: Int,
  charge: fn(Effort) -> Bool,
) -> Int {
  least = max(least_rehearsal, rehearsal_spacing * @rehearsed_moves)
  Record { area, moves } = @records.last_where(
    record => least <= record.moves <= expected / rehearsal_share
  ) else return expected
  @rehearsed_moves = moves

  // The straight tactic is between the others, so whichever is best can be reached by way of it.
  rivals: List<Tactic> = if tables.tactic == straight { tactics } else { [straight] }
  outcome = @challenge(edit tables, rivals, area, moves * 3 / 4, charge)
  if outcome is :found(_) { panic("a rival found a tray in an area that was ruled out") }
  :exhausted(fewer) = outcome else return expected
  @rehearsed_moves = fewer
  expected / moves * fewer
}

// What won while the window had room to spare says little about what will once it's crowded.
pub fn Contest.crowd<words>(edit self, edit tables: Tables<words>) {
  if tables.tactic == slanted { tables.adopt(straight) }
  @records.clear()
}

// A crew has searched that puzzle for that goal up to that area, and has nothing left to try.
spec fn is_finished<words>(puzzle: Puzzle, goal: Goal, area: Int) -> Bool {
  any Crew<words>.work(crew, tables) returned :exhausted(_) {
    tables.puzzle == puzzle and tables.goal == goal and crew.area == area
  }
}

// Looks for any tray of at most that area, in about `allowance` moves.
pub fn Contest.attempt<words>(
  edit self,
  edit tables: Tables<words>,
  area: Int,
  allowance: Int,
  charge: fn(Effort) -> Bool,
) -> Attempt<words> {
  claim if result is :exhausted(_) { is_finished<words>(old tables.puzzle, old tables.goal, area) }
  claim tables.puzzle == old tables.puzzle and tables.goal == old tables.goal

  var crew = Crew.new(tables, area, @turn, @earlier_moves), pause_at = first_challenge * @turn
  loop {
    outcome = crew.work(tables, min(pause_at, allowance), charge)
    if outcome is :exhausted(moves) {
      @records.push(Record { area, moves })
      @earlier_moves += moves
    }

    if outcome is not :unfinished or crew.moves >= allowance { return outcome }

    upset = @challenge(edit tables, tactics, area, crew.moves / challenge_share, charge)
    if upset is not :unfinished { return upset }
    pause_at = challenge_spacing * crew.moves
  }
}

// The first rival to finish within the allowance becomes the tactic in use.
fn Contest.challenge<words>(
  edit self,
  edit tables: Tables<words>,
  rivals: [Tactic],
  area: Int,
  allowance: Int,
  charge: fn(Effort) -> Bool,
) -> Attempt<words> {
  claim if result is :exhausted(_) { is_finished<words>(old tables.puzzle, old tables.goal, area) }
  claim if result is :unfinished { tables.tactic == old tables.tactic }
  claim tables.puzzle == old tables.puzzle and tables.goal == old tables.goal

  leader = tables.tactic
  for rival in rivals {
    if rival == leader or not tables.goal.suits(rival) { continue }
    tables.adopt(rival)
    var crew = Crew.new(tables, area, @turn, @earlier_moves)
    outcome = crew.work(tables, allowance, charge)
    if outcome is not :unfinished {
      @records.clear()
      return outcome
    }
  }

  tables.adopt(leader)
  :unfinished
}
