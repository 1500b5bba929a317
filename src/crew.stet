// Shares the search of one area among all cores.
//
// It goes in rounds, in which each member of the crew takes a turn at its own part. Nothing here
// depends on the machine, so the same tray is found on any number of cores.
import ./effort { Effort, effort_per_move }
import ./growth { Growth }
import ./tables { Tables }
import ./tactic { Tactic }

// Each member costs a copy of the search, so a crew starts small, and gains one for so many turns.
const min_members = 8
const max_members = 32
const turns_per_member = 32

// A turn grows from this part of the longest one.
const turn_growth = 8

// Until the puzzle has had this part of a turn, one member works alone, since starting threads
// would take about as long. After that, it only takes a few moves to have something to divide.
const cold_start = 2
const warm_start = 32

pub type Crew<words> {
  pub readonly area: Int,
  pub readonly tactic: Tactic,
  pub readonly moves: Int = 0,  // how many have been tried
  members: List<Member<words>>,
  longest_turn: Int,
  solo: Int,  // the moves that the first member tries alone
}
  claim every member in @members {
    member.growth.status is :exhausted or member.growth.area == @area
  }

type Member<words> { growth: Growth<words>, tried: Int = 0 }

fn Member.is_busy(self) -> Bool { @growth.status is not :exhausted }

// `earlier_moves` are those that have gone into the puzzle before.
pub fn Crew.new<words>(
  tables: Tables<words>,
  area: Int,
  longest_turn: Int,
  earlier_moves: Int = 0,
) -> Crew<words> {
  require longest_turn > 0

  // It isn't finished before it has begun.
  claim any member in result.members { member.growth.status is :growing }

  solo = max(longest_turn / cold_start - earlier_moves, longest_turn.ceil_div(warm_start))
  first = Member { growth: Growth.new(tables, area) }
  Crew { area, tactic: tables.tactic, members: [first], longest_turn, solo }
}

pub type Attempt<words> =
  | exhausted(moves: Int)  // There's no tray of this area or less.
  | found(Growth<words>)
  | unfinished  // It has used up the moves that it was given, and can go on.
  | stopped

// Searches until it has tried `allowance` moves. Before each round, `charge` is told the effort
// of the last one.
pub fn Crew.work(
  edit self,
  tables: Tables<words>,
  allowance: Int,
  charge: fn(Effort) -> Bool,
) -> Attempt<words> {
  // A search only goes on with the tactic that it began with.
  proved require tables.tactic == @tactic
  claim if result is :exhausted(_) {
    every member in @members { member.growth.status is :exhausted }
  }

  var reported = @moves
  while @members.any(member => member.is_busy()) {
    if @moves >= allowance { return :unfinished }
    if not charge((@moves - reported) * effort_per_move(tables.puzzle, words)) { return :stopped }
    reported = @moves
    if @run_round(tables, allowance - @moves) is some(growth) { return :found(growth) }
  }

  :exhausted(@moves)
}

// Returns the search that found a figure, if one did. A round is kept to a fraction of the moves
// so far, because the rest of it is wasted if that happens.
fn Crew.run_round(edit self, tables: Tables<words>, most: Int) -> Growth<words>? {
  size = (@moves / (turns_per_member * @longest_turn)).clamp(min_members, max_members)
  if @moves >= @solo { @recruit(tables, size) }

  shared = (@moves / (2 * size)).clamp(@longest_turn.ceil_div(turn_growth), @longest_turn)
  usual = if @moves < @solo { @solo - @moves } else { shared }
  turn = min(usual, most.ceil_div(@members.count(member => member.is_busy())))
  @members.parallel_each((_, edit member) => { member.tried = member.growth.run(tables, turn) })
  @moves += @members.sum(member => member.tried)
  @members.first_where(member => member.growth.status is :found)?.growth
}

// Has the members with the most to spare give work to the idle ones, up to a crew of that size.
fn Crew.recruit(edit self, tables: Tables<words>, size: Int) {
  for at in 0..size {
    if at < @members.size and @members[at].is_busy() { continue }
    busiest =
      @members.find_min_by(member => member.growth.spare_depth() else Int.max_value()) else return
    if @members[busiest].growth.spare_depth() is none { return }
    if at == @members.size { @members.push(Member { growth: Growth.idle<words>() }) }
    @members.edit_two(
      busiest,
      at,
      (edit giver, edit taker) => giver.growth.hand_over(edit taker.growth, tables),
    )
  }
}
