// What a search works from, and the rule for which areas it has to try.
import ./coloring
import ./extent { Rules }
import ./goal { Goal }
import ./grid { Cell }
import ./image { Point }
import ./kit { Kit }
import ./placements { Figure }
import ./puzzle { Puzzle }
import ./tactic { Tactic, straight }

part proofs/tables

// All that's worked out for a puzzle and a tactic, and what's sought with them.
pub type Tables<words> {
  pub readonly puzzle: Puzzle,
  pub readonly tactic: Tactic,
  pub readonly goal: Goal = Goal.any_area(),
  pub readonly kits: [Kit<words>; 2],
  pub readonly rules: Rules,
}
  // They're for this puzzle: its shapes in every pose, its window, and a mirror only if it has one.
  claim @kits[0].placements.has_every_pose(@puzzle.first, @puzzle.may_flip)
  claim @kits[1].placements.has_every_pose(@puzzle.second, @puzzle.may_flip)
  claim @rules == Rules.new(@puzzle.window, false, @tactic)
    or (@rules == Rules.new(@puzzle.window, true, @tactic) and @puzzle.is_kept_by_a_mirror())

pub fn Tables.new<words>(take puzzle: Puzzle, tactic: Tactic) -> Tables<words> {
  Tables {
    tactic,
    kits: [
      Kit.new<words>(puzzle.first, puzzle.may_flip, is_first: true, tactic: tactic),
      Kit.new<words>(puzzle.second, puzzle.may_flip, is_first: false, tactic: tactic),
    ],
    rules: Rules.new(puzzle.window, puzzle.can_mirror(), tactic),
    puzzle,
  }
}

// A search that's under way can't go on until its own tactic has been adopted again.
pub fn Tables.adopt(edit self, tactic: Tactic) {
  require @goal.suits(tactic)

  @tactic = tactic
  for edit kit in @kits { kit.adopt(tactic) }
  @rules = Rules.new(@puzzle.window, @puzzle.can_mirror(), tactic)
}

pub fn Tables.aim_at(edit self, take goal: Goal) {
  if not goal.suits(@tactic) { @adopt(straight) }
  @goal = goal
}

// Returns false if the piece sizes or a coloring show that no tray has this area.
fn Tables.allows_area(self, area: Int) -> Bool {
  claim result == @is_allowed(area)

  (first_size, second_size) = (@puzzle.first.size(), @puzzle.second.size())
  (first, second) = (@kits[0].placements.darks, @kits[1].placements.darks)
  area % first_size == 0
    and area % second_size == 0
    and coloring.allows_counts(first, area / first_size, second, area / second_size)
}

// Returns the least area that's allowed. Each test is for a multiple of something, so the others
// are this one's multiples.
pub fn Tables.area_step(self) -> Int {
  claim result > 0

  // No tray has an area that's between two steps.
  claim every tray: Tilings {
    if @is_tray(tray) { tray.area() % result == 0 }
  }

  size = @puzzle.first.size()
  var area = size
  while not @allows_area(area) {
    invariant area > 0 and area % size == 0

    // This is the least area that's allowed, which is why it divides the others.
    invariant every smaller in 1..area { not @is_allowed(smaller) }

    area += size
  }

  prove every tray: Tilings {
    if @is_tray(tray) { tray.area() % area == 0 }
  } by {
    a_trays_area_is_allowed(self, tray)
    allowed_areas_are_multiples(self, area, tray.area())
  }

  area
}
