// Effort is a measure of work that goes roughly with the time, but is the same on any machine.
//
// The parts of the search that don't know which areas are ruled out take a function called
// `charge`. They tell it the effort of each round, and stop if it returns false.
import ./puzzle { Puzzle }

pub type Effort = Int

pub const usual_turn_effort: Effort = 1 << 16  // about a millisecond

// A move takes longer with larger shapes, and with more words in a set of placements.
pub fn effort_per_move(puzzle: Puzzle, words: Int) -> Effort {
  words * (puzzle.first.size() + puzzle.second.size())
}

// This is for one try at packing small trays into that area.
pub fn effort_to_pack(area: Int) -> Effort { 64 * area }
