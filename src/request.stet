// What a search is asked to do. It's handed down whole, to each part that needs any of it.
import ./effort { Effort, usual_turn_effort }
import ./puzzle { Puzzle, max_side }

pub type Area = Int where it >= 1, "must be at least 1"

pub data Request {
  puzzle: Puzzle,
  min_area: Area = 1,
  max_area: Int = max_side * max_side,
  turn_effort: Effort = usual_turn_effort,  // the most that one member of a crew spends in a round
}

// Returns the largest area that's both asked for and within the window.
pub fn Request.last_area(self) -> Int { min(@max_area, @puzzle.window.area()) }
