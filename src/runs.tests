// Ways for a test to run a whole search.
import ./effort { usual_turn_effort }
import ./outcome { Outcome }
import ./puzzle { Puzzle }
import ./request { Request }
import ./search { search }
import ./tray { Tray }

// `asked` has the area that the search named each time that it asked whether to go on.
pub data Run { outcome: Outcome, asked: List<Int> }

// Stops the search after so many rounds. Unlike a time, that's the same on any machine.
pub fn run(request: Request, rounds: Int = Int.max_value()) -> Run {
  var asked = List<Int>()
  outcome = search(request, progress => {
    asked.push(progress.area)
    asked.size <= rounds
  })

  Run { outcome, asked }
}

pub fn smallest_area(
  puzzle: Puzzle,
  max_area: Int = 4096,
  turn_effort: Int = usual_turn_effort,
  min_area: Int = 1,
) -> Int? {
  match run(Request { puzzle, min_area, max_area, turn_effort }).outcome {
    :smallest(tray) => tray.area()
    :none_up_to(_) => none
    :stopped_at(_) => panic("nothing stopped it")
  }
}

pub fn smallest_tray(puzzle: Puzzle, min_area: Int = 1) -> Tray {
  :smallest(tray) = run(Request { puzzle, min_area }).outcome else panic("there's a tray")
  tray
}
