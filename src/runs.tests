// Ways for a test to run a whole search.
import ./crew { Crew }
import ./effort { usual_turn_effort }
import ./outcome { Outcome }
import ./proposal { checked_tray }
import ./puzzle { Puzzle }
import ./request { Request }
import ./search { search }
import ./tables { Tables }
import ./tactic { slanted, tactics }
import ./tray { Tray }

// `asked` has the area that the search named each time that it asked whether to go on.
pub data Run { outcome: Outcome, asked: List<Int> }

// Stops the search after so many rounds. Unlike a time, that's the same on any machine.
pub fn run(request: Request, rounds: Int = Int.max_value()) -> Run {
  var asked = List<Int>()
  outcome = search(request, progress => {
    asked.push(progress.area)
    asked.size <= rounds
  })

  Run { outcome, asked }
}

pub fn smallest_area(
  puzzle: Puzzle,
  max_area: Int = 4096,
  turn_effort: Int = usual_turn_effort,
  min_area: Int = 1,
) -> Int? {
  match run(Request { puzzle, min_area, max_area, turn_effort }).outcome {
    :smallest(tray) => tray.area()
    :none_up_to(_) => none
    :stopped_at(_) => panic("nothing stopped it")
  }
}

pub fn smallest_tray(puzzle: Puzzle, min_area: Int = 1) -> Tray {
  :smallest(tray) = run(Request { puzzle, min_area }).outcome else panic("there's a tray")
  tray
}

// A search only changes its tactic if it's long, so this puts each one to work by itself.
pub fn expect_of_every_tactic(puzzle: Puzzle, max_area: Int, expected: Int?) {
  var tables = Tables.new<1>(puzzle, slanted)
  step = tables.area_step()
  ruled_out = if expected is some(area) { area - step } else { max_area / step * step }
  for tactic in tactics {
    tables.adopt(tactic)
    if ruled_out > 0 {
      var crew = Crew.new(tables, ruled_out, 20)
      expect crew.work(tables, Int.max_value(), _ => true) is :exhausted(_)
    }

    if expected is some(area) {
      var crew = Crew.new(tables, area, 20)
      :found(growth) = crew.work(tables, Int.max_value(), _ => true) else panic("a tray was missed")
      expect checked_tray(puzzle, growth.pieces(tables)).area() == area
    }
  }
}
