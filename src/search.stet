// Finds a smallest tray, or shows that there's none. The loop over areas is in deepening.stet.
// This runs it, and between its rounds lets detour.stet try to settle an area more quickly.
//
// The work is split among `search`, `unaided` and `conclude` for the prover's sake. It can't carry
// a claim about finished searches past a closure that edits a variable, as the one in `search`
// does. So `unaided` claims what the loop rules out, `conclude` claims what a detour may add to
// that, and `search` claims that its answer comes from those two.
import ./capacity
import ./deepening { unaided }
import ./detour { Detours, Finding }
import ./outcome { Outcome }
import ./progress { Progress }
import ./proposal { checked_tray }
import ./puzzle { Puzzle }
import ./request { Request }

part proofs/search

// `may_go_on` is asked before each round, and can stop the search.
pub fn search(request: Request, may_go_on: fn(Progress) -> Bool) -> Outcome {
  // A tray solves the puzzle that was asked, within the areas that were allowed.
  claim if result is :smallest(tray) {
    tray.puzzle == request.puzzle and request.min_area <= tray.cells.size <= request.max_area
  }

  // The answer is concluded from a search for this request. `unaided` and `conclude` each say what
  // they may rule out.
  claim any conclude returned answer { answer == result }
  claim before conclude(concluded, searched, _) {
    concluded == request
      and any unaided(asked) returned own { asked == request and own == searched }
  }

  // "None" covers all that was asked for.
  claim if result is :none_up_to(area) {
    area == min(request.max_area, request.puzzle.window.width * request.puzzle.window.height)
  }

  var detours = Detours.new(request), finding: Finding? = none
  outcome = unaided(request, progress => {
    if finding is none { finding = detours.explore(progress, may_go_on) }
    finding is none and may_go_on(progress)
  })

  conclude(request, outcome, finding)
}

// Returns the search's own outcome, unless a detour settled the area that it stopped at. What the
// detour found is checked against that area first.
fn conclude(request: Request, take outcome: Outcome, take finding: Finding?) -> Outcome {
  // No more is ruled out than the search did, apart from areas that the window can't hold.
  claim result == old outcome
    or (old outcome is :stopped_at(area) and match result {
      :smallest(tray) => tray.puzzle == request.puzzle and tray.cells.size == area
      :none_up_to(last) => last == request.last_area() and is_too_large(area, request.puzzle)
      :stopped_at(_) => false
    })

  :stopped_at(area) = outcome else return outcome
  match take finding {
    none => outcome
    some(:tilings(tilings)) => {
      tray = checked_tray(request.puzzle, tilings)
      if tray.area() != area { panic("a detour found a tray of another area") }
      :smallest(tray)
    }
    some(:too_large(steps)) => {
      // The detour has run this test already. It's run again for the prover, which can then see
      // that it was of this puzzle and this area.
      if not capacity.is_exceeded(request.puzzle, area, steps) {
        panic("a detour ruled out another area")
      }

      :none_up_to(request.last_area())
    }
  }
}
