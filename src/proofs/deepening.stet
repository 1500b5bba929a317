// The terms that deepening.stet's claims use.
part of deepening

// The outcome is for the puzzle and the areas that were asked for, and "none" covers them all.
spec fn keeps_to(outcome: Outcome, request: Request) -> Bool {
  Request { puzzle, min_area, max_area, .. } = request
  match outcome {
    :smallest(tray) => tray.puzzle == puzzle and min_area <= tray.cells.size <= max_area
    :none_up_to(area) => area == min(max_area, puzzle.window.width * puzzle.window.height)
    :stopped_at(area) => min_area <= area <= max_area
  }
}

// The rest say what it means that no area is skipped. They're about the calls that have been made
// so far, and each is built from those above it.

// The area is within a search that was finished, and that didn't pass over it.
spec fn was_exhausted<words>(area: Int, puzzle: Puzzle) -> Bool {
  any Contest.attempt<words>(tables: searched, area: done) returned :exhausted(_) {
    searched.puzzle == puzzle and searched.goal.wants(area) and area <= done
  }
}

// That's true of each multiple of the step in the range.
spec fn covers_multiples<words>(from: Int, to: Int, step: Int, puzzle: Puzzle) -> Bool {
  every area in from..to { area % step != 0 or was_exhausted<words>(area, puzzle) }
}

// The same, for just the areas that the goal wants.
spec fn rules_out_wanted<words>(goal: Goal, from: Int, to: Int, step: Int, puzzle: Puzzle) -> Bool {
  every area in from..to {
    area % step != 0 or not goal.wants(area) or was_exhausted<words>(area, puzzle)
  }
}

// The multiples from `min_area` up to `end` are covered, and the step is the one that the tables
// gave, so no other area has a tray.
spec fn leaves_no_gap<words>(end: Int, puzzle: Puzzle, min_area: Int) -> Bool {
  any Tables<words>.area_step(stepped) returned step {
    stepped.puzzle == puzzle and step > 0 and covers_multiples<words>(min_area, end, step, puzzle)
  }
}

// Every area from `min_area` up to `end` is ruled out, whichever size of set was used.
spec fn skips_no_area(end: Int, puzzle: Puzzle, min_area: Int) -> Bool {
  leaves_no_gap<1>(end, puzzle, min_area)
    or leaves_no_gap<2>(end, puzzle, min_area)
    or leaves_no_gap<4>(end, puzzle, min_area)
    or leaves_no_gap<8>(end, puzzle, min_area)
}

proof fn none_between(multiple: Int, step: Int) {
  require step > 0, multiple >= 0, multiple % step == 0
  claim every area in multiple + 1..multiple + step { area % step != 0 }
}
