// Turns the tilings that a search proposes the way that they're drawn, and has them checked.
import ./grid { Bounds, Pose }
import ./pair { TilingPair }
import ./puzzle { Puzzle, Window }
import ./tray { Tray }

// Panics unless they make a tray, since only a bug could propose a wrong one.
pub fn checked_tray(puzzle: Puzzle, tilings: TilingPair) -> Tray {
  claim result.puzzle == puzzle

  cells = tilings.first.flatten()
  pose = pose_for(Bounds.around(cells), puzzle.window)
  corner = Bounds.around(cells.map(cell => pose.apply(cell))).corner
  laid = tilings.moved(cell => pose.apply(cell).minus(corner))
  Tray.check(puzzle, laid) catch flaw { panic("the search proposed a wrong tray: {flaw}") }
}

// The search finds a figure that fits one way round or the other. It's laid with its longer side
// across, unless the window is taller than it's wide.
fn pose_for(figure: Bounds, window: Window) -> Pose {
  is_turned = (figure.height > figure.width) != (window.height > window.width)
  Pose { turn: if is_turned { :clockwise } else { :upright }, is_flipped: false }
}
