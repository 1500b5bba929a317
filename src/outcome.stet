// What a search has shown by the time that it ends.
import ./tray { Tray }

// Each of these is only about trays that have the least area that was asked for, or more.
pub type Outcome =
  | smallest(Tray)         // No smaller tray fits in the window.
  | none_up_to(area: Int)  // No tray of this area or less fits in the window.
  | stopped_at(area: Int)  // No smaller tray fits, but this area wasn't searched in full.

// The least area that isn't ruled out.
pub spec fn Outcome.first_open_area(self) -> Int {
  match self {
    :smallest(tray) => tray.cells.size
    :none_up_to(area) => area + 1
    :stopped_at(area) => area
  }
}
