// Says what a search found, and no more than it showed.
import ./drawing
import ./grid { Bounds }
import ./outcome { Outcome }
import ./puzzle { Puzzle }

pub fn describe(puzzle: Puzzle, min_area: Int?, outcome: Outcome) -> Text {
  flips = if puzzle.may_flip { "with flips allowed" } else { "with no flips" }
  islands = if puzzle.must_be_solid { " and no islands" } else { "" }
  scope = "fits in a window of {puzzle.window}, {flips}{islands}"
  match outcome {
    :smallest(tray) => {
      bounds = Bounds.around(tray.cells)
      range = if min_area is some(least) { " of area {least} or more" } else { "" }
      "Found a tray of area {tray.area()}, which measures {bounds.width}x{bounds.height}.\n"
        + "It's the smallest{range} that {scope}.\n"
        + "{island_line(tray.islands.size)}\n{drawing.draw(tray)}"
    }
    :none_up_to(area) if min_area is some(least) => "No tray of area {least} to {area} {scope}.\n"
    :none_up_to(area) => "No tray of area {area} or less {scope}.\n"
    :stopped_at(area) => {
      ruled_out = match min_area {
        none => "No tray of area less than {area} {scope}.\n"
        some(least) if least < area => "No tray of area {least} to {area - 1} {scope}.\n"
        some(_) => ""
      }

      ruled_out + "Time ran out at area {area}, so there may be a tray of that area or more.\n"
    }
  }
}

fn island_line(count: Int) -> Text {
  if count == 0 {
    ""
  } else {
    "It has {count.with_noun("island", "islands")} of loose wood.\n"
  }
}
