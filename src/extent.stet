// How far a figure has spread, and how much room that leaves it.
//
// A tray can be turned, and mirrored if both shapes can be, and it's still a tray. So the search
// only has to reach one of its images. It picks one that:
// - is at least as tall as it's wide,
// - is no heavier above its middle than below (balance.stet), and
// - if it can be mirrored, has its top row no further from its left side than from its right.
//
// The origin is the figure's first cell in reading order, so its top row is row 0.
import ./grid { Bounds, Cell }
import ./margins { Room }
import ./puzzle { Window }

// The outermost rows and columns of a piece, counted from its first square.
pub data Outline { left: Int, right: Int, top: Int, bottom: Int, top_end: Int }

pub fn Outline.of(steps: [Cell]) -> Outline {
  Bounds { corner, width, height } = Bounds.around(steps)
  var top_end = corner.x
  for step in steps {
    if step.y == corner.y { top_end = max(top_end, step.x) }
  }

  Outline {
    left: corner.x,
    right: corner.x + width - 1,
    top: corner.y,
    bottom: corner.y + height - 1,
    top_end,
  }
}

// A span is the distance between the outermost columns, which is one less than a width.
pub type Rules { max_span: Int, can_mirror: Bool }

pub fn Rules.new(window: Window, can_mirror: Bool) -> Rules {
  Rules { max_span: min(window.width, window.height) - 1, can_mirror }
}

pub type Extent {
  left: Int = 0,
  right: Int = 0,
  bottom: Int = 0,
  top_end: Int = 0,  // the column of the last cell in row 0
  pub max_bottom: Int,
}

pub fn Extent.new(window: Window) -> Extent {
  Extent { max_bottom: max(window.width, window.height) - 1 }
}

pub inline fn Extent.with_piece(self, outline: Outline, at: Cell) -> Extent {
  Extent {
    left: min(@left, at.x + outline.left),
    right: max(@right, at.x + outline.right),
    bottom: max(@bottom, at.y + outline.bottom),
    top_end: max(@top_end, if at.y + outline.top == 0 { at.x + outline.top_end } else { 0 }),
    max_bottom: @max_bottom,
  }
}

// Returns the cells that the figure can still spread to, or none if it has spread too far.
pub inline fn Extent.room(self, rules: Rules) -> Room? {
  span = min(@max_bottom, rules.max_span)
  centered = if rules.can_mirror { (@top_end - span + 1) >> 1 } else { -span }
  left = max(@right - span, centered)
  if (@left < left) | (@bottom > @max_bottom) { return none }
  Room { left, right: @left + span, bottom: @max_bottom }
}
