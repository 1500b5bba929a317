// How far a figure has spread, and how much room that leaves it.
//
// A tray can be turned, and mirrored if both shapes can be, and it's still a tray. So the search
// only has to reach one of its images. It picks one that:
// - is at least as tall as it's wide,
// - is no heavier above its middle than below (balance.stet), and
// - if it can be mirrored, has its top row no further from its left side than from its right.
//
// Rows and columns here are those of a tactic's view. The origin is the figure's first cell in
// reading order, so its top row is row 0. image.stet proves that every figure has such an image.
import ./grid { Bounds, Cell }
import ./image { Point, seen_at }
import ./puzzle { Window }
import ./tactic { Tactic }

part proofs/extent

// The outermost rows and columns of a piece, counted from its first square.
pub data Outline {
  left: Int,
  right: Int,
  top: Int,
  bottom: Int,
  top_start: Int,  // the column of the first cell in its top row
  top_end: Int,
  bounds: Bounds,  // These are on the grid itself.
}

// Each of the outline's sides is on a square of the piece.
pub spec fn Outline.describes(self, steps: [Cell], tactic: Tactic) -> Bool {
  (corner, width, height) = (@bounds.corner, @bounds.width, @bounds.height)
  (any step in steps { seen_at(step, tactic).x == @left })
    and (any step in steps { seen_at(step, tactic).x == @right })
    and (any step in steps { seen_at(step, tactic).y == @bottom })
    and (any step in steps { seen_at(step, tactic) == Point { x: @top_start, y: @top } })
    and (any step in steps { seen_at(step, tactic) == Point { x: @top_end, y: @top } })
    and (any step in steps { step.x == corner.x })
    and (any step in steps { step.y == corner.y })
    and (any step in steps { step.x == corner.x + width - 1 })
    and (any step in steps { step.y == corner.y + height - 1 })
}

pub fn Outline.of(steps: [Cell], tactic: Tactic) -> Outline {
  claim result.describes(steps, tactic)

  viewed = steps.map(step => tactic.view(step))
  Bounds { corner, width, height } = Bounds.around(viewed)
  top_row = Bounds.around(viewed.filter(step => step.y == corner.y))
  Outline {
    left: corner.x,
    right: corner.x + width - 1,
    top: corner.y,
    bottom: corner.y + height - 1,
    top_start: top_row.corner.x,
    top_end: top_row.corner.x + top_row.width - 1,
    bounds: Bounds.around(steps),
  }
}

// A span is the distance between the outermost columns or rows, so it's one less than a side.
pub type Rules {
  short_span: Int,
  long_span: Int,
  max_across: Int,  // the most that the window spans, in the view
  max_down: Int,
  can_mirror: Bool,
}

pub fn Rules.new(window: Window, can_mirror: Bool, tactic: Tactic) -> Rules {
  short_span = min(window.width, window.height) - 1
  long_span = max(window.width, window.height) - 1
  Rules {
    short_span,
    long_span,
    max_across: if tactic.is_slanted { short_span + long_span } else { short_span },
    max_down: if tactic.is_slanted { short_span + long_span } else { long_span },
    can_mirror,
  }
}

pub type Extent {
  left: Int = 0,
  right: Int = 0,
  bottom: Int = 0,
  top_end: Int = 0,  // the column of the last cell in row 0
  pub max_bottom: Int,
  low: Cell = Cell { x: 0, y: 0 },  // These corners are on the grid itself.
  high: Cell = Cell { x: 0, y: 0 },
}

pub fn Extent.new(rules: Rules) -> Extent { Extent { max_bottom: rules.max_down } }

// The piece is at `at` on the grid, which is `seen` in the view.
pub inline fn Extent.with_piece(self, outline: Outline, at: Cell, seen: Cell) -> Extent {
  corner = at.plus(outline.bounds.corner)
  Extent {
    left: min(@left, seen.x + outline.left),
    right: max(@right, seen.x + outline.right),
    bottom: max(@bottom, seen.y + outline.bottom),
    top_end: max(@top_end, if seen.y + outline.top == 0 { seen.x + outline.top_end } else { 0 }),
    max_bottom: @max_bottom,
    low: Cell { x: min(@low.x, corner.x), y: min(@low.y, corner.y) },
    high: Cell {
      x: max(@high.x, corner.x + outline.bounds.width - 1),
      y: max(@high.y, corner.y + outline.bounds.height - 1),
    },
  }
}

pub fn Extent.bounds(self) -> Bounds {
  Bounds { corner: @low, width: @high.x - @low.x + 1, height: @high.y - @low.y + 1 }
}

// Returns true if the figure fits in the window, one way round or the other. In a slanted view, it
// can stay within its room and still not fit.
pub inline fn Extent.fits(self, rules: Rules) -> Bool {
  span = @high.minus(@low)
  (min(span.x, span.y) <= rules.short_span) & (max(span.x, span.y) <= rules.long_span)
}

// The leftmost and rightmost columns, and the lowest row, that a piece may cover.
pub data Room { left: i8, right: i8, bottom: i8 }

// Returns the cells that the figure can still spread to, or none if it has spread too far.
pub inline fn Extent.room(self, rules: Rules) -> Room? {
  span = min(@max_bottom, rules.max_across)
  centered = if rules.can_mirror { (@top_end - span + 1) >> 1 } else { -span }
  left = max(@right - span, centered)
  if (@left < left) | (@bottom > @max_bottom) { return none }
  Room { left: i8(left), right: i8(@left + span), bottom: i8(@max_bottom) }
}
