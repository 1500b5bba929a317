// Tables that test every way of laying a shape over a cell at once.
//
// A placement is a pose of the shape, with one of its squares chosen to lie on the cell. Each has a
// number, so those that are still possible at a cell are a Bits, and a lookup and an AND remove all
// that something rules out.
//
// The origin is a figure's first cell in reading order. So the window's top row is row 0, but its
// sides aren't known until the figure has grown to its full width.
import ./bits { Bits, Board }
import ./coloring { Shading }
import ./grid { Bounds, Cell, Pose }
import ./puzzle { Window, max_side }
import ./shape { Shape }

// A key numbers a cell, or the step from one cell to another, in reading order. Keys can be added
// and subtracted, since no column or step within a window is more than 63 to either side.
pub const key_stride = 2 * max_side - 1

pub inline fn key_of(cell: Cell) -> Int { cell.y * key_stride + cell.x }

pub inline fn cell_at(key: Int) -> Cell {
  y = (key + max_side - 1).floor_div(key_stride)
  Cell { x: key - y * key_stride, y }
}

// The leftmost and rightmost columns that something reaches.
pub data Span { left: Int, right: Int }

pub data Placement {
  steps: List<Cell>,  // from the chosen square to each of the shape's squares, in order
  span: Span,
  shading: Shading,
  clash_base: Int,  // the entry in `clashing` for the cell that it's laid over
}

// Nine cells of a row index a table that stays in the cache, and a pentomino needs one for each
// row.
const probe_width = 9

// `blocked` has the placements that each pattern of taken cells rules out, from `start` rightward.
type Probe<words> { start: Cell, blocked: List<Bits<words>> }

pub type Placements<words> {
  pub readonly all: List<Placement>,
  pub readonly darks: coloring.Range,
  window: Window,
  center: Int,                     // A table by steps has the step 0 here.
  covering: List<Bits<words>>,     // by step: those that cover the cell that far away
  clashing: List<Bits<words>>,     // by pose and step from its first square: those that overlap it
  within_rows: List<Bits<words>>,  // by key: those between the origin and the window's bottom
  within_left: List<Bits<words>>,  // by n: those that reach at most n columns to the left
  within_right: List<Bits<words>>,
  probes: List<Probe<words>>,
}

// Returns how many bits a set of the shape's placements needs.
pub fn bits_needed(shape: Shape, may_flip: Bool) -> Int {
  shape.poses(may_flip).size * shape.size()
}

pub fn Placements.new<words>(shape: Shape, may_flip: Bool, window: Window) -> Placements<words> {
  require bits_needed(shape, may_flip) <= 64 * words

  center = key_of(Cell { x: max_side - 1, y: window.height - 1 })
  table_size = 2 * center + 1
  figures = figures_that_fit(shape, shape.poses(may_flip), window)
  var all = List<Placement>()
  for pose, figure in figures {
    for chosen in figure {
      steps = figure.map(square => square.minus(chosen))
      bounds = Bounds.around(steps)
      span = Span { left: bounds.corner.x, right: bounds.corner.x + bounds.width - 1 }
      clash_base = pose * table_size + center - key_of(steps[0])
      all.push(Placement { shading: Shading.of(steps), steps, span, clash_base })
    }
  }

  var covering = List.filled(table_size, Bits.empty<words>()), reach = Set<Cell>()
  for number, placement in all {
    for step in placement.steps {
      covering[center + key_of(step)].add(number)
      reach.add(step)
    }
  }

  var clashing = List.filled(figures.size * table_size, Bits.empty<words>())
  for pose, figure in figures {
    for square in figure {
      for step in reach {
        from = square.minus(figure[0]).minus(step)
        if from.x.abs() >= window.width or from.y.abs() >= window.height { continue }
        edit entry = clashing[pose * table_size + center + key_of(from)]
        entry = entry.union(covering[center + key_of(step)])
      }
    }
  }

  Placements {
    darks: coloring.Range.of(all.map(placement => placement.shading)),
    window,
    center,
    within_rows: within_rows<words>(all, center),
    within_left: List.filled_by(window.width, n => such_that<words>(all, p => -p.span.left <= n)),
    within_right: List.filled_by(window.width, n => such_that<words>(all, p => p.span.right <= n)),
    probes: probes_for(reach.keys(), covering, center),
    covering,
    clashing,
    all,
  }
}

fn figures_that_fit(shape: Shape, poses: [Pose], window: Window) -> List<List<Cell>> {
  poses.map(pose => shape.squares.map(square => pose.apply(square))).filter(figure => {
    bounds = Bounds.around(figure)
    bounds.width <= window.width and bounds.height <= window.height
  })
}

fn such_that<words>(all: [Placement], test: fn(Placement) -> Bool) -> Bits<words> {
  var chosen = Bits.empty<words>()
  for number, placement in all {
    if test(placement) { chosen.add(number) }
  }

  chosen
}

fn within_rows<words>(all: [Placement], last_key: Int) -> List<Bits<words>> {
  var allowed = List.filled(last_key + 1, Bits.empty<words>())
  for number, placement in all {
    keys = placement.steps.map(step => key_of(step)).sorted()
    for key in -keys[0]..=last_key - keys[keys.size - 1] { allowed[key].add(number) }
  }

  allowed
}

// Divides the cells that a placement can reach into runs, each of which one lookup deals with.
fn probes_for<words>(reach: [Cell], covering: [Bits<words>], center: Int) -> List<Probe<words>> {
  var probes = List<Probe<words>>()
  for step in reach.sorted_by(step => key_of(step)) {
    is_in_last =
      probes.last() is some(last) and last.start.y == step.y and step.x < last.start.x + probe_width
    if not is_in_last {
      probes.push(Probe {
        start: step,
        blocked: List.filled(1 << probe_width, Bits.empty<words>()),
      })
    }

    edit probe = probes[probes.size - 1]
    bit = 1 << (step.x - probe.start.x)
    for pattern, edit blocked in probe.blocked {
      if pattern & bit != 0 { blocked = blocked.union(covering[center + key_of(step)]) }
    }
  }

  probes
}

// Returns the placements over a cell that miss all that's on the board, and that keep a figure of
// the given span inside the window.
pub inline fn Placements.free_at(self, cell: Cell, board: Board, span: Span) -> Bits<words> {
  var free = @within_rows[key_of(cell)].intersection(@within_sides(cell, span))
  for probe in @probes {
    pattern = board.row_from(cell.plus(probe.start)) & ((1 << probe_width) - 1)
    free = free.without(probe.blocked[Int(pattern)])
  }

  free
}

pub inline fn Placements.within_sides(self, cell: Cell, span: Span) -> Bits<words> {
  left_room = @window.width - 1 - (span.right - cell.x)
  right_room = @window.width - 1 - (cell.x - span.left)
  @within_left[left_room].intersection(@within_right[right_room])
}

// Returns the placements over a cell that also cover the one that's `step` further on.
pub inline fn Placements.also_covering(self, step: Int) -> Bits<words> { @covering[@center + step] }

// Returns the placements over a cell that overlap a piece, which was laid over the cell that's
// `step` before it.
pub inline fn Placements.overlapping(self, laid: Placement, step: Int) -> Bits<words> {
  @clashing[laid.clash_base + step]
}
