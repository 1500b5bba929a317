// Tables that test every way of laying a shape over a cell at once.
//
// A placement is a pose of the shape, with one of its squares chosen to lie on the cell. Each has a
// number, so those that are still possible at a cell are a Bits, and a lookup and an AND remove all
// that something rules out.
//
// Most puzzles take less time to search than a few large tables would take to fill, so these grow
// with the shape and not with the window.
import ./bits { Bits, Board }
import ./coloring { Shading }
import ./grid { Bounds, Cell }
import ./puzzle { max_side }
import ./shape { Shape }

// A key numbers a cell, or the step from one cell to another, and keys can be subtracted. Tables by
// key wrap around, as a Board does, so they only confuse cells that are too far apart for a window.
pub inline fn key_of(cell: Cell) -> Int { cell.y * max_side + cell.x }

const key_count = max_side * max_side
const max_poses = 8

// The shape in one pose. A piece is said to be at the cell where its first square is.
pub data Figure {
  steps: List<Cell>,  // from the first square to each of the shape's squares, in order
  bounds: Bounds,
  shading: Shading,
}

// The square that's `step` from the figure's first one lies on the cell.
pub data Placement { pose: Int, step: Cell }

// What the placements over a cell have to do with the cell that's some step before it.
pub data Relation<words> {
  covering: Bits<words>,                  // those that cover it too
  overlapping: [Bits<words>; max_poses],  // by pose: those that overlap a piece that's there
  is_under: [Bool; max_poses],            // by pose: whether a piece there covers this cell
}

// Nine cells of a row index a table that stays in the cache, and a pentomino needs one for each
// row.
const probe_width = 9

// A run of cells from `start` rightward, with a bit of `mask` for each. Its part of `blocked`
// begins at `base`.
data Probe { start: Cell, mask: u16, base: u32 }

pub type Placements<words> {
  pub readonly figures: List<Figure>,
  pub readonly all: List<Placement>,
  pub readonly darks: coloring.Range,
  slots: List<u16>,  // by key: an index into `relations`, whose first is for all that's far away
  relations: List<Relation<words>>,
  probes: List<Probe>,
  blocked: List<Bits<words>>,  // the placements that each pattern of taken cells rules out
}

// Returns how many bits a set of the shape's placements needs.
pub fn bits_needed(shape: Shape, may_flip: Bool) -> Int {
  shape.poses(may_flip).size * shape.size()
}

pub fn Placements.new<words>(shape: Shape, may_flip: Bool) -> Placements<words> {
  figures = shape.poses(may_flip).map(pose => {
    steps = shape.squares.map(square => pose.apply(square.minus(shape.squares[0])))
    Figure { bounds: Bounds.around(steps), shading: Shading.of(steps), steps }
  })

  var all = List<Placement>()
  for pose, figure in figures {
    for step in figure.steps { all.push(Placement { pose, step }) }
  }

  reach = reach_of<words>(figures, all)
  var tables = Placements {
    darks: coloring.Range.of(figures.map(figure => figure.shading)),
    figures,
    all,
    slots: List.filled(key_count, u16(0)),
    relations: [unrelated<words>()],
    probes: [],
    blocked: [],
  }

  tables.add_relations(reach)
  tables.add_probes(reach)
  tables
}

// The placements over a cell that also cover the one that's `step` further on.
data Reach<words> { step: Cell, covering: Bits<words> }

// Lists every step that some placement reaches, in reading order.
fn reach_of<words>(figures: [Figure], all: [Placement]) -> List<Reach<words>> {
  radius = max(figures[0].bounds.width, figures[0].bounds.height) - 1
  side = 2 * radius + 1
  var square = List.filled(side * side, Bits.empty<words>())
  for number, placement in all {
    for step in figures[placement.pose].steps {
      to = step.minus(placement.step)
      square[(to.y + radius) * side + to.x + radius].add(number)
    }
  }

  var reach = List<Reach<words>>()
  for y in -radius..=radius {
    for x in -radius..=radius {
      covering = square[(y + radius) * side + x + radius]
      if not covering.is_empty() { reach.push(Reach { step: Cell { x, y }, covering }) }
    }
  }

  reach
}

fn unrelated<words>() -> Relation<words> {
  Relation {
    covering: Bits.empty<words>(),
    overlapping: [Bits.empty<words>(); max_poses],
    is_under: [false; max_poses],
  }
}

// Returns the index of a step's relation, and adds one if there's none yet.
fn Placements.slot_for(edit self, step: Int) -> Int {
  edit slot = @slots[step & (key_count - 1)]
  if slot == 0 {
    slot = u16(@relations.size)
    @relations.push(unrelated<words>())
  }

  slot
}

fn Placements.add_relations(edit self, reach: [Reach<words>]) {
  for reached in reach {
    slot = @slot_for(-key_of(reached.step))
    @relations[slot].covering = @relations[slot].covering.union(reached.covering)
  }

  for number in 0..@all.size {
    Placement { pose, step } = @all[number]
    under = @slot_for(key_of(step))
    @relations[under].is_under[pose] = true
    for reached in reach {
      slot = @slot_for(key_of(step) - key_of(reached.step))
      edit overlapping = @relations[slot].overlapping[pose]
      overlapping = overlapping.union(reached.covering)
    }
  }
}

// Divides the cells that a placement can reach into runs, each of which one lookup deals with.
fn Placements.add_probes(edit self, reach: [Reach<words>]) {
  for Reach { step, covering } in reach {
    is_in_last = @probes.last() is some(last)
      and last.start.y == step.y
      and step.x < last.start.x + probe_width
    if not is_in_last {
      @probes.push(Probe { start: step, mask: 0, base: u32(@blocked.size) })
      @blocked.push(Bits.empty<words>())
    }

    // Each cell doubles the run's patterns, and so does each gap before it.
    edit probe = @probes[@probes.size - 1]
    bit = 1 << (step.x - probe.start.x)
    @blocked.grow_to(probe.base + bit, Bits.empty<words>())
    for pattern in 0..bit {
      @blocked.push(@blocked[probe.base + pattern].union(covering))
    }

    probe.mask |= u16(bit)
  }
}

// Returns the placements over a cell that would overlap something on the board.
pub inline fn Placements.blocked_at(self, cell: Cell, board: Board) -> Bits<words> {
  var blocked = Bits.empty<words>()
  for probe in @probes {
    pattern = u16.wrap(board.row_from(cell.plus(probe.start))) & probe.mask
    blocked = blocked.union(@blocked[Int(probe.base) + Int(pattern)])
  }

  blocked
}

// `step` is a cell's key, less the key of the other cell.
pub inline fn Placements.relation(self, step: Int) -> read Relation<words> {
  @relations[Int(@slots[step & (key_count - 1)])]
}
