// Tables that test every way of laying a shape over a cell at once.
//
// A placement is a pose of the shape, with one of its squares chosen to lie on the cell. Each has a
// number, so those that are still possible at a cell are a Bits, and a lookup and an AND remove all
// that something rules out.
//
// Most puzzles take less time to search than a few large tables would take to fill, so these grow
// with the shape and not with the window.
import ./bits { Bits, Board }
import ./coloring { Shading }
import ./grid { Bounds, Cell, Pose }
import ./image { Point }
import ./shape { Shape }
import ./spot { Spot, Step, key_count, key_of, wrapped }
import ./tactic { straight }

part proofs/placements

const max_poses = 8

// This table wraps around after 32 rows, so that there's less of it to fill. It may then have extra
// placements, which makes two cells seem to need fewer pieces, and so never loses a tray.
const covering_size = key_count / 2

pub type PoseNumber = Int where 0 <= it < max_poses

// The shape in one pose. A piece is said to be at the cell where its first square is.
pub data Figure {
  steps: List<Cell>,  // from the first square to each of the shape's squares, in order
  bounds: Bounds,
  shading: Shading,
}

// The square that's `step` from the figure's first one lies on the cell.
pub data Placement { pose: PoseNumber, step: Cell }

// What the placements over a cell have to do with the cell that's some step before it.
pub data Relation<words> {
  overlapping: [Bits<words>; max_poses],  // by pose: those that overlap a piece that's there
  is_under: [Bool; max_poses],            // by pose: whether a piece there covers this cell
}

// Nine cells of a row index a table that stays in the cache, and a pentomino needs one for each
// row. A large shape has hundreds of these tables, with larger entries, so they're kept shorter.
fn probe_width(words: Int) -> Int {
  if words == 1 { 9 } else { 6 }
}

// A run of cells from `start` rightward, with a bit of `mask` for each. Its part of `blocked`
// begins at `base`.
data Probe { start: Step, mask: u16, base: u32 }

pub type Placements<words> {
  pub readonly figures: List<Figure>,
  pub readonly all: List<Placement>,
  pub readonly darks: coloring.Range,
  covering: Box<[Bits<words>; covering_size]>,  // by key
  // by key: an index into `relations`, whose first is for all that's far away
  slots: Box<[u16; key_count]>,
  relations: List<Relation<words>>,
  probes: List<Probe>,
  blocked: List<Bits<words>>,  // the placements that each pattern of taken cells rules out
}
  claim every figure in @figures {
    figure.shading.is_of(figure.steps) and @darks.has_all(figure.shading)
  }

// Returns how many bits a set of the shape's placements needs, or 64 if one word is sure to do.
pub fn bits_needed(shape: Shape, may_flip: Bool) -> Int {
  if max_poses * shape.size() <= 64 { return 64 }
  shape.poses(may_flip).size * shape.size()
}

pub fn Placements.new<words>(shape: Shape, may_flip: Bool) -> Placements<words> {
  claim result.has_every_pose(shape, may_flip)

  // There's a placement for each square of each figure.
  claim every pose, figure in result.figures {
    every step in figure.steps {
      any placement in result.all { placement.pose == pose and placement.step == step }
    }
  }

  // The tables wrap around, but they never rule out a placement that could be in a tray.
  claim result.has_every_covering() and result.has_only_real_overlaps()
  claim result.knows_what_is_under(result.all.size)

  poses = shape.poses(may_flip)
  figures = poses.map(pose => {
    steps = shape.squares.map(square => pose.apply(square.minus(shape.squares[0])))
    Figure { bounds: Bounds.around(steps), shading: Shading.of(steps), steps }
  })

  prove every i, pose in poses { figures[i].shows(shape, pose) }
  var all = List<Placement>()
  for pose, figure in figures {
    for step in figure.steps { all.push(Placement { pose, step }) }
  }

  reach = reach_of<words>(figures, all)
  var tables = Placements {
    darks: coloring.Range.of(figures.map(figure => figure.shading)),
    figures,
    all,
    covering: Box.of([Bits.empty<words>(); covering_size]),
    slots: Box.of([u16(0); key_count]),
    relations: [unrelated<words>()],
    probes: [],
    blocked: [],
  }

  tables.add_coverings(reach)
  tables.add_relations(reach)
  tables.add_probes(reach)
  tables
}

// The placements over a cell that also cover the one that's `step` further on.
data Reach<words> { step: Cell, covering: Bits<words> }

// Lists every step that some placement reaches, in reading order.
fn reach_of<words>(figures: [Figure], all: [Placement]) -> List<Reach<words>> {
  proved require are_sound(figures, all)
  claim lists_just(result, figures, all)

  radius = figures.map(figure => max(figure.bounds.width, figure.bounds.height) - 1).max()
    else panic("a shape has a pose")
  prove is_within(radius, figures, all)
  side = 2 * radius + 1
  var square = List.filled(side * side, Bits.empty<words>())
  for number, placement in all {
    invariant is_filled_to(square, radius, figures, all, number, 0)

    for done, step in figures[placement.pose].steps {
      invariant is_filled_to(square, radius, figures, all, number, done)

      to = step.minus(placement.step)
      prove to.x.abs() <= radius and to.y.abs() <= radius
      square[(to.y + radius) * side + to.x + radius].add(number)
    }
  }

  var reach = List<Reach<words>>()
  for y in -radius..radius + 1 {
    invariant is_listed_to(reach, figures, all, -radius, y)

    for x in -radius..radius + 1 {
      invariant is_listed_to(reach, figures, all, x, y)

      covering = square[(y + radius) * side + x + radius]
      prove every n, placement in all { covering.holds(n) == reaches(figures, placement, x, y) }
      if not covering.is_empty() { reach.push(Reach { step: Cell { x, y }, covering }) }
    }
  }

  reach
}

fn unrelated<words>() -> Relation<words> {
  Relation { overlapping: [Bits.empty<words>(); max_poses], is_under: [false; max_poses] }
}

// Returns the index of a step's relation, and adds one if there's none yet.
fn Placements.slot_for(edit self, step: Cell) -> Int {
  proved require @has_distinct_slots()
  claim @has_distinct_slots() and result > 0 and result == @slots.value[wrapped(step.x, step.y)]
  claim every key in 0..key_count {
    every pose in 0..max_poses {
      @related(key).is_under[pose] == (old self).related(key).is_under[pose] and every n: Int {
        @related(key).overlapping[pose].holds(n)
          == (old self).related(key).overlapping[pose].holds(n)
      }
    }
  }

  edit slot = @slots.value[key_of(step)]
  if slot == 0 {
    slot = u16(@relations.size)
    @relations.push(unrelated<words>())
  }

  slot
}

fn Placements.add_coverings(edit self, reach: [Reach<words>]) {
  proved require lists_just(reach, @figures, @all)
  claim @has_every_covering()

  for done, reached in reach {
    invariant every earlier in reach[..done] { @has_covering(earlier) }

    back = Cell { x: -reached.step.x, y: -reached.step.y }
    edit covering = @covering.value[key_of(back) % covering_size]
    covering = covering.union(reached.covering)
  }
}

fn Placements.add_relations(edit self, reach: [Reach<words>]) {
  proved require lists_just(reach, @figures, @all) and are_sound(@figures, @all)
  proved require @has_distinct_slots() and @has_only_real_overlaps()
  claim @has_only_real_overlaps() and @knows_what_is_under(@all.size)

  for number in 0..@all.size {
    invariant @has_distinct_slots() and @has_only_real_overlaps() and @knows_what_is_under(number)

    Placement { pose, step } = @all[number]
    under = @slot_for(step)
    @relations[under].is_under[pose] = true
    for reached in reach {
      invariant @has_distinct_slots()
        and @has_only_real_overlaps()
        and @knows_what_is_under(number + 1)

      slot = @slot_for(step.minus(reached.step))
      prove every n, placement in @all {
        if reached.covering.holds(n) {
          overlaps(
            @figures,
            placement,
            pose,
            wrapped(step.x - reached.step.x, step.y - reached.step.y),
          )
        }
      }

      edit overlapping = @relations[slot].overlapping[pose]
      overlapping = overlapping.union(reached.covering)
    }
  }
}

// Divides the cells that a placement can reach into runs, each of which one lookup deals with.
fn Placements.add_probes(edit self, reach: [Reach<words>]) {
  var start = Cell { x: 0, y: 0 }
  for i, Reach { step, covering } in reach {
    if i == 0 or step.y != start.y or step.x >= start.x + probe_width(words) {
      start = step
      @probes.push(Probe { start: Step.of(step, straight), mask: 0, base: u32(@blocked.size) })
      @blocked.push(Bits.empty<words>())
    }

    // Each cell doubles the run's patterns, and so does each gap before it.
    edit probe = @probes[@probes.size - 1]
    bit = 1 << (step.x - start.x)
    @blocked.grow_to(probe.base + bit, Bits.empty<words>())
    for pattern in 0..bit {
      @blocked.push(@blocked[probe.base + pattern].union(covering))
    }

    probe.mask |= u16(bit)
  }
}

// Returns the placements over a cell that would overlap something on the board.
pub inline fn Placements.blocked_at(self, spot: Spot, board: Board) -> Bits<words> {
  var blocked = Bits.empty<words>()
  for probe in @probes {
    pattern = u16.wrap(board.row_from(spot.plus(probe.start).on_board())) & probe.mask
    blocked = blocked.union(@blocked[Int(probe.base) + Int(pattern)])
  }

  blocked
}

// Returns the placements over a cell that also cover the one that's the step with this key before
// it.
pub inline fn Placements.covering(self, key: Int) -> Bits<words> {
  claim result == @covering.value[key.floor_mod(covering_size)]

  @covering.value[key & (covering_size - 1)]
}

pub inline fn Placements.relation(self, key: Int) -> read Relation<words> {
  claim result == @related(key)

  @relations[Int(@slots.value[key])]
}
