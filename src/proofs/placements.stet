// What's true of the tables once they're filled, and then what's true along the way.
part of placements

spec fn Figure.shows(self, shape: Shape, pose: Pose) -> Bool {
  first = shape.squares[0]
  @steps.size == shape.squares.size and every i, square in shape.squares {
    image.point_of(@steps[i])
      == image.posed(Point { x: square.x - first.x, y: square.y - first.y }, pose)
  }
}

// There's a figure for each way that the shape is allowed to lie.
pub spec fn Placements.has_every_pose(self, shape: Shape, may_flip: Bool) -> Bool {
  every pose: Pose {
    if may_flip or not pose.is_flipped {
      any kept: Pose {
        shape.lies_alike(kept, pose) and any figure in @figures { figure.shows(shape, kept) }
      }
    }
  }
}

// When it's over a cell, that placement also covers the one that's x and y further on.
spec fn reaches(figures: [Figure], placement: Placement, x: Int, y: Int) -> Bool {
  placement.pose < figures.size and any step in figures[placement.pose].steps {
    step.x - placement.step.x == x and step.y - placement.step.y == y
  }
}

// `covering` never lacks a placement, though it wraps around.
spec fn Placements.has_every_covering(self) -> Bool {
  every number, placement in @all {
    every step: Cell {
      if reaches(@figures, placement, step.x, step.y) {
        @covering.value[wrapped(-step.x, -step.y) % covering_size].holds(number)
      }
    }
  }
}

// A piece in that pose, at the step with that key before a cell, has a square with the same key as
// one of the placement's over the cell.
spec fn overlaps(figures: [Figure], placement: Placement, pose: Int, key: Int) -> Bool {
  0 <= pose < figures.size and any square in figures[pose].steps {
    any step: Cell {
      reaches(figures, placement, step.x, step.y)
        and wrapped(square.x - step.x, square.y - step.y) == key
    }
  }
}

spec fn Placements.related(self, key: Int) -> Relation<words> {
  @relations.get(@slots.value.get(key) else 0) else unrelated<words>()
}

// A placement is only said to overlap a piece if it does, or the two can't be in one window.
spec fn Placements.has_only_real_overlaps(self) -> Bool {
  every key in 0..key_count {
    every pose in 0..max_poses {
      every number, placement in @all {
        if @related(key).overlapping[pose].holds(number) {
          overlaps(@figures, placement, pose, key)
        }
      }
    }
  }
}

// A piece is known to cover the cell that it's laid over, for the first so many placements.
spec fn Placements.knows_what_is_under(self, count: Int) -> Bool {
  0 <= count <= @all.size and every placement in @all[..count] {
    @related(wrapped(placement.step.x, placement.step.y)).is_under[placement.pose]
  }
}

// Each figure is within its bounds, and each placement is on one of its figure's squares.
spec fn are_sound(figures: [Figure], all: [Placement]) -> Bool {
  (every placement in all {
    placement.pose < figures.size and figures[placement.pose].steps.has(placement.step)
  })
    and every figure in figures {
      every step in figure.steps {
        0 <= step.x - figure.bounds.corner.x < figure.bounds.width
          and 0 <= step.y - figure.bounds.corner.y < figure.bounds.height
      }
    }
}

// The list has each step that a placement reaches, with just the placements that do.
spec fn lists_just<words>(reach: [Reach<words>], figures: [Figure], all: [Placement]) -> Bool {
  every number, placement in all {
    (every reached in reach {
      reached.covering.holds(number) == reaches(figures, placement, reached.step.x, reached.step.y)
    })
      and every step: Cell {
        if reaches(figures, placement, step.x, step.y) {
          any reached in reach { reached.step == step }
        }
      }
  }
}

// Two keys only share the first relation, which stays empty.
spec fn Placements.has_distinct_slots(self) -> Bool {
  @relations.size > 0
    and (every pose in 0..max_poses {
      not @relations[0].is_under[pose]
        and every n: Int { not @relations[0].overlapping[pose].holds(n) }
    })
    and every key, slot in @slots.value {
      slot < @relations.size
        and every other in 0..key_count { slot == 0 or other == key or @slots.value[other] != slot }
    }
}

spec fn is_within(radius: Int, figures: [Figure], all: [Placement]) -> Bool {
  every placement in all {
    every step: Cell {
      if reaches(figures, placement, step.x, step.y) {
        step.x.abs() <= radius and step.y.abs() <= radius
      }
    }
  }
}

// The square has the placements before `number`, and the first `done` squares of that one.
spec fn is_filled_to<words>(
  square: [Bits<words>],
  radius: Int,
  figures: [Figure],
  all: [Placement],
  number: Int,
  done: Int,
) -> Bool {
  side = 2 * radius + 1
  square.size == side * side and every y in -radius..=radius {
    every x in -radius..=radius {
      every n, placement in all {
        square.get((y + radius) * side + x + radius) is some(set)
          and set.holds(n)
            == if n == number {
              placement.pose < figures.size and any k, step in figures[placement.pose].steps {
                k < done and step.x - placement.step.x == x and step.y - placement.step.y == y
              }
            } else {
              n < number and reaches(figures, placement, x, y)
            }
      }
    }
  }
}

// The list is right as far as the step to x and y, in reading order.
spec fn is_listed_to<words>(
  reach: [Reach<words>],
  figures: [Figure],
  all: [Placement],
  x: Int,
  y: Int,
) -> Bool {
  every number, placement in all {
    (every reached in reach {
      reached.covering.holds(number) == reaches(figures, placement, reached.step.x, reached.step.y)
    })
      and every step: Cell {
        if reaches(figures, placement, step.x, step.y)
            and (step.y < y or step.y == y and step.x < x) {
          any reached in reach { reached.step == step }
        }
      }
  }
}

spec fn Placements.has_covering(self, reached: Reach<words>) -> Bool {
  every n: Int {
    if reached.covering.holds(n) {
      @covering.value[wrapped(-reached.step.x, -reached.step.y) % covering_size].holds(n)
    }
  }
}
