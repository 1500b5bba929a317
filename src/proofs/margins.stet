// The margins never keep out a placement whose squares are all where they may be, in either view.
part of margins

spec fn Margins.lets_in(
  self,
  number: Int,
  placement: Placement,
  steps: [Cell],
  tactic: Tactic,
) -> Bool {
  square = seen_at(placement.step, tactic)
  every cell: Cell {
    view = steps.map(step => image.shifted(seen_at(step, tactic), Point {
      x: cell.x - square.x,
      y: cell.y - square.y,
    }))

    (not view.all(point => point.y > 0 or (point.y == 0 and point.x >= 0))
        or @says_after_origin(cell, number))
      and every room: Room {
        if view.all(point => room.left <= point.x <= room.right and point.y <= room.bottom) {
          @says_within(room, cell, number)
        }
      }
  }
}

// A lookup that's outside its table panics, so it keeps nothing out.
spec fn says<words>(sets: [Bits<words>], n: Int, number: Int) -> Bool {
  not (0 <= n < sets.size) or sets[n].holds(number)
}

spec fn Margins.says_after_origin(self, cell: Cell, number: Int) -> Bool {
  (says(@up, cell.y, number) and says(@start, start_bias + cell.x, number))
    or (cell.y != 0 and says(@up, cell.y - 1, number))
}

spec fn Margins.says_within(self, room: Room, cell: Cell, number: Int) -> Bool {
  says(@left, cell.x - room.left, number)
    and says(@right, room.right - cell.x, number)
    and says(@down, room.bottom - cell.y, number)
}

spec fn has_at<words>(sets: [Bits<words>], n: Int, number: Int) -> Bool {
  0 <= n < sets.size and sets[n].holds(number)
}

// Each table has the placement at the entry for just how far it reaches.
spec fn Margins.lists(
  self,
  number: Int,
  placement: Placement,
  outlines: [Outline],
  tactic: Tactic,
) -> Bool {
  square = seen_at(placement.step, tactic)
  outlines.get(placement.pose) is some(outline)
    and has_at(@left, square.x - outline.left, number)
    and has_at(@right, outline.right - square.x, number)
    and has_at(@up, square.y - outline.top, number)
    and has_at(@down, outline.bottom - square.y, number)
    and has_at(@start, start_bias + square.x - outline.top_start, number)
}
