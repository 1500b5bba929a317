import ./shape { Shape }
import ./tactic { tactics }

type Gap = Int where 0 <= it <= 12

test "the margins agree with plain geometry" (may_flip: Bool, x: Gap, y: Gap, gaps: [Gap; 3]) {
  tables = Placements.new<2>(Shape.parse(each("I2", "F5", "xxxxxxxxxxx/x")), may_flip)
  tactic = each(tactics)
  var margins = Margins.empty<2>()
  margins.fill(tables, tables.figures.map(figure => Outline.of(figure.steps, tactic)), tactic)
  cell = Cell { x: x - 6, y }
  room = Room {
    left: i8(cell.x - gaps[0]),
    right: i8(cell.x + gaps[1]),
    bottom: i8(cell.y + gaps[2]),
  }

  for number, placement in tables.all {
    steps = tables.figures[placement.pose].steps
    cells = steps.map(step => cell.plus(tactic.view(step.minus(placement.step))))
    expect margins.after_origin(cell).has(number) == cells.all(at => (at.y, at.x) >= (0, 0))
    expect margins.within(room, cell).has(number)
      == cells.all(at => room.left <= at.x <= room.right and at.y <= room.bottom)
  }
}
