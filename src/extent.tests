import ./balance
import ./grid { Pose, Turn }
import ./tactic { tactics }

type Coordinate = Int where 0 <= it <= 11
type Side = Int where 1 <= it <= 14

// Returns true if the search would let this figure grow, a cell at a time from its first.
fn is_reached(figure: [Cell], window: Window, can_mirror: Bool, tactic: Tactic) -> Bool {
  first = figure.min_by(cell => (tactic.view(cell).y, tactic.view(cell).x))
    else panic("a figure has cells")
  cells = figure.map(cell => cell.minus(first))
  rules = Rules.new(window, can_mirror, tactic)
  var extent = Extent.new(rules), weights = balance.Weights.new()
  for cell in cells {
    room = extent.room(rules) else return false
    seen = tactic.view(cell)
    if not (room.left <= seen.x <= room.right and seen.y <= room.bottom) { return false }
    extent = extent.with_piece(Outline.of([Cell { x: 0, y: 0 }], tactic), cell, seen)
    weights.add(balance.Profile.of([0]), seen.y)
    extent.max_bottom = weights.greatest_extent(u16(cells.size), extent.max_bottom)
  }

  extent.fits(rules) and extent.room(rules) is not none
}

test "some image of a figure is reached, if and only if it fits in the window" (
  start: (Coordinate, Coordinate),
  others: List<(Coordinate, Coordinate)>,
  sides: [Side; 2],
  can_mirror: Bool,
) {
  figure = Set.of((others + [start]).map(((x, y)) => Cell { x, y })).keys()
  window = Window { width: sides[0], height: sides[1] }
  tactic = each(tactics)
  var fits = false, reached = false
  for is_flipped in [false, can_mirror] {
    for turn in Turn.all {
      image = figure.map(cell => Pose { turn, is_flipped }.apply(cell))
      bounds = Bounds.around(image)
      fits = fits or (bounds.width <= window.width and bounds.height <= window.height)
      reached = reached or is_reached(image, window, can_mirror, tactic)
    }
  }

  expect reached == fits
}
