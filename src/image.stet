// Says which of a figure's turned and mirrored images the search looks for, and proves that every
// figure has one. It's only for claims, and none of it is built.
import ./grid { Cell, Pose }
import ./puzzle { Window }
import ./tactic { Tactic }

part proofs/image

// A cell whose numbers have no limit.
pub spec data Point { x: Int, y: Int }

pub spec fn point_of(cell: Cell) -> Point { Point { x: cell.x, y: cell.y } }

pub spec fn shifted(point: Point, by: Point) -> Point {
  Point { x: point.x + by.x, y: point.y + by.y }
}

pub spec fn posed(point: Point, pose: Pose) -> Point {
  x = if pose.is_flipped { -point.x } else { point.x }
  match pose.turn {
    :upright => Point { x, y: point.y }
    :clockwise => Point { x: -point.y, y: x }
    :half => Point { x: -x, y: -point.y }
    :counterclockwise => Point { x: point.y, y: -x }
  }
}

pub spec fn seen(point: Point, tactic: Tactic) -> Point {
  if tactic.is_slanted { Point { x: point.x - point.y, y: point.x + point.y } } else { point }
}

pub spec fn seen_at(cell: Cell, tactic: Tactic) -> Point { seen(point_of(cell), tactic) }

// The cells of a piece that has those steps from its first square, which is at that cell.
pub spec fn laid(steps: [Cell], at: Cell) -> [Point] {
  steps.map(step => Point { x: at.x + step.x, y: at.y + step.y })
}

// A figure's outermost columns and rows, and the columns where its top row starts and ends.
pub spec data Frame { left: Int, right: Int, top: Int, bottom: Int, top_start: Int, top_end: Int }

pub spec fn Frame.holds(self, point: Point) -> Bool {
  @left <= point.x <= @right
    and @top <= point.y <= @bottom
    and (point.y > @top or @top_start <= point.x <= @top_end)
}

pub spec fn frame_of(points: [Point]) -> Frame {
  claim every point in points { result.holds(point) }
  claim if points.size > 0 {
    (any point in points { point.x == result.left })
      and (any point in points { point.x == result.right })
      and (any point in points { point.y == result.bottom })
      and (any point in points { point.y == result.top and point.x == result.top_start })
      and (any point in points { point.y == result.top and point.x == result.top_end })
  }

  last = points.last() else Point { x: 0, y: 0 }
  (x, y) = (last.x, last.y)
  if points.size <= 1 {
    return Frame { left: x, right: x, top: y, bottom: y, top_start: x, top_end: x }
  }

  rest = frame_of(points[..points.size - 1])
  Frame {
    left: min(rest.left, x),
    right: max(rest.right, x),
    top: min(rest.top, y),
    bottom: max(rest.bottom, y),
    top_start: if y < rest.top or (y == rest.top and x < rest.top_start) {
      x
    } else {
      rest.top_start
    },
    top_end: if y < rest.top or (y == rest.top and x > rest.top_end) { x } else { rest.top_end },
  }
}

// What a cell weighs in a figure whose top and bottom rows add up to `extent`.
pub spec fn row_weight(row: Int, extent: Int) -> Int {
  if 2 * row < extent { 2 } else if 2 * row == extent { 1 } else { 0 }
}

pub spec fn weight(points: [Point], extent: Int) -> Int {
  points.sum(point => row_weight(point.y, extent))
}

pub spec fn is_tall(points: [Point]) -> Bool {
  frame = frame_of(points)
  frame.right - frame.left <= frame.bottom - frame.top
}

pub spec fn is_light_on_top(points: [Point]) -> Bool {
  frame = frame_of(points)
  weight(points, frame.top + frame.bottom) <= points.size
}

pub spec fn leans_left(points: [Point]) -> Bool {
  frame = frame_of(points)
  frame.top_start - frame.left <= frame.right - frame.top_end
}

pub spec fn starts_at_origin(points: [Point]) -> Bool {
  frame_of(points).top == 0 and frame_of(points).top_start == 0
}

pub spec fn view_of(figure: [Point], tactic: Tactic) -> [Point] {
  figure.map(point => seen(point, tactic))
}

pub spec fn is_wanted(figure: [Point], tactic: Tactic, can_mirror: Bool) -> Bool {
  view = view_of(figure, tactic)
  figure.size > 0
    and starts_at_origin(view)
    and is_tall(view)
    and is_light_on_top(view)
    and (not can_mirror or leans_left(view))
}

pub spec fn image_of(figure: [Point], pose: Pose, offset: Point) -> [Point] {
  figure.map(point => shifted(posed(point, pose), offset))
}

// The figure fits in the window one way round or the other.
pub spec fn fits_in(figure: [Point], window: Window) -> Bool {
  frame = frame_of(figure)
  (across, down) = (frame.right - frame.left, frame.bottom - frame.top)
  (across < window.width and down < window.height)
    or (across < window.height and down < window.width)
}

// Keeping to one image loses no figure, in either view.
pub proof fn some_image_is_wanted(
  figure: [Point],
  window: Window,
  tactic: Tactic,
  can_mirror: Bool,
) {
  require figure.size > 0, fits_in(figure, window)
  claim any pose: Pose {
    (can_mirror or not pose.is_flipped) and any offset: Point {
      image = image_of(figure, pose, offset)
      is_wanted(image, tactic, can_mirror) and fits_in(image, window)
    }
  }

  pose = wanted_pose(figure, tactic, can_mirror)
  offset = offset_to_origin(figure, pose, tactic)
  image_fits(figure, image_of(figure, pose, offset), pose, offset, window)
}
