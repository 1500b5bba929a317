part of image

// The view of the figure in that pose.
spec fn shown(figure: [Point], pose: Pose, tactic: Tactic) -> [Point] {
  figure.map(point => seen(posed(point, pose), tactic))
}

// Each point of `after` is the same one of `before`, posed and then shifted.
spec fn is_moved(before: [Point], after: [Point], pose: Pose, offset: Point) -> Bool {
  after.size == before.size
    and every i in 0..before.size { after[i] == shifted(posed(before[i], pose), offset) }
}

const quarter_turn = Pose { turn: :clockwise, is_flipped: false }
const half_turn = Pose { turn: :half, is_flipped: false }
const mirror = Pose { turn: :upright, is_flipped: true }
const unturned = Pose { turn: :upright, is_flipped: false }

proof fn quarter_turn_makes_tall(before: [Point], after: [Point]) {
  require before.size > 0, is_moved(before, after, quarter_turn, Point { x: 0, y: 0 })
  claim is_tall(before) or is_tall(after)
}

proof fn half_turn_makes_light(before: [Point], after: [Point]) {
  require before.size > 0, is_moved(before, after, half_turn, Point { x: 0, y: 0 })
  claim is_tall(after) == is_tall(before)
  claim is_light_on_top(before) or is_light_on_top(after)

  (a, b) = (frame_of(before), frame_of(after))
  prove b.left == -a.right and b.right == -a.left and b.top == -a.bottom and b.bottom == -a.top
  weights_add_up(before, after, a.top + a.bottom)
}

proof fn weights_add_up(before: [Point], after: [Point], extent: Int) {
  require after.size == before.size, every i in 0..before.size { after[i].y == -before[i].y }
  claim weight(before, extent) + weight(after, -extent) == 2 * before.size

  if before.size > 0 {
    weights_add_up(before[..before.size - 1], after[..after.size - 1], extent)
  }
}

proof fn weight_is_kept(before: [Point], after: [Point], down: Int, extent: Int) {
  require after.size == before.size, every i in 0..before.size { after[i].y == before[i].y + down }
  claim weight(after, extent + 2 * down) == weight(before, extent)

  if before.size > 0 {
    weight_is_kept(before[..before.size - 1], after[..after.size - 1], down, extent)
  }
}

proof fn mirror_makes_it_lean(before: [Point], after: [Point]) {
  require before.size > 0, is_moved(before, after, mirror, Point { x: 0, y: 0 })
  claim is_tall(after) == is_tall(before) and is_light_on_top(after) == is_light_on_top(before)
  claim leans_left(before) or leans_left(after)

  (a, b) = (frame_of(before), frame_of(after))
  prove b.left == -a.right and b.right == -a.left and b.top == a.top and b.bottom == a.bottom
  prove b.top_start == -a.top_end and b.top_end == -a.top_start
  weight_is_kept(before, after, 0, a.top + a.bottom)
}

proof fn shift_changes_nothing(before: [Point], after: [Point], offset: Point) {
  require before.size > 0, is_moved(before, after, unturned, offset)
  claim is_tall(after) == is_tall(before) and is_light_on_top(after) == is_light_on_top(before)
  claim leans_left(after) == leans_left(before)
  claim frame_of(after).top == frame_of(before).top + offset.y
  claim frame_of(after).top_start == frame_of(before).top_start + offset.x

  (a, b) = (frame_of(before), frame_of(after))
  prove b.left == a.left + offset.x and b.right == a.right + offset.x
  prove b.top == a.top + offset.y and b.bottom == a.bottom + offset.y
  prove b.top_start == a.top_start + offset.x and b.top_end == a.top_end + offset.x
  weight_is_kept(before, after, offset.y, a.top + a.bottom)
}

proof fn image_fits(before: [Point], after: [Point], pose: Pose, offset: Point, window: Window) {
  require before.size > 0, is_moved(before, after, pose, offset), fits_in(before, window)
  claim fits_in(after, window)
}

// Returns the pose on the grid whose view is the mirror image of an unflipped pose's.
spec fn mirrored(pose: Pose, tactic: Tactic) -> Pose {
  turn: grid.Turn = match pose.turn {
    :upright => if tactic.is_slanted { :counterclockwise } else { :upright }
    :clockwise => if tactic.is_slanted { :half } else { :counterclockwise }
    :half => if tactic.is_slanted { :clockwise } else { :half }
    :counterclockwise => if tactic.is_slanted { :upright } else { :clockwise }
  }

  Pose { turn, is_flipped: true }
}

spec fn wanted_pose(figure: [Point], tactic: Tactic, can_mirror: Bool) -> Pose {
  require figure.size > 0
  claim can_mirror or not result.is_flipped
  claim is_tall(shown(figure, result, tactic)) and is_light_on_top(shown(figure, result, tactic))
  claim not can_mirror or leans_left(shown(figure, result, tactic))

  proof quarter_turn_makes_tall(
    shown(figure, unturned, tactic),
    shown(figure, quarter_turn, tactic),
  )

  (tall, opposite) = if is_tall(shown(figure, unturned, tactic)) {
    (unturned, half_turn)
  } else {
    (quarter_turn, Pose { turn: :counterclockwise, is_flipped: false })
  }

  proof half_turn_makes_light(shown(figure, tall, tactic), shown(figure, opposite, tactic))
  light = if is_light_on_top(shown(figure, tall, tactic)) { tall } else { opposite }
  flipped = mirrored(light, tactic)
  proof mirror_makes_it_lean(shown(figure, light, tactic), shown(figure, flipped, tactic))
  if not can_mirror or leans_left(shown(figure, light, tactic)) { light } else { flipped }
}

spec fn offset_to_origin(figure: [Point], pose: Pose, tactic: Tactic) -> Point {
  require figure.size > 0
  claim starts_at_origin(view_of(image_of(figure, pose, result), tactic))
  claim is_tall(view_of(image_of(figure, pose, result), tactic))
    == is_tall(shown(figure, pose, tactic))
  claim is_light_on_top(view_of(image_of(figure, pose, result), tactic))
    == is_light_on_top(shown(figure, pose, tactic))
  claim leans_left(view_of(image_of(figure, pose, result), tactic))
    == leans_left(shown(figure, pose, tactic))

  before = shown(figure, pose, tactic)
  frame = frame_of(before)
  at = before.find_where(point => point.y == frame.top and point.x == frame.top_start) else 0
  first = posed(figure[at], pose)
  offset = Point { x: -first.x, y: -first.y }
  proof shift_changes_nothing(
    before,
    view_of(image_of(figure, pose, offset), tactic),
    seen(offset, tactic),
  )
  offset
}
