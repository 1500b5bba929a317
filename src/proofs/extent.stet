// While every piece so far lies in a wanted figure that fits the window, the extent stays a part of
// that figure's, and then nothing in extent.stet cuts the figure off.
part of extent

spec fn Extent.is_part_of(self, figure: [Point], tactic: Tactic) -> Bool {
  (view, whole) = (image.frame_of(image.view_of(figure, tactic)), image.frame_of(figure))
  view.left <= @left <= 0 <= @right <= view.right
    and @bottom <= view.bottom <= @max_bottom < 2 * puzzle.max_side
    and 0 <= @top_end <= view.top_end
    and whole.left <= @low.x <= 0 <= @high.x <= whole.right
    and whole.top <= @low.y <= 0 <= @high.y <= whole.bottom
}

// The figure is a wanted image, and the rules have room for it.
spec fn Rules.admit(self, figure: [Point], tactic: Tactic) -> Bool {
  (view, whole) = (image.frame_of(image.view_of(figure, tactic)), image.frame_of(figure))
  (across, down) = (whole.right - whole.left, whole.bottom - whole.top)
  image.is_wanted(figure, tactic, @can_mirror)
    and view.right - view.left <= @max_across
    and view.bottom <= @max_down < 2 * puzzle.max_side
    and min(across, down) <= @short_span
    and max(across, down) <= @long_span < puzzle.max_side
}

pub proof fn the_rules_admit_it(figure: [Point], window: Window, can_mirror: Bool, tactic: Tactic) {
  require image.is_wanted(figure, tactic, can_mirror), image.fits_in(figure, window)
  claim Rules.new(window, can_mirror, tactic).admit(figure, tactic)
}

pub proof fn the_start_is_part_of_it(rules: Rules, figure: [Point], tactic: Tactic) {
  require rules.admit(figure, tactic)
  claim Extent.new(rules).is_part_of(figure, tactic)
}

pub proof fn a_piece_keeps_it_so(
  extent: Extent,
  outline: Outline,
  steps: [Cell],
  at: Cell,
  figure: [Point],
  tactic: Tactic,
) {
  require image.starts_at_origin(image.view_of(figure, tactic)), extent.is_part_of(figure, tactic)
  require outline.describes(steps, tactic)
  require every step in steps { figure.has(Point { x: at.x + step.x, y: at.y + step.y }) }
  claim if extent.with_piece(outline, at, tactic.view(at)) returns next {
    next.is_part_of(figure, tactic)
  }

  (view, whole) = (image.frame_of(image.view_of(figure, tactic)), image.frame_of(figure))
  prove every step in steps {
    point = Point { x: at.x + step.x, y: at.y + step.y }
    whole.holds(point) and view.holds(image.seen(point, tactic))
  }

  seen = seen_at(at, tactic)
  prove view.left <= seen.x + outline.left and seen.x + outline.right <= view.right
  prove seen.y + outline.bottom <= view.bottom
  prove seen.y + outline.top != 0 or seen.x + outline.top_end <= view.top_end
  corner = outline.bounds.corner
  prove whole.left <= at.x + corner.x and at.x + corner.x + outline.bounds.width - 1 <= whole.right
  prove whole.top <= at.y + corner.y and at.y + corner.y + outline.bounds.height - 1 <= whole.bottom
}

pub proof fn there_is_room_for_the_rest(
  extent: Extent,
  rules: Rules,
  figure: [Point],
  tactic: Tactic,
) {
  require rules.admit(figure, tactic), extent.is_part_of(figure, tactic)
  claim extent.fits(rules)
  claim extent.room(rules) is some(room) and every point in image.view_of(figure, tactic) {
    room.left <= point.x <= room.right and point.y <= room.bottom
  }
}
