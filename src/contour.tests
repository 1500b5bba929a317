import ./helpers { cells_of, cells_within, riddled_figure }
import ./puzzle { Side }

fn corners_of(drawing: Str) -> List<List<(Int, Int)>> {
  all_of(cells_of(drawing)).map(contour => contour.map(corner => (corner.x, corner.y)))
}

test "a straight run is one segment" {
  expect corners_of("xxx") == [[(0, 0), (3, 0), (3, 1), (0, 1)]]
}

test "an island that touches the wood at a corner has a line of its own" {
  expect corners_of("xx./x.x/xxx")
    == [[(0, 0), (2, 0), (2, 1), (3, 1), (3, 3), (0, 3)], [(1, 1), (2, 1), (2, 2), (1, 2)]]
}

test "the lines cut out just the figure, and each island by itself" (seed: u32, side: Side) {
  figure = riddled_figure(seed, side)
  contours = all_of(figure)
  expect cells_within(contours) == Set.of(figure)
  expect contours[1..].map(contour => cells_within([contour]))
    == island.all_in(figure).map(cells => Set.of(cells))
}
