import ./helpers { cells_of, riddled_figure }
import ./puzzle { Side }

fn sizes_in(drawing: Str) -> List<Int> {
  all_in(cells_of(drawing)).map(island => island.size).sorted()
}

test "wood that's open to any side isn't an island" {
  expect sizes_in(each("x", "x.x/xxx", "xxx/x.x", "xx/x./xx", "xx/.x/xx")) == []
  expect sizes_in("xxxxx/x...x/x.x.x/x.xxx") == []
}

test "an island is counted once, whatever its size" {
  expect sizes_in("xxx/x.x/xxx") == [1]
  expect sizes_in("xxxxx/x.x.x/x...x/xxxxx") == [5]
}

test "touching at a corner holds nothing" {
  expect sizes_in("xx./x.x/xxx") == [1]
  expect sizes_in("xxxx/x.xx/xx.x/xxxx") == [1, 1]
}

// By Euler's formula, corners - edges + squares is 1 for a connected figure, less 1 for each hole.
test "the count agrees with Euler's formula" (seed: u32, side: Side) {
  figure = riddled_figure(seed, side)

  // These are at twice the scale, so that the middle of an edge is a whole number.
  var corners = Set<(Int, Int)>(), edges = Set<(Int, Int)>()
  for cell in figure {
    (x, y) = (2 * cell.x, 2 * cell.y)
    corners.extend([(x - 1, y - 1), (x + 1, y - 1), (x - 1, y + 1), (x + 1, y + 1)])
    edges.extend([(x - 1, y), (x + 1, y), (x, y - 1), (x, y + 1)])
  }

  expect all_in(figure).size == 1 - (corners.size - edges.size + figure.size)
}
