// A random walk among tilings. It always covers a cell where the two differ, and when there's none
// it notes the tray and backs up, to look for a larger one.
import random { Rng }
import ./grid { Cell }
import ./plain_growth
import ./shape { Shape }

const side = 64
const moves_per_walk = 1500

type Walk {
  placements: [List<List<Cell>>; 2],
  taken: [[u64; side]; 2],  // by tiling and row, with all that isn't ground
  max_differences: Int,
  tilings: [List<List<Cell>>; 2] = [[], []],
  largest: [List<List<Cell>>; 2] = [[], []],
  moves_left: Int = moves_per_walk,
  rng: Rng,
}

pub fn largest_tray(
  shapes: [Shape; 2],
  may_flip: Bool,
  is_ground: fn(Cell) -> Bool,
  seed: u64,
) -> [List<List<Cell>>; 2]? {
  var taken = [u64(0); side]
  for y in 0..side {
    for x in 0..side { taken[y] |= u64(not is_ground(Cell { x, y })) << x }
  }

  var walk = Walk {
    placements: [
      plain_growth.placements_of(shapes[0], may_flip),
      plain_growth.placements_of(shapes[1], may_flip),
    ],
    taken: [taken, taken],
    max_differences: shapes[0].size() + shapes[1].size(),
    rng: random.new(seed),
  }

  // It starts in the middle of the top row's ground, which begins at the left.
  walk.cover(0, Cell { x: taken[0].trailing_zeros() / 2, y: 0 })
  if walk.largest[0].is_empty() { none } else { walk.largest }
}

fn Walk.is_free(self, tiling: Int, cell: Cell) -> Bool {
  0 <= cell.x < side and 0 <= cell.y < side and (@taken[tiling][cell.y] >> cell.x) & 1 == 0
}

fn Walk.toggle(edit self, tiling: Int, piece: [Cell]) {
  for cell in piece { @taken[tiling][cell.y] ^= u64(1) << cell.x }
}

// It prefers a piece that lies on the other tiling, so that the two stay close to being equal.
fn Walk.cover(edit self, tiling: Int, at: Cell) {
  var choices = List<(Int, List<Cell>)>()
  for steps in @placements[tiling] {
    if not steps.all(step => @is_free(tiling, at.plus(step))) { continue }
    piece = steps.map(step => at.plus(step))
    choices.push((piece.count(cell => @is_free(1 - tiling, cell)) + @rng.below(3), piece))
  }

  @rng.shuffle(edit choices)
  for (_, piece) in choices.sorted_by(choice => choice.0) {
    if @moves_left == 0 { return }
    @moves_left -= 1
    @toggle(tiling, piece)
    @tilings[tiling].push(piece)
    @go_on()
    _ = @tilings[tiling].pop()
    @toggle(tiling, piece)
  }
}

fn Walk.go_on(edit self) {
  differences = List.filled_by(side, y => @taken[0][y] ^ @taken[1][y])
  y = differences.find_where(row => row != 0) else {
    if @tilings[0].size > @largest[0].size { @largest = @tilings }
    return
  }

  if differences.sum(row => row.count_ones()) > @max_differences { return }
  cell = Cell { x: differences[y].trailing_zeros(), y }
  @cover(Int(@is_free(1, cell)), cell)
}
