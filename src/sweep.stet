// Fits pieces of just one shape into a small window, whether or not they touch.
//
// It goes through the cells in reading order, and each that's free is either left out or becomes a
// piece's first. All that matters about the pieces so far is which of the cells ahead they cover,
// so a dead end is remembered by that, and isn't tried again.
import ./grid { Bounds, Cell }
import ./puzzle { Window }
import ./shape { Shape }

pub type Fit =
  | fits(List<List<Cell>>)  // the cells of each piece
  | too_many
  | unknown  // It ran out of steps, or the window is too wide for a mask to hold a piece.

// The cells from the current one on, which is in bit 0.
type Mask = i128

const mask_size = 127

// One way that a piece can lie. Its cells are counted from its first one in reading order.
type Stamp { cells: List<Cell>, bounds: Bounds, mask: Mask }

type Sweep {
  window: Window,
  stamps: List<Stamp>,
  steps_left: Int,
  dead_ends: Map<(Int, Mask), Int> = Map(),  // the fewest pieces that are too many from there
  pieces: List<List<Cell>> = [],
}

// Looks for a way to lay that many pieces. It's much quicker if the window's shorter side is
// across.
pub fn fit(shape: Shape, may_flip: Bool, window: Window, count: Int, steps: Int) -> Fit {
  var stamps = List<Stamp>()
  for pose in shape.poses(may_flip) {
    outline = shape.outline(pose)
    cells = outline.map(cell => cell.minus(outline[0]))
    bounds = Bounds.around(cells)
    if bounds.width > window.width or bounds.height > window.height { continue }
    bits = cells.map(cell => cell.y * window.width + cell.x)
    if bits.any(bit => bit >= mask_size) { return :unknown }
    stamps.push(Stamp { mask: bits.sum(bit => i128(1) << bit), cells, bounds })
  }

  spare = window.area() - count * shape.size()
  if spare < 0 { return :too_many }
  var sweep = Sweep { window, stamps, steps_left: steps }
  if sweep.lay(0, 0, count, spare) { return :fits(sweep.pieces) }
  if sweep.steps_left > 0 { :too_many } else { :unknown }
}

// Lays `count` more pieces from that cell on, which leaves out `spare` more cells. Returns false if
// it can't, or if it has run out of steps.
fn Sweep.lay(edit self, from: Int, covered: Mask, count: Int, spare: Int) -> Bool {
  if count == 0 { return true }
  if @steps_left == 0 { return false }
  @steps_left -= 1

  var at = from, ahead = covered
  while ahead & 1 == 1 { (at, ahead) = (at + 1, ahead >> 1) }
  if @dead_ends.get((at, ahead)) is some(too_many) and count >= too_many { return false }

  cell = Cell { x: at % @window.width, y: at / @window.width }
  for number in 0..@stamps.size {
    mask = @stamps[number].mask
    if mask & ahead != 0 or not @is_inside(@stamps[number].bounds, cell) { continue }
    if @lay(at, ahead | mask, count - 1, spare) {
      @pieces.push(@stamps[number].cells.map(step => cell.plus(step)))
      return true
    }
  }

  if spare > 0 and @lay(at, ahead | 1, count, spare - 1) { return true }
  @dead_ends[(at, ahead)] = count
  false
}

fn Sweep.is_inside(self, bounds: Bounds, at: Cell) -> Bool {
  left = at.x + bounds.corner.x
  left >= 0 and left + bounds.width <= @window.width and at.y + bounds.height <= @window.height
}
