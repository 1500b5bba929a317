// Fills plain rectangles with one shape. A large one is cut in two, again and again, and a small
// one that can't be is swept. That may miss a way to fill one, so failing rules nothing out.
import ./grid { Cell }
import ./puzzle { Side, Window }
import ./shape { Shape }
import ./sweep

// This is enough for four of the largest pieces, and a sweep seldom fills more.
const max_swept_area = 256

// These are for a rectangle whose shorter side is across.
type Plan =
  | swept(List<List<Cell>>)
  | stacked(top_height: Side)
  | side_by_side(left_width: Side)
  | unfilled

pub type Rectangles { shape: Shape, may_flip: Bool, steps: Int, plans: Map<Window, Plan> = Map() }

// `steps` is the most that each sweep may take.
pub fn Rectangles.new(take shape: Shape, may_flip: Bool, steps: Int) -> Rectangles {
  Rectangles { shape, may_flip, steps }
}

pub fn Rectangles.can_fill(edit self, rectangle: Window) -> Bool {
  if rectangle.area() % @shape.size() != 0 { return false }
  upright = rectangle.upright()
  if not @plans.has(upright) {
    plan = @plan_for(upright)
    @plans[upright] = plan
  }

  @plans[upright] is not :unfilled
}

fn Rectangles.plan_for(edit self, rectangle: Window) -> Plan {
  Window { width, height } = rectangle
  for top in 1..=height / 2 {
    if @can_fill(Window { width, height: top })
        and @can_fill(Window { width, height: height - top }) {
      return :stacked(top)
    }
  }

  for left in 1..=width / 2 {
    if @can_fill(Window { width: left, height })
        and @can_fill(Window { width: width - left, height }) {
      return :side_by_side(left)
    }
  }

  if rectangle.area() > max_swept_area { return :unfilled }
  fit = sweep.fit(@shape, @may_flip, rectangle, rectangle.area() / @shape.size(), @steps)
  if fit is :fits(pieces) { :swept(pieces) } else { :unfilled }
}

// Returns the cells of each piece, for a rectangle that `can_fill` has said yes to.
pub fn Rectangles.pieces(self, rectangle: Window) -> List<List<Cell>> {
  Window { width, height } = rectangle
  if width > height {
    // It's turned by a quarter, since swapping x and y would flip the pieces.
    return moved(@pieces(rectangle.upright()), cell => Cell { x: width - 1 - cell.y, y: cell.x })
  }

  match @plans[rectangle] {
    :swept(pieces) => pieces
    :stacked(top) => {
      bottom = @pieces(Window { width, height: height - top })
      @pieces(Window { width, height: top })
        + moved(bottom, cell => cell.plus(Cell { x: 0, y: top }))
    }
    :side_by_side(left) => {
      right = @pieces(Window { width: width - left, height })
      @pieces(Window { width: left, height })
        + moved(right, cell => cell.plus(Cell { x: left, y: 0 }))
    }
    :unfilled => panic("the rectangle can be filled")
  }
}

fn moved(pieces: [List<Cell>], move: fn(Cell) -> Cell) -> List<List<Cell>> {
  pieces.map(piece => piece.map(cell => move(cell)))
}
