// Draws a tray and all its pieces as an SVG sheet for a cutter, at true size.
import ./contour { Contour }
import ./grid { Bounds, Cell, Pose, Turn }
import ./page { Dimensions, Millimetres, Page, Position }
import ./shape { Shape }
import ./tray { Tray }

// The side of one square.
pub type Scale = Millimetres where 1 <= it <= 100

const line_width: Millimetres = 0.1

// Something to cut out. Its contours are in squares, from the top left corner of its bounds.
type Part { contours: List<Contour>, size: Dimensions }

fn Part.new(cells: [Cell], scale: Scale) -> Part {
  Bounds { corner, width, height } = Bounds.around(cells)
  Part {
    contours: contour.all_of(cells.map(cell => cell.minus(corner))),
    size: Dimensions { width: scale * width, height: scale * height },
  }
}

// The board reaches one square past the tray on every side.
fn board_for(tray: Tray, scale: Scale) -> Part {
  Bounds { corner, width, height } = Bounds.around(tray.cells)
  (right, bottom) = (width + 2, height + 2)
  rim: Contour = [
    Cell { x: 0, y: 0 },
    Cell { x: right, y: 0 },
    Cell { x: right, y: bottom },
    Cell { x: 0, y: bottom },
  ]

  offset = Cell { x: 1, y: 1 }.minus(corner)
  Part {
    contours: [rim] + contour.all_of(tray.cells.map(cell => cell.plus(offset))),
    size: Dimensions { width: scale * right, height: scale * bottom },
  }
}

// Returns the piece as it was typed and turned by a quarter, if that's no wider than the board.
// It's never mirrored, since it's cut from the good face even if the tiling flips it.
fn ways_to_cut(shape: Shape, board: Part, scale: Scale) -> List<Part> {
  [Turn.upright, Turn.clockwise]
    .map(turn => Part.new(shape.outline(Pose { turn, is_flipped: false }), scale))
    .filter(part => part.size.width <= board.size.width)
}

type Layout { first: Part, second: Part, page: Page }

fn shortest_layout(tray: Tray, board: Part, scale: Scale) -> Layout {
  var layouts = List<Layout>()
  for first in ways_to_cut(tray.puzzle.first, board, scale) {
    for second in ways_to_cut(tray.puzzle.second, board, scale) {
      sizes = tray.tilings.first.map(_ => first.size) + tray.tilings.second.map(_ => second.size)
      layouts.push(Layout { first, second, page: page.arrange(board.size, sizes) })
    }
  }

  layouts.min_by(layout => layout.page.size.height)
    else panic("a piece that fits in the tray is narrower than the board, one way round")
}

pub fn draw(tray: Tray, scale: Scale) -> Text {
  board = board_for(tray, scale)
  Layout { first, second, page } = shortest_layout(tray, board, scale)
  (width, height) = (number(page.size.width), number(page.size.height))
  (firsts, seconds) =
    (page.pieces[..tray.tilings.first.size], page.pieces[tray.tilings.first.size..])
  """
    <?xml version="1.0" encoding="UTF-8"?>
    <svg xmlns="http://www.w3.org/2000/svg" width="{width}mm" height="{height}mm" viewBox="0 0 {width} {height}">
    {group("tray", board.contours.map(line => path([line], page.board, scale)))}
    {group("first", firsts.map(at => path(first.contours, at, scale)))}
    {group("second", seconds.map(at => path(second.contours, at, scale)))}
    </svg>

    """
}

fn group(id: Str, paths: [Text]) -> Text { "<g id=\"{id}\">\n{paths.join("\n")}\n</g>" }

fn path(contours: [Contour], at: Position, scale: Scale) -> Text {
  lines = contours.map(corners => {
    points = corners.map(corner => {
      "{number(at.x + scale * corner.x)},{number(at.y + scale * corner.y)}"
    })

    "M {points.join(" L ")} Z"
  })

  style = "fill=\"none\" stroke=\"black\" stroke-width=\"{number(line_width)}\""
  "  <path d=\"{lines.join(" ")}\" {style}/>"
}

fn number(length: Millimetres) -> Text { length.text().without_trailing_zeros() }
