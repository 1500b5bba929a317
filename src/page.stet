// Arranges the board, and the pieces in rows below it. Each is known only by the rectangle around
// it.

pub type Millimetres = Decimal(2)

// This is between any two things on the page, and around them all.
pub const gap: Millimetres = 2

pub data Dimensions { width: Millimetres, height: Millimetres }

// A top left corner, measured from the page's.
pub data Position { x: Millimetres, y: Millimetres }

pub data Page { size: Dimensions, board: Position, pieces: List<Position> }

// The pieces keep their order, and a row only ends when the next piece wouldn't fit in it.
pub fn arrange(board: Dimensions, pieces: [Dimensions]) -> Page {
  require pieces.all(piece => piece.width <= board.width)

  right = gap + board.width
  var bottom = gap + board.height
  var next = Position { x: gap, y: bottom + gap }, positions = List<Position>()
  for piece in pieces {
    if next.x + piece.width > right { next = Position { x: gap, y: bottom + gap } }
    positions.push(next)
    bottom = max(bottom, next.y + piece.height)
    next.x += piece.width + gap
  }

  Page {
    size: Dimensions { width: right + gap, height: bottom + gap },
    board: Position { x: gap, y: gap },
    pieces: positions,
  }
}
