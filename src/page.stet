// Arranges the board, and the pieces in rows below it. Each is known only by the rectangle around
// it.

pub type Millimetres = Decimal(2)

// This is between any two things on the page, and around them all.
pub const gap: Millimetres = 2

pub data Dimensions { width: Millimetres, height: Millimetres }

// A top left corner, measured from the page's.
pub data Position { x: Millimetres, y: Millimetres }

pub data Page { size: Dimensions, board: Position, pieces: List<Position> }

// The pieces keep their order, and a row only ends when the next piece wouldn't fit in it.
pub fn arrange(board: Dimensions, pieces: [Dimensions]) -> Page {
  require pieces.all(piece => 0 <= piece.width <= board.width)
  claim result.pieces.size == pieces.size

  // Everything is at least 2 mm from the page's edges, and the pieces are that far below the board.
  claim result.board.x == 2 and result.size.width == board.width + 4
  claim result.board.y == 2 and result.size.height >= board.height + 4
  claim every i, at in result.pieces {
    2 <= at.x
      and at.x + pieces[i].width <= 2 + board.width
      and board.height + 4 <= at.y
      and at.y + pieces[i].height + 2 <= result.size.height
  }

  // Each piece is at least 2 mm to the right of each earlier one, or else that far below it.
  claim every j, at in result.pieces {
    every i, earlier in result.pieces[..j] {
      earlier.x + pieces[i].width + 2 <= at.x or earlier.y + pieces[i].height + 2 <= at.y
    }
  }

  right = gap + board.width
  var bottom = gap + board.height
  var next = Position { x: gap, y: bottom + gap }, positions = List<Position>()
  for piece in pieces {
    if next.x + piece.width > right { next = Position { x: gap, y: bottom + gap } }
    positions.push(next)
    bottom = max(bottom, next.y + piece.height)
    next.x += piece.width + gap
  }

  Page {
    size: Dimensions { width: right + gap, height: bottom + gap },
    board: Position { x: gap, y: gap },
    pieces: positions,
  }
}
