// Both tilings of one figure. Nothing here checks that they match, which is for tray.stet to do.
import ./grid { Cell }
import ./puzzle { Puzzle }
import ./shape { Piece }

pub data TilingPair { first: List<Piece> = [], second: List<Piece> = [] }

// Makes a pair from copies of the puzzle's shapes, whose cells may be listed in any order.
pub fn TilingPair.over(puzzle: Puzzle, first: [List<Cell>], second: [List<Cell>]) -> TilingPair {
  TilingPair {
    first: first.map(cells => puzzle.first.laid_over(cells)),
    second: second.map(cells => puzzle.second.laid_over(cells)),
  }
}

// Puts every cell of both tilings where `move` says, which may slide, turn or flip the figure.
pub fn TilingPair.moved(self, move: fn(Cell) -> Cell) -> TilingPair {
  TilingPair {
    first: @first.map(piece => piece.map(move)),
    second: @second.map(piece => piece.map(move)),
  }
}

pub fn TilingPair.append(edit self, take other: TilingPair) {
  @first.append(take other.first)
  @second.append(take other.second)
}
