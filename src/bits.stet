// The two kinds of bitboard that the search works on.
import ./grid { Cell }
import ./puzzle { can_share_a_window, max_side }

// The cells that one tiling covers, with a word for each row. Rows and columns wrap around, so a
// figure can grow either way from its first cell. Two cells of one window never share a bit.
pub type Board { rows: [u64; max_side] = [0; max_side] }

pub spec fn Board.is_set(self, x: Int, y: Int) -> Bool {
  (@rows[y.floor_mod(max_side)] >> x.floor_mod(max_side)) & 1 == 1
}

pub fn Board.new() -> Board { Board {} }

pub inline fn Board.has(self, cell: Cell) -> Bool {
  claim result == @is_set(cell.x, cell.y)

  @row_from(cell) & 1 == 1
}

// Returns the cell's row, with that cell in bit 0 and those to its right above it.
pub inline fn Board.row_from(self, cell: Cell) -> u64 {
  claim every n in 0..max_side { ((result >> n) & 1 == 1) == @is_set(cell.x + n, cell.y) }

  (row, x) = (@rows[cell.y & (max_side - 1)], cell.x & (max_side - 1))
  prove every n in 0..max_side {
    (row.rotate_right(x) >> n) & 1 == (row >> ((x + n) & (max_side - 1))) & 1
  } by bits

  row.rotate_right(x)
}

pub inline fn Board.toggle(edit self, cell: Cell) {
  // Of all the cells that could be in one window with it, only this one changes.
  claim every other: Cell {
    if can_share_a_window(cell, other) {
      (@is_set(other.x, other.y) != (old self).is_set(other.x, other.y)) == (other == cell)
    }
  }

  @rows[cell.y & (max_side - 1)] ^= u64(1) << (cell.x & (max_side - 1))
}

// A set of small numbers. Its size is fixed when the program is built, so it stays in registers.
pub data Bits<words> { parts: [u64; words] }

pub spec fn Bits.holds(self, n: Int) -> Bool {
  opaque
  0 <= n < 64 * words and (@parts[n / 64] >> (n % 64)) & 1 == 1
}

pub inline fn Bits.empty<words>() -> Bits<words> {
  claim every n: Int { not result.holds(n) }

  Bits { parts: [0; words] }
}

pub inline fn Bits.add(edit self, n: Int) {
  claim every k: Int { @holds(k) == (k == n or (old self).holds(k)) }

  @parts[n >> 6] |= u64(1) << (n & 63)
}

pub inline fn Bits.has(self, n: Int) -> Bool { (@parts[n >> 6] >> (n & 63)) & 1 == 1 }

pub inline fn Bits.is_empty(self) -> Bool {
  claim every n: Int { not (result and @holds(n)) }

  var any_set: u64 = 0
  for word in @parts { any_set |= word }
  any_set == 0
}

pub inline fn Bits.count(self) -> Int {
  var total = 0
  for word in @parts { total += word.count_ones() }
  total
}

pub inline fn Bits.union(self, other: Bits<words>) -> Bits<words> {
  claim every n: Int { result.holds(n) == (@holds(n) or other.holds(n)) }

  var combined = self
  for i in 0..words { combined.parts[i] |= other.parts[i] }
  combined
}

pub inline fn Bits.intersection(self, other: Bits<words>) -> Bits<words> {
  claim every n: Int { result.holds(n) == (@holds(n) and other.holds(n)) }

  var common = self
  for i in 0..words { common.parts[i] &= other.parts[i] }
  common
}

pub inline fn Bits.without(self, other: Bits<words>) -> Bits<words> {
  claim every n: Int { result.holds(n) == (@holds(n) and not other.holds(n)) }

  var rest = self
  for i in 0..words { rest.parts[i] &= ~other.parts[i] }
  rest
}

// Removes and returns the smallest number.
pub inline fn Bits.pop(edit self) -> Int? {
  // Nothing else is lost, so each placement gets its turn.
  claim every n: Int { (old self).holds(n) == (@holds(n) or result == n) }

  for i in 0..words {
    word = @parts[i]
    if word != 0 {
      @parts[i] = word & (word - 1)
      return 64 * i + word.trailing_zeros()
    }
  }

  none
}
