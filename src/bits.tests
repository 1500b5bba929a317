test "a board wraps around, and a second toggle clears a cell" {
  var board = Board.new()
  for x in [-2, 0, 1] { board.toggle(Cell { x, y: 63 }) }
  expect board.row_from(Cell { x: -3, y: 63 }) == 0b11010
  expect board.has(Cell { x: 62, y: -1 }) and not board.has(Cell { x: 0, y: 62 })

  board.toggle(Cell { x: 0, y: 63 })
  expect board.row_from(Cell { x: -3, y: 63 }) == 0b10010
}

fn bits_of(numbers: [u8]) -> Bits<4> {
  var bits = Bits.empty<4>()
  for n in numbers { bits.add(n) }
  bits
}

fn listed(take bits: Bits<4>) -> List<u8> {
  var numbers = List<u8>()
  while bits.pop() is some(n) { numbers.push(u8(n)) }
  numbers
}

test "Bits agrees with the built-in Set" (a: List<u8>, b: List<u8>, n: u8) {
  (left, right) = (Set.of(a), Set.of(b))
  expect listed(bits_of(a).union(bits_of(b))) == left.union(right).keys().sorted()
  expect listed(bits_of(a).intersection(bits_of(b))) == left.intersection(right).keys().sorted()
  expect listed(bits_of(a).without(bits_of(b))) == left.difference(right).keys().sorted()
  expect bits_of(a).count() == left.size and bits_of(a).is_empty() == a.is_empty()
  expect bits_of(a).has(n) == a.has(n)
}
