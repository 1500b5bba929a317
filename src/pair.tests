import ./helpers { pair_of, pieces_of, puzzle_of }

test "cells in any order become pieces in the order of their shape's squares" {
  pair = TilingPair.over(puzzle_of("L3 O1", false), pieces_of(["c/ab"]), pieces_of(["a"]))
  expect pair == pair_of(["a/bc"], ["a"])
}

test "a moved copy of a pair can be added to it" {
  var pair = pair_of(["ab"], ["a", ".a"])
  pair.append(pair.moved(cell => Cell { x: 1 - cell.x, y: 1 }))
  expect pair == pair_of(["ab", "/ba"], ["a", ".a", "/.a", "/a"])
}
