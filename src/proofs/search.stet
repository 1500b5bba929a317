// The term that search.stet's claims use.
part of search

// The test of what the window holds has refused that area, for that puzzle.
spec fn is_too_large(area: Int, puzzle: Puzzle) -> Bool {
  any capacity.is_exceeded(asked, least) returned true { asked == puzzle and least == area }
}
