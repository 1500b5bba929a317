// Every tray's area is a multiple of the step, so no area that's passed over has a tray.
part of tables

// A TilingPair as the proofs see it.
pub spec data Tilings { first: List<List<Point>>, second: List<List<Point>> }

pub spec fn Tilings.area(self) -> Int { @first.flat_map(piece => piece).size }

// Both tilings cover the same cells, and are made of the tables' figures.
pub spec fn Tables.is_tray(self, tray: Tilings) -> Bool {
  coloring.is_one_figure(tray.first, tray.second)
    and are_laid(tray.first, @kits[0].placements.figures, @puzzle.first.squares.size)
    and are_laid(tray.second, @kits[1].placements.figures, @puzzle.second.squares.size)
}

spec fn are_laid(pieces: [List<Point>], figures: [Figure], size: Int) -> Bool {
  every piece in pieces {
    piece.size == size and any figure in figures {
      any at: Cell { piece == image.laid(figure.steps, at) }
    }
  }
}

spec fn Tables.is_allowed(self, area: Int) -> Bool {
  (first_size, second_size) = (@puzzle.first.squares.size, @puzzle.second.squares.size)
  (first, second) = (@kits[0].placements.darks, @kits[1].placements.darks)
  area % first_size == 0
    and area % second_size == 0
    and coloring.can_match(first, area / first_size, second, area / second_size)
}

proof fn allowed_areas_are_multiples<words>(tables: Tables<words>, least: Int, area: Int) {
  require least > 0,
    tables.is_allowed(least),
    every smaller in 1..least { not tables.is_allowed(smaller) }
  require area >= 0, tables.is_allowed(area)
  decreases area
  claim area % least == 0

  if area < least { return }
  (first_size, second_size) = (tables.puzzle.first.squares.size, tables.puzzle.second.squares.size)

  // The difference of two allowed areas is allowed too, so taking away the least has to end at 0.
  coloring.matches_subtract(
    tables.kits[0].placements.darks,
    tables.kits[1].placements.darks,
    area / first_size,
    area / second_size,
    least / first_size,
    least / second_size,
  )

  // For each shape, the difference of the counts is the count for the difference of the areas.
  quotients_subtract(area, least, first_size)
  quotients_subtract(area, least, second_size)
  allowed_areas_are_multiples(tables, least, area - least)
}

proof fn quotients_subtract(a: Int, b: Int, size: Int) {
  require size > 0, 0 <= b <= a, a % size == 0, b % size == 0
  claim (a - b) % size == 0 and (a - b) / size == a / size - b / size
}

proof fn laid_pieces_add_up<words>(pieces: [List<Point>], kit: Kit<words>, size: Int) {
  require are_laid(pieces, kit.placements.figures, size)
  claim kit.placements.darks.covers(pieces)
  claim pieces.flat_map(piece => piece).size == pieces.size * size

  if pieces.size > 0 { laid_pieces_add_up(pieces[..pieces.size - 1], kit, size) }
}

proof fn a_trays_area_is_allowed<words>(tables: Tables<words>, tray: Tilings) {
  require tables.is_tray(tray)
  claim tables.is_allowed(tray.area())

  (first, second) = (tables.kits[0], tables.kits[1])
  laid_pieces_add_up(tray.first, first, tables.puzzle.first.squares.size)
  laid_pieces_add_up(tray.second, second, tables.puzzle.second.squares.size)
  coloring.a_trays_counts_can_match(
    first.placements.darks, tray.first, second.placements.darks, tray.second,
  )
}
