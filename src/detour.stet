// What else is tried when a search stays on one area for long. Every smaller area has been ruled
// out by then, so any tray of that area is a smallest one, however it's come by.
//
// The search itself goes on just as it would have, so a detour can't spoil its luck. Only effort
// is counted, and not time, so the answer is the same on any machine.
import ./capacity
import ./deepening
import ./effort { Effort }
import ./packing { Stock }
import ./pair { TilingPair }
import ./progress { Progress }
import ./puzzle { Puzzle, Window }
import ./rectangle { Rectangles }
import ./request { Request }

// Detours are taken once an area has had this much effort, which is some sixteen turns, and again
// whenever that has doubled.
const first_detour = 1 << 20

// A sweep may take a step for each so much effort. There are two sweeps of the window, and may be a
// hundred of rectangles.
const effort_per_window_step = 512
const effort_per_rectangle_step = 4096

// A sweep remembers something at each step, and can't be stopped, so these keep memory and the time
// limit in hand.
const max_window_steps = 1 << 20
const max_rectangle_steps = 1 << 15

// A smaller rectangle leaves more to pack beside it, which is slower and seldom works.
const max_rectangles = 16

// The turned puzzles get this part of the effort between them. Shapes that are small enough to have
// names are what the search is tuned on, and they seldom gain, so they're held up less.
const turned_share = 4
const named_share = 16
const named_size = 5

pub type Detours {
  request: Request,
  area: Int = 0,      // the one that the search is on
  spent: Effort = 0,  // the effort that has gone into that area
  spent_before: Effort = 0,
  next_detour: Effort = first_detour,
}

pub fn Detours.new(take request: Request) -> Detours { Detours { request } }

// What a detour shows of the area that the search is on.
pub type Finding =
  | tilings(TilingPair)    // These make a tray of that area.
  | too_large(steps: Int)  // No tray has that area or more, as so many steps show.

// It's called before each round. A detour that takes long asks `may_go_on` too.
pub fn Detours.explore(edit self, progress: Progress, may_go_on: fn(Progress) -> Bool) -> Finding? {
  area = progress.area
  if area != @area {
    (@area, @spent, @spent_before, @next_detour) = (area, 0, @spent_before + @spent, first_detour)
  }

  @spent += progress.effort
  if @spent < @next_detour { return none }
  @next_detour = 2 * @spent

  steps = min(@spent / effort_per_window_step, max_window_steps)
  if capacity.is_exceeded(@request.puzzle, area, steps) { return :too_large(steps) }

  :tilings(try (@fill_rectangle(area, progress.stock) else @search_turned(progress, may_go_on)))
}

// Each shape can fill a rectangle without regard to the other, which takes next to no search. If
// that's short of the area, small trays make up the rest.
fn Detours.fill_rectangle(self, area: Int, stock: Stock) -> TilingPair? {
  puzzle = @request.puzzle
  steps = min(@spent / effort_per_rectangle_step, max_rectangle_steps)
  var first = Rectangles.new(puzzle.first, puzzle.may_flip, steps)
  var second = Rectangles.new(puzzle.second, puzzle.may_flip, steps)
  var tries = 0
  for rectangle in rectangles_toward(area, stock, puzzle.window) {
    if not (first.can_fill(rectangle) and second.can_fill(rectangle)) { continue }
    if stock.pack_beside(puzzle, rectangle, area) is some(rest) {
      var tilings = TilingPair.over(puzzle, first.pieces(rectangle), second.pieces(rectangle))
      tilings.append(rest)
      return tilings
    }

    tries += 1
    if tries == max_rectangles { break }
  }

  none
}

// Lists those that have the area, or are short of it by a sum of small trays. The largest come
// first, and then the squarest.
fn rectangles_toward(area: Int, stock: Stock, window: Window) -> List<Window> {
  var all = List<Window>()
  for width in 1..=window.width {
    for height in 1..=min(window.height, area / width) {
      short_by = area - width * height
      if short_by == 0 or stock.sums.has(short_by) { all.push(Window { width, height }) }
    }
  }

  all.sorted_by(rectangle => (-rectangle.area(), rectangle.upright().height))
}

// The order in which placements are tried comes from how the shapes were typed, and one order may
// walk straight to a tray that another takes minutes to reach. So this gives a short search to each
// other way of typing them.
fn Detours.search_turned(self, progress: Progress, may_go_on: fn(Progress) -> Bool) -> TilingPair? {
  puzzle = @request.puzzle
  rivals = turned_puzzles(puzzle)
  if rivals.is_empty() { return none }
  size = max(puzzle.first.size(), puzzle.second.size())
  share = if size <= named_size { named_share } else { turned_share }
  allowance = @spent / (share * rivals.size) - starting_effort(size)

  // A rival has to get through the smaller areas too.
  if allowance < @spent_before { return none }
  for rival in rivals {
    if not may_go_on(progress) { return none }
    var left = allowance
    outcome = deepening.unaided(Request { ..@request, puzzle: rival }, round => {
      left -= round.effort
      left >= 0 and may_go_on(progress)
    })

    if outcome is :smallest(tray) and tray.area() == progress.area {
      // Its pieces follow the order of the rival's squares, and not of this puzzle's.
      return TilingPair.over(puzzle, tray.tilings.first, tray.tilings.second)
    }
  }

  none
}

// It takes about this much to fill the tables for shapes of that size, and to run the first rounds.
fn starting_effort(size: Int) -> Effort { (1 << 16) + 256 * size * size }

// Returns the same puzzle, with its shapes typed in each of the other ways up.
fn turned_puzzles(puzzle: Puzzle) -> List<Puzzle> {
  all = puzzle.first.turns().flat_map(first => {
    puzzle.second.turns().map(second => Puzzle { ..puzzle, first, second })
  })

  all[1..]
}
