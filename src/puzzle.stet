// What the puzzle maker asks for.
import ./shape { Shape }

pub const max_side = 64

pub type Side = Int where 1 <= it <= max_side

// The rectangle that a tray has to fit in.
pub data Window { width: Side, height: Side }

pub fn Window.area(self) -> Int { @width * @height }

pub data Puzzle { first: Shape, second: Shape, may_flip: Bool, window: Window }
