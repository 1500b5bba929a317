// What the puzzle maker asks for.
import ./grid { Cell }
import ./shape { Shape }

pub const max_side = 64

pub type Side = Int where 1 <= it <= max_side

// The rectangle that a tray has to fit in.
pub data Window { width: Side, height: Side }

pub spec fn can_share_a_window(a: Cell, b: Cell) -> Bool {
  (a.x - b.x).abs() < max_side and (a.y - b.y).abs() < max_side
}

pub Window is Shown {
  fn text(self) -> Text { "{@width}x{@height}" }
}

pub Window is FromText {
  misfit = "must be WIDTHxHEIGHT, with each from 1 to 64"

  fn read(text: Str) -> Window? {
    (width, height) = text.cut('x')
    Window { width: try side_of(width), height: try side_of(try height) }
  }
}

fn side_of(text: Str) -> Side? { Side.of(try text.parse_digits(10)) }

pub fn Window.area(self) -> Int { @width * @height }

// Returns the same rectangle, with its shorter side across.
pub fn Window.upright(self) -> Window {
  Window { width: min(@width, @height), height: max(@width, @height) }
}

pub data Puzzle {
  first: Shape,
  second: Shape,
  may_flip: Bool,
  window: Window,
  must_be_solid: Bool = false,  // A figure with an island doesn't count as a tray.
}

// A piece's mirror image is always a piece that may be laid.
pub spec fn Puzzle.is_kept_by_a_mirror(self) -> Bool {
  @may_flip or (@first.needs_no_flip() and @second.needs_no_flip())
}

// Returns true if a tray's mirror image is always a tray too.
pub fn Puzzle.can_mirror(self) -> Bool {
  claim if result { @is_kept_by_a_mirror() }

  @may_flip or (@first.is_own_mirror_image() and @second.is_own_mirror_image())
}
