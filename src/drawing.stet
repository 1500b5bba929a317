// Draws a tray twice, once with each tiling.
import ./grid { Bounds, Cell }
import ./shape { Piece, Shape }
import ./tray { Tray }

const page_width = 80
const gutter = "    "
const wood = "░"

// A terminal's characters are about twice as tall as they're wide, so this makes a cell square.
const cell_width = 4
const cell_height = 2

// The index has a bit for each line that meets there: 1 up, 2 right, 4 down and 8 left.
const joints: List<Text> = [
  " ", "╵", "╶", "└", "╷", "│", "┌", "├", "╴", "┘", "─", "┴", "┐", "┤", "┬", "┼",
]

// What lies on each cell of the tray's bounds, and of a border of wood around them.
type Layout { width: Int, occupants: List<Occupant?> }

type Occupant { piece: u16, is_flipped: Bool }

fn Layout.new(bounds: Bounds) -> Layout {
  width = bounds.width + 2
  Layout { width, occupants: List.filled(width * (bounds.height + 2), none) }
}

fn Layout.index(self, x: Int, y: Int) -> Int { (y + 1) * @width + x + 1 }

fn Layout.at(self, x: Int, y: Int) -> Occupant? { @occupants[@index(x, y)] }

// The tilings are side by side if they fit on the page, and otherwise one is above the other.
pub fn draw(tray: Tray) -> Text {
  bounds = Bounds.around(tray.cells)
  left = panel("First", tray.tilings.first, tray.puzzle.first, bounds)
  right = panel("Second", tray.tilings.second, tray.puzzle.second, bounds)
  width = (left + right).map(line => line.char_count()).max() else panic("a panel has a title")
  if 2 * width + gutter.size > page_width { return "{left.join("\n")}\n\n{right.join("\n")}\n" }

  var page = ""
  for i, line in left {
    page.add("{line}{" ".repeat(width - line.char_count())}{gutter}{right[i]}\n")
  }

  page
}

fn panel(name: Str, pieces: [Piece], shape: Shape, bounds: Bounds) -> List<Text> {
  var layout = Layout.new(bounds), flipped_count = 0
  for number, piece in pieces {
    pose = shape.pose_over(piece) else panic("a tray's pieces are copies of their shape")
    flipped_count += Int(pose.is_flipped)
    for cell in piece {
      Cell { x, y } = cell.minus(bounds.corner)
      layout.occupants[layout.index(x, y)] = Occupant {
        piece: u16(number),
        is_flipped: pose.is_flipped,
      }
    }
  }

  flips = if flipped_count > 0 { ", {flipped_count} flipped (*)" } else { "" }
  var lines: List<Text> = ["{name}: {pieces.size.with_noun("piece", "pieces")}{flips}"]

  // The wood reaches half a cell past the tray on every side.
  for row in -cell_height / 2..=cell_height * bounds.height + cell_height / 2 {
    var line = ""
    for column in -cell_width / 2..=cell_width * bounds.width + cell_width / 2 {
      line.add(symbol_at(layout, column, row))
    }

    lines.push(line)
  }

  lines
}

// Looks at what lies under each quarter of a character. Lines run between quarters that differ.
fn symbol_at(layout: Layout, column: Int, row: Int) -> Str {
  (left, right) = ((column - 1).floor_div(cell_width), column.floor_div(cell_width))
  (top, bottom) = ((row - 1).floor_div(cell_height), row.floor_div(cell_height))
  top_left = layout.at(left, top)
  top_right = layout.at(right, top)
  bottom_left = layout.at(left, bottom)
  bottom_right = layout.at(right, bottom)
  lines = Int(top_left != top_right)
    + 2 * Int(top_right != bottom_right)
    + 4 * Int(bottom_left != bottom_right)
    + 8 * Int(top_left != bottom_left)
  if lines != 0 { return joints[lines] }

  occupant = top_left else return wood
  is_center = top == bottom and column.floor_mod(cell_width) == cell_width / 2
  if not is_center { " " } else if occupant.is_flipped { "*" } else { "·" }
}
