// With --min-area, a tray may be several groups side by side (goal.stet). So the search also
// branches on cells beside the figure, and tries both covering each one and leaving it as wood.
part of growth

// A figure that may leave no more than this part of its window as wood has little to spare.
const scant_share = 6

// Has the node branch on a cell beside the figure, which may be covered or left as wood.
//
// It has to if no cell is open. With little wood to spare, it also does so before an open cell
// that's lower down, or else a group would grow on and on below a gap that nothing can fill.
fn Growth.spread(edit self, tables: Tables<words>, depth: Int, least: Int, has_open: Bool) {
  edit node = @nodes[depth]
  (window, bounds, room) = (tables.puzzle.window, node.extent.bounds(), node.room(tables))
  if not @wood.leaves_room_for(least, window, bounds, room) { return node.give_up() }
  if has_open and window.area() - least > window.area() / scant_share { return }

  cell = @wood.first_undecided(@tilings[0].board, @tilings[1].board, bounds, room) else return
  if has_open and cell.y >= node.cell.spot.cell().y { return }
  @branch_on(tables, depth, cell)
  @nodes[depth].may_skip = true
}

// Every placement over the node's cell has been tried, so it's left as wood from here on.
fn Growth.skip(edit self, tables: Tables<words>, depth: Int) {
  :at_least(least) = tables.goal else panic("no other goal leaves wood")
  edit node = @nodes[depth]
  @wood.rewind(depth)
  @wood.add(node.cell.spot.cell(), depth)
  node.give_up()
  status = choose_cell(tables, @tilings, edit node, node.room(tables))
  @spread(tables, depth, least, has_open: status is not :found)
}

// Returns true if the node's piece is on a cell that was left out.
fn Growth.covers_wood(edit self, tables: Tables<words>, depth: Int) -> Bool {
  @wood.rewind(depth)
  Node { mover, move, .. } = @nodes[depth]
  tables.kits[mover].templates[move.pose].steps.any(step => @wood.has(move.at.plus(step).cell()))
}
