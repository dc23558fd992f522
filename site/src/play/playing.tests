// Helpers for the tests that play on a Street, with no page. Places are in millimeters.
import ../rules/grid { Cell, Point }
import ./street { Street, Tool }
import ./vector { Vector }

// On the first sidewalk, pushing these cells in turn leaves only firm slabs in the third row.
pub const firm_row_pushes: List<Cell> = [23, 2, 4, 25, 26, 5, 1, 22]

pub fn place(x: Int, y: Int) -> Vector { Vector.at(Point { x, y }) }
pub fn middle_of(cell: Cell) -> Vector { Vector.at(grid.center_of(cell)) }

// Like a player, this doesn't pick up a tool that's in hand already, which would lift the boot.
pub fn press(edit street: Street, tool: Tool, at: Vector) {
  if street.tool != tool { street.pick_up(tool) }
  street.point_at(at)
  street.press()
}

pub fn tap(edit street: Street, tool: Tool, at: Vector) {
  press(edit street, tool, at)
  street.release()
}

pub fn push(edit street: Street, cell: Cell) { tap(edit street, :slide, middle_of(cell)) }

// Sends the cart to a place, and waits until it's there.
pub fn park(edit street: Street, at: Vector) {
  tap(edit street, :cart, at)
  while street.cart.goal is not none { _ = street.advance(0.1) }
}

// Generated numbers are mostly small, so as they are they'd crowd into one corner. Multiplying each
// by a large prime, and wrapping it round, scatters them over an area of this size.
pub fn scatter(x: Int, y: Int, width: Int = grid.width, depth: Int = grid.depth) -> Vector {
  place(x * 457 % width, y * 331 % depth)
}

// This also takes in the 800 mm west of the sidewalk, where a press sends the cart home.
pub fn scatter_with_cobbles(x: Int, y: Int) -> Vector {
  scatter(x, y, width: grid.width + 800) - place(800, 0)
}
