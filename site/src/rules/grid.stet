// The plan of the sidewalk. Lengths are whole millimeters, with x running east and y south.

pub const columns = 7
pub const rows = 4
pub const cell_count = columns * rows

// The distance from one joint to the next.
pub const pitch = 600
pub const width = columns * pitch
pub const depth = rows * pitch

pub data Point { x: Int = 0, y: Int = 0 }

pub fn Point.plus(self, other: Point) -> Point { Point { x: @x + other.x, y: @y + other.y } }
pub fn Point.minus(self, other: Point) -> Point { Point { x: @x - other.x, y: @y - other.y } }
pub fn Point.dot(self, other: Point) -> Int { @x * other.x + @y * other.y }
pub fn Point.length(self) -> F64 { F64(@dot(self)).sqrt() }

// The room for one slab. Cells are numbered row by row from the northwest corner.
pub type Cell = Int where 0 <= it < cell_count

pub fn cells() -> List<Cell> { List.filled_by(cell_count, cell => Cell(cell)) }
pub fn column_of(cell: Cell) -> Int { cell % columns }
pub fn row_of(cell: Cell) -> Int { cell / columns }

pub fn steps_between(a: Cell, b: Cell) -> Int {
  claim (result == 1) == Side.all.any(side => neighbor(a, side) == b)

  (column_of(a) - column_of(b)).abs() + (row_of(a) - row_of(b)).abs()
}

// The two ends share a row or a column, and the cell is one of them or lies between them.
pub spec fn is_in_line(cell: Cell, a: Cell, b: Cell) -> Bool {
  (row_of(a) == row_of(cell) == row_of(b) or column_of(a) == column_of(cell) == column_of(b))
    and min(a, b) <= cell <= max(a, b)
}

pub fn center_of(cell: Cell) -> Point {
  claim result.x == 600 * (cell % 7) + 300 and result.y == 600 * (cell / 7) + 300

  Point { x: column_of(cell) * pitch + pitch / 2, y: row_of(cell) * pitch + pitch / 2 }
}

pub fn is_on_sidewalk(point: Point) -> Bool { 0 <= point.x < width and 0 <= point.y < depth }

pub fn nearest_on_sidewalk(point: Point) -> Point {
  Point { x: point.x.clamp(0, width - 1), y: point.y.clamp(0, depth - 1) }
}

pub fn cell_at(point: Point) -> Cell? {
  claim (result is not none) == is_on_sidewalk(point)
  claim if result is some(cell) {
    column_of(cell) == point.x / pitch and row_of(cell) == point.y / pitch
  }

  if not is_on_sidewalk(point) { return none }
  point.y / pitch * columns + point.x / pitch
}

pub table Side | dx: Int | dy: Int {
  north        | 0       | -1
  east         | 1       | 0
  south        | 0       | 1
  west         | -1      | 0
}

pub fn Side.opposite(self) -> Side { Side.all[(Int(self) + 2) % 4] }

pub fn neighbor(cell: Cell, side: Side) -> Cell? {
  claim if result is some(next) {
    column_of(next) == column_of(cell) + side.dx and row_of(next) == row_of(cell) + side.dy
  }

  claim (result is not none)
    == (0 <= column_of(cell) + side.dx < columns and 0 <= row_of(cell) + side.dy < rows)

  (column, row) = (column_of(cell) + side.dx, row_of(cell) + side.dy)
  if 0 <= column < columns and 0 <= row < rows { row * columns + column } else { none }
}

// The cells that water or a passer-by goes through, from the first to the last.
pub type Route = List<Cell> where it.size > 0

pub fn end_of(route: Route) -> Cell { route[route.size - 1] }
