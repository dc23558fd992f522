// Where a passer-by's feet fall, and which way they go round whatever is in their row.
import ./grid { Cell, Point, Route, Side, cell_count, column_of, columns, end_of, row_of }

const half_stride = 150
const half_stance = 100

// A left foot comes down before the middle of a slab, and then a right foot past it.
pub type Foot = left | right

pub fn footprint(cell: Cell, facing: Side, foot: Foot) -> Point {
  spec offset = result.minus(grid.center_of(cell))
  claim grid.cell_at(result) == cell and offset.x.abs() <= 150 and offset.y.abs() <= 150

  // With y running south, their left is (dy, -dx).
  spec ahead = offset.x * facing.dx + offset.y * facing.dy
  spec to_left = offset.x * facing.dy - offset.y * facing.dx
  claim (ahead, to_left) == if foot == :left { (-150, 100) } else { (150, -100) }

  sign = if foot == :left { -1 } else { 1 }
  grid.center_of(cell).plus(Point {
    x: sign * (half_stride * facing.dx - half_stance * facing.dy),
    y: sign * (half_stride * facing.dy + half_stance * facing.dx),
  })
}

// A walk along a row, of which `passed` columns are behind. That never goes down, so nobody goes
// back for a slab that they've been round.
pub data Course { row: Int, heading: Side, passed: Int = 0 }

// From the nearer end, or the east on a tie.
pub fn Course.through(cell: Cell, x: Int) -> Course {
  Course { row: row_of(cell), heading: if x < grid.width - x { :east } else { :west } }
}

pub fn Course.first_cell(self) -> Cell {
  @row * columns + if @heading == :east { 0 } else { columns - 1 }
}

// The four cells that they could step off the far end from.
pub fn Course.far_end(self) -> List<Cell> { grid.cells().filter(cell => @is_at_far_end(cell)) }

fn Course.is_at_far_end(self, cell: Cell) -> Bool { @columns_before(cell) == columns - 1 }

fn Course.columns_before(self, cell: Cell) -> Int {
  if @heading == :east { column_of(cell) } else { columns - 1 - column_of(cell) }
}

fn Course.rows_from(self, cell: Cell) -> Int { (row_of(cell) - @row).abs() }

pub fn Course.reach(edit self, cell: Cell) {
  @passed = max(@passed, @columns_before(cell) + if row_of(cell) == @row { 1 } else { 0 })
}

// What's in someone's way.
pub data Obstacles {
  // The gap, and the slabs that the cart covers.
  blocked: List<Cell>,
  // The slabs at the far end where the cart leaves no room to step off.
  shut: List<Cell> = [],
  // The slabs of people to go round. They make no dead end, since they move on.
  people: List<Cell> = [],
}

// The open slabs at the near end that are worth stepping onto, best first. Their own row is worth a
// try even if it leads nowhere, since the cart may have moved by the time that they get there. From
// so far off, no slab at the far end counts as shut.
pub fn Course.entrances(self, blocked: [Cell]) -> List<Cell> {
  near_end = grid.cells()
    .filter(cell => @columns_before(cell) == 0 and not blocked.has(cell))
    .sorted_by(cell => @rows_from(cell))
  obstacles = Obstacles { blocked }
  leading_across = near_end.filter(cell => @can_cross(cell, obstacles))
  leading_across + near_end.filter(cell => row_of(cell) == @row and not leading_across.has(cell))
}

// The side to leave a slab by: toward the first slab of their own row that they can get to, or
// else off the far end. They keep out of a dead end unless there's no way across. `is_free` says
// whether there's room to step off an outer edge just now.
pub fn Course.way_on(
  self,
  from: Cell,
  obstacles: Obstacles,
  is_free: fn(Cell, Side) -> Bool,
) -> Side? {
  routes = @routes(from, obstacles.blocked + obstacles.people)
  can_cross = @can_cross(from, obstacles)
  for route in @to_row(routes) {
    is_dead_end = can_cross and @whole_walk(route, obstacles) is none
    if not is_dead_end { return first_side(route) else @heading }
  }

  way_off(routes, [@heading], is_free)
}

// The walk across that begins with this route to their row. It's none if that leads into a dead
// end, which is anywhere that they'd leave by going back over the route.
//
// Each call passes at least one more of the row's seven slabs, so the recursion ends.
fn Course.whole_walk(self, start: Route, obstacles: Obstacles) -> Route? {
  var later = copy self
  for cell in start { later.reach(cell) }
  routes = later.routes(end_of(start), obstacles.blocked)
  var by_row: Route? = none
  for route in later.to_row(routes) {
    by_row = later.whole_walk(route, obstacles)
    if by_row is not none { break }
  }

  rest = by_row else try later.to_exit(routes, obstacles)
  if rest[1..].any(cell => start.has(cell)) { none } else { start + rest[1..] }
}

fn Course.can_cross(self, from: Cell, obstacles: Obstacles) -> Bool {
  @to_exit(@routes(from, obstacles.blocked), obstacles) is not none
}

// The first of these routes that gets someone across.
fn Course.to_exit(self, routes: [Route], obstacles: Obstacles) -> Route? {
  routes.first_where(
    route => @is_at_far_end(end_of(route)) and not obstacles.shut.has(end_of(route))
  )
}

// The routes to those slabs of their own row that they haven't passed, in the row's order.
fn Course.to_row(self, routes: [Route]) -> List<Route> {
  routes
    .filter(route => row_of(end_of(route)) == @row and @columns_before(end_of(route)) >= @passed)
    .sorted_by(route => @columns_before(end_of(route)))
}

// The side to leave a slab by, for the nearest free edge. The shops are on the north one, and leave
// only a ledge to walk off by, so that's the last resort.
pub fn Course.way_out(self, from: Cell, blocked: [Cell], is_free: fn(Cell, Side) -> Bool) -> Side? {
  routes = @routes(from, blocked)
  if way_off(routes, [:east, :west, :south], is_free) is some(side) { return side }
  way_off(routes, [:north], is_free)
}

fn way_off(routes: [Route], edges: [Side], is_free: fn(Cell, Side) -> Bool) -> Side? {
  for route in routes {
    for edge in edges {
      if grid.neighbor(end_of(route), edge) is none and is_free(end_of(route), edge) {
        return first_side(route) else edge
      }
    }
  }

  none
}

fn first_side(route: Route) -> Side? {
  next = try route.get(1)
  Side.all.first_where(side => grid.neighbor(route[0], side) == next)
}

// A shortest route to each slab that can be reached, nearest first. Of two that are as short, it's
// the one that goes straight on for longer.
fn Course.routes(self, from: Cell, blocked: [Cell]) -> List<Route> {
  sides: [Side; 4] = [@heading, :north, :south, @heading.opposite()]
  var routes: List<Route> = [[from]], is_closed = [false; cell_count], done = 0
  for cell in blocked { is_closed[cell] = true }
  is_closed[from] = true
  while done < routes.size {
    for side in sides {
      next = grid.neighbor(end_of(routes[done]), side) else continue
      if is_closed[next] { continue }
      is_closed[next] = true
      routes.push(routes[done] + [next])
    }

    done += 1
  }

  routes
}
