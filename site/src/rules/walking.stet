// Where a passer-by's feet fall, and which way they go round whatever is in their row.
import ./grid { Cell, Point, Side, column_of, columns, row_of }
import ./puddle { Route, end_of }

const half_stride = 150
const half_stance = 100

// A left foot comes down before the middle of a slab, and then a right foot past it.
pub type Foot = left | right

pub fn footprint(cell: Cell, facing: Side, foot: Foot) -> Point {
  spec offset = result.minus(grid.center_of(cell))
  claim grid.cell_at(result) == cell and offset.x.abs() <= 150 and offset.y.abs() <= 150

  // With y running south, their left is (dy, -dx).
  spec ahead = offset.x * facing.dx + offset.y * facing.dy
  spec to_left = offset.x * facing.dy - offset.y * facing.dx
  claim (ahead, to_left) == if foot == :left { (-150, 100) } else { (150, -100) }

  sign = if foot == :left { -1 } else { 1 }
  grid.center_of(cell).plus(Point {
    x: sign * (half_stride * facing.dx - half_stance * facing.dy),
    y: sign * (half_stride * facing.dy + half_stance * facing.dx),
  })
}

// A walk along a row, of which `passed` columns are behind. That never goes down, so nobody goes
// back for a slab that they've been round.
pub data Course { row: Int, heading: Side, passed: Int = 0 }

// From the nearer end, or the east on a tie.
pub fn Course.through(cell: Cell, x: Int) -> Course {
  Course { row: row_of(cell), heading: if x < grid.width - x { :east } else { :west } }
}

pub fn Course.first_cell(self) -> Cell {
  @row * columns + if @heading == :east { 0 } else { columns - 1 }
}

fn Course.columns_before(self, cell: Cell) -> Int {
  if @heading == :east { column_of(cell) } else { columns - 1 - column_of(cell) }
}

fn Course.rows_from(self, cell: Cell) -> Int { (row_of(cell) - @row).abs() }

pub fn Course.reach(edit self, cell: Cell) {
  @passed = max(@passed, @columns_before(cell) + if row_of(cell) == @row { 1 } else { 0 })
}

// The open slabs at the near end that are worth stepping onto, best first. Their own row is worth a
// try even if it leads nowhere, since the cart may have moved by the time that they get there.
pub fn Course.entrances(self, blocked: [Cell]) -> List<Cell> {
  near_end = grid.cells()
    .filter(cell => @columns_before(cell) == 0 and not blocked.has(cell))
    .sorted_by(cell => @rows_from(cell))
  leading_across = near_end.filter(cell => @leads_across(cell, blocked))
  leading_across + near_end.filter(cell => row_of(cell) == @row and not leading_across.has(cell))
}

fn Course.leads_across(self, from: Cell, blocked: [Cell]) -> Bool {
  @routes(from, blocked).any(route => @columns_before(end_of(route)) == columns - 1)
}

// The side to leave a slab by: toward the first slab of their own row that they can get to, or
// else off the far end. They keep out of a dead end unless there's no way across, and people don't
// make one, since they move on. So `is_free` says whether there's room to step off an outer edge
// now, and `is_exit` whether there would be at the far end, with nobody else about.
pub fn Course.way_on(
  self,
  from: Cell,
  blocked: [Cell],
  people: [Cell],
  is_free: fn(Cell, Side) -> Bool,
  is_exit: fn(Cell) -> Bool,
) -> Side? {
  routes = @routes(from, blocked + people)
  can_cross = @to_exit(@routes(from, blocked), is_exit) is not none
  for route in @to_row(routes) {
    if not can_cross or @walk_by(route, blocked, is_exit) is not none {
      return first_side(route) else @heading
    }
  }

  way_off(routes, [@heading], is_free)
}

// The whole walk to the far end that begins with this route. It's none if the route leads into a
// dead end, which is anywhere that they'd leave by going back over it.
fn Course.walk_by(self, route: Route, blocked: [Cell], is_exit: fn(Cell) -> Bool) -> Route? {
  var later = copy self
  for cell in route { later.reach(cell) }
  rest = try later.walk_from(end_of(route), blocked, is_exit)
  if rest[1..].any(cell => route.has(cell)) { none } else { route + rest[1..] }
}

fn Course.walk_from(self, from: Cell, blocked: [Cell], is_exit: fn(Cell) -> Bool) -> Route? {
  routes = @routes(from, blocked)
  for route in @to_row(routes) {
    if @walk_by(route, blocked, is_exit) is some(walk) { return walk }
  }

  @to_exit(routes, is_exit)
}

// The routes to those slabs of their own row that they haven't passed, in the row's order.
fn Course.to_row(self, routes: [Route]) -> List<Route> {
  routes
    .filter(route => row_of(end_of(route)) == @row and @columns_before(end_of(route)) >= @passed)
    .sorted_by(route => @columns_before(end_of(route)))
}

fn Course.to_exit(self, routes: [Route], is_exit: fn(Cell) -> Bool) -> Route? {
  routes.first_where(
    route => @columns_before(end_of(route)) == columns - 1 and is_exit(end_of(route))
  )
}

// The side to leave a slab by, for the nearest free edge. The shops are on the north one, and leave
// only a ledge to walk off by, so that's the last resort.
pub fn Course.way_out(self, from: Cell, blocked: [Cell], is_free: fn(Cell, Side) -> Bool) -> Side? {
  routes = @routes(from, blocked)
  if way_off(routes, [:east, :west, :south], is_free) is some(side) { return side }
  way_off(routes, [:north], is_free)
}

fn way_off(routes: [Route], edges: [Side], is_free: fn(Cell, Side) -> Bool) -> Side? {
  for route in routes {
    for edge in edges {
      if grid.neighbor(end_of(route), edge) is none and is_free(end_of(route), edge) {
        return first_side(route) else edge
      }
    }
  }

  none
}

fn first_side(route: Route) -> Side? {
  next = try route.get(1)
  Side.all.first_where(side => grid.neighbor(route[0], side) == next)
}

// A shortest route to each slab that can be reached, nearest first. Of two that are as short, it's
// the one that goes straight on for longer.
fn Course.routes(self, from: Cell, blocked: [Cell]) -> List<Route> {
  sides: [Side; 4] = [@heading, :north, :south, @heading.opposite()]
  var routes: List<Route> = [[from]]
  var seen: List<Cell> = blocked + [from], done = 0
  while done < routes.size {
    for side in sides {
      next = grid.neighbor(end_of(routes[done]), side) else continue
      if seen.has(next) { continue }
      seen.push(next)
      routes.push(routes[done] + [next])
    }

    done += 1
  }

  routes
}
