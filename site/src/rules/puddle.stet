// Where the water under a slab can get to. The hollows of one slab are all one pool, and water
// crosses a joint wherever two hollows face each other.
import ./grid { Cell, Point, Route, Side, cell_count, column_of, end_of, row_of }
import ./slab { Slab, Spot }

// What's in each cell.
pub type Layout = List<Slab?> where it.size == cell_count

// The gap has no heaps.
pub spec fn heap_at(layout: Layout, cell: Cell, spot: Spot) -> Int {
  if layout[cell] is some(found) { found.heaps[Int(spot)] } else { 0 }
}

pub fn is_hollow(layout: Layout, cell: Cell, spot: Spot) -> Bool {
  claim result == (layout[cell] is not none and heap_at(layout, cell, spot) < 12)

  layout[cell] is some(found) and found.is_hollow(spot)
}

fn is_open(layout: Layout, from: Cell, side: Side, to: Cell) -> Bool {
  Spot.all.any(
    spot => spot.is_along(side)
      and is_hollow(layout, from, spot)
      and is_hollow(layout, to, spot.mirrored(side))
  )
}

// Taken together, the heaps form a grid that's three times as fine as the slabs' own.
spec fn are_linked(layout: Layout, a: Cell, b: Cell) -> Bool {
  any here: Spot {
    any there: Spot {
      is_hollow(layout, a, here)
        and is_hollow(layout, b, there)
        and (3 * column_of(a) + here.dx - 3 * column_of(b) - there.dx).abs()
            + (3 * row_of(a) + here.dy - 3 * row_of(b) - there.dy).abs()
          == 1
    }
  }
}

fn flows_to(layout: Layout, from: Cell, side: Side) -> Cell? {
  claim if result is some(to) { are_linked(layout, from, to) }
  claim if grid.neighbor(from, side) is some(to) and are_linked(layout, from, to) { result == to }

  to = try grid.neighbor(from, side)
  if is_open(layout, from, side, to) { to } else { none }
}

spec fn is_passable(layout: Layout, source: Cell, route: Route) -> Bool {
  route[0] == source and every i in 1..route.size {
    route[i - 1] != route[i] and are_linked(layout, route[i - 1], route[i])
  }
}

// A shortest route to each cell of the puddle that `source` is part of.
pub fn routes_from(layout: Layout, source: Cell) -> List<Route> {
  claim every route in result { is_passable(layout, source, route) }

  // It's the whole puddle: it has the source, and there's nowhere else for the water to go.
  claim reaches(result, source)
  claim every route in result { is_explored(layout, result, end_of(route)) }

  var routes: List<Route> = [[source]]
  var done = 0
  while done < routes.size {
    // The routes that are done lead nowhere that hasn't been reached.
    invariant every i in 0..done { is_explored(layout, routes, end_of(routes[i])) }

    route = copy routes[done]
    spec before = routes
    for tried, side in Side.all {
      // Routes are only added, so what was reached still is, and so is each side that's been tried.
      invariant before.size <= routes.size and every i in 0..before.size { routes[i] == before[i] }
      invariant every earlier in Side.all[..tried] {
        if flows_to(layout, end_of(route), earlier) is some(next) { reaches(routes, next) }
      }

      next = flows_to(layout, end_of(route), side) else continue
      if not routes.any(other => end_of(other) == next) { routes.push(route + [next]) }
    }

    done += 1
  }

  routes
}

spec fn reaches(routes: [Route], cell: Cell) -> Bool {
  any route in routes { end_of(route) == cell }
}

spec fn is_explored(layout: Layout, routes: [Route], cell: Cell) -> Bool {
  every side: Side {
    if grid.neighbor(cell, side) is some(next) and are_linked(layout, cell, next) {
      reaches(routes, next)
    }
  }
}

// A place where water can come up: the stretch of a joint beside a hollow at the end of a route.
pub data Outlet { route: Route, side: Side, spot: Spot }

pub fn Outlet.cell(self) -> Cell { end_of(@route) }

// How many slabs away from the squeezed one it is, as the water runs.
pub fn Outlet.distance(self) -> Int { @route.size - 1 }

pub fn Outlet.position(self) -> Point {
  claim result == on_joint(self)

  (heap, half) = (@spot.offset(), grid.pitch / 2)
  edge = if @side.dx == 0 {
    Point { ..heap, y: @side.dy * half }
  } else {
    Point { ..heap, x: @side.dx * half }
  }

  grid.center_of(@cell()).plus(edge)
}

// The point on the outlet's side of its cell that's straight out from its heap.
spec fn on_joint(outlet: Outlet) -> Point {
  (west, north) = (600 * column_of(outlet.cell()), 600 * row_of(outlet.cell()))
  (x, y) = (west + 300 + 180 * outlet.spot.dx, north + 300 + 180 * outlet.spot.dy)
  match outlet.side {
    :north => Point { x, y: north }
    :east => Point { x: west + 600, y }
    :south => Point { x, y: north + 600 }
    :west => Point { x: west, y }
  }
}

// The side of a slab that faces the gap isn't a joint, so it has no outlet.
spec fn is_outlet(layout: Layout, cell: Cell, side: Side, spot: Spot) -> Bool {
  spot.is_along(side)
    and is_hollow(layout, cell, spot)
    and not (grid.neighbor(cell, side) is some(next) and layout[next] is none)
}

pub spec fn is_connected(layout: Layout, source: Cell, outlet: Outlet) -> Bool {
  is_passable(layout, source, outlet.route)
    and is_outlet(layout, outlet.cell(), outlet.side, outlet.spot)
}

// Whether water can still get to this outlet, after some heaps have been built up.
pub fn Outlet.is_still_open(self, layout: Layout) -> Bool {
  claim result == is_connected(layout, @route[0], self)

  for i in 1..@route.size {
    if not Side.all.any(side => flows_to(layout, @route[i - 1], side) == @route[i]) { return false }
  }

  faces_gap = grid.neighbor(@cell(), @side) is some(next) and layout[next] is none
  @spot.is_along(@side) and is_hollow(layout, @cell(), @spot) and not faces_gap
}

// The gap is where it was, and no heap is higher.
pub spec fn is_worn_from(now: Layout, before: Layout) -> Bool {
  every cell in 0..cell_count {
    (now[cell] is none) == (before[cell] is none)
      and every spot: Spot { heap_at(now, cell, spot) <= heap_at(before, cell, spot) }
  }
}

// Wear only opens channels, so a joint that was connected still is.
pub proof fn wear_cuts_nothing_off(now: Layout, before: Layout, source: Cell, outlet: Outlet) {
  about is_worn_from(now, before), is_connected(before, source, outlet)

  require is_worn_from(now, before) and is_connected(before, source, outlet)

  claim is_connected(now, source, outlet)
}

// Water never comes up through the face of a slab, or anywhere but right beside a hollow.
pub proof fn water_comes_up_in_a_crack(layout: Layout, source: Cell, outlet: Outlet) {
  require is_connected(layout, source, outlet)

  spec at = outlet.position()
  spec hollow = grid.center_of(outlet.cell()).plus(outlet.spot.offset())
  claim at.x % grid.pitch == 0 or at.y % grid.pitch == 0
  claim (at.x - hollow.x).abs() + (at.y - hollow.y).abs() == 120
}

spec fn has_outlets_of(layout: Layout, found: [Outlet], route: Route) -> Bool {
  every side: Side { has_outlets_on(layout, found, route, side) }
}

spec fn has_outlets_on(layout: Layout, found: [Outlet], route: Route, side: Side) -> Bool {
  every spot: Spot {
    if is_outlet(layout, end_of(route), side, spot) { found.has(Outlet { route, side, spot }) }
  }
}

// Every outlet of the puddle.
pub fn outlets(layout: Layout, source: Cell) -> List<Outlet> {
  claim every outlet in result { is_connected(layout, source, outlet) }
  claim every route in routes_from(layout, source) { has_outlets_of(layout, result, route) }

  var found = List<Outlet>()
  routes = routes_from(layout, source)
  for done, route in routes {
    invariant every earlier in routes[..done] { has_outlets_of(layout, found, earlier) }

    for tried, side in Side.all {
      invariant every earlier in routes[..done] { has_outlets_of(layout, found, earlier) }
      invariant every earlier in Side.all[..tried] { has_outlets_on(layout, found, route, earlier) }

      if grid.neighbor(end_of(route), side) is some(next) and layout[next] is none { continue }
      for spot in Spot.all {
        if spot.is_along(side) and is_hollow(layout, end_of(route), spot) {
          found.push(Outlet { route, side, spot })
        }
      }
    }
  }

  found
}
