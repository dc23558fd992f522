// What's under the slabs: the heaps, the puddles, and where a load falls among its supports.
import browser
import ../play/street { Street, Surge }
import ../play/vector { Vector }
import ../rules/grid { Cell, Point, Side, cell_count }
import ../rules/puddle { Layout }
import ../rules/slab { Slab, Spot }
import ./painter { Painter, Plane }
import ./sand

// The puddle under the player's hand is brighter than the rest, to show how far it reaches.
pub fn draw(paint: Painter, street: Street, heaps: [HTMLCanvasElement]) {
  layout = street.pavement.slabs
  reached = puddle.routes_from(layout, street.cell_in_hand()).map(grid.end_of)
  paint.on(Plane { origin: Vector {} }, () => {
    paint.block("#40342b", 0.0, 0.0, F64(grid.width), F64(grid.depth))
    for cell in 0..cell_count {
      draw_pool(paint, layout, cell, if reached.has(cell) { "#2fa4e7" } else { "#28587f" })
    }

    for cell in 0..cell_count {
      if layout[cell] is some(found) { draw_heaps(paint, cell, found, heaps) }
    }

    for surge in street.surges {
      at = front_of(surge)
      paint.glow("235 250 255", 0.95, at.x, at.y, 190.0)
    }
  })
}

// A pool has an arm to each hollow, which thins as the water is pumped away.
fn draw_pool(paint: Painter, layout: Layout, cell: Cell, color: Str) {
  found = layout[cell] else return
  if found.capacity() == 0 { return }
  center = grid.center_of(cell)
  var arms = ""
  for spot in Spot.all.filter(spot => found.is_hollow(spot)) {
    at = center.plus(spot.offset())
    arms.add("M{center.x} {center.y} L{at.x} {at.y}")
    for side in Side.all {
      next = grid.neighbor(cell, side) else continue
      if spot.is_along(side) and puddle.is_hollow(layout, next, spot.mirrored(side)) {
        arms.add("M{at.x} {at.y} l{side.dx * 120} {side.dy * 120}")
      }
    }
  }

  paint.line(color, 80.0 + 106.0 * F64(found.water) / F64(found.capacity()), arms)
  paint.oval(color, F64(center.x), F64(center.y), 105.0, 105.0)
}

fn draw_heaps(paint: Painter, cell: Cell, found: Slab, heaps: [HTMLCanvasElement]) {
  (radius, size) = (sand.heap_radius, 2.0 * sand.heap_radius)
  for spot in Spot.all {
    at = Vector.at(grid.center_of(cell).plus(spot.offset()))
    paint.pen.draw_image(heaps[found.heap(spot)], at.x - radius, at.y - radius, size, size)
  }
}

fn front_of(surge: Surge) -> Vector {
  stops = surge.jet.outlet.route.map(grid.center_of) + [surge.jet.outlet.position()]
  leg = surge.progress.to_int_clamped()
  (from, to) = (Vector.at(stops[leg]), Vector.at(stops[leg + 1]))
  from + (to - from) * (surge.progress - F64(leg))
}

// A slab that's pointed at or loaded has a fence around its supports, and a dot for its load. The
// dot is red when it's outside the fence.
pub fn draw_balance(paint: Painter, street: Street) {
  for cell, rocker in street.rockers {
    if rocker.load == Point {} and cell != street.cell_in_hand() { continue }
    supports = street.pavement.slabs[cell]?.supports() else continue
    outline = fence_around(supports).map(((a, b)) => "M{a.x} {a.y} L{b.x} {b.y}").join("")
    load = Vector.at(rocker.load)
    paint.on(Plane { origin: Vector.at(grid.center_of(cell)) }, () => {
      paint.line("#1b2029", 28.0, outline)
      paint.line("#ffffff", 13.0, outline)
      paint.oval(
        if rocker.hinge is none { "#3ddc84" } else { "#ff3b3b" },
        load.x,
        load.y,
        42.0,
        42.0,
      )
      paint.ring("#ffffff", load.x, load.y, 42.0, 11.0)
    })
  }
}

// The lines between two supports that have no other support outside them.
fn fence_around(supports: [Point]) -> List<(Point, Point)> {
  supports.flat_map(a => supports.map(b => (a, b))).filter(((a, b)) => {
    outward = Point { x: b.y - a.y, y: a.x - b.x }
    a != b and supports.all(other => other.minus(a).dot(outward) <= 0)
  })
}
