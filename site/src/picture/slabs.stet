// The slabs, and the sand and splashes that lie on them.
import browser
import ../play/street { Street }
import ../play/vector { Vector }
import ../rules/grid { Cell, cell_count }
import ../rules/slab { Slab, Spot }
import ./painter { Painter, Plane }
import ./stone { Stones, half }

const thickness = 62.0
const bevel = 14.0

pub fn draw(paint: Painter, street: Street, stones: Stones) {
  cells = List.filled_by(cell_count, cell => cell)
  for cell in cells.sorted_by(cell => paint.camera.nearness(Vector.at(grid.center_of(cell)))) {
    found = street.pavement.slabs[cell] else continue
    top = top_of(street, cell, found.id)
    corners = top.corners(half - 3.0, half - 3.0)
    paint.sides("220 18%", 25.0, corners, thickness)
    paint.sides("218 11%", 44.0, corners, bevel)
    paint.on(top, () => {
      paint.pen.draw_image(stones.faces[found.id], -half, -half, 2.0 * half, 2.0 * half)
      draw_damp(paint, found, stones)
    })
  }
}

// Each slab was laid a little askew, and a little too high or too low.
fn top_of(street: Street, cell: Cell, id: Int) -> Plane {
  rocker = street.rockers[cell]
  middle = rocker.height_at(Vector {})
  across = Vector.heading((F64(id) * 12.9).sin() * 0.024)
  down = Vector { x: -across.y, y: across.x }
  Plane {
    origin: Vector.at(grid.center_of(cell)).raised(middle + (F64(id) * 7.7).sin() * 7.0),
    across: across.raised(rocker.height_at(across) - middle),
    down: down.raised(rocker.height_at(down) - middle),
  }
}

// A corner that has lost its heap is dark with damp, which tells the player where to step.
fn draw_damp(paint: Painter, found: Slab, stones: Stones) {
  for spot in Spot.all {
    if not spot.is_corner() or not found.is_hollow(spot) { continue }
    paint.pen.save()
    paint.pen.scale(spot.dx, spot.dy)
    paint.pen.draw_image(stones.damp_corner, 0, 0, half, half)
    paint.pen.restore()
  }
}
