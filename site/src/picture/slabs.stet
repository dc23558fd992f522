// The slabs, and the sand and splashes that lie on them.
import browser
import ../play/street { Street, gap_depth }
import ../play/vector { Vector }
import ../rules/grid { Cell, Point }
import ../rules/slab { Slab, Spot }
import ./painter { Painter, Plane }
import ./sand
import ./stone { Stones, half }
import ./water

const thickness = 62.0
const bevel = 14.0

pub fn draw(paint: Painter, street: Street, stones: Stones, opacity: F64) {
  grains = sand.landed(street.pavement.surface, street.time)
  draw_gap(paint, street, grains[street.pavement.gap], opacity)
  paint.faded(opacity, () => {
    for cell in back_to_front(paint) {
      found = street.pavement.slabs[cell] else continue
      top = top_of(street, cell, found.id)
      draw_stone(paint, top, found, stones)
      paint.on(top, () => draw_litter(paint, street, cell, grains[cell]))
    }
  })
}

fn back_to_front(paint: Painter) -> List<Cell> {
  grid.cells().sorted_by(cell => paint.camera.nearness(Vector.at(grid.center_of(cell))))
}

// As the slabs fade, the gap comes up level with the plan of what's under them.
fn draw_gap(paint: Painter, street: Street, grains: [Point], opacity: F64) {
  paint.on(Plane { origin: Vector { z: -gap_depth * opacity } }, () => {
    water.draw_open_puddle(paint, Vector.at(grid.center_of(street.pavement.gap)), street.time)
    sand.draw_landed(paint, grains)
  })
}

fn draw_stone(paint: Painter, top: Plane, found: Slab, stones: Stones) {
  corners = top.corners(half - 3.0, half - 3.0)
  paint.rod("#1c222ca0", 22.0, corners + [corners[0]])
  paint.sides("220 18%", 25.0, corners, thickness)
  paint.sides("218 11%", 44.0, corners, bevel)
  paint.on(top, () => {
    paint.pen.draw_image(stones.faces[found.id], -half, -half, 2.0 * half, 2.0 * half)
    draw_damp(paint, found, stones)
    draw_light(paint, top)
  })
}

// The edge that's raised catches the light, and the edge that has sunk is awash.
fn draw_light(paint: Painter, top: Plane) {
  slope = Vector { x: top.across.z, y: top.down.z }
  if slope.length() < 0.005 { return }
  high = slope.with_length(half * 1.2)
  light = paint.pen.create_linear_gradient(high.x, high.y, -high.x, -high.y)
  light.add_color_stop(0, "rgb(255 250 235 / {2.8 * slope.length()})")
  light.add_color_stop(0.55, "rgb(150 180 200 / 0)")
  light.add_color_stop(1, "rgb(14 62 110 / {4.2 * slope.length()})")
  paint.pen.fill_style = light
  paint.pen.fill_rect(-half, -half, 2.0 * half, 2.0 * half)
}

// A splash on a joint wets the slabs on both sides, and each draws its own part of it.
fn draw_litter(paint: Painter, street: Street, cell: Cell, grains: [Point]) {
  patches = street.wet_on(cell)
  if not patches.is_empty() {
    paint.pen.save()
    paint.pen.begin_path()
    paint.pen.rect(-half, -half, 2.0 * half, 2.0 * half)
    paint.pen.clip()
    water.draw_patches(paint, patches)
    paint.pen.restore()
  }

  center = grid.center_of(cell)
  paint.pen.translate(-center.x, -center.y)
  sand.draw_landed(paint, grains)
}

// Each slab was laid a little askew, and a little too high or too low.
fn top_of(street: Street, cell: Cell, id: Int) -> Plane {
  rocker = street.rockers[cell]
  middle = rocker.height_at(Vector {})
  across = Vector.heading((F64(id) * 12.9).sin() * 0.024)
  down = Vector { x: -across.y, y: across.x }
  Plane {
    origin: Vector.at(grid.center_of(cell))
      + rocker.shift.raised(middle + (F64(id) * 7.7).sin() * 7.0),
    across: across.raised(rocker.height_at(across) - middle),
    down: down.raised(rocker.height_at(down) - middle),
  }
}

// A corner that has lost its heap is dark with damp, which tells the player where to step.
fn draw_damp(paint: Painter, found: Slab, stones: Stones) {
  for spot in Spot.all {
    if not spot.is_corner() or not found.is_hollow(spot) { continue }
    paint.pen.save()
    paint.pen.scale(spot.dx, spot.dy)
    paint.pen.draw_image(stones.damp_corner, 0, 0, half, half)
    paint.pen.restore()
  }
}
