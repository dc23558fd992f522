// The street around the sidewalk, on an evening after rain. It's painted on a canvas of its own,
// and only when that has been resized or wiped.
import browser
import random
import ../play/vector { Vector }
import ../rules/grid
import ./camera { Camera, Pixel }
import ./painter { Painter, Plane }
import ./shops

const road = "#1b2029"
const cobbles = ["#59616f", "#525a69", "#626875", "#5e5f6b", "#4f5967"]
const curb_width = 130.0
const curb_height = 100.0

fn wall_distance(seen_by: Camera) -> F64 {
  if seen_by.is_turned { 640.0 } else { 160.0 }
}

// Someone whose way would take them into the shops turns, and walks along them to the nearer side.
pub fn short_of_wall(seen_by: Camera, at: Vector) -> Vector {
  (inward, along, length) = if seen_by.is_turned {
    (Vector { x: 1.0 }, Vector { y: 1.0 }, grid.depth)
  } else {
    (Vector { y: 1.0 }, Vector { x: 1.0 }, grid.width)
  }

  too_far = max(70.0 - wall_distance(seen_by) - at.dot(inward), 0.0)
  at + (inward + along * if at.dot(along) < F64(length / 2) { -1.0 } else { 1.0 }) * too_far
}

pub fn draw(turned: Painter) {
  size = camera.footprint(turned.camera.is_turned)
  wall_y = -wall_distance(turned.camera)
  paint = Painter { ..turned, camera: turned.camera.unturned() }
  paint.block(road, 0.0, 0.0, paint.camera.width, paint.camera.height)

  // Both ends are off the screen, however wide it is.
  reach = paint.camera.width / paint.camera.scale / 2.0 + 1200.0
  foot = Vector { x: size.x / 2.0, y: wall_y }
  paint.on(Plane { origin: foot }, () => draw_cobbles(paint, reach, size.y - wall_y))
  paint.on(Plane { origin: foot, down: Vector { z: -1.0 } }, () => shops.draw(paint, reach))
  draw_curb(paint, Vector { x: foot.x, y: size.y }, reach)
}

fn draw_cobbles(paint: Painter, reach: F64, depth: F64) {
  var rng = random.new(3)
  paint.block("#343a46", -reach, 0.0, 2.0 * reach, depth)
  for row in 0..(depth / 160.0).ceil().to_int_clamped() {
    var x = -reach
    while x < reach {
      width = 150.0 + 70.0 * rng.float()
      y = F64(row) * 160.0
      paint.block("#717a89", x + 7.0, y + 7.0, width - 14.0, 130.0, round: 30.0)
      paint.block(cobbles[rng.below(5)], x + 7.0, y + 15.0, width - 14.0, 138.0, round: 30.0)
      x += width
    }
  }

  paint.block("#10141c50", -reach, 0.0, 2.0 * reach, 70.0)
}

fn draw_curb(paint: Painter, middle: Vector, reach: F64) {
  gutter = Plane { origin: middle + Vector(0.0, curb_width, -curb_height) }
  paint.on(gutter, () => {
    paint.block("#27374a", -reach, 0.0, 2.0 * reach, 60.0)
    paint.block("#c9a23c90", -reach, 95.0, 2.0 * reach, 26.0)
  })

  count = (reach / 900.0).ceil().to_int_clamped()
  for i in -count..=count {
    top = Plane { origin: middle + Vector(F64(i) * 900.0, curb_width / 2.0, 0.0) }
    corners = top.corners(444.0, curb_width / 2.0)
    paint.sides("220 12%", 33.0, corners, curb_height)
    paint.face(if i % 2 == 0 { "#7f8793" } else { "#777f8d" }, corners)
    paint.rod("#a9b3c1", 9.0, corners[2..])
  }
}

// The shop windows shine on the wet paving. This goes over the slabs, in every frame.
pub fn draw_reflections(turned: Painter) {
  paint = Painter { ..turned, camera: turned.camera.unturned() }
  middle = Vector { x: camera.footprint(turned.camera.is_turned).x / 2.0 }
  paint.on(Plane { origin: middle, down: Vector { x: 1.5 * paint.camera.slant, y: 1.5 } }, () => {
    for x in shops.window_middles { paint.glow("255 196 110", 0.26, x, 0.0, 900.0) }
  })
}
