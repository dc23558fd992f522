// The cart, which pitches and rolls with the slabs under its wheels. Its outline is in
// play/cart.stet, and this adds the heights.
import browser
import math { pi }
import ../play/cart { handle, tray, wheel_radius }
import ../play/street { Street }
import ../play/vector { Vector }
import ./painter { Painter, Plane }

const tray_height = 320.0
const tray_depth = 150.0
const grip_height = 150.0
const top_of_load = 530.0
const half_bird = 130.0

// How far forward and to the right each pumpkin is, and its radius.
const pumpkins = [
  (-215.0, -30.0, 108.0), (-20.0, 50.0, 90.0), (40.0, -65.0, 76.0), (215.0, 10.0, 112.0),
]

// Whether any of a bird at this place is within the tray's outline, and not flying over it.
pub fn stands_over(street: Street, bird: Vector) -> Bool {
  tray.contains(street.cart.locate(bird), half_bird) and bird.z < top_of_load
}

pub fn draw(paint: Painter, street: Street) {
  wheels = street.cart.wheels().map(wheel => street.ground(wheel))
  chassis = Plane {
    origin: (wheels[0] + wheels[1] + wheels[2] + wheels[3]) / 4.0,
    across: (wheels[0] + wheels[1] - wheels[2] - wheels[3]).with_length(1.0),
    down: (wheels[1] + wheels[2] - wheels[0] - wheels[3]).with_length(1.0),
  }

  top = Plane { ..chassis, origin: chassis.origin.raised(tray_height) }
  paint.on(chassis, () => paint.block("#101a2c50", -380.0, -220.0, 760.0, 440.0, round: 90.0))

  (left, right) = ([wheels[0], wheels[3]], [wheels[1], wheels[2]])
  (far, near) = if paint.camera.nearness(top.down) > 0.0 { (left, right) } else { (right, left) }
  is_approaching = paint.camera.nearness(top.across) > 0.0
  for wheel in far {
    draw_wheel(paint, wheel, street.cart.forward(), street.cart.rolled)
  }

  if not is_approaching { draw_handle(paint, top) }
  draw_tray(paint, top)
  for wheel in near {
    draw_wheel(paint, wheel, street.cart.forward(), street.cart.rolled)
  }

  if is_approaching { draw_handle(paint, top) }
}

fn draw_tray(paint: Painter, top: Plane) {
  rim = top.corners(tray.front, tray.half_width)
  paint.sides("4 72%", 48.0, rim, tray_depth)
  paint.face("#6e1d19", rim)
  paint.rod("#f2695a", 22.0, rim + [rim[0]])
  for (x, y, radius) in pumpkins.sorted_by(((x, y, _)) => paint.camera.nearness(top.at(x, y))) {
    paint.standing(top.at(x, y).raised(radius * 0.5), () => draw_pumpkin(paint, radius))
  }
}

fn draw_pumpkin(paint: Painter, radius: F64) {
  paint.pen.scale(radius / 100.0, radius / 100.0)
  paint.oval("#b8500f", 0.0, 3.0, 104.0, 82.0)
  paint.oval("#e6761b", 0.0, 0.0, 98.0, 78.0)
  paint.oval("#f58f2a", 0.0, 0.0, 68.0, 78.0)
  paint.oval("#ffa943", 0.0, 2.0, 28.0, 76.0)
  paint.line("#4d6b2f", 20.0, "M0-62 q-2-26 18-38")
}

fn draw_wheel(paint: Painter, foot: Vector, forward: Vector, rolled: F64) {
  hub = Plane { origin: foot.raised(wheel_radius), across: forward, down: Vector { z: -1.0 } }
  paint.on(hub, () => {
    paint.oval("#f3ead6", 0.0, 0.0, wheel_radius - 15.0, wheel_radius - 15.0)
    paint.pen.rotate(rolled / wheel_radius)
    paint.line("#c9342a", 14.0, "M-85 0 H85 M-42-73 L42 73 M42-73 L-42 73")
  })

  // The tire is a rod, so that it keeps its thickness when it's seen from the edge.
  tire = List.filled_by(21, i => Vector.heading(F64(i) * pi / 10.0) * (wheel_radius - 15.0))
  paint.rod("#22252c", 36.0, tire.map(at => hub.at(at.x, at.y)))
}

fn draw_handle(paint: Painter, top: Plane) {
  shaft = [
    top.at(tray.front, 0.0).raised(-tray_depth),
    top.at(handle.front, 0.0).raised(grip_height),
  ]
  grip =
    [-handle.half_width, handle.half_width].map(y => top.at(handle.front, y).raised(grip_height))
  paint.rod("#22252c", 20.0, shaft)
  paint.rod("#d9a05b", 34.0, grip)
}
