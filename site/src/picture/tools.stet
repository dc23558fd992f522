// What the player holds.
import browser
import ../play/street { Street }
import ../play/vector { Vector }
import ../play/wayfinding
import ../rules/grid
import ./painter { Painter, Plane }

const arrow = "M-50-110 L65 0 L-50 110"
const footprint = "M-8-26 Q74-44 78 0 Q74 44-8 26 Z M-30-24 Q-74-30-74 0 Q-74 30-30 24 Z"
const sole = "M-98-26 H168 Q172 6 150 6 H-8 L-20-8 H-34 V6 H-92 Q-100 0-98-26"
const upper = "M-96-22 Q-104-90-88-140 L-104-350 H52 L40-160 Q50-116 112-104 Q172-92 166-22 Z"
const shading = "M-96-22 Q-104-90-88-140 L-104-350 H-62 L-52-130 Q-60-50 20-46 H166 V-22 Z"

// The boot finishes its step where it was let go, and only then follows the hand.
pub fn place(street: Street) -> Vector {
  if street.boot.is_stepping() { street.boot.at } else { street.hand }
}

pub fn draw(paint: Painter, street: Street) {
  if street.tool == :boot { draw_boot(paint, street) }
  if street.tool == :broom { draw_broom(paint, street) }
}

// The other tools show as marks on the ground.
pub fn draw_marks(paint: Painter, street: Street) {
  if street.tool == :slide { draw_arrows(paint, street) }
  if street.tool == :call { draw_footprints(paint, street) }
  if street.tool is :cart | :slide | :call { draw_target(paint, street) }
}

fn draw_target(paint: Painter, street: Street) {
  paint.on(Plane { origin: street.ground(street.hand) }, () => {
    paint.ring("#1b202980", 0.0, 0.0, 85.0, 34.0)
    paint.ring("#ffcc2e", 0.0, 0.0, 85.0, 18.0)
    paint.oval("#ffcc2e", 0.0, 0.0, 22.0, 22.0)
  })
}

// A yellow rain boot, which lifts its toe while it's in the air.
fn draw_boot(paint: Painter, street: Street) {
  height = street.boot.height
  paint.standing(street.ground(place(street)), () => {
    paint.oval("#101a2c55", 0.0, 4.0, 135.0 - height * 0.45, 42.0 - height * 0.1)
    paint.pen.translate(-32, -height)
    paint.pen.rotate(-height / 620.0)
    paint.pen.scale(0.92, 0.86 + height / 1800.0)
    paint.line("#6b4300", 12.0, upper)
    paint.shape("#ffcc2e", upper)
    paint.shape("#eda614", shading)
    paint.shape("#33302f", sole)
    paint.line("#fff3b8", 13.0, "M20-290 L13-180 M84-88 Q130-82 142-62")
    paint.oval("#e2483d", -26.0, -346.0, 86.0, 30.0)
    paint.oval("#5c1f1d", -26.0, -352.0, 68.0, 17.0)
  })
}

// Every slab that can be pushed has an arrow, which is bold if a press here would move it.
fn draw_arrows(paint: Painter, street: Street) {
  pushed = street.pushed_from(street.cell_in_hand())
  for cell in 0..grid.cell_count {
    if not street.pushed_from(cell).has(cell) { continue }
    center = Vector.at(grid.center_of(cell))
    is_pushed = pushed.has(cell)
    way = Vector.at(grid.center_of(street.pavement.gap)) - center
    paint.on(Plane { origin: center + street.rockers[cell].shift }, () => {
      paint.pen.rotate(way.angle())
      if not is_pushed { paint.pen.scale(0.6, 0.6) }
      paint.line("#1b202990", 66.0, arrow)
      paint.line(if is_pushed { "#ffcc2e" } else { "#ffffff" }, 42.0, arrow)
    })
  }
}

fn draw_footprints(paint: Painter, street: Street) {
  for step in wayfinding.footprints(street.course_in_hand(), street.pavement.gap, street.cart) {
    paint.on(Plane { origin: street.ground(Vector.at(step.at)) }, () => {
      paint.pen.rotate(Vector.facing(step.facing).angle())
      paint.line("#1b202990", 20.0, footprint)
      paint.shape("#ffffff", footprint)
    })
  }
}

fn draw_broom(paint: Painter, street: Street) {
  paint.standing(street.ground(street.hand), () => {
    paint.oval("#101a2c18", 0.0, 0.0, 250.0, 160.0)
    paint.pen.translate(0, if street.is_pressing { -30 } else { -110 })
    for i in -11..=11 {
      color = if i % 2 == 0 { "#c9443a" } else { "#9c2f2c" }
      paint.line(color, 20.0, "M{i * 16} -100 L{i * (if street.is_pressing { 21 } else { 18 })} 0")
    }

    paint.line("#7d5228", 40.0, "M0-130 L210-760")
    paint.line("#dba866", 24.0, "M0-130 L210-760")
    paint.block("#b57d40", -200.0, -150.0, 400.0, 62.0, round: 22.0)
  })
}
