// The sand, in heaps and washed out. Every speck is one of those that the rules count.
import browser
import ../play/spray { gravity }
import ../play/vector { Vector }
import ../rules/grid { Point, cell_count }
import ../rules/pavement { Grain }
import ../rules/slab
import ./painter { Painter }

const color = "#f7d488"
const size = 19.0

// Where the grains that have landed lie, for each cell.
pub fn landed(surface: [Grain], time: F64) -> List<List<Point>> {
  var cells = List.filled(cell_count, List<Point>())
  for grain in surface {
    cell = grid.cell_at(grain.at) else panic("grains stay on the sidewalk")
    if grain.has_landed(time) { cells[cell].push(grain.at) }
  }

  cells
}

// The pen is on the ground.
pub fn draw_landed(paint: Painter, grains: [Point]) {
  paint.pen.fill_style = "#6b5230"
  for at in grains { paint.pen.fill_rect(at.x - 7, at.y - 3, size, size) }
  paint.pen.fill_style = color
  for at in grains { paint.pen.fill_rect(at.x - 10, at.y - 10, size, size) }
}

pub fn draw_flying(paint: Painter, surface: [Grain], time: F64) {
  for grain in surface {
    if grain.has_landed(time) { continue }
    (age, flight) = (time - grain.thrown_at, grain.lands_at - grain.thrown_at)
    (from, to) = (Vector.at(grain.origin), Vector.at(grain.at))
    at = (from + (to - from) * (age / flight)).raised(gravity / 2.0 * age * (flight - age))
    paint.standing(at, () => paint.oval(color, 0.0, 0.0, size * 0.6, size * 0.6))
  }
}

pub const heap_radius = 90.0

// A picture of a heap for each number of grains that it can have.
pub fn paint_heaps() -> List<HTMLCanvasElement> {
  List.filled_by(slab.full_heap + 1, count => paint_heap(count))
}

// The grains lie in a sunflower's spiral. Those of a low heap are dim, since they're under water.
fn paint_heap(count: Int) -> HTMLCanvasElement {
  paint = Painter.offscreen(90)
  paint.pen.scale(0.5, 0.5)
  paint.pen.translate(heap_radius, heap_radius)
  is_high = count >= slab.high_mark
  radius = 14.0 * F64(count).sqrt() + 10.0
  if is_high { paint.oval("#a47a3e", 0.0, 5.0, radius, radius) }
  for i in reverse 0..count {
    at = Vector.heading(F64(i) * 2.4)
      * ((if is_high { 14.0 } else { 19.0 }) * (F64(i) + 0.5).sqrt())
    shade = if is_high { "hsl(41 85% {77 - i}%)" } else { "#f7d48880" }
    paint.oval(shade, at.x, at.y, 12.5, 12.5)
  }

  paint.pen.canvas
}
