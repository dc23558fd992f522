// The grains that have been washed out. Every speck is one of those that the rules count.
import browser
import ../play/spray { gravity }
import ../play/vector { Vector }
import ../rules/grid { Point, cell_count }
import ../rules/pavement { Grain }
import ./painter { Painter }

pub const color = "#f7d488"
const size = 15.0

// Grains that are thrown together take different times to come down.
fn flight_seconds(index: Int) -> F64 { 0.6 + 0.09 * F64(index % 7) }

// Where the grains that have landed lie, for each cell.
pub fn landed(surface: [Grain], time: F64) -> List<List<Point>> {
  var cells = List.filled(cell_count, List<Point>())
  for index, grain in surface {
    cell = grid.cell_at(grain.at) else panic("grains stay on the sidewalk")
    if time - grain.thrown_at >= flight_seconds(index) { cells[cell].push(grain.at) }
  }

  cells
}

// The pen is on the ground.
pub fn draw_landed(paint: Painter, grains: [Point]) {
  paint.pen.fill_style = "#6b5230"
  for at in grains { paint.pen.fill_rect(at.x - 5, at.y - 2, size, size) }
  paint.pen.fill_style = color
  for at in grains { paint.pen.fill_rect(at.x - 7, at.y - 7, size, size) }
}

pub fn draw_flying(paint: Painter, surface: [Grain], time: F64) {
  for index, grain in surface {
    (age, flight) = (time - grain.thrown_at, flight_seconds(index))
    if age >= flight { continue }
    (from, to) = (Vector.at(grain.origin), Vector.at(grain.at))
    at = (from + (to - from) * (age / flight)).raised(gravity / 2.0 * age * (flight - age))
    paint.standing(at, () => paint.oval(color, 0.0, 0.0, size * 0.7, size * 0.7))
  }
}
