// Where things are drawn. The view is oblique and has no perspective, so any flat surface maps to
// the screen by a transform that a 2D canvas can apply.
import ../play/vector { Vector }
import ../rules/grid

const foreshortening = 0.68
const rise = 0.85

pub data Pixel { x: F64, y: F64 }

pub data Camera {
  width: F64,
  height: F64,
  origin: Pixel,
  // Pixels to a millimeter.
  scale: F64,
  slant: F64,
  // On a tall screen the sidewalk is given a quarter turn, and runs toward the viewer.
  is_turned: Bool,
}

pub fn Camera.new(width: F64, height: F64) -> Camera {
  is_turned = height > width
  slant = if is_turned { 0.05 } else { 0.2 }
  size = footprint(is_turned)

  // The margins leave room for the cart beside the sidewalk, the shops above and the curb below.
  (left, right) = if is_turned { (260.0, 50.0) } else { (960.0, 200.0) }
  (above, below) = (if is_turned { 1250.0 } else { 980.0 }, 300.0)
  across = left + size.x + right
  down = size.y * foreshortening + below
  scale = max(min(width / across, height / (above + down)), 0.01)
  spare = height - (above + down) * scale
  origin = Pixel {
    x: (width - across * scale) / 2.0 + left * scale,
    y: above * scale + spare * 0.8,
  }

  Camera { width, height, origin, scale, slant, is_turned }
}

// The sidewalk's size, from left to right and from back to front.
pub fn footprint(is_turned: Bool) -> Vector {
  (long, short) = (F64(grid.width), F64(grid.depth))
  if is_turned { Vector { x: short, y: long } } else { Vector { x: long, y: short } }
}

// The scenery doesn't turn with the sidewalk, so it's drawn through this.
pub fn Camera.unturned(self) -> Camera { Camera { ..self, is_turned: false } }

pub fn Camera.project(self, at: Vector) -> Pixel {
  (x, y) = if @is_turned { (F64(grid.depth) - at.y, at.x) } else { (at.x, at.y) }
  Pixel {
    x: @origin.x + @scale * (x - @slant * y),
    y: @origin.y + @scale * (foreshortening * y - rise * at.z),
  }
}

pub fn Camera.ground_under(self, pixel: Pixel) -> Vector {
  y = (pixel.y - @origin.y) / @scale / foreshortening
  x = (pixel.x - @origin.x) / @scale + @slant * y
  if @is_turned { Vector { x: y, y: F64(grid.depth) - x } } else { Vector { x, y } }
}

// Things are painted in order of this, so that the nearer ones cover the farther.
pub fn Camera.nearness(self, at: Vector) -> F64 {
  if @is_turned { at.x - @slant * at.y } else { at.y + @slant * at.x }
}
