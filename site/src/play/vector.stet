import ../rules/grid { Point, Side }

// A place or a speed in millimeters, with x running east, y south and z up from the paving.
pub data Vector { x: F64 = 0.0, y: F64 = 0.0, z: F64 = 0.0 }
pub Vector is vector

pub fn Vector.new(x: F64, y: F64, z: F64) -> Vector { Vector { x, y, z } }
pub fn Vector.at(point: Point) -> Vector { Vector { x: F64(point.x), y: F64(point.y) } }
pub fn Vector.facing(side: Side) -> Vector { Vector { x: F64(side.dx), y: F64(side.dy) } }
pub fn Vector.heading(angle: F64) -> Vector { Vector { x: angle.cos(), y: angle.sin() } }

pub fn Vector.length(self) -> F64 { (@x * @x + @y * @y + @z * @z).sqrt() }
pub fn Vector.dot(self, other: Vector) -> F64 { @x * other.x + @y * other.y + @z * other.z }
pub fn Vector.angle(self) -> F64 { @y.atan2(@x) }
pub fn Vector.raised(self, height: F64) -> Vector { Vector { x: @x, y: @y, z: @z + height } }

// A quarter turn clockwise, as seen from above.
pub fn Vector.to_right(self) -> Vector { Vector { x: -@y, y: @x } }

// How far this goes along a direction of length 1, and how far to the right of that.
pub fn Vector.measured_along(self, direction: Vector) -> Vector {
  Vector { x: @dot(direction), y: @dot(direction.to_right()) }
}

// The same direction at another length. A vector of zero has no direction, and stays zero.
pub fn Vector.with_length(self, length: F64) -> Vector {
  if @length() == 0.0 { self } else { self * (length / @length()) }
}

pub fn Vector.toward(self, goal: Vector, most: F64) -> Vector {
  if (goal - self).length() <= most { goal } else { self + (goal - self).with_length(most) }
}

// The nearest whole millimeter on the ground, which is what the rules work in.
pub fn Vector.point(self) -> Point {
  Point { x: @x.round().to_int_clamped(), y: @y.round().to_int_clamped() }
}
