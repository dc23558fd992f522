// A cart of pumpkins. It's pulled by its front axle, and the rear one trails along behind.
import math { pi, tau }
import ../rules/grid { Cell }
import ./vector { Vector }

pub const wheel_kilograms: u8 = 45
pub const wheel_radius = 105.0
const wheelbase = 500.0
const half_track = 190.0
const top_speed = 1250.0
const radians_a_second = 3.0

// A part of the cart, seen from above. It's measured from the cart's middle, as `Cart.locate` is.
pub data Rectangle { back: F64, front: F64, half_width: F64 }

pub const tray = Rectangle { back: -350.0, front: 350.0, half_width: 160.0 }
pub const handle = Rectangle { back: 0.0, front: 560.0, half_width: 70.0 }

// This takes in the tray and the wheels.
const body = Rectangle { back: -355.0, front: 355.0, half_width: 200.0 }

fn Rectangle.nearest_to(self, at: Vector) -> Vector {
  Vector { x: at.x.clamp(@back, @front), y: at.y.clamp(-@half_width, @half_width) }
}

pub fn Rectangle.contains(self, at: Vector, margin: F64) -> Bool {
  @back - margin < at.x < @front + margin and at.y.abs() < @half_width + margin
}

// With the cart this far from the middle of a slab, there's room to walk across it and on.
const slab_clearance = 330.0

// It starts on the cobbles, just off the west end of the sidewalk.
pub const parking_x = -330.0
const parked_front = Vector { x: parking_x, y: 1250.0 }
const parked_rear = Vector { x: parking_x, y: 1250.0 - wheelbase }

pub type Cart {
  pub readonly front: Vector = parked_front,
  pub readonly rear: Vector = parked_rear,
  // How far the wheels have turned, in millimeters forward.
  pub readonly rolled: F64 = 0.0,
  pub readonly goal: Vector? = none,
  // Where the axles would be, if the cart could swing out of a corner in no time.
  ideal_front: Vector = parked_front,
  ideal_rear: Vector = parked_rear,
}

pub fn Cart.new() -> Cart { Cart {} }
pub fn Cart.middle(self) -> Vector { (@front + @rear) / 2.0 }
pub fn Cart.forward(self) -> Vector { (@front - @rear).with_length(1.0) }
pub fn Cart.send_to(edit self, goal: Vector) { @goal = clear_of_edges(goal) }
pub fn Cart.send_home(edit self) { @goal = parked_front }

// Front left, front right, rear right and rear left.
pub fn Cart.wheels(self) -> List<Vector> {
  claim result.size == 4

  right = @forward().to_right() * half_track
  [@front - right, @front + right, @rear + right, @rear - right]
}

// Where a place is from the cart's middle, with x ahead and y to its right.
pub fn Cart.locate(self, at: Vector) -> Vector { (at - @middle()).measured_along(@forward()) }

// The nearest place that the cart stands over.
pub fn Cart.nearest_to(self, at: Vector) -> Vector {
  (middle, forward) = (@middle(), @forward())
  own = (at - middle).measured_along(forward)
  (on_body, on_handle) = (body.nearest_to(own), handle.nearest_to(own))
  nearest = if (on_body - own).length() < (on_handle - own).length() { on_body } else { on_handle }
  middle + (forward * nearest.x + forward.to_right() * nearest.y)
}

pub fn Cart.distance_to(self, at: Vector) -> F64 { (@nearest_to(at) - at).length() }

// A walk asks this of many places, and most are too far from the cart to be worth measuring.
pub fn Cart.comes_within(self, distance: F64, at: Vector) -> Bool {
  (at - @middle()).length() < handle.front + handle.half_width + distance
    and @distance_to(at) < distance
}

pub spec fn has_wheel_in(cart: Cart, cell: Cell) -> Bool {
  any wheel in cart.wheels() { grid.cell_at(wheel.point()) == cell }
}

// Whether it has a wheel in this cell, or hangs too far over it for anyone to walk there.
pub fn Cart.covers(self, cell: Cell) -> Bool {
  claim if has_wheel_in(self, cell) { result }

  @wheels().any(wheel => grid.cell_at(wheel.point()) == cell)
    or @comes_within(slab_clearance, Vector.at(grid.center_of(cell)))
}

pub fn Cart.advance(edit self, seconds: F64) {
  goal = @goal else return
  speed = min(120.0 + 4.0 * (goal - @ideal_front).length(), top_speed)
  @ideal_front = @ideal_front.toward(goal, speed * seconds)
  @rolled += (@ideal_front - @ideal_rear).length() - wheelbase
  @ideal_rear = if @ideal_front == parked_front {
    tuck_in(@ideal_rear)
  } else {
    trail(@ideal_front, @ideal_rear)
  }

  has_caught_up = @swing_toward_ideal(radians_a_second * seconds)
  if @ideal_front == goal and has_caught_up { @goal = none }
}

// While the rear axle is swinging past an edge, it holds the front one off. Returns true once the
// cart points the way that it should.
fn Cart.swing_toward_ideal(edit self, most: F64) -> Bool {
  angle = (@rear - @front).angle()
  turn = ((@ideal_rear - @ideal_front).angle() - angle + pi).floor_mod(tau) - pi
  rear = @ideal_front + Vector.heading(angle + turn.clamp(-most, most)) * wheelbase
  @rear = clear_of_edges(rear)
  @front = @ideal_front + (@rear - rear)
  turn.abs() <= most
}

// The rear axle follows in a line, unless it's backed into an edge, which swings it aside.
fn trail(front: Vector, rear: Vector) -> Vector {
  angle = (rear - front).angle()
  for step in 0..320 {
    for swing in [0.01, -0.01] {
      axle = front + Vector.heading(angle + swing * F64(step)) * wheelbase
      if (axle - clear_of_edges(axle)).length() < 0.001 { return axle }
    }
  }

  panic("the sidewalk is wider than the cart is long")
}

// Once the front axle is home, the rear one swings onto the cobbles too, by the shorter way.
fn tuck_in(rear: Vector) -> Vector {
  parked_front + Vector { y: if rear.y > parked_front.y { wheelbase } else { -wheelbase } }
}

// The last millimeter of paving is one short of the sidewalk's size, and a wheel has to stay on it.
fn clear_of_edges(axle: Vector) -> Vector {
  Vector {
    x: axle.x.clamp(parking_x, F64(grid.width - 1) - half_track),
    y: axle.y.clamp(half_track, F64(grid.depth - 1) - half_track),
  }
}
