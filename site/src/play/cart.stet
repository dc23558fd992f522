// A cart of pumpkins. It's pulled by its front axle, and the rear one trails along behind.
import ../rules/grid
import ./vector { Vector }

pub const wheel_kilograms: u8 = 45
const wheelbase = 500.0
const half_track = 190.0
const top_speed = 1250.0

// It starts on the cobbles, just off the west end of the sidewalk.
const parking_x = -330.0

pub type Cart {
  pub readonly front: Vector = Vector { x: parking_x, y: 1250.0 },
  pub readonly rear: Vector = Vector { x: parking_x, y: 1250.0 - wheelbase },
  // How far the wheels have turned, in millimeters forward.
  pub readonly rolled: F64 = 0.0,
  pub readonly goal: Vector? = none,
}

pub fn Cart.new() -> Cart { Cart {} }
pub fn Cart.forward(self) -> Vector { (@front - @rear).with_length(1.0) }
pub fn Cart.send_to(edit self, goal: Vector) { @goal = clear_of_edges(goal) }

// Front left, front right, rear right and rear left.
pub fn Cart.wheels(self) -> List<Vector> {
  claim result.size == 4

  right = Vector { x: -@forward().y, y: @forward().x } * half_track
  [@front - right, @front + right, @rear + right, @rear - right]
}

pub fn Cart.advance(edit self, seconds: F64) {
  goal = @goal else return
  speed = min(120.0 + 4.0 * (goal - @front).length(), top_speed)
  front = @front.toward(goal, speed * seconds)
  @rolled += (front - @rear).length() - wheelbase
  @front = front
  @rear = trail(front, @rear)
  if front == goal { @goal = none }
}

// The rear axle follows in a line, unless it's backed into an edge, which swings it aside.
fn trail(front: Vector, rear: Vector) -> Vector {
  angle = (rear.y - front.y).atan2(rear.x - front.x)
  for step in 0..320 {
    for swing in [0.01, -0.01] {
      axle = front + Vector.heading(angle + swing * F64(step)) * wheelbase
      if (axle - clear_of_edges(axle)).length() < 0.001 { return axle }
    }
  }

  panic("the sidewalk is wider than the cart is long")
}

// The last millimeter of paving is one short of the sidewalk's size, and a wheel has to stay on it.
fn clear_of_edges(axle: Vector) -> Vector {
  Vector {
    x: axle.x.clamp(parking_x, F64(grid.width - 1) - half_track),
    y: axle.y.clamp(half_track, F64(grid.depth - 1) - half_track),
  }
}
