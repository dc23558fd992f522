import ../rules/grid { Point }
import ./playing { scatter }

// A wheel that's in no cell weighs on nothing, which is only right on the cobbles at the west end.
fn is_on_paving(wheel: Point) -> Bool {
  -640 < wheel.x and grid.is_on_sidewalk(Point { ..wheel, x: max(wheel.x, 0) })
}

// The cart rolls there in ten seconds at most, and no wheel covers more than 50 mm in a step.
fn drive(edit cart: Cart, goal: Vector) {
  cart.send_to(goal)
  for _ in 0..1000 {
    if cart.goal is none { break }
    before = cart.wheels()
    cart.advance(0.01)
    expect (cart.front - cart.rear).length().is_near(500.0, 0.001)
    expect cart.wheels().all(wheel => is_on_paving(wheel.point()))
    for i, wheel in cart.wheels() { expect (wheel - before[i]).length() <= 50.0 }
  }

  expect cart.goal is none and (cart.front - clear_of_edges(goal)).length() < 0.001
}

test "the cart stops at its goal, and has straightened out behind" {
  var cart = Cart()
  drive(edit cart, Vector { x: 3800.0, y: 1250.0 })
  expect cart.wheels().map(wheel => (wheel.point().x, wheel.point().y))
    == [(3800, 1060), (3800, 1440), (3300, 1440), (3300, 1060)]
}

test "backing straight toward the wall doesn't push the cart through it" {
  var cart = Cart()
  drive(edit cart, Vector { x: parking_x })
}

test "wherever it's sent, the cart stays between the wall and the road" (stops: [(u8, u8); 4]) {
  var cart = Cart()
  for (x, y) in stops {
    drive(edit cart, Vector { x: F64(x) * 16.5, y: F64(y) * 9.5 })
  }
}

test "between any two corners, the cart keeps every wheel on the paving" {
  corners = List.filled_by(4, i => Vector { x: F64(i % 2 * 4200), y: F64(i / 2 * 2400) })
  (from, to) = (corners[each(0..4)], corners[each(0..4)])
  var cart = Cart()
  for goal in [from, to, from, to] { drive(edit cart, goal) }
}

test "backed into the corner by the wall, the cart doesn't leap out of it" {
  var cart = Cart()
  cart.send_to(Vector { x: 100.0, y: 300.0 })
  while cart.goal is not none {
    rear = cart.rear
    cart.advance(0.01)
    expect (cart.rear - rear).length() < 100.0
  }
}

// A place that's drawn from the whole sidewalk is seldom close enough to a corner to wedge the
// cart.
test "however it's shunted about in a corner, the cart rolls to each stop" (
  corner: (Bool, Bool),
  stops: [(u8, u8); 6],
) {
  var cart = Cart()
  for (x, y) in stops {
    (east, south) = (F64(x) * 4.0, F64(y) * 4.0)
    drive(edit cart, Vector {
      x: if corner.0 { 4200.0 - east } else { east },
      y: if corner.1 { 2400.0 - south } else { south },
    })
  }
}

test "whichever way round it has parked, the cart sets off again and arrives" (
  stops: [(u8, u8); 4],
) {
  var cart = Cart()
  for (x, y) in stops {
    drive(edit cart, Vector { x: F64(x) * 16.5, y: F64(y) * 9.5 })
    drive(edit cart, parked_front)
    expect cart.wheels().all(wheel => wheel.point().x < 0)
  }
}

fn covered(cart: Cart) -> List<Cell> { grid.cells().filter(cell => cart.covers(cell)) }

test "the cart covers the slabs under its wheels and its handle, and none while it's parked" {
  var cart = Cart()
  expect covered(cart).is_empty()
  drive(edit cart, Vector { x: 500.0, y: 900.0 })
  drive(edit cart, Vector { x: 3250.0, y: 900.0 })
  expect covered(cart) == [11, 12]
  drive(edit cart, Vector { x: 3500.0, y: 900.0 })
  expect covered(cart) == [11, 12, 13]
  expect cart.distance_to(Vector { x: 3300.0, y: 900.0 }).is_near(0.0, 0.001)
  expect cart.distance_to(Vector { x: 3300.0, y: 1500.0 }).is_near(400.0, 1.0)
  expect cart.distance_to(Vector { x: 4000.0, y: 900.0 }).is_near(190.0, 1.0)
}

test "the cart comes within a distance of just the places that it's nearer to than that" (
  stop: (u8, u8),
) {
  var cart = Cart()
  drive(edit cart, scatter(stop.0, stop.1))
  for i in 0..400 {
    at = cart.middle() + Vector.heading(F64(i)) * (2.5 * F64(i))
    for distance in [100.0, 330.0] {
      expect cart.comes_within(distance, at) == (cart.distance_to(at) < distance)
    }
  }
}
