import ../../rules/fixtures { channel }
import ../../rules/laying
import ../playing { park, place, press, scatter, scatter_with_cobbles, tap }

test "the cart's wheels pump the slabs that they cross" {
  var street = Street(laying.lay(0))
  tap(edit street, :cart, place(4000, 1250))
  sources = jets_in(street.advance(5.0)).map(jet => jet.outlet.route[0])
  expect Set.of(sources).size >= 4 and sources.all(cell => 7 <= cell <= 20)
}

// The wheels stop at x = 3300 and 3800, and y = 1060 and 1440. One wheel is 45 of a slab's 75 kg.
test "each wheel loads its own slab, and the boot adds to that only while it's down" {
  var street = Street(channel())
  park(edit street, place(3800, 1250))
  parked: List<(Int, Int, Int)> = [(12, 0, 96), (13, -60, 96), (19, 0, -36), (20, -60, -36)]
  expect loads(street) == parked

  street.pick_up(:boot)
  street.point_at(place(4100, 700))
  _ = street.advance(0.1)
  expect loads(street) == parked
  street.press()
  _ = street.advance(0.3)
  expect loads(street) == [(12, 0, 96), (13, 65, -46), (19, 0, -36), (20, -60, -36)]
  street.release()
  _ = street.advance(0.1)
  expect loads(street) == parked
}

// Each axle has one wheel 81 mm north of its slab's middle, and the other 299 mm south, on the rim.
test "a wheel that runs along the curb loads its slab" {
  var street = Street(laying.lay(0))
  park(edit street, place(0, 2399))
  park(edit street, place(3900, 2399))
  expect loads(street) == [(26, 75, 81), (27, 0, 81)]
}

// No wheel covers more than 50 mm in a hundredth of a second, and each loads the slab that it's on.
fn roll(edit street: Street, hundredths: Int) {
  for _ in 0..hundredths {
    if street.cart.goal is none { return }
    before = street.cart.wheels()
    _ = street.advance(0.01)
    for i, wheel in street.cart.wheels() {
      expect (wheel - before[i]).length() <= 50.0
      cell = grid.cell_at(wheel.point()) else continue
      error = plain_load(street, cell) - Vector.at(street.rockers[cell].load)
      expect cell == street.pavement.gap or error.length() < 1.5
    }
  }
}

// Some of the stops are on the cobbles too, and the cart may be called away before it reaches one.
test "wherever the cart has got to, a press on the cobbles rolls every wheel off the slabs" (
  stops: [(u8, u8, u8); 3],
  cobble: (u8, u8),
) {
  set_time_limit(120s)
  var street = Street(channel())
  for (x, y, time) in stops {
    tap(edit street, :cart, scatter_with_cobbles(x, y))
    roll(edit street, Int(time) * 97 % 400)
  }

  tap(edit street, :cart, scatter(0, cobble.1) - place(1 + 4 * Int(cobble.0), 0))
  roll(edit street, 800)
  expect street.cart.goal is none and street.cart.wheels().all(wheel => wheel.point().x < 0)
  expect street.rockers.all(rocker => rocker.load == Point {})
}

test "a cart that's dragged onto the cobbles parks, and one that's parked stays put" {
  var street = Street(channel())
  press(edit street, :cart, place(1500, 300))
  roll(edit street, 200)
  for y in [300.0, 2000.0] {
    street.point_at(Vector { x: -50.0, y })
    roll(edit street, 400)
    expect street.cart.wheels().map(wheel => wheel.point())
      == Cart().wheels().map(wheel => wheel.point())
  }
}
