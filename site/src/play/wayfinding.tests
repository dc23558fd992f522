import ./playing { place, scatter_with_cobbles }

fn cart_at(stops: [Vector]) -> Cart {
  var cart = Cart()
  for stop in stops {
    if stop.x < 0.0 { cart.send_home() } else { cart.send_to(stop) }
    while cart.goal is not none { cart.advance(0.02) }
  }

  cart
}

fn trail_of(steps: [Step]) -> List<Cell> {
  steps.filter(step => step.stage == :crossing(:left)).filter_map(step => grid.cell_at(step.at))
}

// The second cart has parked with its rear to the south.
test "the parked cart is passed on the cobbles, so a clear row is walked straight" {
  cart = cart_at(if each(false, true) { [place(900, 2100), place(-1, 0)] } else { [] })
  (row, way) = (each(0..4), each(1, -1))
  course = Course { row, heading: if way == 1 { :east } else { :west } }
  expected = List.filled_by(14, i => Point {
    x: 2100 + way * (300 * i - 1950),
    y: 600 * row + 300 + way * (i % 2 * 200 - 100),
  })

  expect footprints(course, (row + 2) % 4 * 7 + 3, cart).map(step => step.at) == expected
}

test "a walk goes round the cart, and stops where the cart and the gap leave no way" {
  course = Course { row: 1, heading: :west }
  expect trail_of(footprints(course, 25, cart_at([place(500, 900), place(2600, 900)])))
    == [13, 12, 5, 4, 3, 2, 9, 8, 7]
  expect trail_of(footprints(course, 25, cart_at([place(2700, 2200), place(2700, 900)])))
    == [13, 12]
}

test "wherever the cart and the gap are, a walk ends, and keeps off both" (
  gap: Cell,
  stops: [(u8, u8); 2],
) {
  cart = cart_at(stops.map(((x, y)) => scatter_with_cobbles(x, y)))
  for row in 0..4 {
    for heading in [Side.east, Side.west] {
      steps = footprints(Course { row, heading }, gap, cart)
      for i, step in steps {
        cell = grid.cell_at(step.at) else panic("it's off the sidewalk")
        offset = step.at.minus(grid.center_of(cell))
        expect cell != gap and max(offset.x.abs(), offset.y.abs()) <= 150
        expect cart.distance_to(Vector.at(step.at)) > 140.0
        expect i == 0 or step.at.minus(steps[i - 1].at).length() < 361.0
      }
    }
  }
}

// Dead ends are rare, so each cart is tried with every gap.
test "wherever the cart and the gap are, a walk that gets across treads no slab twice" (
  stops: [(u8, u8); 2],
) {
  set_time_limit(120s)
  cart = cart_at(stops.map(((x, y)) => scatter_with_cobbles(x, y)))
  for gap in grid.cells() {
    course = Course {
      row: grid.row_of(gap),
      heading: if stops[0].0 % 2 == 0 { :east } else { :west },
    }

    trail = trail_of(footprints(course, gap, cart))
    is_across = trail.last().map(grid.column_of) == 6 - grid.column_of(course.first_cell())
    expect not is_across or Set.of(trail).size == trail.size
  }
}
