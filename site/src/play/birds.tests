test "a jet soaks the pigeon only if it's close, and only once" {
  var pigeon = Pigeon()
  expect not pigeon.soak(Vector { x: 2600.0, y: 1000.0 })
  expect pigeon.soak(Vector { x: 3000.0, y: 1000.0 }) and pigeon.gait == :flying
  expect not pigeon.soak(Vector { x: 3000.0, y: 1000.0 })
}

test "the pigeon won't be stepped on" {
  var pigeon = Pigeon()
  pigeon.advance(0.01, 0, [Vector { x: 3100.0, y: 1000.0 }])
  expect pigeon.gait == :flying
}

test "the pigeon keeps to the slabs" (gap: Cell) {
  var pigeon = Pigeon()
  for _ in 0..500 {
    pigeon.advance(0.5, gap, [])
    cell = grid.cell_at(pigeon.trip.position().point())
    expect cell is not none and (cell != gap or pigeon.gait == :flying)
  }
}

test "the duck hops to the new gap" {
  var duck = Duck(0)
  duck.hop_to(1)
  duck.advance(0.325)
  expect duck.trip.position() == Vector(600.0, 300.0, 520.0)
  duck.advance(1.0)
  expect duck.trip.position() == Vector(900.0, 300.0, 0.0)
}
