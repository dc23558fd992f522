import ./balance { Weight }
import ./grid { Point }
import ./puddle

test "a new sidewalk lies level, is about half wobbly, and hides a long puddle" (seed: Size) {
  paved = lay(seed)
  expect 13 <= paved.wobbly_count() <= 16
  for place in paved.slabs {
    if place is some(found) { expect balance.tip(found.supports(), Point {}) is none }
  }

  expect grid.cells()
    .any(cell => puddle.routes_from(paved.slabs, cell).any(route => route.size > 5))
}

test "stamping spreads the wobbles gradually, and in the end to every slab" {
  seed = each(0..3)
  var paved = lay(seed), rng = random.new(seed), steps = 0
  while paved.wobbly_count() < 27 and steps < 1500 {
    boot = Weight {
      at: Point { x: rng.between(-290, 290), y: rng.between(-290, 290) },
      kilograms: 70,
    }

    cell = rng.below(cell_count)
    for jet in paved.squeeze(cell, [boot], edit rng) { paved.scour(jet, 0.0, edit rng) }
    for _ in 0..20 { paved.seep() }
    steps += 1
  }

  expect 40 < steps < 1500
}
