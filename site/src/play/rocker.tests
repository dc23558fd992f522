import ../rules/fixtures { boot_at }
import ../rules/slab { Spot }

const ridge = [Point { x: 100, y: -180 }, Point { x: 100, y: 180 }, Point { x: -180 }]

fn settle(edit rocker: Rocker) {
  for _ in 0..120 { _ = rocker.advance(1.0 / 120.0) }
}

test "the loaded edge sinks, the far one rises, and the hinge stays put" {
  var rocker = Rocker()
  expect rocker.bear(ridge, boot_at(290, 0))
  settle(edit rocker)
  expect rocker.height_at(Vector { x: 300.0 }) < -30.0
  expect rocker.height_at(Vector { x: -300.0 }) > 60.0
  expect rocker.height_at(Vector { x: 100.0, y: 180.0 }).is_near(0.0, 0.001)
}

test "whichever way a slab tips, its load sinks, and it rests on a support without sinking into any" (
  heaps: [Bool; 9],
) {
  supports = Spot.all.filter(spot => heaps[Int(spot)] or spot == :middle).map(spot => spot.offset())
  for rim in Spot.all.filter(spot => spot != :middle) {
    var rocker = Rocker()
    expect rocker.bear(supports, boot_at(290 * rim.dx, 290 * rim.dy))
    settle(edit rocker)
    heights = supports.map(support => rocker.height_at(Vector.at(support)))
    expect rocker.height_at(Vector.at(rocker.load)) < -1.0
    expect heights.all(height => height > -0.001) and heights.any(height => height < 0.001)
  }
}

test "a slab that's let go comes to lie level, without ever tipping the other way" {
  var rocker = Rocker()
  _ = rocker.bear(ridge, boot_at(290, 0))
  settle(edit rocker)
  expect not rocker.bear(ridge, [])
  for _ in 0..120 {
    _ = rocker.advance(1.0 / 120.0)
    expect rocker.tilt.east <= 0.0
  }

  expect rocker.tilt == Tilt {}
}

test "standing still pumps once, and rocking pumps each time" {
  var rocker = Rocker()
  expect rocker.bear(ridge, boot_at(290, 0))
  expect not rocker.bear(ridge, boot_at(285, 5))
  expect rocker.bear(ridge, boot_at(-200, 250))
  expect rocker.bear(ridge, boot_at(290, 0))
}

test "water lifts a slab level, and only so far, however often it comes" {
  var rocker = Rocker(), highest = 0.0
  for _ in 0..120 {
    rocker.heave(30)
    _ = rocker.advance(1.0 / 120.0)
    highest = max(highest, rocker.lift)
  }

  expect 45.0 < highest < 60.0 and rocker.tilt == Tilt {}
  settle(edit rocker)
  expect rocker.lift == 0.0
}

test "a tipped slab settles on a new support without pumping, and pumps again when its load moves" {
  var rocker = Rocker()
  expect rocker.bear([Point {}], boot_at(290, 290))
  propped = [Point {}, Point { x: 180, y: 180 }]
  rocker.settle_on(propped)
  expect rocker.hinge?.pivot == propped[1] and not rocker.bear(propped, boot_at(290, 290))
  expect rocker.bear(propped, boot_at(-290, 290))
}
