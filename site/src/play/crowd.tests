import ../rules/grid { Point, Side }
import ./vector { Vector }

fn ground() -> Ground { Ground { gap: 25, cart: Cart() } }

fn call(edit crowd: Crowd, row: Int, heading: Side) -> Passerby? {
  crowd.call(Course { row, heading }, 25, Cart())
}

fn pass(edit crowd: Crowd, hundredths: Int, on: Ground) {
  for _ in 0..hundredths { _ = crowd.advance(0.01, on) }
}

fn feet(crowd: Crowd) -> List<(Int, Int)> {
  crowd.walkers.map(walker => (walker.last.at.x, walker.last.at.y))
}

test "the first step lands after a second, and another every half second, at any frame rate" {
  var crowd = Crowd()
  _ = call(edit crowd, 2, :west)
  frames = each(2, 37, 55)
  for half_seconds in 1..=16 {
    for _ in 1..frames { _ = crowd.advance(0.5 / F64(frames), ground()) }
    if half_seconds > 2 { expect feet(crowd)[0].0 == 4950 - 300 * half_seconds }
    _ = crowd.advance(0.5 / F64(frames), ground())
    expect crowd.walkers[0].has_stepped_off() == (half_seconds == 16)
    if 2 <= half_seconds < 16 {
      expect feet(crowd) == [(4650 - 300 * half_seconds, 1600 - half_seconds % 2 * 200)]
    }
  }
}

test "they come in turn, three at a time, and a call that's refused uses no turn" {
  var crowd = Crowd()
  expect [0, 1, 2, 3].map(row => call(edit crowd, row, :east))
    == [some(Passerby.shopper), :courier, :child, none]
  expect crowd.weights().map(weight => weight.kilograms) == [60, 90, 30]
  pass(edit crowd, 799, ground())
  expect call(edit crowd, 0, :east) is none
  pass(edit crowd, 1, ground())
  expect call(edit crowd, 0, :east) == :shopper
}

// The slabs that each of them walks on, until they've all gone. Nobody gives up or is jostled.
fn trails(edit crowd: Crowd) -> List<List<Cell>> {
  var found = List.filled(crowd.walkers.size, List<Cell>())
  for _ in 0..2000 {
    _ = crowd.advance(0.01, ground())
    for i, walker in crowd.walkers {
      expect not walker.has_given_up
      for other in crowd.walkers[..i] {
        expect walker.distance_from_sidewalk() > 700.0
          or (walker.position() - other.position()).length() > 250.0
      }

      cell = grid.cell_at(walker.last.at) else continue
      if found[Int(walker.who)].last() != cell { found[Int(walker.who)].push(cell) }
    }
  }

  expect crowd.walkers.is_empty()
  found
}

test "three who are called along one row follow each other along it" {
  var crowd = Crowd()
  for _ in 0..3 { _ = call(edit crowd, 1, :east) }
  expect trails(edit crowd) == List.filled(3, [7, 8, 9, 10, 11, 12, 13])
}

test "of two who meet, just one steps aside, and only for as long as it takes" {
  var crowd = Crowd()
  _ = call(edit crowd, 0, :west)
  pass(edit crowd, each(0, 10, 25, 50, 75, 99), ground())
  _ = call(edit crowd, 0, :east)
  off_row = trails(edit crowd).map(trail => trail.count(cell => cell >= 7)).sorted()
  expect off_row[0] == 0 and 2 <= off_row[1] <= 3
}

test "someone waits for a slab that's gliding" {
  var crowd = Crowd()
  _ = call(edit crowd, 0, :west)
  pass(edit crowd, 220, Ground { ..ground(), gliding: [5] })
  expect feet(crowd) == [(3750, 200)] and not crowd.holds(5)
  pass(edit crowd, 51, ground())
  expect feet(crowd) == [(3450, 400)]
}

// The cart stands across the first three rows of the gap's column.
fn walled() -> Ground {
  var cart = Cart()
  for y in [2200.0, 900.0] {
    cart.send_to(Vector { x: 2700.0, y })
    while cart.goal is not none { cart.advance(0.02) }
  }

  Ground { gap: 25, cart }
}

test "after three seconds with no way on, someone leaves by the nearest edge" {
  var crowd = Crowd()
  _ = call(edit crowd, 3, :west)
  pass(edit crowd, 548, walled())
  expect feet(crowd) == [(3150, 2000)] and not crowd.walkers[0].has_given_up
  pass(edit crowd, 54, walled())
  expect crowd.walkers[0].has_given_up and crowd.walkers[0].last.at.y > 2400
  pass(edit crowd, 300, walled())
  expect crowd.walkers.is_empty()
}

test "someone goes on if the way opens within three seconds" {
  var crowd = Crowd()
  _ = call(edit crowd, 3, :west)
  pass(edit crowd, 540, walled())
  expect trails(edit crowd) == [[26, 19, 18, 17, 24, 23, 22, 21]]
}

test "anyone who's still about 20 seconds after the last press is gone in ten more" {
  var crowd = Crowd()
  for (row, heading) in [(1, Side.east), (1, Side.east), (2, Side.west)] {
    _ = call(edit crowd, row, heading)
  }

  pass(edit crowd, 50 * each(0..12), ground())
  pass(edit crowd, 1, Ground { ..ground(), seconds_left_alone: 19.9 })
  expect not crowd.walkers.any(walker => walker.has_given_up)
  pass(edit crowd, 1, Ground { ..ground(), seconds_left_alone: 20.0 })
  expect crowd.walkers.all(walker => walker.has_given_up)
  pass(edit crowd, 999, ground())
  expect crowd.walkers.is_empty()
}

test "someone whose first slab is pushed away as they come goes in by the next row" {
  var crowd = Crowd()
  _ = call(edit crowd, 0, :west)
  pass(edit crowd, 100, Ground { ..ground(), gap: 6 })
  expect crowd.walkers[0].last.at == Point { x: 4050, y: 1000 }
}

test "a jet soaks someone less than 450 mm from the foot that's down, and counts them once" {
  var crowd = Crowd()
  _ = call(edit crowd, 2, :west)
  pass(edit crowd, 140, ground())
  for (x, y) in [(3600, 1600), (3780, 1240), (3600, 1400)] {
    expect crowd.soak(Point { x, y }).is_empty() and crowd.soaked == 0
  }

  for (x, y) in [(3601, 1600), (3781, 1240)] {
    expect crowd.soak(Point { x, y }) == [:shopper] and crowd.soaked == 1
  }

  pass(edit crowd, 10, ground())
  expect feet(crowd) == [(3750, 1400)]
  pass(edit crowd, 1000, ground())
  expect (crowd.soaked, crowd.dry) == (1, 0)
}

test "someone is dry as they step off the far end, and can't be soaked off the slabs" {
  var crowd = Crowd()
  _ = call(edit crowd, 0, :east)
  pass(edit crowd, 99, ground())
  expect crowd.soak(Point { x: 0, y: 200 }).is_empty()
  pass(edit crowd, 700, ground())
  expect crowd.dry == 0
  pass(edit crowd, 1, ground())
  expect crowd.dry == 1 and crowd.soak(Point { x: 4200, y: 400 }).is_empty()
  pass(edit crowd, 400, ground())
  expect (crowd.soaked, crowd.dry) == (0, 1)
}

test "someone who gives up is counted only if they're soaked" {
  var crowd = Crowd()
  _ = call(edit crowd, 3, :west)
  pass(edit crowd, 570, walled())
  is_soaked = each(false, true)
  if is_soaked { _ = crowd.soak(Point { x: 3300, y: 1800 }) }
  pass(edit crowd, 400, walled())
  expect crowd.walkers.is_empty() and (crowd.soaked, crowd.dry) == (Int(is_soaked), 0)
}
