import random
import ../rules/laying
import ./vector { Vector }

fn tap(edit street: Street, edit done: Set<Dare>, at: Vector, seconds: F64) {
  street.point_at(at)
  street.press()
  street.release()
  happenings = street.advance(seconds)
  for dare in Dare.all {
    if dare.is_met(street, happenings) { done.add(dare) }
  }
}

test "no dare is met by doing nothing" {
  var street = Street(laying.lay(0))
  happenings = street.advance(5.0)
  expect not Dare.all.any(dare => dare.is_met(street, happenings))
}

test "sliding a slab that was already firm isn't a repair" {
  var street = Street(laying.lay(0)), done = Set<Dare>()
  street.pick_up(:slide)
  tap(edit street, edit done, Vector.at(grid.center_of(24)), 0.1)
  expect done == Set.of([Dare.slide])
}

// Makes the third row firm, calls the shopper along it, and takes the boot.
fn call_along_firm_row(edit done: Set<Dare>, seconds: F64) -> Street {
  var street = Street(laying.lay(0))
  street.pick_up(:slide)
  for cell in [23, 2, 4, 25, 26, 5, 1, 22] {
    tap(edit street, edit done, Vector.at(grid.center_of(cell)), 0.5)
  }

  _ = street.advance(1.0)
  street.pick_up(:call)
  tap(edit street, edit done, Vector { x: 3900.0, y: 1500.0 }, seconds)
  street.pick_up(:boot)
  street
}

test "a firm row gets someone across dry, on a path where nothing tips" {
  var done = Set<Dare>()
  street = call_along_firm_row(edit done, 12.0)
  expect done == Set.of([Dare.slide, :dry_crossing, :firm_path])
  expect street.pavement.surface.is_empty() and (street.crowd.soaked, street.crowd.dry) == (0, 1)
}

test "someone whom the boot soaks from another slab isn't dry, though their path was firm" {
  var done = Set<Dare>()
  var street = call_along_firm_row(edit done, 5.0)
  tap(edit street, edit done, Vector { x: 1280.0, y: 2320.0 }, 0.5)
  expect street.spray.fountains.any(fountain => fountain.at == Vector { x: 1500.0, y: 1800.0 })
  expect done.has(:soaking) and street.crowd.soaked == 1
  tap(edit street, edit done, Vector { x: 300.0, y: 300.0 }, 6.5)
  expect done.has(:firm_path) and not done.has(:dry_crossing)
  expect (street.crowd.soaked, street.crowd.dry) == (1, 0)
}

// With the shopper at (3750, 1400), a boot in that corner takes the load just past the heaps.
test "a slab that the boot helps to tip spoils the path only while someone stands on it" {
  var done = Set<Dare>()
  (seconds, is_spoiled) = each((1.55, true), (2.0, false))
  var street = call_along_firm_row(edit done, seconds)
  tap(edit street, edit done, Vector { x: 3600.0, y: 1200.0 }, 0.2)
  expect street.rockers[20].hinge is not none
  tap(edit street, edit done, Vector { x: 300.0, y: 300.0 }, 8.0)
  expect done.has(:firm_path) != is_spoiled
}

test "a jet that someone pumps, alone or with the boot, isn't the boot's" {
  var street = Street(laying.lay(0)), done = Set<Dare>()
  street.pick_up(:call)
  tap(edit street, edit done, Vector { x: 3900.0, y: 900.0 }, 0.8)
  street.pick_up(:boot)
  street.point_at(Vector.at(grid.center_of(each(13, 0))))
  street.press()
  _ = street.advance(0.2)
  street.point_at(street.hand + Vector { x: 150.0, y: 100.0 })
  happenings = street.advance(0.9)
  expect street.crowd.soaked == 1 and not Dare.soaking.is_met(street, happenings)
}

test "every dare can be done on the first sidewalk" {
  set_time_limit(120s)
  var street = Street(laying.lay(0)), done = Set<Dare>(), rng = random.new(1)
  for _ in 0..1000 {
    if done.has(:ruin) { break }
    tap(edit street, edit done, Vector { x: rng.float() * 4200.0, y: rng.float() * 2400.0 }, 0.2)
  }

  expect done == Set.of([Dare.squirt, :long_shot, :pigeon, :beach, :ruin])
  street.pick_up(:broom)
  for cell in [0, 2, 4, 6, 14] {
    street.point_at(Vector.at(grid.center_of(cell)))
    street.press()
    street.point_at(Vector.at(grid.center_of(street.pavement.gap)))
    street.release()
  }

  street.pick_up(:slide)
  tap(edit street, edit done, Vector.at(grid.center_of(26)), 0.1)
  street.pick_up(:cart)
  tap(edit street, edit done, Vector.at(grid.center_of(13)), 6.0)
  _ = call_along_firm_row(edit done, 12.0)
  street = call_along_firm_row(edit done, 5.0)
  tap(edit street, edit done, Vector { x: 1280.0, y: 2320.0 }, 0.5)
  expect done == Set.of(Dare.all)
}
