import random
import ../rules/laying
import ./vector { Vector }

fn tap(edit street: Street, edit done: Set<Dare>, at: Vector, seconds: F64) {
  street.point_at(at)
  street.press()
  street.release()
  happenings = street.advance(seconds)
  for dare in Dare.all {
    if dare.is_met(street, happenings) { done.add(dare) }
  }
}

test "no dare is met by doing nothing" {
  var street = Street(laying.lay(0))
  happenings = street.advance(5.0)
  expect not Dare.all.any(dare => dare.is_met(street, happenings))
}

test "sliding a slab that was already firm isn't a repair" {
  var street = Street(laying.lay(0)), done = Set<Dare>()
  street.pick_up(:slide)
  tap(edit street, edit done, Vector.at(grid.center_of(24)), 0.1)
  expect done == Set.of([Dare.slide])
}

test "every dare can be done on the first sidewalk" {
  set_time_limit(120s)
  var street = Street(laying.lay(0)), done = Set<Dare>(), rng = random.new(1)
  for _ in 0..1000 {
    if done.has(:ruin) { break }
    tap(edit street, edit done, Vector { x: rng.float() * 4200.0, y: rng.float() * 2400.0 }, 0.2)
  }

  expect done == Set.of([Dare.squirt, :long_shot, :pigeon, :beach, :ruin])
  street.pick_up(:broom)
  for cell in [0, 2, 4, 6, 14] {
    street.point_at(Vector.at(grid.center_of(cell)))
    street.press()
    street.point_at(Vector.at(grid.center_of(street.pavement.gap)))
    street.release()
  }

  street.pick_up(:slide)
  tap(edit street, edit done, Vector.at(grid.center_of(26)), 0.1)
  street.pick_up(:cart)
  tap(edit street, edit done, Vector.at(grid.center_of(13)), 6.0)
  expect done == Set.of(Dare.all)
}
