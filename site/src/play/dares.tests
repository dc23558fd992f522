import random
import ../rules/laying
import ./playing { firm_row_pushes, middle_of, place, press, push, tap }
import ./vector { Vector }

// Lets time pass, and ticks the dares that are then met.
fn watch(edit street: Street, edit done: Set<Dare>, seconds: F64) {
  happenings = street.advance(seconds)
  for dare in Dare.all {
    if dare.is_met(street, happenings) { done.add(dare) }
  }
}

test "no dare is met by doing nothing" {
  var street = Street(laying.lay(0))
  happenings = street.advance(5.0)
  expect not Dare.all.any(dare => dare.is_met(street, happenings))
}

test "sliding a slab that was already firm isn't a repair" {
  var street = Street(laying.lay(0)), done = Set<Dare>()
  push(edit street, 24)
  watch(edit street, edit done, 0.1)
  expect done == Set.of([Dare.slide])
}

// Makes the third row firm, and calls the shopper along it.
fn call_along_firm_row(edit done: Set<Dare>, seconds: F64) -> Street {
  var street = Street(laying.lay(0))
  for cell in firm_row_pushes {
    push(edit street, cell)
    watch(edit street, edit done, 0.5)
  }

  _ = street.advance(1.0)
  tap(edit street, :call, place(3900, 1500))
  watch(edit street, edit done, seconds)
  street
}

test "a firm row gets someone across dry, on a path where nothing tips" {
  var done = Set<Dare>()
  street = call_along_firm_row(edit done, 12.0)
  expect done == Set.of([Dare.slide, :dry_crossing, :firm_path])
  expect street.pavement.surface.is_empty() and (street.crowd.soaked, street.crowd.dry) == (0, 1)
}

test "someone whom the boot soaks from another slab isn't dry, though their path was firm" {
  var done = Set<Dare>()
  var street = call_along_firm_row(edit done, 5.0)
  tap(edit street, :boot, place(1280, 2320))
  watch(edit street, edit done, 0.5)
  expect street.spray.fountains.any(fountain => fountain.at == place(1500, 1800))
  expect done.has(:soaking) and street.crowd.soaked == 1
  tap(edit street, :boot, place(300, 300))
  watch(edit street, edit done, 6.5)
  expect done.has(:firm_path) and not done.has(:dry_crossing)
  expect (street.crowd.soaked, street.crowd.dry) == (1, 0)
}

// With the shopper at (3750, 1400), a boot in that corner takes the load just past the heaps.
test "a slab that the boot helps to tip spoils the path only while someone stands on it" {
  var done = Set<Dare>()
  (seconds, is_spoiled) = each((1.55, true), (2.0, false))
  var street = call_along_firm_row(edit done, seconds)
  tap(edit street, :boot, place(3600, 1200))
  watch(edit street, edit done, 0.2)
  expect street.rockers[20].hinge is not none
  tap(edit street, :boot, place(300, 300))
  watch(edit street, edit done, 8.0)
  expect done.has(:firm_path) != is_spoiled
}

test "a jet that someone pumps, alone or with the boot, isn't the boot's" {
  var street = Street(laying.lay(0)), done = Set<Dare>()
  tap(edit street, :call, place(3900, 900))
  watch(edit street, edit done, 0.8)
  press(edit street, :boot, middle_of(each(13, 0)))
  _ = street.advance(0.2)
  street.point_at(street.hand + place(150, 100))
  happenings = street.advance(0.9)
  expect street.crowd.soaked == 1 and not Dare.soaking.is_met(street, happenings)
}

test "every dare can be done on the first sidewalk" {
  set_time_limit(120s)
  var street = Street(laying.lay(0)), done = Set<Dare>(), rng = random.new(1)
  for _ in 0..1000 {
    if done.has(:ruin) { break }
    tap(edit street, :boot, Vector { x: rng.float() * 4200.0, y: rng.float() * 2400.0 })
    watch(edit street, edit done, 0.2)
  }

  expect done == Set.of([Dare.squirt, :long_shot, :pigeon, :beach, :ruin])
  for cell in [0, 2, 4, 6, 14] {
    press(edit street, :broom, middle_of(cell))
    street.point_at(middle_of(street.pavement.gap))
    street.release()
  }

  push(edit street, 26)
  watch(edit street, edit done, 0.1)
  tap(edit street, :cart, middle_of(13))
  watch(edit street, edit done, 6.0)
  _ = call_along_firm_row(edit done, 12.0)
  street = call_along_firm_row(edit done, 5.0)
  tap(edit street, :boot, place(1280, 2320))
  watch(edit street, edit done, 0.5)
  expect done == Set.of(Dare.all)
}
