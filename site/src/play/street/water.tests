import ../../rules/fixtures { channel }
import ../../rules/laying
import ../playing { park, place, push, tap }

test "water doesn't come up beyond a slab that has been slid out of its way" {
  var street = Street(laying.lay(0))
  tap(edit street, :boot, place(680, 1720))
  _ = street.advance(0.1)
  expect not street.surges.is_empty()
  tap(edit street, :slide, place(2700, 900))
  expect jets_in(street.advance(2.0)).is_empty()
}

test "a fountain stops when a slide cuts its joint off from the puddle" {
  var street = Street(channel())
  push(edit street, 13)
  tap(edit street, :boot, loose_edge)
  _ = street.advance(0.55)
  expect street.spray.fountains.any(fountain => fountain.at.x >= 1800.0)

  // This opens the gap in cell 8, right across the channel.
  push(edit street, 8)
  expect street.pavement.gap == 8 and street.spray.fountains.is_empty()
  _ = street.advance(2.0)
  expect street.spray.droplets.is_empty()
}

// The wet on each slab, in the order that they were laid.
fn wet_by_slab(street: Street) -> List<List<Patch>> {
  var found = List.filled(cell_count, List<Patch>())
  for cell, contents in street.pavement.slabs {
    if contents is some(laid) { found[laid.id] = street.wet_on(cell) }
  }

  found
}

// The cart's jets wet the gap and the slabs all round it, and it ends up out of the way.
test "no push changes the wet on any slab" (seed: u8, pushes: [(Bool, u8); 8]) {
  var street = Street(laying.lay(seed))
  park(edit street, place(4000, 2100))
  park(edit street, place(300, 300))
  expect wet_by_slab(street).any(patches => not patches.is_empty())
  for (is_in_row, number) in pushes {
    (before, gap) = (wet_by_slab(street), street.pavement.gap)
    push(edit street, if is_in_row { gap / 7 * 7 + number % 7 } else { number % 4 * 7 + gap % 7 })
    expect wet_by_slab(street) == before
    _ = street.advance(0.1)
  }
}

// The jets' droplets come down while the top row is being pushed to and fro beneath them.
test "a droplet wets a gliding slab where that slab is, and not where it's going" {
  var street = Street(laying.lay(0)), checked = 0
  push(edit street, 4)
  tap(edit street, :boot, place(680, 1720))
  _ = street.advance(0.9)
  for frame in 0..120 {
    if frame % 30 == 0 {
      push(edit street, if street.pavement.gap == 4 { 0 } else { 4 })
    }

    falling = street.spray.droplets.map(droplet => droplet.at + droplet.velocity * 0.009)
    _ = street.advance(0.009)
    for id, patches in wet_by_slab(street) {
      for patch in patches.filter(patch => patch.age <= 0.009) {
        at = places(street)[id] + patch.at
        expect falling.any(drop => (Vector { ..drop, z: 0.0 } - at).length() < 0.001)
        expect max(patch.at.x.abs(), patch.at.y.abs()) < 300.0 + patch.size
        if id < 4 { checked += 1 }
      }
    }
  }

  expect checked > 10
}
