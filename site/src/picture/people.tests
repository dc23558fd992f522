import ../play/playing
import ../rules/laying

fn called_at(x: Int, y: Int) -> Street {
  var street = Street(laying.lay(0))
  playing.tap(edit street, :call, playing.place(x, y))
  street
}

test "someone comes out of the dusk and goes back into it, with no jump and clear of the shops" {
  seen_by = each(Camera(1280.0, 660.0), Camera(390.0, 600.0))
  var street = called_at(each(300, 3900), each(300, 900, 1500, 2100))
  var last = copy street.crowd.walkers[0]
  expect last.distance_from_sidewalk() >= sight
  while street.crowd.walkers.first() is some(walker) {
    (at, before) = (place(seen_by, street, walker), place(seen_by, street, last))
    expect (at - before).length() < 45.0
    expect if seen_by.is_turned { at.x > -600.0 } else { at.y > -120.0 }
    last = copy walker
    _ = street.advance(0.02)
  }

  expect last.distance_from_sidewalk() > sight - 20.0
}

// Slab 19 sinks to the southeast under the shopper's third step.
test "someone sinks and leans with the slab that they tip" {
  seen_by = Camera(1280.0, 660.0)
  var street = called_at(3900, 1500)
  _ = street.advance(1.2)
  expect lean(seen_by, street, street.crowd.walkers[0]) == 0.0
  _ = street.advance(1.0)
  walker = street.crowd.walkers[0]
  expect feet(seen_by, street, walker)[0] == street.ground(Vector { x: 3450.0, y: 1600.0 })
  expect feet(seen_by, street, walker)[0].z < -1.0 and lean(seen_by, street, walker).abs() > 0.02
}

test "someone who's soaked flinches for a moment, and stays wet" {
  var walker = copy called_at(3900, 1500).crowd.walkers[0]
  seen_by = Camera(1280.0, 660.0)
  expect pose_of(seen_by, walker).flinch == 0.0 and not pose_of(seen_by, walker).is_wet
  _ = walker.soak()
  walker.advance(0.2)
  expect pose_of(seen_by, walker).flinch > 0.9
  walker.advance(5.0)
  expect pose_of(seen_by, walker).flinch == 0.0 and pose_of(seen_by, walker).is_wet
}
