import ../../rules/fixtures { channel }
import ../../rules/laying
import ../playing { place, press, scatter, tap }

test "a tap tips the slab, lifts its neighbors, and squirts from their joints" {
  var street = Street(channel())
  tap(edit street, :boot, loose_edge)
  early = street.advance(0.25)
  expect street.ground(loose_edge).z < -30.0
  expect street.rockers[8].lift > 10.0 and street.rockers[8].hinge is none
  expect street.rockers[0].lift == 0.0 and street.rockers[14].lift == 0.0

  squirts = jets_in(early + street.advance(0.3))
  expect squirts.size == 3 and street.pavement.surface.size == 12
  expect street.spray.fountains.map(fountain => fountain.at.point())
    == squirts.map(jet => jet.outlet.position())
}

test "a tap over the supports moves nothing" {
  var street = Street(channel())
  tap(edit street, :boot, place(400, 900))
  expect jets_in(street.advance(0.25)).is_empty() and street.surges.is_empty()
  expect street.ground(loose_edge).z == 0.0
}

test "a boot that's held down squirts once, and then everything comes to rest and dries" {
  var street = Street(channel())
  press(edit street, :boot, loose_edge)
  expect jets_in(street.advance(3.0)).size == 3
  street.release()
  _ = street.advance(9.0)
  expect street.rockers.all(rocker => rocker == Rocker()) and street.spray == Spray()
}

test "two quick taps pump twice" {
  var street = Street(channel())
  tap(edit street, :boot, loose_edge)
  first = street.advance(0.15)
  tap(edit street, :boot, loose_edge)
  expect jets_in(first + street.advance(1.0)).size > 3
}

// The twin's pointer moves only while it's pressed, and jumps to where each press begins. Someone
// is walking by, since it matters whether it was the boot that soaked them.
test "where the player points between presses changes nothing on the sidewalk" (
  seed: u8,
  strokes: [(u8, u8, u8); 16],
) {
  var street = Street(laying.lay(seed))
  tap(edit street, :call, place(300, 1500))
  street.pick_up(:boot)
  _ = street.advance(1.0)
  var twin = copy street
  for i, (x, y, time) in strokes {
    at = scatter(Int(x) + i, Int(y) + i)
    street.point_at(at)

    // Each press is dragged once and let go, and then the pointer moves twice.
    if i % 4 <= 1 { twin.point_at(at) }
    if i % 4 == 0 { _ = (street.press(), twin.press()) }
    if i % 4 == 1 { _ = (street.release(), twin.release()) }
    seconds = F64(Int(time) * 97 % 300) / 1000.0
    expect street.advance(seconds) == twin.advance(seconds)
    expect loads(street) == loads(twin) and street.pavement == twin.pavement
  }
}
