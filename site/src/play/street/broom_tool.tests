import ../../rules/fixtures { channel }
import ../../rules/laying
import ../../rules/slab { Spot }
import ../playing { middle_of, park, place, press, tap }
import ../rocker { Tilt }

test "one quick flick of the broom moves sand, but only while it's pressed" {
  var street = Street(channel())
  tap(edit street, :boot, loose_edge)
  _ = street.advance(3.0)
  street.pick_up(:broom)
  grain = street.pavement.surface[0].at
  street.point_at(Vector.at(grain))
  street.point_at(Vector.at(Point { ..grain, x: 0 }))
  expect street.pavement.surface[0].at == grain
  street.press()
  street.point_at(Vector.at(Point { ..grain, x: 3500 }))
  expect street.pavement.surface[0].at.x > 3400
}

test "the broom passes under a grain that's still in the air" {
  var street = Street(laying.lay(0))
  at = throw_at(edit street, 18)
  press(edit street, :broom, Vector.at(at))
  street.point_at(Vector {})
  expect street.pavement.surface.any(grain => grain.at == at)
}

// The running count of each grain that went under a slab.
fn brushed_in(happenings: [Happening]) -> List<Int> {
  happenings.filter_map(news => if news is :brushed(grains, _) { some(grains) } else { none })
}

// Slab 8 is 16 grains short, and has these lying in its middle.
fn sanded(grains: Int) -> Street {
  var paved = fixtures.pavement_with([(8, ".## ### ##.")])
  pavement.spill(edit paved, grains, grid.center_of(8))
  Street(paved)
}

const on_sand = place(900, 900)

test "a held broom packs a slab grain by grain, and says nothing more once it has stopped" {
  (grains, packed) = each((3, 3), (20, 16))
  var street = sanded(grains)
  press(edit street, :broom, on_sand)
  expect street.advance(0.99).is_empty()
  for count in 1..=packed { expect brushed_in(street.advance(0.1)) == [count] }
  expect street.advance(3.0).is_empty() and street.pavement.surface.size == grains - packed
}

test "letting go, moving on or changing tools stops the sand, and the next hold counts afresh" {
  var street = sanded(20)
  press(edit street, :broom, on_sand)
  expect brushed_in(street.advance(1.15)) == [1, 2]
  match each("let go", "move on", "change tools") {
    "let go" => street.release()
    "move on" => street.point_at(on_sand + Vector { y: 51.0 })
    else => street.pick_up(:broom)
  }

  if not street.is_pressing {
    expect street.advance(2.0).is_empty()
    street.press()
  }

  expect street.advance(0.95).is_empty() and brushed_in(street.advance(0.2)) == [1, 2]
}

test "no other tool brushes sand in, however long it's held" {
  var street = sanded(20)
  press(edit street, each(Tool.boot, Tool.cart, Tool.slide, Tool.call), on_sand)
  expect brushed_in(street.advance(2.0)).is_empty()
}

test "a hold that found no sand says so once, and doesn't start when a slip brings some in reach" {
  var street = sanded(3)
  press(edit street, :broom, on_sand + Vector { x: 280.0 })
  expect street.advance(1.5) == [:refused(:no_sand_in_reach)]
  street.point_at(on_sand + Vector { x: 240.0 })
  expect street.advance(1.5).is_empty()
}

// One wheel stops at (3800, 1060), where it tips slab 13 toward its two hollow corners.
test "a slab is mended under the cart, and comes level without pumping" {
  var paved = fixtures.pavement_with([(13, "### .#. ...")])
  pavement.spill(edit paved, 20, grid.center_of(13))
  var street = Street(paved)
  park(edit street, place(3800, 1250))
  _ = street.advance(9.0)
  expect street.rockers[13].hinge is not none
  before = copy street.pavement
  press(edit street, :broom, middle_of(13))
  happenings = street.advance(5.0)
  expect brushed_in(happenings).size == before.slabs[13]?.shortfall()
  expect jets_in(happenings).is_empty()
  expect street.rockers[13].hinge is none and street.rockers[13].tilt == Tilt {}
  expect grid.cells().all(cell => cell == 13 or street.pavement.slabs[cell] == before.slabs[cell])
}

fn flowing(street: Street) -> List<Outlet> {
  street.surges.map(surge => surge.jet.outlet) + street.spray.fountains.map(jet => jet.outlet)
}

// The water runs east from slab 7 along the north corners of 8, 9 and 10. A hold takes longer than
// a step's water lasts, so this puts the grains under slab 9 all at once.
test "a corner that comes up stops the water that ran past it, and no other" {
  pipe = ".#. ### ###"
  var paved = fixtures.pavement_with([(7, ".#. .## .##"), (8, pipe), (9, pipe), (10, pipe)])
  pavement.spill(edit paved, 8, grid.center_of(9))
  var street = Street(paved)
  tap(edit street, :boot, loose_edge)
  _ = street.advance(each(0.1, 0.55))
  before = flowing(street)
  press(edit street, :broom, middle_of(9))
  while street.pavement.slabs[9]?.is_hollow(:northwest) == true { expect street.brush_under(9) }
  expect flowing(street) == before.filter(outlet => outlet.cell() < 9)
  expect 0 < flowing(street).size < before.size
}

// The nearest landed grain on the broom's slab and in reach, found without the rules' search.
fn plain_pick(street: Street, time: F64) -> Point? {
  (x, y) = (street.hand.point().x, street.hand.point().y)
  street.pavement.surface
    .filter(grain => grain.lands_at <= time)
    .map(grain => (grain.at, (grain.at.x - x).pow(2) + (grain.at.y - y).pow(2)))
    .filter(
      ((at, square)) => (at.x / 600, at.y / 600) == (x / 600, y / 600) and square <= 260 * 260
    )
    .min_by(((_, square)) => square)
    .map(((at, _)) => at)
}

// Each hold is on a wobbly slab, after a sweep along its row, with the cart and someone coming.
test "the rules are kept while sand is brushed under slabs that are being pumped" (
  seed: u8,
  picks: [u8; 2],
) {
  set_time_limit(120s)
  var street = Street(laying.lay(seed)), brushed = 0
  for y in [300.0, 1500.0] {
    park(edit street, Vector { x: 4000.0, y })
    park(edit street, Vector { x: 100.0, y: y + 600.0 })
  }

  for pick in picks {
    sandy = street.pavement.surface
      .map(grain => grain.at)
      .filter(
        at => grid.cell_at(at) is some(cell) and street.pavement.slabs[cell]?.is_wobbly() == true
      )
    at = Vector.at(sandy[Int(pick) * 37 % sandy.size])
    for tool in [Tool.call, :cart] { tap(edit street, tool, at) }

    press(edit street, :broom, Vector { ..at, x: 0.0 })
    street.point_at(at)
    for _ in 0..330 {
      before = copy street
      happenings = street.advance(0.009)
      expect_rules_kept(street, happenings)
      if brushed_in(happenings).is_empty() { continue }
      brushed += 1
      var left = before.pavement.surface.map(grain => grain.at)
      taken = plain_pick(before, street.time) else panic("no grain could have gone")
      _ = left.remove(left.find(taken) else panic("it was picked from these"))
      expect street.pavement.surface[..left.size].map(grain => grain.at) == left
    }
  }

  expect brushed > 0
}

// Where later grains land depends on the length of a frame, so these are as long as a page test's.
test "on the first sidewalk, a hold takes the nearest grains and raises one corner" {
  (stamps, at, cell, spot, heaps, taken) = each(
    (1, Point { x: 1240, y: 170 }, 2, Spot.northeast, (7, 11), [1223, 1232, 1292, 1367][..]),
    (3, Point { x: 2215, y: 150 }, 3, Spot.southwest, (7, 12), [2139, 2162, 2167, 2248, 2340][..]),
  )
  var street = Street(laying.lay(0))
  for _ in 0..stamps {
    tap(edit street, :boot, place(680, 1720))
    for _ in 0..30 { _ = street.advance(0.1) }
  }

  before = copy street.pavement
  press(edit street, :broom, Vector.at(at))
  _ = street.advance(3.0)
  expect before.slabs[cell]?.heap(spot) == heaps.0
  expect street.pavement.slabs[cell]?.heap(spot) == heaps.1
  gone = before.surface.filter(grain => not street.pavement.surface.has(grain))
  expect gone.map(grain => grain.at.x).sorted() == taken
}
