import ../rules/fixtures { channel, is_surrounded }
import ../rules/laying
import ../rules/puddle
import ../rules/slab { Spot }
import ./playing { middle_of, park, place, press, push, scatter, scatter_with_cobbles, tap }
import ./rocker { Tilt }

// The west edge of slab 7, which tips that way.
const loose_edge = place(50, 900)

fn jets_in(happenings: [Happening]) -> List<Jet> {
  happenings.filter_map(happening => if happening is :squirted(jet) { some(jet) } else { none })
}

test "a tap tips the slab, lifts its neighbors, and squirts from their joints" {
  var street = Street(channel())
  tap(edit street, :boot, loose_edge)
  early = street.advance(0.25)
  expect street.ground(loose_edge).z < -30.0
  expect street.rockers[8].lift > 10.0 and street.rockers[8].hinge is none
  expect street.rockers[0].lift == 0.0 and street.rockers[14].lift == 0.0

  squirts = jets_in(early + street.advance(0.3))
  expect squirts.size == 3 and street.pavement.surface.size == 12
  expect street.spray.fountains.map(fountain => fountain.at.point())
    == squirts.map(jet => jet.outlet.position())
}

test "a tap over the supports moves nothing" {
  var street = Street(channel())
  tap(edit street, :boot, place(400, 900))
  expect jets_in(street.advance(0.25)).is_empty() and street.surges.is_empty()
  expect street.ground(loose_edge).z == 0.0
}

test "a boot that's held down squirts once, and then everything comes to rest and dries" {
  var street = Street(channel())
  press(edit street, :boot, loose_edge)
  expect jets_in(street.advance(3.0)).size == 3
  street.release()
  _ = street.advance(9.0)
  expect street.rockers.all(rocker => rocker == Rocker()) and street.spray == Spray()
}

test "two quick taps pump twice" {
  var street = Street(channel())
  tap(edit street, :boot, loose_edge)
  first = street.advance(0.15)
  tap(edit street, :boot, loose_edge)
  expect jets_in(first + street.advance(1.0)).size > 3
}

test "the cart's wheels pump the slabs that they cross" {
  var street = Street(laying.lay(0))
  tap(edit street, :cart, place(4000, 1250))
  sources = jets_in(street.advance(5.0)).map(jet => jet.outlet.route[0])
  expect Set.of(sources).size >= 4 and sources.all(cell => 7 <= cell <= 20)
}

// Each slab whose load isn't at its middle, with how far east and south of that it is.
fn loads(street: Street) -> List<(Int, Int, Int)> {
  grid.cells()
    .map(cell => (Int(cell), street.rockers[cell].load.x, street.rockers[cell].load.y))
    .filter(((_, x, y)) => x != 0 or y != 0)
}

// The wheels stop at x = 3300 and 3800, and y = 1060 and 1440. One wheel is 45 of a slab's 75 kg.
test "each wheel loads its own slab, and the boot adds to that only while it's down" {
  var street = Street(channel())
  park(edit street, place(3800, 1250))
  parked: List<(Int, Int, Int)> = [(12, 0, 96), (13, -60, 96), (19, 0, -36), (20, -60, -36)]
  expect loads(street) == parked

  street.pick_up(:boot)
  street.point_at(place(4100, 700))
  _ = street.advance(0.1)
  expect loads(street) == parked
  street.press()
  _ = street.advance(0.3)
  expect loads(street) == [(12, 0, 96), (13, 65, -46), (19, 0, -36), (20, -60, -36)]
  street.release()
  _ = street.advance(0.1)
  expect loads(street) == parked
}

// Each axle has one wheel 81 mm north of its slab's middle, and the other 299 mm south, on the rim.
test "a wheel that runs along the curb loads its slab" {
  var street = Street(laying.lay(0))
  park(edit street, place(0, 2399))
  park(edit street, place(3900, 2399))
  expect loads(street) == [(26, 75, 81), (27, 0, 81)]
}

test "nothing but the boot weighs on the slab that's pressed" {
  var street = Street(channel())
  press(edit street, each(Tool.slide, Tool.broom, Tool.call), loose_edge)
  _ = street.advance(0.5)
  expect street.rockers.all(rocker => rocker == Rocker())
}

test "changing tools in the middle of a step lifts the boot, and doesn't move the cart" {
  var street = Street(channel())
  press(edit street, :boot, loose_edge)
  _ = street.advance(0.1)
  street.pick_up(:cart)
  street.point_at(loose_edge)
  _ = street.advance(0.1)
  expect street.rockers[7].hinge is none and street.cart == Cart()
}

test "a push slides a whole line of slabs, which glide into place" {
  var street = Street(laying.lay(0))
  tap(edit street, :slide, place(2700, 900))
  expect street.pavement.gap == 11
  expect street.pavement.slabs[18]?.id == 11 and street.pavement.slabs[25]?.id == 18
  expect street.rockers[25].shift == Vector { y: -600.0 }
  _ = street.advance(0.5)
  expect street.rockers[25].shift == Vector {}
}

test "a slab that's pushed back while it's still gliding turns round where it is" {
  var street = Street(channel())
  push(edit street, 26)
  _ = street.advance(0.1)
  push(edit street, 27)
  expect street.rockers[26].shift.point() == Point { x: 200 }
}

// Where each slab is drawn, in the order that they were laid.
fn places(street: Street) -> List<Vector> {
  var found = List.filled(cell_count, Vector {})
  for cell, contents in street.pavement.slabs {
    laid = contents else continue
    found[laid.id] = middle_of(cell) + street.rockers[cell].shift
  }

  found
}

test "however fast the pushes come, no slab jumps" (pushes: [(Bool, u8); 8]) {
  var street = Street(laying.lay(0))
  for (is_in_row, number) in pushes {
    (before, gap) = (places(street), street.pavement.gap)
    push(edit street, if is_in_row { gap / 7 * 7 + number % 7 } else { number % 4 * 7 + gap % 7 })
    for id, now in places(street) { expect (now - before[id]).length() < 0.001 }
    _ = street.advance(0.1)
  }
}

test "water doesn't come up beyond a slab that has been slid out of its way" {
  var street = Street(laying.lay(0))
  tap(edit street, :boot, place(680, 1720))
  _ = street.advance(0.1)
  expect not street.surges.is_empty()
  tap(edit street, :slide, place(2700, 900))
  expect jets_in(street.advance(2.0)).is_empty()
}

test "a fountain stops when a slide cuts its joint off from the puddle" {
  var street = Street(channel())
  push(edit street, 13)
  tap(edit street, :boot, loose_edge)
  _ = street.advance(0.55)
  expect street.spray.fountains.any(fountain => fountain.at.x >= 1800.0)

  // This opens the gap in cell 8, right across the channel.
  push(edit street, 8)
  expect street.pavement.gap == 8 and street.spray.fountains.is_empty()
  _ = street.advance(2.0)
  expect street.spray.droplets.is_empty()
}

test "a slab can't be slid from under the cart" {
  var street = Street(channel())
  tap(edit street, :cart, place(3900, 900))
  _ = street.advance(6.0)
  tap(edit street, :slide, place(3900, 300))
  expect street.advance(0.0) == [:refused(:blocked_by_cart)] and street.pavement.gap == 27
}

test "a slab can't be slid onto a wheel that's in the gap, though no wheel is on that slab" {
  var street = Street(channel())
  park(edit street, place(3900, 2100))
  under_wheels = street.cart.wheels().filter_map(wheel => grid.cell_at(wheel.point()))
  expect under_wheels.has(27) and not under_wheels.any(cell => cell == 20 or cell == 13)
  _ = street.advance(2.0)
  push(edit street, each(20, 13))
  expect street.advance(0.0) == [:refused(:blocked_by_cart)] and street.pavement.gap == 27
}

test "a wheel blocks only the slabs that would move" {
  var street = Street(channel())
  park(edit street, place(3900, 900))
  push(edit street, 20)
  expect street.pavement.gap == 20
}

test "one quick flick of the broom moves sand, but only while it's pressed" {
  var street = Street(channel())
  tap(edit street, :boot, loose_edge)
  _ = street.advance(3.0)
  street.pick_up(:broom)
  grain = street.pavement.surface[0].at
  street.point_at(Vector.at(grain))
  street.point_at(Vector.at(Point { ..grain, x: 0 }))
  expect street.pavement.surface[0].at == grain
  street.press()
  street.point_at(Vector.at(Point { ..grain, x: 3500 }))
  expect street.pavement.surface[0].at.x > 3400
}

// The wheels are 190 mm to either side of each axle.
fn plain_wheels(street: Street) -> List<Vector> {
  (front, rear) = (street.cart.front, street.cart.rear)
  across = Vector { x: front.y - rear.y, y: rear.x - front.x } * (190.0 / 500.0)
  [front + across, front - across, rear + across, rear - across]
}

// Where a slab's load is, worked out without the street's list of weights or the rules' sums.
fn plain_load(street: Street, cell: Int) -> Vector {
  var feet = plain_wheels(street).map(wheel => (wheel, 45.0))
  if street.boot.height == 0.0 { feet.push((street.tool_place(), 70.0)) }
  for person in street.crowd.walkers {
    feet.push((Vector.at(person.last.at), [60.0, 90.0, 30.0][Int(person.who)]))
  }

  var moment = Vector {}, mass = 30.0
  for (foot, kilograms) in feet {
    (x, y) = (foot.x.round() - F64(cell % 7 * 600), foot.y.round() - F64(cell / 7 * 600))
    if not (0.0 <= x < 600.0 and 0.0 <= y < 600.0) { continue }
    moment += Vector { x: x - 300.0, y: y - 300.0 } * kilograms
    mass += kilograms
  }

  moment / mass
}

// A jet may wear a support away just after a slab was weighed, so a level one is judged by the
// supports that it had `before` this frame.
fn expect_balanced(street: Street, before: Pavement) {
  expect street.tool == :boot or not street.boot.is_down()
  for cell, rocker in street.rockers {
    supports = street.pavement.slabs[cell]?.supports() else continue
    error = plain_load(street, cell) - Vector.at(rocker.load)
    expect error.x.abs() < 1.0 and error.y.abs() < 1.0
    if rocker.hinge is none {
      expect before.slabs[cell] is some(found) and is_surrounded(rocker.load, found.supports())
    } else {
      expect not is_surrounded(rocker.load, supports)
    }
  }
}

type Move = point(x: u8, y: u8) | press | release | pick_up(Tool)

fn expect_rules_kept(street: Street, happenings: [Happening]) {
  layout = street.pavement.slabs
  for jet in jets_in(happenings) {
    joints = puddle.outlets(layout, jet.outlet.route[0]).map(outlet => outlet.position())
    expect joints.has(jet.outlet.position())
  }

  for fountain in street.spray.fountains {
    joints = puddle.outlets(layout, fountain.outlet.route[0]).map(outlet => outlet.position())
    expect joints.has(fountain.at.point())
  }

  for cell, rocker in street.rockers {
    if rocker.hinge is none { continue }
    expect street.weights().any(weight => grid.cell_at(weight.at) == cell)
    expect layout[cell] is some(found) and balance.tip(found.supports(), rocker.load) is not none
  }
}

fn play_frame(edit street: Street) {
  before = copy street.pavement
  happenings = street.advance(0.15)
  expect_rules_kept(street, happenings)
  expect_balanced(street, before)
}

test "the rules are kept however the tools are mixed" (seed: u8, moves: [Move; 24]) {
  set_time_limit(120s)
  var street = Street(laying.lay(seed))
  for move in moves {
    match move {
      :point(x, y) => street.point_at(Vector { x: F64(x) * 17.0, y: F64(y) * 10.0 })
      :press => street.press()
      :release => street.release()
      :pick_up(tool) => street.pick_up(tool)
    }

    play_frame(edit street)
  }

  expect street.pavement.buried() + street.pavement.surface.size == laying.lay(seed).sand
}

// The twin's pointer moves only while it's pressed, and jumps to where each press begins. Someone
// is walking by, since it matters whether it was the boot that soaked them.
test "where the player points between presses changes nothing on the sidewalk" (
  seed: u8,
  strokes: [(u8, u8, u8); 16],
) {
  var street = Street(laying.lay(seed))
  tap(edit street, :call, place(300, 1500))
  street.pick_up(:boot)
  _ = street.advance(1.0)
  var twin = copy street
  for i, (x, y, time) in strokes {
    at = scatter(Int(x) + i, Int(y) + i)
    street.point_at(at)

    // Each press is dragged once and let go, and then the pointer moves twice.
    if i % 4 <= 1 { twin.point_at(at) }
    if i % 4 == 0 { _ = (street.press(), twin.press()) }
    if i % 4 == 1 { _ = (street.release(), twin.release()) }
    seconds = F64(Int(time) * 97 % 300) / 1000.0
    expect street.advance(seconds) == twin.advance(seconds)
    expect loads(street) == loads(twin) and street.pavement == twin.pavement
  }
}

// Single presses and releases seldom get the cart far, or find a slab that's in line with the gap.
type Turn = stamp(x: u8, y: u8) | drive(x: u8, y: u8) | push_in_row(u8) | push_in_column(u8) | wait

test "the rules are kept with the cart on the move, and every slab comes to rest afterward" (
  seed: u8,
  turns: [Turn; 12],
) {
  set_time_limit(120s)
  var street = Street(laying.lay(seed))
  tap(edit street, :cart, place(3000, 1500))
  for turn in turns {
    gap = street.pavement.gap
    match turn {
      :stamp(x, y) | :drive(x, y) => {
        tap(edit street, if turn is :stamp(_, _) { :boot } else { :cart }, scatter(x, y))
      }
      :push_in_row(column) => push(edit street, gap / 7 * 7 + column % 7)
      :push_in_column(row) => push(edit street, row % 4 * 7 + gap % 7)
      :wait => {}
    }

    for _ in 0..2 { play_frame(edit street) }
  }

  // A jet can wash a support from under the parked cart, which then pumps again.
  park(edit street, street.cart.front)
  parked_at = street.time
  while not jets_in(street.advance(2.0)).is_empty() or not street.surges.is_empty() {
    expect street.time < parked_at + 30.0
  }

  for rocker in street.rockers {
    expect (rocker.tilt == Tilt {}) == (rocker.hinge is none) and rocker.lift == 0.0
  }
}

// Stamps about until a jet has just thrown a grain at the cell, and returns where it will land.
fn throw_at(edit street: Street, cell: Cell) -> Point {
  var rng = random.new(1)
  for _ in 0..1000 {
    thrown = street.pavement.surface.size
    tap(edit street, :boot, Vector { x: rng.float() * 4200.0, y: rng.float() * 2400.0 })
    _ = street.advance(0.1)
    fresh = street.pavement.surface[thrown..].map(grain => grain.at)
    if fresh.first_where(at => grid.cell_at(at) == cell) is some(at) { return at }
  }

  panic("sand gets everywhere in the end")
}

test "a grain that's still in the air isn't packed under a slab, and doesn't ride on one" {
  var street = Street(laying.lay(0))
  at = throw_at(edit street, each(25, 18))
  push(edit street, 18)
  expect street.pavement.gap == 18 and street.pavement.surface.any(grain => grain.at == at)
}

test "the broom passes under a grain that's still in the air" {
  var street = Street(laying.lay(0))
  at = throw_at(edit street, 18)
  press(edit street, :broom, Vector.at(at))
  street.point_at(Vector {})
  expect street.pavement.surface.any(grain => grain.at == at)
}

test "as the cart rolls, the arrows show just the slabs that a press would move" (
  seed: u8,
  stops: [(u8, u8); 2],
) {
  var street = Street(laying.lay(seed))
  for (x, y) in stops {
    tap(edit street, :cart, scatter(x, y))
    for _ in 0..4 {
      _ = street.advance(0.4)
      for cell in 0..cell_count {
        var tried = copy street
        push(edit tried, cell)
        moved = grid.cells().filter(
          other => street.pavement.slabs[other] is some(found)
            and tried.pavement.slabs[other]?.id != found.id
        )
        expect street.pushed_from(cell).sorted() == moved
      }
    }
  }
}

// The wet on each slab, in the order that they were laid.
fn wet_by_slab(street: Street) -> List<List<Patch>> {
  var found = List.filled(cell_count, List<Patch>())
  for cell, contents in street.pavement.slabs {
    if contents is some(laid) { found[laid.id] = street.wet_on(cell) }
  }

  found
}

// The cart's jets wet the gap and the slabs all round it, and it ends up out of the way.
test "no push changes the wet on any slab" (seed: u8, pushes: [(Bool, u8); 8]) {
  var street = Street(laying.lay(seed))
  park(edit street, place(4000, 2100))
  park(edit street, place(300, 300))
  expect wet_by_slab(street).any(patches => not patches.is_empty())
  for (is_in_row, number) in pushes {
    (before, gap) = (wet_by_slab(street), street.pavement.gap)
    push(edit street, if is_in_row { gap / 7 * 7 + number % 7 } else { number % 4 * 7 + gap % 7 })
    expect wet_by_slab(street) == before
    _ = street.advance(0.1)
  }
}

// The jets' droplets come down while the top row is being pushed to and fro beneath them.
test "a droplet wets a gliding slab where that slab is, and not where it's going" {
  var street = Street(laying.lay(0)), checked = 0
  push(edit street, 4)
  tap(edit street, :boot, place(680, 1720))
  _ = street.advance(0.9)
  for frame in 0..120 {
    if frame % 30 == 0 {
      push(edit street, if street.pavement.gap == 4 { 0 } else { 4 })
    }

    falling = street.spray.droplets.map(droplet => droplet.at + droplet.velocity * 0.009)
    _ = street.advance(0.009)
    for id, patches in wet_by_slab(street) {
      for patch in patches.filter(patch => patch.age <= 0.009) {
        at = places(street)[id] + patch.at
        expect falling.any(drop => (Vector { ..drop, z: 0.0 } - at).length() < 0.001)
        expect max(patch.at.x.abs(), patch.at.y.abs()) < 300.0 + patch.size
        if id < 4 { checked += 1 }
      }
    }
  }

  expect checked > 10
}

// No wheel covers more than 50 mm in a hundredth of a second, and each loads the slab that it's on.
fn roll(edit street: Street, hundredths: Int) {
  for _ in 0..hundredths {
    if street.cart.goal is none { return }
    before = street.cart.wheels()
    _ = street.advance(0.01)
    for i, wheel in street.cart.wheels() {
      expect (wheel - before[i]).length() <= 50.0
      cell = grid.cell_at(wheel.point()) else continue
      error = plain_load(street, cell) - Vector.at(street.rockers[cell].load)
      expect cell == street.pavement.gap or error.length() < 1.5
    }
  }
}

// Some of the stops are on the cobbles too, and the cart may be called away before it reaches one.
test "wherever the cart has got to, a press on the cobbles rolls every wheel off the slabs" (
  stops: [(u8, u8, u8); 3],
  cobble: (u8, u8),
) {
  set_time_limit(120s)
  var street = Street(channel())
  for (x, y, time) in stops {
    tap(edit street, :cart, scatter_with_cobbles(x, y))
    roll(edit street, Int(time) * 97 % 400)
  }

  tap(edit street, :cart, scatter(0, cobble.1) - place(1 + 4 * Int(cobble.0), 0))
  roll(edit street, 800)
  expect street.cart.goal is none and street.cart.wheels().all(wheel => wheel.point().x < 0)
  expect street.rockers.all(rocker => rocker.load == Point {})
}

test "only the cart's tool reaches the cobbles, even if the hand was there already" {
  var street = Street(channel())
  street.pick_up(:cart)
  street.point_at(place(-900, 900))
  expect street.hand == place(-330, 900) and street.cell_in_hand() == 7
  street.pick_up(each(Tool.boot, Tool.slide, Tool.broom, Tool.call))
  expect street.hand == Vector { y: 900.0 }
  street.point_at(place(-200, 1000))
  expect street.hand == Vector { y: 1000.0 }
}

test "a cart that's dragged onto the cobbles parks, and one that's parked stays put" {
  var street = Street(channel())
  press(edit street, :cart, place(1500, 300))
  roll(edit street, 200)
  for y in [300.0, 2000.0] {
    street.point_at(Vector { x: -50.0, y })
    roll(edit street, 400)
    expect street.cart.wheels().map(wheel => wheel.point())
      == Cart().wheels().map(wheel => wheel.point())
  }
}

// The running count of each grain that went under a slab.
fn brushed_in(happenings: [Happening]) -> List<Int> {
  happenings.filter_map(news => if news is :brushed(grains, _) { some(grains) } else { none })
}

// Slab 8 is 16 grains short, and has these lying in its middle.
fn sanded(grains: Int) -> Street {
  var paved = fixtures.pavement_with([(8, ".## ### ##.")])
  pavement.spill(edit paved, grains, grid.center_of(8))
  Street(paved)
}

const on_sand = place(900, 900)

test "a held broom packs a slab grain by grain, and says nothing more once it has stopped" {
  (grains, packed) = each((3, 3), (20, 16))
  var street = sanded(grains)
  press(edit street, :broom, on_sand)
  expect street.advance(0.99).is_empty()
  for count in 1..=packed { expect brushed_in(street.advance(0.1)) == [count] }
  expect street.advance(3.0).is_empty() and street.pavement.surface.size == grains - packed
}

test "letting go, moving on or changing tools stops the sand, and the next hold counts afresh" {
  var street = sanded(20)
  press(edit street, :broom, on_sand)
  expect brushed_in(street.advance(1.15)) == [1, 2]
  match each("let go", "move on", "change tools") {
    "let go" => street.release()
    "move on" => street.point_at(on_sand + Vector { y: 51.0 })
    else => street.pick_up(:broom)
  }

  if not street.is_pressing {
    expect street.advance(2.0).is_empty()
    street.press()
  }

  expect street.advance(0.95).is_empty() and brushed_in(street.advance(0.2)) == [1, 2]
}

test "no other tool brushes sand in, however long it's held" {
  var street = sanded(20)
  press(edit street, each(Tool.boot, Tool.cart, Tool.slide, Tool.call), on_sand)
  expect brushed_in(street.advance(2.0)).is_empty()
}

test "a hold that found no sand says so once, and doesn't start when a slip brings some in reach" {
  var street = sanded(3)
  press(edit street, :broom, on_sand + Vector { x: 280.0 })
  expect street.advance(1.5) == [:refused(:no_sand_in_reach)]
  street.point_at(on_sand + Vector { x: 240.0 })
  expect street.advance(1.5).is_empty()
}

// One wheel stops at (3800, 1060), where it tips slab 13 toward its two hollow corners.
test "a slab is mended under the cart, and comes level without pumping" {
  var paved = fixtures.pavement_with([(13, "### .#. ...")])
  pavement.spill(edit paved, 20, grid.center_of(13))
  var street = Street(paved)
  park(edit street, place(3800, 1250))
  _ = street.advance(9.0)
  expect street.rockers[13].hinge is not none
  before = copy street.pavement
  press(edit street, :broom, middle_of(13))
  happenings = street.advance(5.0)
  expect brushed_in(happenings).size == before.slabs[13]?.shortfall()
  expect jets_in(happenings).is_empty()
  expect street.rockers[13].hinge is none and street.rockers[13].tilt == Tilt {}
  expect grid.cells().all(cell => cell == 13 or street.pavement.slabs[cell] == before.slabs[cell])
}

// The water runs east from slab 7 along the north corners of 8, 9 and 10. A hold takes longer than
// a step's water lasts, so this puts the grains under slab 9 all at once.
test "a corner that comes up stops the water that ran past it, and no other" {
  pipe = ".#. ### ###"
  var paved = fixtures.pavement_with([(7, ".#. .## .##"), (8, pipe), (9, pipe), (10, pipe)])
  pavement.spill(edit paved, 8, grid.center_of(9))
  var street = Street(paved)
  tap(edit street, :boot, loose_edge)
  _ = street.advance(each(0.1, 0.55))
  before = flowing(street)
  press(edit street, :broom, middle_of(9))
  while street.pavement.slabs[9]?.is_hollow(:northwest) == true { expect street.brush_under(9) }
  expect flowing(street) == before.filter(outlet => outlet.cell() < 9)
  expect 0 < flowing(street).size < before.size
}

fn flowing(street: Street) -> List<Outlet> {
  street.surges.map(surge => surge.jet.outlet) + street.spray.fountains.map(jet => jet.outlet)
}

// The grain that the ticket's words pick, worked out without the rules' search.
fn plain_pick(street: Street, time: F64) -> Point? {
  (x, y) = (street.hand.point().x, street.hand.point().y)
  street.pavement.surface
    .filter(grain => grain.lands_at <= time)
    .map(grain => (grain.at, (grain.at.x - x).pow(2) + (grain.at.y - y).pow(2)))
    .filter(
      ((at, square)) => (at.x / 600, at.y / 600) == (x / 600, y / 600) and square <= 260 * 260
    )
    .min_by(((_, square)) => square)
    .map(((at, _)) => at)
}

// Each hold is on a wobbly slab, after a sweep along its row, with the cart and someone coming.
test "the rules are kept while sand is brushed under slabs that are being pumped" (
  seed: u8,
  picks: [u8; 2],
) {
  set_time_limit(120s)
  var street = Street(laying.lay(seed)), brushed = 0
  for y in [300.0, 1500.0] {
    park(edit street, Vector { x: 4000.0, y })
    park(edit street, Vector { x: 100.0, y: y + 600.0 })
  }

  for pick in picks {
    sandy = street.pavement.surface
      .map(grain => grain.at)
      .filter(
        at => grid.cell_at(at) is some(cell) and street.pavement.slabs[cell]?.is_wobbly() == true
      )
    at = Vector.at(sandy[Int(pick) * 37 % sandy.size])
    for tool in [Tool.call, :cart] { tap(edit street, tool, at) }

    press(edit street, :broom, Vector { ..at, x: 0.0 })
    street.point_at(at)
    for _ in 0..330 {
      before = copy street
      happenings = street.advance(0.009)
      expect_rules_kept(street, happenings)
      if brushed_in(happenings).is_empty() { continue }
      brushed += 1
      var left = before.pavement.surface.map(grain => grain.at)
      taken = plain_pick(before, street.time) else panic("no grain could have gone")
      _ = left.remove(left.find(taken) else panic("it was picked from these"))
      expect street.pavement.surface[..left.size].map(grain => grain.at) == left
    }
  }

  expect brushed > 0
}

// Where later grains land depends on the length of a frame, so these are as long as a page test's.
test "on the first sidewalk, a hold takes the nearest grains and raises one corner" {
  (stamps, at, cell, spot, heaps, taken) = each(
    (1, Point { x: 1240, y: 170 }, 2, Spot.northeast, (7, 11), [1223, 1232, 1292, 1367][..]),
    (3, Point { x: 2215, y: 150 }, 3, Spot.southwest, (7, 12), [2139, 2162, 2167, 2248, 2340][..]),
  )
  var street = Street(laying.lay(0))
  for _ in 0..stamps {
    tap(edit street, :boot, place(680, 1720))
    for _ in 0..30 { _ = street.advance(0.1) }
  }

  before = copy street.pavement
  press(edit street, :broom, Vector.at(at))
  _ = street.advance(3.0)
  expect before.slabs[cell]?.heap(spot) == heaps.0
  expect street.pavement.slabs[cell]?.heap(spot) == heaps.1
  gone = before.surface.filter(grain => not street.pavement.surface.has(grain))
  expect gone.map(grain => grain.at.x).sorted() == taken
}
