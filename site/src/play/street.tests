// The helpers and plain models that the tests in street/ share, and games that mix all the tools.
import ../rules/fixtures { is_surrounded }
import ../rules/laying
import ./playing { middle_of, park, place, push, scatter, tap }
import ./rocker { Tilt }

// The west edge of slab 7, which tips that way.
const loose_edge = place(50, 900)

fn jets_in(happenings: [Happening]) -> List<Jet> {
  happenings.filter_map(happening => if happening is :squirted(jet) { some(jet) } else { none })
}

// Each slab whose load isn't at its middle, with how far east and south of that it is.
fn loads(street: Street) -> List<(Int, Int, Int)> {
  grid.cells()
    .map(cell => (Int(cell), street.rockers[cell].load.x, street.rockers[cell].load.y))
    .filter(((_, x, y)) => x != 0 or y != 0)
}

// Where each slab is drawn, in the order that they were laid.
fn places(street: Street) -> List<Vector> {
  var found = List.filled(cell_count, Vector {})
  for cell, contents in street.pavement.slabs {
    laid = contents else continue
    found[laid.id] = middle_of(cell) + street.rockers[cell].shift
  }

  found
}

// Stamps about until a jet has just thrown a grain at the cell, and returns where it will land.
fn throw_at(edit street: Street, cell: Cell) -> Point {
  var rng = random.new(1)
  for _ in 0..1000 {
    thrown = street.pavement.surface.size
    tap(edit street, :boot, Vector { x: rng.float() * 4200.0, y: rng.float() * 2400.0 })
    _ = street.advance(0.1)
    fresh = street.pavement.surface[thrown..].map(grain => grain.at)
    if fresh.first_where(at => grid.cell_at(at) == cell) is some(at) { return at }
  }

  panic("sand gets everywhere in the end")
}

// The wheels are 190 mm to either side of each axle.
fn plain_wheels(street: Street) -> List<Vector> {
  (front, rear) = (street.cart.front, street.cart.rear)
  across = Vector { x: front.y - rear.y, y: rear.x - front.x } * (190.0 / 500.0)
  [front + across, front - across, rear + across, rear - across]
}

// Where a slab's load is, worked out without the street's list of weights or the rules' sums.
fn plain_load(street: Street, cell: Int) -> Vector {
  var feet = plain_wheels(street).map(wheel => (wheel, 45.0))
  if street.boot.height == 0.0 { feet.push((street.boot.at, 70.0)) }
  for person in street.crowd.walkers {
    feet.push((Vector.at(person.last.at), [60.0, 90.0, 30.0][Int(person.who)]))
  }

  var moment = Vector {}, mass = 30.0
  for (foot, kilograms) in feet {
    (x, y) = (foot.x.round() - F64(cell % 7 * 600), foot.y.round() - F64(cell / 7 * 600))
    if not (0.0 <= x < 600.0 and 0.0 <= y < 600.0) { continue }
    moment += Vector { x: x - 300.0, y: y - 300.0 } * kilograms
    mass += kilograms
  }

  moment / mass
}

// A jet may wear a support away just after a slab was weighed, so a level one is judged by the
// supports that it had `before` this frame.
fn expect_balanced(street: Street, before: Pavement) {
  expect street.tool == :boot or not street.boot.is_down()
  for cell, rocker in street.rockers {
    supports = street.pavement.slabs[cell]?.supports() else continue
    error = plain_load(street, cell) - Vector.at(rocker.load)
    expect error.x.abs() < 1.0 and error.y.abs() < 1.0
    if rocker.hinge is none {
      expect before.slabs[cell] is some(found) and is_surrounded(rocker.load, found.supports())
    } else {
      expect not is_surrounded(rocker.load, supports)
    }
  }
}

fn expect_rules_kept(street: Street, happenings: [Happening]) {
  layout = street.pavement.slabs
  for jet in jets_in(happenings) {
    joints = puddle.outlets(layout, jet.outlet.route[0]).map(outlet => outlet.position())
    expect joints.has(jet.outlet.position())
  }

  for fountain in street.spray.fountains {
    joints = puddle.outlets(layout, fountain.outlet.route[0]).map(outlet => outlet.position())
    expect joints.has(fountain.at.point())
  }

  for cell, rocker in street.rockers {
    if rocker.hinge is none { continue }
    expect street.weights().any(weight => grid.cell_at(weight.at) == cell)
    expect layout[cell] is some(found) and balance.tip(found.supports(), rocker.load) is not none
  }
}

fn play_frame(edit street: Street) {
  before = copy street.pavement
  happenings = street.advance(0.15)
  expect_rules_kept(street, happenings)
  expect_balanced(street, before)
}

type Move = point(x: u8, y: u8) | press | release | pick_up(Tool)

test "the rules are kept however the tools are mixed" (seed: u8, moves: [Move; 24]) {
  set_time_limit(120s)
  var street = Street(laying.lay(seed))
  for move in moves {
    match move {
      :point(x, y) => street.point_at(Vector { x: F64(x) * 17.0, y: F64(y) * 10.0 })
      :press => street.press()
      :release => street.release()
      :pick_up(tool) => street.pick_up(tool)
    }

    play_frame(edit street)
  }

  expect street.pavement.buried() + street.pavement.surface.size == laying.lay(seed).sand
}

// Single presses and releases seldom get the cart far, or find a slab that's in line with the gap.
type Turn = stamp(x: u8, y: u8) | drive(x: u8, y: u8) | push_in_row(u8) | push_in_column(u8) | wait

test "the rules are kept with the cart on the move, and every slab comes to rest afterward" (
  seed: u8,
  turns: [Turn; 12],
) {
  set_time_limit(120s)
  var street = Street(laying.lay(seed))
  tap(edit street, :cart, place(3000, 1500))
  for turn in turns {
    gap = street.pavement.gap
    match turn {
      :stamp(x, y) | :drive(x, y) => {
        tap(edit street, if turn is :stamp(_, _) { :boot } else { :cart }, scatter(x, y))
      }
      :push_in_row(column) => push(edit street, gap / 7 * 7 + column % 7)
      :push_in_column(row) => push(edit street, row % 4 * 7 + gap % 7)
      :wait => {}
    }

    for _ in 0..2 { play_frame(edit street) }
  }

  // A jet can wash a support from under the parked cart, which then pumps again.
  park(edit street, street.cart.front)
  parked_at = street.time
  while not jets_in(street.advance(2.0)).is_empty() or not street.surges.is_empty() {
    expect street.time < parked_at + 30.0
  }

  for rocker in street.rockers {
    expect (rocker.tilt == Tilt {}) == (rocker.hinge is none) and rocker.lift == 0.0
  }
}
