// People on the whole street, among the cart, the pushes and the water.
import ../../rules/laying
import ../playing { place, tap }
import ../walker { Passerby, Walker }
import ../wayfinding

fn foot(street: Street) -> (Int, Int) {
  (street.crowd.walkers[0].last.at.x, street.crowd.walkers[0].last.at.y)
}

fn load(street: Street, cell: Cell) -> Point {
  grid.center_of(cell).plus(street.rockers[cell].load)
}

test "a shopper's steps tip only the slab that they fall outside the supports of" {
  var street = Street(laying.lay(0))
  tap(edit street, :call, place(3900, 1500))
  _ = street.advance(0.5)
  for step in [(4050, 1600), (3750, 1400)] {
    _ = street.advance(0.5)
    expect foot(street) == step and street.rockers[20].hinge is none
  }

  _ = street.advance(0.5)
  expect foot(street) == (3450, 1600) and street.rockers[19].hinge is not none
  expect street.rockers[20].load == Point {} and street.pavement.surface.is_empty()
  _ = street.advance(1.5)
  expect not street.pavement.surface.is_empty()
}

test "a foot and the boot add up to one load" {
  var street = Street(laying.lay(0))
  tap(edit street, :call, place(3900, 1500))
  _ = street.advance(1.2)
  expect load(street, 20) == Point { x: 4000, y: 1566 }
  tap(edit street, :boot, place(3700, 1400))
  _ = street.advance(0.1)
  expect load(street, 20) == Point { x: 3869, y: 1494 } and street.rockers[20].hinge is none
}

test "a slab can't be pushed from when someone steps toward it until they've left it" {
  var street = Street(laying.lay(0))
  tap(edit street, :call, place(3900, 2100))
  (seconds, is_held) = each((1.4, false), (1.6, true), (2.9, true), (3.1, false))
  _ = street.advance(seconds)
  expect street.pushed_from(26).is_empty() == is_held
  tap(edit street, :slide, place(3300, 2100))
  expect street.advance(0.0).has(:refused(:blocked_by_person)) == is_held
  expect (street.pavement.gap == 25) == is_held
}

test "a push that both the cart and someone block is blamed on the cart" {
  var street = Street(laying.lay(0))
  tap(edit street, :cart, place(1800, 2100))
  _ = street.advance(4.0)
  tap(edit street, :call, place(300, 2100))
  _ = street.advance(1.2)
  expect street.crowd.holds(21)
  tap(edit street, :slide, place(300, 2100))
  expect street.advance(0.0) == [:refused(:blocked_by_cart)]
}

test "the cart waits for someone in its way, and then rolls on" {
  var street = Street(laying.lay(0)), waited = 0
  tap(edit street, :call, place(3900, 900))
  tap(edit street, :cart, place(4000, 900))
  for _ in 0..300 {
    before = copy street.cart
    pass(edit street, 0.05)
    if street.cart == before and before.goal is not none { waited += 1 }
    expect not street.crowd.walkers.any(walker => walker.has_given_up)
  }

  expect 0 < waited < 60 and street.crowd.walkers.is_empty()
  expect street.cart.front.point() == Point { x: 4000, y: 900 }
}

test "someone who's coming past the parked cart doesn't keep it from setting off" {
  var alone = Street(laying.lay(0))
  tap(edit alone, :cart, place(3000, 1250))
  var street = copy alone
  tap(edit street, :call, place(300, 300))
  _ = (alone.advance(1.0), street.advance(1.0))
  expect street.cart == alone.cart
}

test "someone who's called after a long quiet still crosses" {
  var street = Street(laying.lay(0))
  _ = street.advance(25.0)
  tap(edit street, :call, place(3900, 1500))
  expect street.advance(9.0).any(news => news is :crossed(_))
}

fn slabs_under(walker: Walker) -> List<Cell> {
  [walker.last, walker.latest()].filter_map(step => grid.cell_at(step.at))
}

// Lets a moment pass, and checks that everyone has a still slab to themselves.
fn pass(edit street: Street, seconds: F64) {
  _ = street.advance(seconds)
  under_wheels = street.cart.wheels().filter_map(wheel => grid.cell_at(wheel.point()))
  for i, walker in street.crowd.walkers {
    expect street.cart.distance_to(walker.position()) > 60.0
    for cell in slabs_under(walker) {
      expect street.pavement.slabs[cell] is not none and street.rockers[cell].shift == Vector {}
      expect not under_wheels.has(cell)
      expect not street.crowd.walkers[..i].any(other => slabs_under(other).has(cell))
    }

    if grid.cell_at(walker.lifted) is some(from) and grid.cell_at(walker.last.at) is some(to) {
      expect grid.steps_between(from, to) <= 1
    }
  }
}

// The steps are short enough that each foot is where it was when the jets came up.
test "just those whom a jet comes up beside are soaked, and each ends up in one count" (seed: u32) {
  set_time_limit(120s)
  var rng = random.new(seed), street = Street(laying.lay(rng.below(3))), wet = Set<Passerby>()
  for _ in 0..3 {
    tap(edit street, :call, place(rng.below(4200), rng.below(2400)))
  }

  var quitters = Set<Passerby>()
  while not street.crowd.walkers.is_empty() {
    if rng.chance(0.01) {
      tap(edit street, :boot, place(rng.below(4200), rng.below(2400)))
    }

    happenings = street.advance(0.009)
    for walker in street.crowd.walkers {
      at = walker.last.at
      jets = happenings.count(
        news => news is :squirted(jet) and jet.outlet.position().minus(at).length() < 450.0
      )
      hits = if 0 <= at.x < 4200 and 0 <= at.y < 2400 { jets } else { 0 }
      expect happenings.count(news => news is :soaked(who, _) and who == walker.who) == hits
      if hits > 0 { wet.add(walker.who) }
      if walker.has_given_up { quitters.add(walker.who) }
    }

    expect street.crowd.soaked == wet.size
  }

  expect street.crowd.dry == Passerby.all.count(who => not wet.has(who) and not quitters.has(who))
}

test "after any meddling, everyone is gone and the cart has arrived within 30 seconds" (seed: u32) {
  set_time_limit(120s)
  var rng = random.new(seed), street = Street(laying.lay(rng.below(3)))
  for _ in 0..rng.between(3, 14) {
    (x, y, gap) = (rng.below(4200), rng.below(2400), grid.center_of(street.pavement.gap))
    match rng.below(8) {
      0 | 1 => tap(edit street, :cart, place(x * 5 / 4 - 800, y))
      2 => tap(edit street, :slide, place(x, gap.y))
      3 => tap(edit street, :slide, place(gap.x, y))
      else => tap(edit street, :call, place(x, y))
    }

    for _ in 0..rng.below(12) { pass(edit street, 0.1) }
  }

  left_at = street.time
  while not street.crowd.walkers.is_empty() or street.cart.goal is not none {
    pass(edit street, 0.1)
    expect street.time < left_at + 30.0
  }
}

// The slab of their own row, 15 or 18, lies between the gap and the cart.
test "someone who has gone round the gap stays out of a dead end, and so do the footprints" {
  (push, cart, call, trail) = each(
    (1500, (200, 2100), 3900, [20, 19, 18, 17, 10, 9, 8, 7]),
    (2100, (4100, 2000), 300, [14, 15, 16, 9, 10, 11, 12, 13]),
  )
  var street = Street(laying.lay(0)), walked = List<Cell>()
  for x in [2700, push] { tap(edit street, :slide, place(x, 1500)) }
  tap(edit street, :cart, place(cart.0, cart.1))
  _ = street.advance(6.0)
  tap(edit street, :call, place(call, 1500))
  prints = wayfinding.footprints(street.course_in_hand(), street.pavement.gap, street.cart)
  expect prints.filter_map(step => grid.cell_at(step.at)) == trail.flat_map(cell => [cell, cell])

  while not street.crowd.walkers[0].has_stepped_off() {
    cell = grid.cell_at(street.crowd.walkers[0].last.at)
    if cell is some(under) and walked.last() != under { walked.push(under) }
    pass(edit street, 0.1)
  }

  expect walked == trail and not street.crowd.walkers[0].has_given_up
}
