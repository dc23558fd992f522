import ./fixtures { is_surrounded }

fn at(x: Int, y: Int) -> Point { Point { x, y } }

const tripod = [at(-100, -100), at(100, -100), at(0, 100)]

test "the slab's own weight draws the load toward its middle" {
  expect load_of([]) == at(0, 0)
  expect load_of([Weight { at: at(200, -100), kilograms: 70 }]) == at(140, -70)
}

test "a boot and two wheels come down together, and a part of a millimeter is dropped" {
  boot = Weight { at: at(-290, 10), kilograms: 70 }
  wheels = [Weight { at: at(100, -190), kilograms: 45 }, Weight { at: at(100, 290), kilograms: 45 }]

  // The moments are -11,300 and 5,200, over 190 kg.
  expect load_of([boot] + wheels) == at(-59, 27)
}

test "a second weight can balance the first" {
  boot = Weight { at: at(200, 0), kilograms: 70 }
  wheel = Weight { at: at(-280, 0), kilograms: 50 }
  expect tip(tripod, load_of([boot])) is not none
  expect tip(tripod, load_of([boot, wheel])) is none
}

test "a load right on the edge is held, and a millimeter more tips the slab" {
  expect tip(tripod, at(30, -100)) is none
  hinge = tip(tripod, at(30, -101)) else panic("it stayed level")
  expect hinge.sinking.x == 0 and hinge.sinking.y < 0 and hinge.pivot.y == -100
  expect hinge.overhang(at(30, -101)) == 1.0
}

test "a load beyond a corner turns the slab on that one support" {
  expect tip(tripod, at(10, 200)) == Hinge { pivot: at(0, 100), sinking: at(10, 100) }
}

// Each bit of `chosen` says whether one of the nine heaps is a support.
fn supports_in(chosen: Int) -> List<Point> {
  var supports = List<Point>()
  for i in 0..9 {
    if ((chosen >> i) & 1) == 1 { supports.push(at((i % 3 - 1) * 180, (i / 3 - 1) * 180)) }
  }

  supports
}

test "on any of nine supports, a slab tips exactly when no three surround the load" {
  for chosen in 1..512 {
    supports = supports_in(chosen)
    for i in 0..81 {
      load = at((i % 9 - 4) * 60, (i / 9 - 4) * 60)
      expect (tip(supports, load) is none) == is_surrounded(load, supports)
    }
  }
}

// Every edge between two supports runs through some of these points, where the answer changes.
test "a millimeter is enough to tip a slab, over any edge of its supports" {
  set_time_limit(120s)
  for chosen in 1..512 {
    supports = supports_in(chosen)
    if not supports.has(at(0, 0)) { continue }
    for i in 0..25 {
      for nudge in [at(1, 0), at(-1, 0), at(0, 1), at(0, -1)] {
        load = at((i % 5 - 2) * 90, (i / 5 - 2) * 90).plus(nudge)
        expect (tip(supports, load) is none) == is_surrounded(load, supports)
      }
    }
  }
}
