// Whether a slab tips, and which way. Points here are measured from the middle of the slab.
import ./grid { Point }

const slab_kilograms = 30

// The boot, a wheel or someone's foot, standing on a slab.
pub data Weight { at: Point, kilograms: u8 }

// Where the slab's own weight and all that stands on it come down together.
pub fn load_of(weights: [Weight]) -> Point {
  claim is_balance_point(result, weights)

  // A load never falls on a half of the slab that nothing stands on.
  claim if result.x > 0 {
    any weight in weights { weight.at.x > 0 }
  }

  claim if result.x < 0 {
    any weight in weights { weight.at.x < 0 }
  }

  claim if result.y > 0 {
    any weight in weights { weight.at.y > 0 }
  }

  claim if result.y < 0 {
    any weight in weights { weight.at.y < 0 }
  }

  total = slab_kilograms + weights.sum(weight => Int(weight.kilograms))
  Point {
    x: weights.sum(weight => weight.at.x * weight.kilograms) / total,
    y: weights.sum(weight => weight.at.y * weight.kilograms) / total,
  }
}

// The slab would balance on a pin at this point: the turning moments around it cancel out, to
// within what moving the pin by a millimeter would change. The slab's own 30 kg act at its middle.
pub spec fn is_balance_point(pin: Point, weights: [Weight]) -> Bool {
  mass = 30 + weights.sum(weight => Int(weight.kilograms))
  (weights.sum(weight => weight.at.x * weight.kilograms) - mass * pin.x).abs() < mass
    and (weights.sum(weight => weight.at.y * weight.kilograms) - mass * pin.y).abs() < mass
}

// The line that a slab turns on. It runs through `pivot`, square to the direction that sinks.
pub data Hinge { pivot: Point, sinking: Point }

fn Hinge.sinks(self, point: Point) -> Bool {
  claim result == (leverage(self, point) > 0)

  point.minus(@pivot).dot(@sinking) > 0
}

// How many millimeters past the hinge the load falls.
pub fn Hinge.overhang(self, load: Point) -> F64 {
  F64(load.minus(@pivot).dot(@sinking)) / @sinking.length()
}

// This is positive on the side of the hinge that sinks.
spec fn leverage(hinge: Hinge, point: Point) -> Int {
  (point.x - hinge.pivot.x) * hinge.sinking.x + (point.y - hinge.pivot.y) * hinge.sinking.y
}

// A load is outside its supports if a straight line has it on one side, and none of them.
pub spec fn separates(hinge: Hinge, supports: [Point], load: Point) -> Bool {
  leverage(hinge, load) > 0 and every support in supports { leverage(hinge, support) <= 0 }
}

// The hinge that the load turns the slab on, or none if the slab stays level.
pub fn tip(supports: [Point], load: Point) -> Hinge? {
  claim if result is some(hinge) { separates(hinge, supports, load) }

  var best: Hinge? = none
  for hinge in possible_hinges(supports, load) {
    if not hinge.sinks(load) or supports.any(support => hinge.sinks(support)) { continue }
    if best is some(other) and other.overhang(load) >= hinge.overhang(load) { continue }
    best = hinge
  }

  best
}

// A slab can turn on a single support, straight toward the load, or on the line between two.
fn possible_hinges(supports: [Point], load: Point) -> List<Hinge> {
  var hinges = List<Hinge>()
  for pivot in supports {
    hinges.push(Hinge { pivot, sinking: load.minus(pivot) })
    for other in supports {
      along = other.minus(pivot)
      hinges.push(Hinge { pivot, sinking: Point { x: along.y, y: -along.x } })
    }
  }

  hinges
}

// A slab never gives way under a load that three of its supports could share between them.
pub proof fn a_shared_load_is_held(
  supports: [Point],
  load: Point,
  a: Point,
  b: Point,
  c: Point,
  on_a: Size,
  on_b: Size,
  on_c: Size,
) {
  require supports.has(a) and supports.has(b) and supports.has(c) and on_a + on_b + on_c > 0
  require on_a * a.x + on_b * b.x + on_c * c.x == (on_a + on_b + on_c) * load.x
  require on_a * a.y + on_b * b.y + on_c * c.y == (on_a + on_b + on_c) * load.y
  claim tip(supports, load) is none

  // The load's leverage would be the mean of the supports', and none of those is positive.
  if tip(supports, load) is some(hinge) {
    prove on_a * leverage(hinge, a) + on_b * leverage(hinge, b) + on_c * leverage(hinge, c)
      == (on_a + on_b + on_c) * leverage(hinge, load)
    prove on_a * leverage(hinge, a) <= 0
    prove on_b * leverage(hinge, b) <= 0
    prove on_c * leverage(hinge, c) <= 0
    prove (on_a + on_b + on_c) * leverage(hinge, load) > 0
  }
}
