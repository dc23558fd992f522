// How a slab moves. The rules say whether it tips, and this gives it the weight of stone.
import ../rules/balance { Hinge, Weight }
import ../rules/grid { Point }
import ./vector { Vector }

const half_slab = F64(grid.pitch / 2)
const stiffness = 620.0
const sliding_speed = 2000.0
const rebound = 0.32
const sinking_rate = 2600.0

// A slab pumps again once its load has swung its edges this many millimeters from the last stroke.
const stroke_length = 34.0

// How high the slab's middle is, and how much higher than that its east and south edges are.
pub data Tilt { middle: F64 = 0.0, east: F64 = 0.0, south: F64 = 0.0 }
pub Tilt is vector

fn Tilt.dot(self, other: Tilt) -> F64 {
  @middle * other.middle + @east * other.east + @south * other.south
}

fn Tilt.size(self) -> F64 { @dot(self).sqrt() }

// The hinge stays where it is. The slope is steeper than life, so that it's easy to see.
fn tilt_about(hinge: Hinge, load: Point) -> Tilt {
  slope = Vector.at(hinge.sinking).with_length(min(0.05 + hinge.overhang(load) / 700.0, 0.19))
  pivot = Vector.at(hinge.pivot)
  Tilt {
    middle: slope.x * pivot.x + slope.y * pivot.y,
    east: -slope.x * half_slab,
    south: -slope.y * half_slab,
  }
}

pub type Rocker {
  pub readonly load: Point = Point {},
  pub readonly hinge: Hinge? = none,
  pub readonly tilt: Tilt = Tilt {},
  // How far the water under the slab has lifted it, which it does without tipping it.
  pub readonly lift: F64 = 0.0,
  // How far a slab that's sliding still is from its new cell.
  pub readonly shift: Vector = Vector {},
  aim: Tilt = Tilt {},
  tilt_speed: Tilt = Tilt {},
  lift_speed: F64 = 0.0,
  last_stroke: Tilt? = none,
}
  // A slab that has no hinge is always heading back to level.
  claim if @hinge is none { identical(@aim, Tilt {}) }

pub fn Rocker.new(shift: Vector = Vector {}) -> Rocker { Rocker { shift } }

// The height of the slab's top, at an offset from its middle.
pub fn Rocker.height_at(self, offset: Vector) -> F64 {
  @lift + @tilt.middle + (@tilt.east * offset.x + @tilt.south * offset.y) / half_slab
}

// Says what's standing on the slab now. Returns true if that starts a new stroke of the pump.
pub fn Rocker.bear(edit self, supports: [Point], weights: [Weight]) -> Bool {
  claim @load == balance.load_of(weights)
  claim if @hinge is some(hinge) { balance.separates(hinge, supports, @load) }
  claim @hinge == balance.tip(supports, @load)
  claim if @hinge is none { not result }
  claim identical((@tilt, @tilt_speed), (old @tilt, old @tilt_speed))

  @load = balance.load_of(weights)
  @hinge = balance.tip(supports, @load)
  hinge = @hinge else {
    @aim = Tilt {}
    @last_stroke = none
    return false
  }

  @aim = tilt_about(hinge, @load)
  if @last_stroke is some(last) and (@aim - last).size() < stroke_length { return false }
  @last_stroke = @aim
  true
}

// A tipped slab has gained a support. It settles on that under the same load, which is no stroke of
// the pump.
pub fn Rocker.settle_on(edit self, supports: [Point]) {
  claim @load == old @load
  claim if @hinge is some(hinge) { balance.separates(hinge, supports, @load) }

  if @hinge is none { return }
  @hinge = balance.tip(supports, @load)
  aim = if @hinge is some(hinge) { tilt_about(hinge, @load) } else { Tilt {} }
  @last_stroke = if @hinge is none { none } else { @last_stroke.map(last => last + aim - @aim) }
  @aim = aim
}

// Water that's forced under the slab tosses it up.
pub fn Rocker.heave(edit self, drops: Int) {
  claim identical(self, Rocker { ..old self, lift_speed: @lift_speed })

  peak = 22.0 + F64(drops)
  @lift_speed = max(@lift_speed, (2.0 * sinking_rate * max(peak - @lift, 0.0)).sqrt())
}

// Moves on by a short step. If the slab knocks against its bed, this returns how fast it was going.
pub fn Rocker.advance(edit self, seconds: F64) -> F64? {
  claim @load == old @load and @hinge == old @hinge

  // One that lies level and still doesn't stir until it has a hinge.
  claim if @hinge is none
      and identical(old @tilt, Tilt {})
      and identical(old @tilt_speed, Tilt {}) {
    identical(@tilt, Tilt {}) and identical(@tilt_speed, Tilt {})
  }

  @shift = @shift.toward(Vector {}, sliding_speed * seconds)
  @lift = max(@lift + @lift_speed * seconds, 0.0)
  @lift_speed = if @lift > 0.0 { @lift_speed - sinking_rate * seconds } else { 0.0 }

  remaining = @aim - @tilt
  if remaining.size() < 0.3 and @tilt_speed.size() < 20.0 {
    @tilt = @aim
    @tilt_speed = Tilt {}
    return none
  }

  @tilt_speed += (remaining * stiffness - @tilt_speed * 9.0) * seconds
  if (remaining - @tilt_speed * seconds).dot(remaining) >= 0.0 {
    @tilt += @tilt_speed * seconds
    return none
  }

  // Stone doesn't swing past where it's going, as a spring would. It bounces back.
  impact = @tilt_speed.size()
  @tilt = @aim
  @tilt_speed = remaining * (-rebound * impact / remaining.size())
  impact
}
