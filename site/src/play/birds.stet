// A pigeon to squirt, and a rubber duck that lives in the gap. Neither weighs anything.
import math { tau }
import random { Rng }
import ../rules/grid { Cell, cell_count }
import ./vector { Vector }

const strolling_speed = 220.0
const soaking_reach = 450.0
const personal_space = 230.0

// A journey in a straight line, which arcs through the air if it has a height.
pub data Trip { from: Vector, to: Vector, seconds: F64, height: F64 = 0.0, age: F64 = 0.0 }

fn stay(at: Vector, seconds: F64) -> Trip { Trip { from: at, to: at, seconds } }
pub fn Trip.is_over(self) -> Bool { @age >= @seconds }

pub fn Trip.position(self) -> Vector {
  if @is_over() { return @to }
  done = @age / @seconds
  (@from + (@to - @from) * done).raised(4.0 * @height * done * (1.0 - done))
}

pub type Duck { pub readonly trip: Trip }

pub fn Duck.new(gap: Cell) -> Duck { Duck { trip: stay(Vector.at(grid.center_of(gap)), 0.0) } }
pub fn Duck.advance(edit self, seconds: F64) { @trip.age += seconds }

pub fn Duck.hop_to(edit self, gap: Cell) {
  to = Vector.at(grid.center_of(gap))
  @trip = Trip { from: @trip.position(), to, seconds: 0.65, height: 520.0 }
}

pub type Gait = pecking | strolling | flying

pub type Pigeon {
  pub readonly trip: Trip = stay(Vector { x: 3150.0, y: 1000.0 }, 4.0),
  pub readonly gait: Gait = :pecking,
  pub readonly heading: Vector = Vector { x: -1.0, y: 1.0 },
  rng: Rng = random.new(4),
}

pub fn Pigeon.new() -> Pigeon { Pigeon {} }

// `feet` are the places where the boot, a wheel or someone's foot is on the ground.
pub fn Pigeon.advance(edit self, seconds: F64, gap: Cell, feet: [Vector]) {
  @trip.age += seconds
  at = @trip.position()
  is_wading = (@gait != :flying or @trip.is_over()) and grid.cell_at(at.point()) == gap
  if is_wading or feet.any(foot => @stands_near(foot, personal_space)) {
    @take_off()
  } else if @trip.is_over() and @gait == :pecking {
    @stroll()
  } else if @trip.is_over() {
    @gait = :pecking
    @trip = stay(at, 2.0 + 3.0 * @rng.float())
  }
}

// Returns true if a jet at this place catches the pigeon, which then leaves in a hurry.
pub fn Pigeon.soak(edit self, jet: Vector) -> Bool {
  if not @stands_near(jet, soaking_reach) { return false }
  @take_off()
  true
}

fn Pigeon.stands_near(self, place: Vector, reach: F64) -> Bool {
  @gait != :flying and (@trip.position() - place).length() < reach
}

fn Pigeon.stroll(edit self) {
  from = @trip.position()
  @heading = Vector.heading(@rng.float() * tau)
  to = Vector.at(grid.nearest_on_sidewalk((from + @heading * 450.0).point()))
  @gait = :strolling
  @trip = Trip { from, to, seconds: (to - from).length() / strolling_speed }
}

fn Pigeon.take_off(edit self) {
  (from, to) = (@trip.position(), Vector.at(grid.center_of(@rng.below(cell_count))))
  @heading = to - from
  @gait = :flying
  @trip = Trip { from, to, seconds: 2.2, height: 1100.0 }
}
