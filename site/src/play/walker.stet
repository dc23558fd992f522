// One passer-by, who goes a step at a time.
import ../rules/grid { Cell, Point, Side }
import ../rules/walking { Course, Foot }
import ./vector { Vector }

const step_seconds = 0.5
const patience_seconds = 3.0
const soaking_reach = 450

// This far from the sidewalk, someone is out of sight.
pub const sight = 1180.0

// The frames that make up half a second may add up to a hair less.
const rounding = 1e-6

pub table Passerby | kilograms: u8 {
  shopper          | 60
  courier          | 90
  child            | 30
}

pub type Stage = arriving | crossing(Foot) | leaving
pub data Step { at: Point, facing: Side, stage: Stage }

// Someone who has been called hurries up to the edge.
fn Step.seconds(self) -> F64 {
  if @stage == :arriving { step_seconds / 2.0 } else { step_seconds }
}

pub type Walker {
  pub readonly who: Passerby,
  pub readonly course: Course,
  // The foot last put down, which has all their weight.
  pub readonly last: Step,
  // Where the other foot was, and where it's going unless they're standing still.
  pub readonly lifted: Point,
  pub readonly next: Step? = none,
  pub readonly steps_taken: Int = 0,
  pub readonly has_given_up: Bool = false,
  pub readonly has_been_tipped: Bool = false,
  pub readonly seconds_since_soaked: F64? = none,
  // Whether they're in either of the counts, soaked or dry.
  pub readonly is_counted: Bool = false,
  swung_for: F64 = 0.0,
  stuck_for: F64 = 0.0,
}
  // Someone who has been soaked has been counted, so they can't go on to be counted dry.
  claim if @seconds_since_soaked is not none { @is_counted }

pub fn Walker.new(who: Passerby, course: Course, lifted: Point, at: Point) -> Walker {
  Walker { who, course, lifted, last: Step { at, facing: course.heading, stage: :arriving } }
}

// Whether they stand on this cell's slab, or are stepping onto it.
pub fn Walker.holds(self, cell: Cell) -> Bool {
  grid.cell_at(@last.at) == cell or (@next is some(step) and grid.cell_at(step.at) == cell)
}

// The step that they're taking, or else the one that they stand on.
pub fn Walker.latest(self) -> Step { @next else @last }
pub fn Walker.has_stepped_off(self) -> Bool { @last.stage == :leaving }
pub fn Walker.is_stuck(self) -> Bool { @stuck_for > 0.0 }

// How far through their step they are, from 0 to 1.
pub fn Walker.swing(self) -> F64 {
  if @next is some(step) { @swung_for / step.seconds() } else { 0.0 }
}

// Their body is halfway between their feet as a step lands, and sways over the one that's down.
// This blends anything that's measured at each foot in the same way.
pub fn Walker.between_feet(self, measure: fn(Vector) -> Vector) -> Vector {
  (before, after) = ((1.0 - @swing()).powi(2) / 2.0, @swing().powi(2) / 2.0)
  measure(Vector.at(@lifted)) * before
    + measure(Vector.at(@last.at)) * (1.0 - before - after)
    + measure(Vector.at(@latest().at)) * after
}

pub fn Walker.position(self) -> Vector { @between_feet(at => at) }

pub fn Walker.distance_from_sidewalk(self) -> F64 {
  (@position() - Vector.at(grid.nearest_on_sidewalk(@position().point()))).length()
}

pub fn Walker.is_gone(self) -> Bool { @has_stepped_off() and @distance_from_sidewalk() >= sight }

pub fn Walker.is_in_reach_of(self, jet: Point) -> Bool {
  offset = jet.minus(@last.at)
  grid.is_on_sidewalk(@last.at) and offset.dot(offset) < soaking_reach * soaking_reach
}

pub fn Walker.feel(edit self, tipped: [Cell]) {
  if grid.cell_at(@last.at) is some(cell) and tipped.has(cell) { @has_been_tipped = true }
}

// Returns true if they hadn't been counted before.
pub fn Walker.soak(edit self) -> Bool {
  is_first = @count_once()
  @seconds_since_soaked = 0.0
  is_first
}

// Returns true the first time, and never again.
pub fn Walker.count_once(edit self) -> Bool { not replace(edit @is_counted, true) }

pub fn Walker.begin(edit self, step: Step) {
  @next = step
  @stuck_for = 0.0
}

pub fn Walker.stand(edit self, seconds: F64, has_way_on: Bool) {
  @swung_for = 0.0
  if not has_way_on { @stuck_for += seconds }
  if @stuck_for >= patience_seconds { @give_up() }
}

// It's too late for that once they're stepping off.
pub fn Walker.give_up(edit self) {
  if @latest().stage != :leaving { @has_given_up = true }
}

pub fn Walker.advance(edit self, seconds: F64) {
  @seconds_since_soaked = @seconds_since_soaked.map(since => since + seconds)
  @swung_for += seconds
  step = @next else return
  if @swung_for < step.seconds() - rounding { return }

  // What's left over goes toward the next step, so that the pace is the same at any frame rate.
  @swung_for -= step.seconds()
  @land(step)
}

pub fn Walker.land(edit self, step: Step) {
  @lifted = @last.at
  @last = step
  @next = none
  @steps_taken += 1
  if grid.cell_at(step.at) is some(cell) { @course.reach(cell) }
}
