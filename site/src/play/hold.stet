// The broom, pressed and kept still in one place.
import ../rules/grid { Point }

const leeway = 50
const first_grain_seconds = 1.0
const seconds_a_grain = 0.1

// A sweep arrives in many small moves, so the broom hasn't stopped until it rests for this long.
const stopping_seconds = 0.05

pub type Hold {
  // Where the broom stopped, or until it has, where this hold began.
  stop: Point,
  seconds: F64 = 0.0,
  // How long it has gone without moving. Once it has stopped, a slip no longer resets this.
  seconds_at_rest: F64 = 0.0,
  // How many grains have gone under the slab.
  pub readonly grains: Int = 0,
  is_over: Bool = false,
}

pub fn Hold.new(stop: Point) -> Hold { Hold { stop } }

fn Hold.has_stopped(self) -> Bool { @seconds_at_rest >= stopping_seconds }

// A slip keeps the hold. Going further, or onto another slab, begins a new one.
pub fn Hold.move_to(edit self, at: Point) {
  slip = at.minus(@stop)
  if slip.dot(slip) > leeway * leeway or grid.cell_at(at) != grid.cell_at(@stop) {
    self = Hold(at)
  } else if not @has_stopped() {
    @seconds_at_rest = 0.0
  }
}

pub fn Hold.advance(edit self, seconds: F64, at: Point) {
  @seconds += seconds
  if @has_stopped() { return }
  @seconds_at_rest += seconds
  if @has_stopped() { @stop = at }
}

pub fn Hold.is_grain_due(self) -> Bool {
  not @is_over and @seconds >= first_grain_seconds + seconds_a_grain * F64(@grains)
}

pub fn Hold.count_grain(edit self) { @grains += 1 }
pub fn Hold.end(edit self) { @is_over = true }
