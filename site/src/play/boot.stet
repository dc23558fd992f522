import ./vector { Vector }

pub const kilograms: u8 = 70
const hover_height = 130.0
const speed = 2400.0

// Even the briefest tap keeps the boot down for long enough to rock a slab.
const least_step_seconds = 0.26

pub type Boot {
  // Where it's pressed, or last was. Its weight goes here, and nowhere else.
  pub readonly at: Vector = Vector {},
  pub readonly height: F64 = hover_height,
  seconds_owed: F64 = 0.0,
}

pub fn Boot.new() -> Boot { Boot {} }
pub fn Boot.is_down(self) -> Bool { @height == 0.0 }

// From the press until it has left the ground again.
pub fn Boot.is_stepping(self) -> Bool { @seconds_owed > 0.0 or @is_down() }

// Each stamp starts from the air, so that two quick ones count as two.
pub fn Boot.stamp(edit self, at: Vector) { self = Boot { at, seconds_owed: least_step_seconds } }

pub fn Boot.drag_to(edit self, at: Vector) { @at = at }
pub fn Boot.lift(edit self) { self = Boot { at: @at } }

pub fn Boot.advance(edit self, seconds: F64, is_held: Bool) {
  @seconds_owed = max(@seconds_owed - seconds, 0.0)
  direction = if is_held or @seconds_owed > 0.0 { -1.0 } else { 0.5 }
  @height = (@height + direction * speed * seconds).clamp(0.0, hover_height)
}
