// What the boot does.
part of street

// The boot finishes its step where it was let go, and only then follows the hand.
pub fn Street.tool_place(self) -> Vector {
  if @boot.is_stepping() { @pressed_at } else { @hand }
}

fn Street.stamp(edit self) {
  @boot.stamp()
  if @cell_in_hand() == @pavement.gap and @duck.trip.is_over() {
    @duck.hop_to(@pavement.gap)
    @happenings.push(:squeaked_duck)
  }
}

pub fn Street.lift_boot(edit self) { @boot = Boot() }

// The boot has just come down, and pumped nothing.
fn Street.explain_dud(edit self) {
  cell = grid.cell_at(@pressed_at.point()) else panic("the boot stays on the sidewalk")
  if cell == @pavement.gap { return }
  @happenings.push(if @rockers[cell].hinge is none { :stood_firm } else { :ran_dry })
}
