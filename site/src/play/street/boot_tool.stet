// A press stamps the boot and keeps it down, and a drag takes it along, as ../boot.stet says. Then
// it's a weight like any other. This is what else a step can bring about.
part of street

// Unlike the end of a press, this doesn't let the boot finish its step.
pub fn Street.lift_boot(edit self) { @boot.lift() }

fn Street.startle_duck(edit self) {
  if @cell_in_hand() == @pavement.gap and @duck.trip.is_over() {
    @duck.hop_to(@pavement.gap)
    @happenings.push(:squeaked_duck)
  }
}

// The boot has just come down, and no slab pumped any water as it did.
fn Street.explain_dud(edit self) {
  cell = grid.cell_at(@boot.at.point()) else panic("the boot stays on the sidewalk")
  if cell == @pavement.gap { return }
  @happenings.push(if @rockers[cell].hinge is none { :stood_firm } else { :ran_dry })
}
