// The player's hand. It passes each press, drag and hold on to its tool, and nothing else in the
// street asks which tool that is.
part of street

pub type Tool = boot | cart | slide | broom | call

// Every tool reaches the whole sidewalk, and the cart's also reaches the cobbles at the west end.
fn Tool.nearest_in_reach(self, at: Vector) -> Vector {
  nearest = Vector.at(grid.nearest_on_sidewalk(at.point()))
  if self != :cart or at.point().x >= 0 { return nearest }
  Vector { ..nearest, x: max(at.x.round(), cart.parking_x) }
}

// The cell that's nearest to the hand.
pub fn Street.cell_in_hand(self) -> Cell {
  grid.cell_at(grid.nearest_on_sidewalk(@hand.point())) else panic("that's on the sidewalk")
}

// Changing tools ends the press that the last one was making.
pub fn Street.pick_up(edit self, tool: Tool) {
  claim identical(@pavement, old @pavement) and has_no_new_water(self, old self)

  @tool = tool
  @hand = tool.nearest_in_reach(@hand)
  @is_pressing = false
  @lift_boot()
}

pub fn Street.press(edit self) {
  // No slab is ever pulled from under a wheel, or pushed onto one that's in the gap.
  claim every wheel in old @cart.wheels() {
    if grid.cell_at(wheel.point()) is some(cell) {
      @pavement.slabs[cell] == (old @pavement.slabs)[cell]
    }
  }

  // Nor is one pulled from under a foot, or from where a foot is about to come down.
  claim every cell in 0..cell_count {
    if old @crowd.holds(cell) { @pavement.slabs[cell] == (old @pavement.slabs)[cell] }
  }

  claim @pavement.sand == old @pavement.sand and has_no_new_water(self, old self)
  claim lets_sand_fly(self, old self)

  @is_pressing = true
  @was_played_on = true
  @last_played_at = @time
  match @tool {
    :boot => {
      @boot.stamp(@hand)
      @startle_duck()
    }
    :cart => @lead_cart()
    :slide => @push_slabs()
    :broom => @begin_hold()
    :call => @call_someone()
  }
}

// If the hand is pressing, this drags its tool.
pub fn Street.point_at(edit self, at: Vector) {
  claim @pavement.slabs == old @pavement.slabs and @pavement.sand == old @pavement.sand
  claim has_no_new_water(self, old self)
  claim lets_sand_fly(self, old self)

  from = replace(edit @hand, @tool.nearest_in_reach(at))
  if not @is_pressing { return }
  match @tool {
    :boot => @boot.drag_to(@hand)
    :cart => @lead_cart()
    :broom => @sweep_from(from)
    :slide | :call => {}
  }
}

// Time passes for the boot whether or not it's pressed, since it has to come up again.
fn Street.advance_tool(edit self, seconds: F64) {
  pressed = if @is_pressing { some(@tool) } else { none }
  if pressed == :broom { @hold_broom(seconds) }
  @boot.advance(seconds, pressed == :boot)
}

pub fn Street.release(edit self) {
  claim identical(@pavement, old @pavement) and has_no_new_water(self, old self)

  @is_pressing = false
}
