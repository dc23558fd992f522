// Time passing: everything moves on, and each slab takes the weight of what stands on it.
part of street

const longest_step = 1.0 / 110.0
const seeps_a_second = 45.0

// Lets time pass, and returns all that has happened since the last call.
pub fn Street.advance(edit self, seconds: F64) -> List<Happening> {
  // The page asks for a tenth of a second at most, and nothing is weighed if no time passes.
  claim if 1e-9 <= seconds <= 1e9 { is_all_weighed(self) }
  claim @pavement.sand == old @pavement.sand and @pavement.gap == old @pavement.gap

  steps = (seconds / longest_step).ceil()
  prove if 1e-9 <= seconds <= 1e9 { steps.to_int_clamped() > 0 }
  for done in 0..steps.to_int_clamped() {
    invariant done == 0 or is_all_weighed(self)

    @step(seconds / steps)
  }

  replace(edit @happenings, [])
}

fn Street.step(edit self, seconds: F64) {
  claim is_all_weighed(self) and is_only_pumped(self, old self)

  // A level slab gains no jet, even at a joint where it has one running already.
  claim every cell in 0..cell_count {
    @rockers[cell].hinge is not none or jets_from(self, cell) <= jets_from(old self, cell)
  }

  claim @pavement.sand == old @pavement.sand and @pavement.gap == old @pavement.gap

  seeps_before = (@time * seeps_a_second).floor()
  @time += seconds
  if (@time * seeps_a_second).floor() > seeps_before { @pavement.seep() }

  was_down = @boot.is_down()
  @advance_tool(seconds)
  @move_traffic(seconds)
  weights = @weights()
  has_pumped = @rock_slabs(seconds, weights)
  if @boot.is_down() and not was_down and not has_pumped { @explain_dud() }
  @advance_surges(seconds)
  @spray.advance(seconds, @slab_places(), edit @rng)
  @duck.advance(seconds)
  @pigeon.advance(seconds, @pavement.gap, weights.map(weight => Vector.at(weight.at)))
}

fn Street.move_traffic(edit self, seconds: F64) {
  if @crowd.walkers.is_empty() {
    @cart.advance(seconds)
    return
  }

  var rolled = @cart
  rolled.advance(seconds)
  if not @crowd.is_in_way(@cart, rolled) { @cart = rolled }
  gliding = grid.cells().filter(cell => @rockers[cell].shift != Vector {})
  tipped = grid.cells().filter(cell => @rockers[cell].hinge is not none)
  seconds_left_alone = @time - @last_played_at
  ground = Ground { gap: @pavement.gap, cart: @cart, gliding, tipped, seconds_left_alone }
  for crossing in @crowd.advance(seconds, ground) { @happenings.push(:crossed(crossing)) }
}

// All that's standing on the sidewalk, measured from its corner.
fn Street.weights(self) -> List<Weight> {
  claim result == standing(self)

  var weights = @cart.wheels().map(at => Weight { at: at.point(), kilograms: cart.wheel_kilograms })
  if @boot.is_down() {
    weights.push(Weight { at: @boot.at.point(), kilograms: boot.kilograms })
  }

  weights + @crowd.weights()
}

// Each slab takes its load, and moves under it. Returns true if any of them pumped water.
fn Street.rock_slabs(edit self, seconds: F64, weights: [Weight]) -> Bool {
  claim every cell in 0..cell_count { is_weighed(self, cell, weights) }
  claim stands_as(self, old self) and is_only_pumped(self, old self)
  claim every cell in 0..cell_count {
    @rockers[cell].hinge is not none or jets_from(self, cell) <= jets_from(old self, cell)
  }

  var has_pumped = false
  for cell in 0..cell_count {
    invariant every done in 0..cell { is_weighed(self, done, weights) }
    invariant every outlet: Outlet {
      if is_flowing(self, outlet) and not is_flowing(old self, outlet) {
        outlet.route[0] < cell and @rockers[outlet.route[0]].hinge is not none
      }
    }

    invariant every other in 0..cell_count {
      (other < cell and @rockers[other].hinge is not none)
        or jets_from(self, other) <= jets_from(old self, other)
    }

    if @load_slab(cell, weights) { has_pumped = true }
    if @rockers[cell].advance(seconds) is some(speed) { @happenings.push(:knocked(cell, speed)) }
  }

  has_pumped
}

// Returns true if the slab pumped water.
fn Street.load_slab(edit self, cell: Cell, all_weights: [Weight]) -> Bool {
  claim is_weighed(self, cell, all_weights) and stands_as(self, old self)
  claim every outlet: Outlet {
    if is_flowing(self, outlet) and not is_flowing(old self, outlet) {
      outlet.route[0] == cell and @rockers[cell].hinge is not none
    }
  }

  claim every other in 0..cell_count {
    (other == cell and @rockers[cell].hinge is not none)
      or jets_from(self, other) == jets_from(old self, other)
  }

  claim every other in 0..cell_count {
    other == cell or identical(@rockers[other], (old @rockers)[other])
  }

  weights = all_weights
    .filter(weight => grid.cell_at(weight.at) == cell)
    .map(weight => Weight { ..weight, at: weight.at.minus(grid.center_of(cell)) })

  // A bare slab rests on its middle heap, which no jet can reach, so it needs no weighing again.
  if weights.is_empty() and @rockers[cell].load == Point {} { return false }

  supports = @pavement.slabs[cell]?.supports() else return false
  if not @rockers[cell].bear(supports, weights) { return false }
  is_by_boot = weights.size == 1 and @boot.is_down() and grid.cell_at(@boot.at.point()) == cell
  pumped = @pavement.squeeze(cell, weights, edit @rng)
  for jet in pumped { @surges.push(Surge { jet, is_by_boot }) }
  not pumped.is_empty()
}
