// Water that has been pumped, from under the slabs until it's a wet patch on top.
part of street

const surge_slabs_a_second = 9.0

// Water on its way to a joint. `progress` counts the slabs that it has passed under, and
// `is_by_boot` says that the slab which pumped it bore the boot and nothing else.
pub data Surge { jet: Jet, is_by_boot: Bool, progress: F64 = 0.0 }

// A surge lifts each slab that it passes under, and then comes up through its joint.
fn Street.advance_surges(edit self, seconds: F64) {
  claim stands_as(self, old self) and puddle.is_worn_from(@pavement.slabs, old @pavement.slabs)
  claim has_no_new_water(self, old self)
  claim every cell in 0..cell_count { jets_from(self, cell) == jets_from(old self, cell) }
  claim every cell in 0..cell_count {
    @rockers[cell].load == (old @rockers)[cell].load
      and @rockers[cell].hinge == (old @rockers)[cell].hinge
  }

  for surge in replace(edit @surges, []) {
    route = surge.jet.outlet.route
    progress = surge.progress + surge_slabs_a_second * seconds
    reached = route.get(progress.to_int_clamped()) else {
      @erupt(surge.jet, surge.is_by_boot)
      continue
    }

    if progress.floor() > surge.progress.floor() { @rockers[reached].heave(surge.jet.drops) }
    @surges.push(Surge { ..surge, progress })
  }
}

fn Street.erupt(edit self, jet: Jet, is_by_boot: Bool) {
  proved require is_fed(@pavement.slabs, jet.outlet)
  claim stands_as(self, old self) and puddle.is_worn_from(@pavement.slabs, old @pavement.slabs)
  claim identical(@rockers, old @rockers)
  claim crowd.is_soaked_by(jet.outlet.position(), @crowd, old @crowd)
  claim every cell in 0..cell_count {
    jets_from(self, cell)
      == jets_from(old self, cell) + if cell == jet.outlet.route[0] { 1 } else { 0 }
  }

  claim every outlet: Outlet {
    is_flowing(self, outlet) == (outlet == jet.outlet or is_flowing(old self, outlet))
  }

  @pavement.scour(jet, @time, edit @rng)
  @spray.squirt(jet, @slab_places(), edit @rng)
  @happenings.push(:squirted(jet))
  for who in @crowd.soak(jet.outlet.position()) { @happenings.push(:soaked(who, is_by_boot)) }
  if @pigeon.soak(Vector.at(jet.outlet.position())) { @happenings.push(:soaked_pigeon) }
}

fn Street.slab_places(self) -> List<SlabPlace> {
  var places = List<SlabPlace>()
  for cell in 0..cell_count {
    id = @pavement.slabs[cell]?.id else continue
    places.push(SlabPlace { id, middle: Vector.at(grid.center_of(cell)) + @rockers[cell].shift })
  }

  places
}

// The wet belongs to the slab and not to its cell, so it goes wherever the slab does.
pub fn Street.wet_on(self, cell: Cell) -> List<Patch> {
  if @pavement.slabs[cell] is some(found) { @spray.patches_on(found.id) } else { [] }
}
