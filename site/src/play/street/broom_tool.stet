// The broom sweeps while it's dragged, and brushes sand under a slab while it's held still.
part of street

const broom_stroke = 50.0

fn Street.begin_hold(edit self) { @hold = Hold(@hand.point()) }

// However fast the pointer moves, the broom covers all the ground between.
fn Street.sweep_from(edit self, from: Vector) {
  if from != @hand { @hold.move_to(@hand.point()) }
  var at = from
  while at != @hand {
    next = at.toward(@hand, broom_stroke)
    @pavement.sweep(at.point(), next.point(), @time)
    at = next
  }
}

fn Street.hold_broom(edit self, seconds: F64) {
  spec held = old @cell_in_hand()
  claim pavement.is_only_built_up(@pavement, old @pavement, held)
  claim identical(@pavement, old @pavement)
    or pavement.is_nearest_taken(
      @pavement.surface,
      old @pavement.surface,
      held,
      @hand.point(),
      @time,
    )

  claim has_no_new_water(self, old self)
  claim every cell in 0..cell_count { jets_from(self, cell) <= jets_from(old self, cell) }

  @hold.advance(seconds, @hand.point())
  cell = @cell_in_hand()
  if cell == @pavement.gap or not @hold.is_grain_due() { return }

  has_brushed = @brush_under(cell)
  found = @pavement.slabs[cell] else panic("only the gap is empty")
  if has_brushed {
    @hold.count_grain()
    @happenings.push(:brushed(@hold.grains, found))
  } else if @hold.grains == 0 {
    @happenings.push(:refused(if found.is_wobbly() { :no_sand_in_reach } else { :firm_already }))
  }

  if not has_brushed or not found.is_wobbly() { @hold.end() }
}

// A corner that comes up may prop the slab, and may dam water that's on its way or in the air.
fn Street.brush_under(edit self, cell: Cell) -> Bool {
  claim pavement.is_only_built_up(@pavement, old @pavement, cell)
  claim if result {
    pavement.is_nearest_taken(@pavement.surface, old @pavement.surface, cell, @hand.point(), @time)
  } else {
    identical(@pavement, old @pavement)
  }

  // Just the water that still has a route flows on.
  claim every outlet: Outlet {
    is_flowing(self, outlet) == (is_flowing(old self, outlet) and is_fed(@pavement.slabs, outlet))
  }

  claim every other in 0..cell_count { jets_from(self, other) <= jets_from(old self, other) }

  if not @pavement.brush_under(cell, @hand.point(), @time) { return false }
  supports = @pavement.slabs[cell]?.supports() else panic("a grain went under it")
  @rockers[cell].settle_on(supports)
  drop_blocked(edit @surges, @pavement.slabs)
  @spray.cut_off_blocked(@pavement.slabs)
  true
}

fn drop_blocked(edit surges: List<Surge>, layout: Layout) {
  claim identical(surges, old surges.filter(surge => surge.jet.outlet.is_still_open(layout)))
  claim every cell in 0..cell_count {
    surges.count(surge => surge.jet.outlet.route[0] == cell)
      <= old surges.count(surge => surge.jet.outlet.route[0] == cell)
  }

  surges.retain(surge => surge.jet.outlet.is_still_open(layout))
}
