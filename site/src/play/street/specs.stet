// The words that the street's claims are written in. They're never run, and say each rule afresh,
// so keep them apart from the code that they check.
part of street

spec fn is_fed(layout: Layout, outlet: Outlet) -> Bool {
  puddle.is_connected(layout, outlet.route[0], outlet)
}

spec fn is_flowing(street: Street, outlet: Outlet) -> Bool {
  (any surge in street.surges { surge.jet.outlet == outlet })
    or any fountain in street.spray.fountains { fountain.outlet == outlet }
}

// Any water that has only just started to flow comes from under a slab that's tipped.
spec fn is_only_pumped(now: Street, before: Street) -> Bool {
  every outlet: Outlet {
    if is_flowing(now, outlet) and not is_flowing(before, outlet) {
      now.rockers[outlet.route[0]].hinge is not none
    }
  }
}

// How many jets from this slab are on their way or running.
spec fn jets_from(street: Street, cell: Cell) -> Int {
  street.surges.count(surge => surge.jet.outlet.route[0] == cell)
    + street.spray.fountains.count(fountain => fountain.outlet.route[0] == cell)
}

spec fn has_no_new_water(now: Street, before: Street) -> Bool {
  every outlet: Outlet { not is_flowing(now, outlet) or is_flowing(before, outlet) }
}

// The player's tools can't reach a grain that's still in the air.
spec fn lets_sand_fly(now: Street, before: Street) -> Bool {
  identical(now.time, before.time)
    and pavement.flies_on(now.pavement.surface, before.pavement.surface, before.time)
}

// Each of the cart's four wheels bears 45 kg, the boot 70 while it's down, and each person what
// they weigh. Nothing else counts.
spec fn standing(street: Street) -> [Weight] {
  wheels = street.cart.wheels().map(wheel => Weight { at: wheel.point(), kilograms: 45 })
  boots = if street.boot.is_down() {
    [Weight { at: street.boot.at.point(), kilograms: 70 }]
  } else {
    []
  }

  wheels + boots + crowd.treading(street.crowd)
}

// The load is where the slab in this cell balances, with just those weights that are in the cell.
spec fn is_load_in(cell: Cell, load: Point, weights: [Weight]) -> Bool {
  opaque
  own = weights
    .filter(weight => grid.cell_at(weight.at) == cell)
    .map(weight => Weight { ..weight, at: weight.at.minus(grid.center_of(cell)) })
  balance.is_balance_point(load, own)
}

spec fn is_weighed(street: Street, cell: Cell, weights: [Weight]) -> Bool {
  cell == street.pavement.gap or is_load_in(cell, street.rockers[cell].load, weights)
}

spec fn is_all_weighed(street: Street) -> Bool {
  every cell in 0..cell_count { is_weighed(street, cell, standing(street)) }
}

// The boot, the cart, the people and the gap haven't moved, and the crew has brought no more sand.
spec fn stands_as(now: Street, before: Street) -> Bool {
  identical((now.cart, now.boot), (before.cart, before.boot))
    and crowd.stands_as(now.crowd, before.crowd)
    and now.pavement.gap == before.pavement.gap
    and now.pavement.sand == before.pavement.sand
}

// The cell is in line with the gap, and no wheel or person is anywhere on that line, or in the gap.
spec fn is_clear_to_push(street: Street, pushed: Cell) -> Bool {
  gap = street.pavement.gap
  is_blocked = any wheel in street.cart.wheels() {
    grid.cell_at(wheel.point()) is some(cell) and grid.is_in_line(cell, gap, pushed)
  }

  is_held = any cell in 0..cell_count {
    street.crowd.holds(cell) and grid.is_in_line(cell, gap, pushed)
  }

  grid.is_in_line(pushed, gap, pushed) and not is_blocked and not is_held
}
