// A press with Slide pushes a line of slabs toward the gap.
part of street

// The slabs that a press on this cell would push. The arrows are drawn from it.
pub fn Street.pushed_from(self, pushed: Cell) -> List<Cell> {
  claim every cell in 0..cell_count {
    result.has(cell)
      == (is_clear_to_push(self, pushed)
        and cell != @pavement.gap
        and grid.is_in_line(cell, @pavement.gap, pushed))
  }

  line = @pavement.slabs_to_gap(pushed)
  if @refusal_to_push(line) is none { line } else { [] }
}

// Why this line of slabs can't move toward the gap, or none if it can.
fn Street.refusal_to_push(self, line: [Cell]) -> Refusal? {
  if line.is_empty() { return :out_of_line }
  under_wheels = @cart.wheels().filter_map(wheel => grid.cell_at(wheel.point()))
  if under_wheels.any(cell => cell == @pavement.gap or line.has(cell)) { return :blocked_by_cart }
  if line.any(cell => @crowd.holds(cell)) { return :blocked_by_person }
  none
}

fn Street.push_slabs(edit self) {
  spec pushed = old @cell_in_hand()
  spec was_gap = old @pavement.gap
  claim if is_clear_to_push(old self, pushed) {
    @pavement.gap == pushed
  } else {
    identical(@pavement, old @pavement)
  }

  claim every cell in 0..cell_count {
    grid.is_in_line(cell, was_gap, pushed) or @pavement.slabs[cell] == (old @pavement.slabs)[cell]
  }

  claim @pavement.sand == old @pavement.sand and has_no_new_water(self, old self)
  claim lets_sand_fly(self, old self)

  (line, gap) = (@pavement.slabs_to_gap(@cell_in_hand()), @pavement.gap)
  prove (@refusal_to_push(line) is none) == (pushed != gap and is_clear_to_push(self, pushed))
  if @refusal_to_push(line) is some(refusal) {
    @happenings.push(:refused(refusal))
    return
  }

  before = @pavement.slabs[line[0]] else panic("only the gap is empty")
  for cell in line { @slide(cell) }
  @happenings.push(:slid(before, @pavement.slabs[gap] else panic("the gap was filled")))
}

fn Street.slide(edit self, cell: Cell) {
  proved require grid.steps_between(cell, @pavement.gap) == 1 and not @crowd.holds(cell)
  claim @pavement.gap == cell and @pavement.sand == old @pavement.sand
  claim @surges.is_empty() and @spray.fountains.is_empty()
  claim lets_sand_fly(self, old self)
  claim every other in 0..cell_count {
    other == cell
      or other == old @pavement.gap
      or @pavement.slabs[other] == (old @pavement.slabs)[other]
  }

  // The slab arrives with just the wet that it had, and no other slab's changes.
  claim identical(@wet_on(old @pavement.gap), old @wet_on(cell))
  claim every other in 0..cell_count {
    other == cell
      or other == old @pavement.gap
      or identical(@wet_on(other), (old self).wet_on(other))
  }

  gap = @pavement.gap
  if not @pavement.slide(cell, @time) {
    panic("each slab in the line is next to the gap in its turn")
  }

  // It may still be gliding from the last push.
  back = Vector.at(grid.center_of(cell).minus(grid.center_of(gap)))
  @rockers[gap] = Rocker(shift: back + @rockers[cell].shift)
  @rockers[cell] = Rocker()
  @duck.hop_to(cell)

  // The channels have changed, so water that was on its way may no longer have a route.
  @surges.clear()
  @spray.cut_off()
}
