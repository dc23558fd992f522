// The whole sidewalk. Only the functions in this file can move its sand, water or slabs.
import random { Rng }
import ./balance { Weight }
import ./grid { Cell, Point, Side, cell_count }
import ./jets { Jet }
import ./puddle { Layout, heap_at }
import ./slab { Slab, Spot }

// A grain that a jet threw from the joint at `origin`. It counts as being on the surface from then
// on, though it only comes down on `at` at the time `lands_at`.
pub data Grain { at: Point, origin: Point, thrown_at: F64, lands_at: F64 }
  where grid.is_on_sidewalk(at)

pub fn Grain.has_landed(self, time: F64) -> Bool { @lands_at <= time }

fn Grain.lies_in(self, cell: Cell, time: F64) -> Bool {
  @has_landed(time) and grid.cell_at(@at) == cell
}

// Just as many grains are in the air as before, on their way to each place.
pub spec fn flies_on(now: [Grain], before: [Grain], time: F64) -> Bool {
  every point: Point {
    now.count(grain => not grain.has_landed(time) and grain.at == point)
      == before.count(grain => not grain.has_landed(time) and grain.at == point)
  }
}

pub type Pavement {
  pub readonly slabs: Layout,
  pub readonly gap: Cell,
  pub readonly surface: List<Grain>,
  // How many grains the crew put down.
  pub readonly sand: Int,
}
  // Each grain is either under a slab or on the surface.
  claim @slabs.sum(grains_under) + @surface.size == @sand
  // The crew ran exactly one slab short.
  claim every cell in 0..cell_count { (@slabs[cell] is none) == (cell == @gap) }
  // No slab ever loses the heap in its middle, so one that nothing stands on lies level.
  claim every place in @slabs { is_bedded(place) }

fn is_bedded(place: Slab?) -> Bool {
  claim if place is some(found) { result == found.supports().has(Point {}) }

  not (place is some(found) and found.is_hollow(:middle))
}

pub proof fn a_bare_slab_lies_level(paved: Pavement, cell: Cell) {
  claim if paved.slabs[cell] is some(found) {
    balance.tip(found.supports(), balance.load_of([])) is none
  }
}

fn grains_under(place: Slab?) -> Int {
  if place is some(found) { found.grains() } else { 0 }
}

// This is none unless exactly one slab is missing, and each of the rest has a support in its
// middle.
pub fn Pavement.of(take slabs: Layout) -> Pavement? {
  claim (result is not none) == (slabs.count(place => place is none) == 1 and slabs.all(is_bedded))
  claim if result is some(paved) { paved.slabs == slabs and paved.surface.is_empty() }

  if not slabs.all(is_bedded) { return none }
  gap = try slabs.find_where(place => place is none)
  if slabs.find_last_where(place => place is none) != gap { return none }
  sand = slabs.sum(grains_under)
  Pavement { slabs, gap, surface: [], sand }
}

pub fn Pavement.buried(self) -> Int {
  claim result + @surface.size == @sand

  @slabs.sum(grains_under)
}

pub fn Pavement.wobbly_count(self) -> Int {
  @slabs.count(place => place is some(found) and found.is_wobbly())
}

// Every slab, every heap and every grain on the surface is just where it was.
pub spec fn only_water_differs(now: Pavement, before: Pavement) -> Bool {
  now.gap == before.gap
    and now.sand == before.sand
    and identical(now.surface, before.surface)
    and every cell in 0..cell_count {
      now.slabs[cell]?.id == before.slabs[cell]?.id
        and now.slabs[cell]?.heaps == before.slabs[cell]?.heaps
    }
}

// Stands the weights on a slab. If that tips it, this takes water from under it, and returns the
// jets in which that water comes up.
pub fn Pavement.squeeze(edit self, cell: Cell, weights: [Weight], edit rng: Rng) -> List<Jet> {
  claim every jet in result { puddle.is_connected(old @slabs, cell, jet.outlet) }
  claim result.is_empty()
    or (old @slabs[cell] is some(before)
      and balance.tip(before.supports(), balance.load_of(weights)) is not none)

  // A slab that tips does squirt, if it has a few drops under it and they have a way out.
  claim if old @slabs[cell] is some(before)
      and balance.tip(before.supports(), balance.load_of(weights)) is not none
      and before.water >= 4 {
    result.is_empty() == puddle.outlets(old @slabs, cell).is_empty()
  }

  claim if old @slabs[cell] is some(before) {
    @slabs[cell] is some(after) and before.water - after.water == result.sum(jet => Int(jet.drops))
  }

  claim every other in 0..cell_count { other == cell or @slabs[other] == (old @slabs)[other] }
  claim only_water_differs(self, old self) and puddle.is_worn_from(@slabs, old @slabs)

  pressed = @slabs[cell] else return []
  load = balance.load_of(weights)
  hinge = balance.tip(pressed.supports(), load) else return []
  drops = jets.drops_pumped(pressed.water, hinge.overhang(load))
  squirts = jets.share(drops, puddle.outlets(@slabs, cell), hinge, edit rng)
  @slabs[cell] = Slab { ..pressed, water: pressed.water - squirts.sum(jet => Int(jet.drops)) }
  squirts
}

// A drop soaks back from the wet ground into every slab's hollows, if they have room.
pub fn Pavement.seep(edit self) {
  claim only_water_differs(self, old self) and puddle.is_worn_from(@slabs, old @slabs)

  for cell in 0..cell_count { @seep_under(cell) }
}

fn Pavement.seep_under(edit self, cell: Cell) {
  if edit @slabs[cell] is some(found) { found.water = min(found.water + 1, found.capacity()) }
}

// A jet carries grains up from beside its joint, and scatters them around it.
pub fn Pavement.scour(edit self, jet: Jet, time: F64, edit rng: Rng) {
  claim @sand == old @sand and @gap == old @gap
  claim every cell in 0..cell_count {
    @slabs[cell]?.id == (old @slabs)[cell]?.id and @slabs[cell]?.water == (old @slabs)[cell]?.water
  }

  // No heap grows, and only those that line the jet's own joint shrink.
  claim puddle.is_worn_from(@slabs, old @slabs)
  claim every cell in 0..cell_count {
    every spot: Spot {
      jets.lines_joint(jet.outlet, cell, spot)
        or heap_at(@slabs, cell, spot) == heap_at(old @slabs, cell, spot)
    }
  }

  // It takes a grain for every six drops, unless the joint runs out of sand first.
  claim old @surface.size <= @surface.size <= old @surface.size + jet.drops / 6
  claim @surface.size == old @surface.size + jet.drops / 6
    or jets.is_washed_clean(@slabs, jet.outlet)

  // The grains that were already on the surface stay put, and the new ones land near the joint.
  claim every i, grain in old @surface { identical(@surface[i], grain) }
  claim every i in old @surface.size..@surface.size {
    @surface[i].origin == jet.outlet.position() and jets.is_near(@surface[i].at, @surface[i].origin)
  }

  for _ in 0..jet.grains() {
    (cell, spot) = jets.heap_to_scour(@slabs, jet.outlet) else return

    // Grains that are thrown together take different times to come down.
    lands_at = time + 0.6 + 0.09 * F64(@surface.size % 7)
    (at, origin) = (jet.landing(edit rng), jet.outlet.position())
    @wash_out(cell, spot, Grain { at, origin, thrown_at: time, lands_at })
  }
}

fn Pavement.wash_out(edit self, cell: Cell, spot: Spot, take grain: Grain) {
  proved require spot != :middle

  if edit @slabs[cell] is some(found) {
    found.heaps[Int(spot)] -= 1
    @surface.push(grain)
  }
}

// Slides a slab into the gap, if it's next to it. The slab drags its own sand and water along, and
// is packed with the sand that was lying in the gap, as far as it has room.
pub fn Pavement.slide(edit self, cell: Cell, time: F64) -> Bool {
  claim result == (grid.steps_between(cell, old @gap) == 1)
  claim if result {
    @gap == cell
      and old @slabs[cell] is some(before)
      and @slabs[old @gap] is some(after)
      and is_packed_with(after, before, grains_in(old @surface, old @gap, time))
  }

  // The grains on top of it ride along, and those on other slabs stay where they are.
  claim if result {
    every point: Point {
      if grid.cell_at(point) == cell {
        grains_at(@surface, point, time) == 0
          and grains_at(
            @surface,
            point.minus(grid.center_of(cell)).plus(grid.center_of(old @gap)),
            time,
          ) >= grains_at(old @surface, point, time)
      } else {
        grid.cell_at(point) == old @gap
          or grains_at(@surface, point, time) == grains_at(old @surface, point, time)
      }
    }
  }

  claim flies_on(@surface, old @surface, time)
  claim if not result { identical(self, old self) }
  claim every other in 0..cell_count {
    other == cell or other == old @gap or @slabs[other] == (old @slabs)[other]
  }

  claim @sand == old @sand

  if grid.steps_between(cell, @gap) != 1 { return false }
  var moved = replace(edit @slabs[cell], none) else panic("only the gap is empty")
  pack(edit moved, edit @surface, @gap, time)
  carry(edit @surface, cell, @gap, time)
  @slabs[@gap] = moved
  @gap = cell
  true
}

// It's the same slab, with the same water and no heap lower, and it took all the sand that would
// fit.
pub spec fn is_packed_with(after: Slab, before: Slab, grains: Int) -> Bool {
  after.id == before.id
    and after.water == before.water
    and after.grains() == min(before.grains() + grains, 9 * slab.full_heap)
    and every spot: Spot { after.heap(spot) >= before.heap(spot) }
}

pub spec fn grains_in(surface: [Grain], cell: Cell, time: F64) -> Int {
  surface.count(grain => grain.has_landed(time) and grid.cell_at(grain.at) == cell)
}

pub spec fn grains_at(surface: [Grain], point: Point, time: F64) -> Int {
  surface.count(grain => grain.has_landed(time) and grain.at == point)
}

fn pack(edit packed: Slab, edit surface: List<Grain>, cell: Cell, time: F64) {
  claim flies_on(surface, old surface, time)
  claim packed.grains() + surface.size == old packed.grains() + old surface.size
  claim is_packed_with(packed, old packed, grains_in(old surface, cell, time))
  claim every point: Point {
    grid.cell_at(point) == cell
      or grains_at(surface, point, time) == grains_at(old surface, point, time)
  }

  while surface.find_last_where(grain => grain.lies_in(cell, time)) is some(index) {
    invariant packed.grains() + grains_in(surface, cell, time)
      == old packed.grains() + grains_in(old surface, cell, time)

    spot = packed.neediest_spot() else return
    _ = surface.swap_remove(index)
    packed.heaps[Int(spot)] += 1
  }
}

fn carry(edit surface: List<Grain>, from: Cell, to: Cell, time: F64) {
  shift = grid.center_of(to).minus(grid.center_of(from))
  for edit grain in surface {
    if grain.lies_in(from, time) { grain = Grain { ..grain, at: grain.at.plus(shift) } }
  }
}

// The slabs that move when `cell` is pushed toward the gap, starting with the one next to it. There
// are none unless the two share a row or a column.
pub fn Pavement.slabs_to_gap(self, cell: Cell) -> List<Cell> {
  claim every other in 0..cell_count {
    result.has(other) == (other != @gap and grid.is_in_line(other, @gap, cell))
  }

  claim result.is_empty() or result.last() == cell
  claim every i, next in result {
    grid.steps_between(next, if i == 0 { @gap } else { result[i - 1] }) == 1
  }

  for tried, side in Side.all {
    invariant every earlier in Side.all[..tried] { steps_along(@gap, earlier, cell) <= 0 }

    var line = List<Cell>()
    while grid.neighbor(line.last() else @gap, side) is some(next) {
      invariant line.is_empty() or steps_along(@gap, side, line[line.size - 1]) == line.size
      invariant every other in 0..cell_count {
        line.has(other) == (1 <= steps_along(@gap, side, other) <= line.size)
      }

      invariant not line.has(cell)

      line.push(next)
      if next == cell { return line }
    }
  }

  []
}

// How many steps toward one side lead from a cell to another. It isn't positive if none do.
spec fn steps_along(from: Cell, side: Side, to: Cell) -> Int {
  (east, south) = (grid.column_of(to) - grid.column_of(from), grid.row_of(to) - grid.row_of(from))
  match side {
    :north if east == 0 => -south
    :east if south == 0 => east
    :south if east == 0 => south
    :west if south == 0 => -east
    else => 0
  }
}

pub const broom_reach = 260.0

// One short stroke of a broom, which takes along the grains within its reach and bunches them up.
// It passes over any that have dropped into the gap, and under any that are still in the air.
pub fn Pavement.sweep(edit self, from: Point, to: Point, time: F64) {
  claim flies_on(@surface, old @surface, time)
  claim @slabs == old @slabs and @surface.size == old @surface.size and @sand == old @sand
  claim every i, grain in old @surface {
    if grid.cell_at(grain.at) == @gap or grain.at.minus(from).length() > broom_reach {
      identical(@surface[i], grain)
    }
  }

  gap = @gap
  for edit grain in @surface {
    if not grain.has_landed(time) { continue }
    offset = grain.at.minus(from)
    if offset.length() > broom_reach or grid.cell_at(grain.at) == gap { continue }
    bunched = Point { x: offset.x - offset.x / 90 * 4, y: offset.y - offset.y / 60 * 4 }
    grain = Grain { ..grain, at: settle(grid.nearest_on_sidewalk(to.plus(bunched)), gap) }
  }
}

// A grain that's pushed over the edge of the gap rolls halfway to its middle.
fn settle(point: Point, gap: Cell) -> Point {
  if grid.cell_at(point) != gap { return point }
  middle = grid.center_of(gap)
  Point { x: (point.x + middle.x) / 2, y: (point.y + middle.y) / 2 }
}

// Puts one grain from on top of a wobbly slab under it, where a grain from the gap would go. It's
// the nearest that the broom can reach on that slab. Returns false if none can go.
pub fn Pavement.brush_under(edit self, cell: Cell, broom: Point, time: F64) -> Bool {
  claim result
    == (old @slabs[cell] is some(before)
      and before.is_wobbly()
      and any grain in old @surface { is_at_hand(grain, cell, broom, time) })

  claim if not result { identical(self, old self) }
  claim if result {
    is_nearest_taken(@surface, old @surface, cell, broom, time)
      and old @slabs[cell] is some(before)
      and @slabs[cell] is some(after)
      and is_corner_raised(after, before)
  }

  claim is_only_built_up(self, old self, cell)

  var mended = @slabs[cell] else return false
  if not mended.is_wobbly() { return false }
  index = nearest_grain(@surface, cell, broom, time) else return false
  spot = mended.neediest_spot() else panic("a wobbly slab has a hollow corner")
  _ = @surface.remove(index)
  mended.heaps[Int(spot)] += 1
  @slabs[cell] = mended
  true
}

fn nearest_grain(surface: [Grain], cell: Cell, broom: Point, time: F64) -> Int? {
  claim is_nearest(result, surface, cell, broom, time)

  var nearest: Int? = none, least = 0
  for index, grain in surface {
    invariant is_nearest(nearest, surface[..index], cell, broom, time)
    invariant if nearest is some(i) { least == squared_distance(surface[i].at, broom) }

    offset = grain.at.minus(broom)
    if not grain.lies_in(cell, time) or offset.length() > broom_reach { continue }
    if nearest is none or offset.dot(offset) < least {
      nearest = index
      least = offset.dot(offset)
    }
  }

  nearest
}

// The grain has come down on top of this cell, and isn't out of the broom's reach.
spec fn is_at_hand(grain: Grain, cell: Cell, broom: Point, time: F64) -> Bool {
  grain.lands_at <= time
    and grid.cell_at(grain.at) == cell
    and not (grain.at.minus(broom).length() > 260.0)
}

spec fn squared_distance(a: Point, b: Point) -> Int {
  (a.x - b.x) * (a.x - b.x) + (a.y - b.y) * (a.y - b.y)
}

// It's the position of a grain at hand that no other is nearer than, or none if none is at hand.
spec fn is_nearest(found: Int?, surface: [Grain], cell: Cell, broom: Point, time: F64) -> Bool {
  i = found else return not surface.any(grain => is_at_hand(grain, cell, broom, time))
  0 <= i < surface.size and is_at_hand(surface[i], cell, broom, time) and every other in surface {
    not is_at_hand(other, cell, broom, time)
      or squared_distance(surface[i].at, broom) <= squared_distance(other.at, broom)
  }
}

// One grain has gone, which was the nearest of those at hand, and the rest are just as they were.
pub spec fn is_nearest_taken(
  now: [Grain],
  before: [Grain],
  cell: Cell,
  broom: Point,
  time: F64,
) -> Bool {
  any i in 0..before.size {
    is_nearest(i, before, cell, broom, time) and identical(now, before[..i] + before[i + 1..])
  }
}

// The tallest of the hollow corners has one more grain, and every other heap is as it was.
spec fn is_corner_raised(after: Slab, before: Slab) -> Bool {
  any raised: Spot {
    raised.is_corner() and before.heap(raised) < 12 and every spot: Spot {
      after.heap(spot) == before.heap(spot) + (if spot == raised { 1 } else { 0 })
        and not (spot.is_corner() and before.heap(raised) < before.heap(spot) < 12)
    }
  }
}

// No heap anywhere is lower, and no other slab has changed.
pub spec fn is_only_built_up(now: Pavement, before: Pavement, cell: Cell) -> Bool {
  now.gap == before.gap and now.sand == before.sand and every other in 0..cell_count {
    (other == cell or now.slabs[other] == before.slabs[other]) and every spot: Spot {
      heap_at(now.slabs, other, spot) >= heap_at(before.slabs, other, spot)
    }
  }
}
