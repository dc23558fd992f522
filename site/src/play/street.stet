// Everything that moves, as one plain value. It knows nothing of the page or the canvas.
import random { Rng }
import ../rules/balance { Weight }
import ../rules/grid { Cell, Point, cell_count }
import ../rules/jets { Jet }
import ../rules/pavement { Pavement }
import ../rules/puddle { Layout, Outlet }
import ../rules/walking { Course }
import ./birds { Duck, Pigeon }
import ./boot { Boot }
import ./cart { Cart, has_wheel_in }
import ./crowd { Crowd, Ground }
import ./happenings { Happening, Refusal }
import ./hold { Hold }
import ./rocker { Rocker }
import ./spray { Patch, SlabPlace, Spray }
import ./vector { Vector }

pub const gap_depth = 60.0
const longest_step = 1.0 / 110.0
const broom_stroke = 50.0
const seeps_a_second = 45.0
const surge_slabs_a_second = 9.0

pub type Tool = boot | cart | slide | broom | call

// Water on its way to a joint. `progress` counts the slabs that it has passed under, and
// `is_by_boot` says that the slab which pumped it bore the boot and nothing else.
pub data Surge { jet: Jet, is_by_boot: Bool, progress: F64 = 0.0 }

pub type Street {
  pub readonly pavement: Pavement,
  pub readonly rockers: List<Rocker> = List.filled(cell_count, Rocker()),
  pub readonly surges: List<Surge> = [],
  pub readonly spray: Spray = Spray(),
  pub readonly time: F64 = 0.0,
  // Where on the ground the player is pointing. Only the cart's tool reaches off the sidewalk.
  pub readonly hand: Vector = Vector { x: 750.0, y: 1750.0 },
  // Where the player is pressing, or last was. The boot's weight goes here, and nowhere else.
  pub readonly pressed_at: Vector = Vector {},
  pub readonly is_pressing: Bool = false,
  pub readonly was_played_on: Bool = false,
  pub readonly tool: Tool = :boot,
  pub readonly boot: Boot = Boot(),
  pub readonly cart: Cart = Cart(),
  pub readonly crowd: Crowd = Crowd(),
  pub readonly pigeon: Pigeon = Pigeon(),
  pub readonly duck: Duck,
  // This only counts while the broom is pressed, and each press begins a new one.
  hold: Hold = Hold(Point {}),
  last_played_at: F64 = 0.0,
  happenings: List<Happening> = [],
  rng: Rng = random.new(7),
}
  // Water that's on its way, or in the air, has an open route back to the slab that pumped it.
  claim every surge in @surges { is_fed(@pavement.slabs, surge.jet.outlet) }
  claim every fountain in @spray.fountains { is_fed(@pavement.slabs, fountain.outlet) }
  // Nobody stands in the gap or is stepping into it, and nobody shares a slab with a wheel.
  claim not @crowd.holds(@pavement.gap)
  claim every cell in 0..cell_count { not (@crowd.holds(cell) and has_wheel_in(@cart, cell)) }
  claim @rockers.size == cell_count
  // A slab has a hinge only while its load is outside the supports that it has now.
  claim every cell in 0..cell_count {
    if @rockers[cell].hinge is some(hinge) {
      @pavement.slabs[cell] is some(found)
        and balance.separates(hinge, found.supports(), @rockers[cell].load)
    }
  }
  // So that the boot treads only where it was pressed, that place moves just with a pressed hand.
  claim if @is_pressing { identical(@pressed_at, @hand) }
  claim every method { @is_pressing or identical(@pressed_at, old @pressed_at) }

spec fn is_fed(layout: Layout, outlet: Outlet) -> Bool {
  puddle.is_connected(layout, outlet.route[0], outlet)
}

spec fn is_flowing(street: Street, outlet: Outlet) -> Bool {
  (any surge in street.surges { surge.jet.outlet == outlet })
    or any fountain in street.spray.fountains { fountain.outlet == outlet }
}

// Any water that has only just started to flow comes from under a slab that's tipped.
spec fn is_only_pumped(now: Street, before: Street) -> Bool {
  every outlet: Outlet {
    if is_flowing(now, outlet) and not is_flowing(before, outlet) {
      now.rockers[outlet.route[0]].hinge is not none
    }
  }
}

// How many jets from this slab are on their way or running.
spec fn jets_from(street: Street, cell: Cell) -> Int {
  street.surges.count(surge => surge.jet.outlet.route[0] == cell)
    + street.spray.fountains.count(fountain => fountain.outlet.route[0] == cell)
}

spec fn has_no_new_water(now: Street, before: Street) -> Bool {
  every outlet: Outlet { not is_flowing(now, outlet) or is_flowing(before, outlet) }
}

// The player's tools can't reach a grain that's still in the air.
spec fn lets_sand_fly(now: Street, before: Street) -> Bool {
  identical(now.time, before.time)
    and pavement.flies_on(now.pavement.surface, before.pavement.surface, before.time)
}

// Each of the cart's four wheels bears 45 kg, the boot 70 while it's down, and each person what
// they weigh. Nothing else counts.
spec fn standing(street: Street) -> [Weight] {
  wheels = street.cart.wheels().map(wheel => Weight { at: wheel.point(), kilograms: 45 })
  boots = if street.boot.is_down() {
    [Weight { at: street.pressed_at.point(), kilograms: 70 }]
  } else {
    []
  }

  wheels + boots + crowd.treading(street.crowd)
}

// The load is where the slab in this cell balances, with just those weights that are in the cell.
spec fn is_load_in(cell: Cell, load: Point, weights: [Weight]) -> Bool {
  opaque
  own = weights
    .filter(weight => grid.cell_at(weight.at) == cell)
    .map(weight => Weight { ..weight, at: weight.at.minus(grid.center_of(cell)) })
  balance.is_balance_point(load, own)
}

spec fn is_weighed(street: Street, cell: Cell, weights: [Weight]) -> Bool {
  cell == street.pavement.gap or is_load_in(cell, street.rockers[cell].load, weights)
}

spec fn is_all_weighed(street: Street) -> Bool {
  every cell in 0..cell_count { is_weighed(street, cell, standing(street)) }
}

// The boot, the cart, the people and the gap haven't moved, and the crew has brought no more sand.
spec fn stands_as(now: Street, before: Street) -> Bool {
  identical((now.cart, now.boot, now.pressed_at), (before.cart, before.boot, before.pressed_at))
    and crowd.stands_as(now.crowd, before.crowd)
    and now.pavement.gap == before.pavement.gap
    and now.pavement.sand == before.pavement.sand
}

// The cell is in line with the gap, and no wheel or person is anywhere on that line, or in the gap.
spec fn is_clear_to_push(street: Street, pushed: Cell) -> Bool {
  gap = street.pavement.gap
  is_blocked = any wheel in street.cart.wheels() {
    grid.cell_at(wheel.point()) is some(cell) and grid.is_in_line(cell, gap, pushed)
  }

  is_held = any cell in 0..cell_count {
    street.crowd.holds(cell) and grid.is_in_line(cell, gap, pushed)
  }

  grid.is_in_line(pushed, gap, pushed) and not is_blocked and not is_held
}

pub fn Street.new(take pavement: Pavement) -> Street {
  Street { duck: Duck(pavement.gap), pavement }
}

// The same place, at the height of whatever there is to stand on.
pub fn Street.ground(self, at: Vector) -> Vector {
  cell = grid.cell_at(at.point()) else return Vector { ..at, z: 0.0 }
  if cell == @pavement.gap { return Vector { ..at, z: -gap_depth } }
  Vector { ..at, z: @rockers[cell].height_at(at - Vector.at(grid.center_of(cell))) }
}

// The wet belongs to the slab and not to its cell, so it goes wherever the slab does.
pub fn Street.wet_on(self, cell: Cell) -> List<Patch> {
  if @pavement.slabs[cell] is some(found) { @spray.patches_on(found.id) } else { [] }
}

fn Street.slab_places(self) -> List<SlabPlace> {
  var places = List<SlabPlace>()
  for cell in 0..cell_count {
    id = @pavement.slabs[cell]?.id else continue
    places.push(SlabPlace { id, middle: Vector.at(grid.center_of(cell)) + @rockers[cell].shift })
  }

  places
}

// The boot finishes its step where it was let go, and only then follows the hand.
pub fn Street.tool_place(self) -> Vector {
  if @boot.is_stepping() { @pressed_at } else { @hand }
}

// The cell that's nearest to the hand.
pub fn Street.cell_in_hand(self) -> Cell {
  grid.cell_at(grid.nearest_on_sidewalk(@hand.point())) else panic("that's on the sidewalk")
}

// Every tool reaches the whole sidewalk, and the cart's also reaches the cobbles at the west end.
fn Tool.nearest_in_reach(self, at: Vector) -> Vector {
  nearest = Vector.at(grid.nearest_on_sidewalk(at.point()))
  if self != :cart or at.point().x >= 0 { return nearest }
  Vector { ..nearest, x: max(at.x.round(), cart.parking_x) }
}

pub fn Street.point_at(edit self, at: Vector) {
  claim @pavement.slabs == old @pavement.slabs and @pavement.sand == old @pavement.sand
  claim has_no_new_water(self, old self)
  claim lets_sand_fly(self, old self)

  goal = @tool.nearest_in_reach(at)
  if @is_pressing and @tool == :broom { @sweep_to(goal) }
  @hand = goal
  if @is_pressing { @pressed_at = goal }
  if @is_pressing and @tool == :cart { @lead_cart() }
}

fn Street.lead_cart(edit self) {
  @last_played_at = @time
  if @hand.x < 0.0 { @cart.send_home() } else { @cart.send_to(@hand) }
}

// Changing tools ends the press that the last one was making.
pub fn Street.pick_up(edit self, tool: Tool) {
  claim identical(@pavement, old @pavement) and has_no_new_water(self, old self)

  @tool = tool
  @hand = tool.nearest_in_reach(@hand)
  @is_pressing = false
  @lift_boot()
}

pub fn Street.press(edit self) {
  // No slab is ever pulled from under a wheel, or pushed onto one that's in the gap.
  claim every wheel in old @cart.wheels() {
    if grid.cell_at(wheel.point()) is some(cell) {
      @pavement.slabs[cell] == (old @pavement.slabs)[cell]
    }
  }

  // Nor is one pulled from under a foot, or from where a foot is about to come down.
  claim every cell in 0..cell_count {
    if old @crowd.holds(cell) { @pavement.slabs[cell] == (old @pavement.slabs)[cell] }
  }

  claim @pavement.sand == old @pavement.sand and has_no_new_water(self, old self)
  claim lets_sand_fly(self, old self)

  @is_pressing = true
  @pressed_at = @hand
  @was_played_on = true
  @last_played_at = @time
  match @tool {
    :boot => @stamp()
    :cart => @lead_cart()
    :slide => @push_slabs()
    :broom => @hold = Hold(@hand.point())
    :call => @call_someone()
  }
}

pub fn Street.release(edit self) {
  claim identical(@pavement, old @pavement) and has_no_new_water(self, old self)

  @is_pressing = false
}

pub fn Street.lift_boot(edit self) { @boot = Boot() }

fn Street.stamp(edit self) {
  @boot.stamp()
  if @cell_in_hand() == @pavement.gap and @duck.trip.is_over() {
    @duck.hop_to(@pavement.gap)
    @happenings.push(:squeaked_duck)
  }
}

// The walk that a call would start.
pub fn Street.course_in_hand(self) -> Course { Course.through(@cell_in_hand(), @hand.point().x) }

fn Street.call_someone(edit self) {
  coming = @crowd.call(@course_in_hand(), @pavement.gap, @cart)
  @happenings.push(if coming is some(who) { :called(who) } else { :refused(:too_busy) })
}

// However fast the pointer moves, the broom covers all the ground between.
fn Street.sweep_to(edit self, goal: Vector) {
  if @hand != goal { @hold.move_to(goal.point()) }
  var at = @hand
  while at != goal {
    next = at.toward(goal, broom_stroke)
    @pavement.sweep(at.point(), next.point(), @time)
    at = next
  }
}

fn Street.hold_broom(edit self, seconds: F64) {
  spec held = old @cell_in_hand()
  claim pavement.is_only_built_up(@pavement, old @pavement, held)
  claim identical(@pavement, old @pavement)
    or pavement.is_nearest_taken(
      @pavement.surface,
      old @pavement.surface,
      held,
      @hand.point(),
      @time,
    )

  claim has_no_new_water(self, old self)
  claim every cell in 0..cell_count { jets_from(self, cell) <= jets_from(old self, cell) }

  @hold.advance(seconds, @hand.point())
  cell = @cell_in_hand()
  if cell == @pavement.gap or not @hold.is_grain_due() { return }

  has_brushed = @brush_under(cell)
  found = @pavement.slabs[cell] else panic("only the gap is empty")
  if has_brushed {
    @hold.count_grain()
    @happenings.push(:brushed(@hold.grains, found))
  } else if @hold.grains == 0 {
    @happenings.push(:refused(if found.is_wobbly() { :no_sand_in_reach } else { :firm_already }))
  }

  if not has_brushed or not found.is_wobbly() { @hold.end() }
}

// A corner that comes up may prop the slab, and may dam water that's on its way or in the air.
fn Street.brush_under(edit self, cell: Cell) -> Bool {
  claim pavement.is_only_built_up(@pavement, old @pavement, cell)
  claim if result {
    pavement.is_nearest_taken(@pavement.surface, old @pavement.surface, cell, @hand.point(), @time)
  } else {
    identical(@pavement, old @pavement)
  }

  // Just the water that still has a route flows on.
  claim every outlet: Outlet {
    is_flowing(self, outlet) == (is_flowing(old self, outlet) and is_fed(@pavement.slabs, outlet))
  }

  claim every other in 0..cell_count { jets_from(self, other) <= jets_from(old self, other) }

  if not @pavement.brush_under(cell, @hand.point(), @time) { return false }
  supports = @pavement.slabs[cell]?.supports() else panic("a grain went under it")
  @rockers[cell].settle_on(supports)
  drop_blocked(edit @surges, @pavement.slabs)
  @spray.cut_off_blocked(@pavement.slabs)
  true
}

fn drop_blocked(edit surges: List<Surge>, layout: Layout) {
  claim identical(surges, old surges.filter(surge => surge.jet.outlet.is_still_open(layout)))
  claim every cell in 0..cell_count {
    surges.count(surge => surge.jet.outlet.route[0] == cell)
      <= old surges.count(surge => surge.jet.outlet.route[0] == cell)
  }

  surges.retain(surge => surge.jet.outlet.is_still_open(layout))
}

// The slabs that a press on this cell would push. The arrows are drawn from it.
pub fn Street.pushed_from(self, pushed: Cell) -> List<Cell> {
  claim every cell in 0..cell_count {
    result.has(cell)
      == (is_clear_to_push(self, pushed)
        and cell != @pavement.gap
        and grid.is_in_line(cell, @pavement.gap, pushed))
  }

  line = @pavement.slabs_to_gap(pushed)
  if @refusal_to_push(line) is none { line } else { [] }
}

// Why this line of slabs can't move toward the gap, or none if it can.
fn Street.refusal_to_push(self, line: [Cell]) -> Refusal? {
  if line.is_empty() { return :out_of_line }
  under_wheels = @cart.wheels().filter_map(wheel => grid.cell_at(wheel.point()))
  if under_wheels.any(cell => cell == @pavement.gap or line.has(cell)) { return :blocked_by_cart }
  if line.any(cell => @crowd.holds(cell)) { return :blocked_by_person }
  none
}

fn Street.push_slabs(edit self) {
  spec pushed = old @cell_in_hand()
  spec was_gap = old @pavement.gap
  claim if is_clear_to_push(old self, pushed) {
    @pavement.gap == pushed
  } else {
    identical(@pavement, old @pavement)
  }

  claim every cell in 0..cell_count {
    grid.is_in_line(cell, was_gap, pushed) or @pavement.slabs[cell] == (old @pavement.slabs)[cell]
  }

  claim @pavement.sand == old @pavement.sand and has_no_new_water(self, old self)
  claim lets_sand_fly(self, old self)

  (line, gap) = (@pavement.slabs_to_gap(@cell_in_hand()), @pavement.gap)
  if @refusal_to_push(line) is some(refusal) {
    @happenings.push(:refused(refusal))
    return
  }

  before = @pavement.slabs[line[0]] else panic("only the gap is empty")
  for cell in line { @slide(cell) }
  @happenings.push(:slid(before, @pavement.slabs[gap] else panic("the gap was filled")))
}

fn Street.slide(edit self, cell: Cell) {
  proved require grid.steps_between(cell, @pavement.gap) == 1 and not @crowd.holds(cell)
  claim @pavement.gap == cell and @pavement.sand == old @pavement.sand
  claim @surges.is_empty() and @spray.fountains.is_empty()
  claim lets_sand_fly(self, old self)
  claim every other in 0..cell_count {
    other == cell
      or other == old @pavement.gap
      or @pavement.slabs[other] == (old @pavement.slabs)[other]
  }

  // The slab arrives with just the wet that it had, and no other slab's changes.
  claim identical(@wet_on(old @pavement.gap), old @wet_on(cell))
  claim every other in 0..cell_count {
    other == cell
      or other == old @pavement.gap
      or identical(@wet_on(other), (old self).wet_on(other))
  }

  gap = @pavement.gap
  if not @pavement.slide(cell, @time) {
    panic("each slab in the line is next to the gap in its turn")
  }

  // It may still be gliding from the last push.
  back = Vector.at(grid.center_of(cell).minus(grid.center_of(gap)))
  @rockers[gap] = Rocker(shift: back + @rockers[cell].shift)
  @rockers[cell] = Rocker()
  @duck.hop_to(cell)

  // The channels have changed, so water that was on its way may no longer have a route.
  @surges.clear()
  @spray.cut_off()
}

// Lets time pass, and returns all that has happened since the last call.
pub fn Street.advance(edit self, seconds: F64) -> List<Happening> {
  // The page asks for a tenth of a second at most, and nothing is weighed if no time passes.
  claim if 1e-9 <= seconds <= 1e9 { is_all_weighed(self) }
  claim @pavement.sand == old @pavement.sand and @pavement.gap == old @pavement.gap

  steps = (seconds / longest_step).ceil()
  prove if 1e-9 <= seconds <= 1e9 { steps.to_int_clamped() > 0 }
  for done in 0..steps.to_int_clamped() {
    invariant done == 0 or is_all_weighed(self)

    @step(seconds / steps)
  }

  replace(edit @happenings, [])
}

fn Street.step(edit self, seconds: F64) {
  claim is_all_weighed(self) and is_only_pumped(self, old self)

  // A level slab gains no jet, even at a joint where it has one running already.
  claim every cell in 0..cell_count {
    @rockers[cell].hinge is not none or jets_from(self, cell) <= jets_from(old self, cell)
  }

  claim @pavement.sand == old @pavement.sand and @pavement.gap == old @pavement.gap

  seeps_before = (@time * seeps_a_second).floor()
  @time += seconds
  if (@time * seeps_a_second).floor() > seeps_before { @pavement.seep() }
  if @is_pressing and @tool == :broom { @hold_broom(seconds) }

  (was_down, surges_before) = (@boot.is_down(), @surges.size)
  @boot.advance(seconds, @is_pressing and @tool == :boot)
  @move_traffic(seconds)
  weights = @weights()
  for cell in 0..cell_count {
    invariant every done in 0..cell { is_weighed(self, done, weights) }
    invariant every outlet: Outlet {
      if is_flowing(self, outlet) and not is_flowing(old self, outlet) {
        outlet.route[0] < cell and @rockers[outlet.route[0]].hinge is not none
      }
    }

    invariant every other in 0..cell_count {
      (other < cell and @rockers[other].hinge is not none)
        or jets_from(self, other) <= jets_from(old self, other)
    }

    @load_slab(cell, weights)
    if @rockers[cell].advance(seconds) is some(speed) { @happenings.push(:knocked(cell, speed)) }
  }

  if @boot.is_down() and not was_down and @surges.size == surges_before { @explain_dud() }
  @advance_surges(seconds)
  @spray.advance(seconds, @slab_places(), edit @rng)
  @duck.advance(seconds)
  @pigeon.advance(seconds, @pavement.gap, weights.map(weight => Vector.at(weight.at)))
}

fn Street.move_traffic(edit self, seconds: F64) {
  if @crowd.walkers.is_empty() {
    @cart.advance(seconds)
    return
  }

  var rolled = @cart
  rolled.advance(seconds)
  if not @crowd.is_in_way(@cart, rolled) { @cart = rolled }
  gliding = grid.cells().filter(cell => @rockers[cell].shift != Vector {})
  tipped = grid.cells().filter(cell => @rockers[cell].hinge is not none)
  seconds_left_alone = @time - @last_played_at
  ground = Ground { gap: @pavement.gap, cart: @cart, gliding, tipped, seconds_left_alone }
  for crossing in @crowd.advance(seconds, ground) { @happenings.push(:crossed(crossing)) }
}

// The boot has just come down, and pumped nothing.
fn Street.explain_dud(edit self) {
  cell = grid.cell_at(@pressed_at.point()) else panic("the boot stays on the sidewalk")
  if cell == @pavement.gap { return }
  @happenings.push(if @rockers[cell].hinge is none { :stood_firm } else { :ran_dry })
}

// All that's standing on the sidewalk, measured from its corner.
fn Street.weights(self) -> List<Weight> {
  claim result == standing(self)

  var weights = @cart.wheels().map(at => Weight { at: at.point(), kilograms: cart.wheel_kilograms })
  if @boot.is_down() {
    weights.push(Weight { at: @pressed_at.point(), kilograms: boot.kilograms })
  }

  weights + @crowd.weights()
}

fn Street.load_slab(edit self, cell: Cell, all_weights: [Weight]) {
  claim is_weighed(self, cell, all_weights) and stands_as(self, old self)
  claim every outlet: Outlet {
    if is_flowing(self, outlet) and not is_flowing(old self, outlet) {
      outlet.route[0] == cell and @rockers[cell].hinge is not none
    }
  }

  claim every other in 0..cell_count {
    (other == cell and @rockers[cell].hinge is not none)
      or jets_from(self, other) == jets_from(old self, other)
  }

  claim every other in 0..cell_count {
    other == cell or identical(@rockers[other], (old @rockers)[other])
  }

  weights = all_weights
    .filter(weight => grid.cell_at(weight.at) == cell)
    .map(weight => Weight { ..weight, at: weight.at.minus(grid.center_of(cell)) })

  // A bare slab rests on its middle heap, which no jet can reach, so it needs no weighing again.
  if weights.is_empty() and @rockers[cell].load == Point {} { return }

  supports = @pavement.slabs[cell]?.supports() else return
  if @rockers[cell].bear(supports, weights) {
    is_by_boot = weights.size == 1 and @boot.is_down() and grid.cell_at(@pressed_at.point()) == cell
    for jet in @pavement.squeeze(cell, weights, edit @rng) {
      @surges.push(Surge { jet, is_by_boot })
    }
  }
}

// A surge lifts each slab that it passes under, and then comes up through its joint.
fn Street.advance_surges(edit self, seconds: F64) {
  claim stands_as(self, old self) and puddle.is_worn_from(@pavement.slabs, old @pavement.slabs)
  claim has_no_new_water(self, old self)
  claim every cell in 0..cell_count { jets_from(self, cell) == jets_from(old self, cell) }
  claim every cell in 0..cell_count {
    @rockers[cell].load == (old @rockers)[cell].load
      and @rockers[cell].hinge == (old @rockers)[cell].hinge
  }

  for surge in replace(edit @surges, []) {
    route = surge.jet.outlet.route
    progress = surge.progress + surge_slabs_a_second * seconds
    reached = route.get(progress.to_int_clamped()) else {
      @erupt(surge.jet, surge.is_by_boot)
      continue
    }

    if progress.floor() > surge.progress.floor() { @rockers[reached].heave(surge.jet.drops) }
    @surges.push(Surge { ..surge, progress })
  }
}

fn Street.erupt(edit self, jet: Jet, is_by_boot: Bool) {
  proved require is_fed(@pavement.slabs, jet.outlet)
  claim stands_as(self, old self) and puddle.is_worn_from(@pavement.slabs, old @pavement.slabs)
  claim identical(@rockers, old @rockers)
  claim crowd.is_soaked_by(jet.outlet.position(), @crowd, old @crowd)
  claim every cell in 0..cell_count {
    jets_from(self, cell)
      == jets_from(old self, cell) + if cell == jet.outlet.route[0] { 1 } else { 0 }
  }

  claim every outlet: Outlet {
    is_flowing(self, outlet) == (outlet == jet.outlet or is_flowing(old self, outlet))
  }

  @pavement.scour(jet, @time, edit @rng)
  @spray.squirt(jet, @slab_places(), edit @rng)
  @happenings.push(:squirted(jet))
  for who in @crowd.soak(jet.outlet.position()) { @happenings.push(:soaked(who, is_by_boot)) }
  if @pigeon.soak(Vector.at(jet.outlet.position())) { @happenings.push(:soaked_pigeon) }
}
