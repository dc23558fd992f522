// Everyone who's walking by. Wayfinding proposes each step, and this decides if it may be taken.
import ../rules/balance { Weight }
import ../rules/grid { Cell, Point, cell_count }
import ../rules/walking { Course }
import ./cart { Cart, has_wheel_in }
import ./walker { Passerby, Step, Walker }
import ./wayfinding { Surroundings }

const most_at_once = 3

// People who keep dodging each other are never stuck, and might go on for ever. So this long after
// the player last did anything, they give up, which leaves them time to be gone within 30 seconds.
const longest_stay_seconds = 20.0

// What the people need to know about the street.
pub data Ground {
  gap: Cell,
  cart: Cart,
  gliding: List<Cell> = [],
  tipped: List<Cell> = [],
  seconds_left_alone: F64 = 0.0,
}

// Someone has stepped off the far end.
pub data Crossing { who: Passerby, is_dry: Bool, was_tipped: Bool }

pub type Crowd {
  // They're in the order that they were called, and stay until they're out of sight.
  pub readonly walkers: List<Walker> = [],
  pub readonly soaked: Size = 0,
  pub readonly dry: Size = 0,
  called: Size = 0,
}
  // No two share a slab, or even step toward the same one.
  claim every cell in 0..cell_count { @walkers.count(walker => walker.holds(cell)) <= 1 }
  // Nobody is counted twice: each call adds one to the counts at most.
  claim @soaked + @dry + @walkers.count(walker => not walker.is_counted) <= @called

// A shopper weighs 60 kg, a courier 90 and a child 30, all of it on the foot last put down.
pub spec fn treading(crowd: Crowd) -> [Weight] {
  crowd.walkers.map(walker => Weight {
    at: walker.last.at,
    kilograms: match walker.who {
      :shopper => 60
      :courier => 90
      :child => 30
    },
  })
}

// Everyone has their feet just where they had them.
pub spec fn stands_as(now: Crowd, before: Crowd) -> Bool {
  treading(now) == treading(before)
    and every cell in 0..cell_count { now.holds(cell) == before.holds(cell) }
}

// The foot that's down is on a slab, and less than 450 mm from the jet.
spec fn is_caught(walker: Walker, jet: Point) -> Bool {
  (east, south) = (walker.last.at.x - jet.x, walker.last.at.y - jet.y)
  grid.cell_at(walker.last.at) is not none and east * east + south * south < 450 * 450
}

// The jet has just soaked those whom it caught, who've joined that count unless they were in it.
pub spec fn is_soaked_by(jet: Point, now: Crowd, before: Crowd) -> Bool {
  now.walkers.size == before.walkers.size
    and now.dry == before.dry
    and now.soaked
      == before.soaked
        + before.walkers.count(walker => is_caught(walker, jet) and not walker.is_counted)
    and every i, walker in before.walkers {
      if is_caught(walker, jet) {
        identical(now.walkers[i].seconds_since_soaked, some(0.0))
      } else {
        identical(now.walkers[i], walker)
      }
    }
}

spec fn is_safe(cell: Cell, ground: Ground) -> Bool {
  cell != ground.gap and not ground.gliding.has(cell) and not has_wheel_in(ground.cart, cell)
}

pub fn Crowd.new() -> Crowd { Crowd {} }

pub fn Crowd.holds(self, cell: Cell) -> Bool {
  claim result == any walker in @walkers {
    grid.cell_at(walker.last.at) == cell or grid.cell_at(walker.latest().at) == cell
  }

  @walkers.any(walker => walker.holds(cell))
}

pub fn Crowd.weights(self) -> List<Weight> {
  claim result == treading(self)

  @walkers.map(walker => Weight { at: walker.last.at, kilograms: walker.who.kilograms })
}

// Returns who's coming, or none if the sidewalk is busy enough.
pub fn Crowd.call(edit self, course: Course, gap: Cell, cart: Cart) -> Passerby? {
  claim (result is none) == (old @walkers.count(walker => not walker.has_stepped_off()) >= 3)
  claim if result is some(who) {
    who == [Passerby.shopper, :courier, :child][old @called % 3] and @called == old @called + 1
  } else {
    identical(self, old self)
  }

  claim every cell in 0..cell_count { @holds(cell) == (old self).holds(cell) }

  if @walkers.count(walker => not walker.has_stepped_off()) >= most_at_once { return none }
  who = Passerby.all[@called % 3]
  @walkers.push(Surroundings { gap, cart, ahead: @walkers }.arrival(who, course))
  @called += 1
  who
}

// Whether the cart would run into someone by moving like this. It may always draw away.
pub fn Crowd.is_in_way(self, before: Cart, after: Cart) -> Bool {
  claim every cell in 0..cell_count {
    if @holds(cell) and has_wheel_in(after, cell) { result }
  }

  for cell in 0..cell_count {
    if @holds(cell) and after.covers(cell) { return true }
  }

  @walkers.flat_map(wayfinding.room_for).any(
    at => after.comes_within(wayfinding.elbow_room, at)
      and after.distance_to(at) < before.distance_to(at)
  )
}

// Returns those whom a jet at this place soaks.
pub fn Crowd.soak(edit self, jet: Point) -> List<Passerby> {
  claim is_soaked_by(jet, self, old self) and stands_as(self, old self)

  var caught = List<Passerby>()
  for i in 0..@walkers.size {
    if not @walkers[i].is_in_reach_of(jet) { continue }
    if @walkers[i].soak() { @soaked += 1 }
    caught.push(@walkers[i].who)
  }

  caught
}

pub fn Crowd.advance(edit self, seconds: F64, ground: Ground) -> List<Crossing> {
  claim every cell in 0..cell_count {
    if @holds(cell) and not (old self).holds(cell) { is_safe(cell, ground) }
  }

  claim @soaked == old @soaked

  var crossings = List<Crossing>()
  for i in 0..@walkers.size {
    @walkers[i].feel(ground.tipped)
    if @walk_on(i, seconds) is some(crossing) { crossings.push(crossing) }
    if ground.seconds_left_alone >= longest_stay_seconds { @walkers[i].give_up() }
    if @walkers[i].next is none { @choose_step(i, seconds, ground) }
  }

  @walkers.retain(walker => not walker.is_gone())
  crossings
}

// Only someone who has given up leaves by any edge but the far end.
fn Crowd.walk_on(edit self, i: Int, seconds: F64) -> Crossing? {
  edit walker = @walkers[i]
  had_stepped_off = walker.has_stepped_off()
  walker.advance(seconds)
  if had_stepped_off or not walker.has_stepped_off() or walker.has_given_up { return none }
  crossing = Crossing {
    who: walker.who,
    is_dry: walker.count_once(),
    was_tipped: walker.has_been_tipped,
  }

  if crossing.is_dry { @dry += 1 }
  crossing
}

fn Crowd.choose_step(edit self, i: Int, seconds: F64, ground: Ground) {
  (gap, cart) = (ground.gap, ground.cart)
  around = Surroundings { gap, cart, ahead: @walkers[..i], behind: @walkers[i + 1..] }
  proposed = around.next_step(@walkers[i])
  if proposed is some(step) and not around.is_queued(step) and @may_step(i, step, ground) {
    @walkers[i].begin(step)
  } else {
    @walkers[i].stand(seconds, proposed is not none)
  }
}

fn Crowd.may_step(self, i: Int, step: Step, ground: Ground) -> Bool {
  cell = grid.cell_at(step.at) else return true
  @walkers[i].holds(cell)
    or not (cell == ground.gap
      or ground.gliding.has(cell)
      or ground.cart.covers(cell)
      or @holds(cell))
}
