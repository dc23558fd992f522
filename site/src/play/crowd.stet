// Everyone who's walking by. Wayfinding proposes each step, and this decides if it may be taken.
import ../rules/balance { Weight }
import ../rules/grid { Cell, Point, cell_count }
import ../rules/walking { Course }
import ./cart { Cart }
import ./walker { Passerby, Step, Walker }
import ./wayfinding { Surroundings }

const most_at_once = 3

// People who keep dodging each other are never stuck, and might go on for ever. So this long after
// the player last did anything, they give up, which leaves them time to be gone within 30 seconds.
const last_call_seconds = 22.0

// What the people need to know about the street.
pub data Ground {
  gap: Cell,
  cart: Cart,
  gliding: List<Cell> = [],
  tipped: List<Cell> = [],
  seconds_left_alone: F64 = 0.0,
}

// Someone has stepped off the far end.
pub data Crossing { who: Passerby, is_dry: Bool, was_tipped: Bool }

pub type Crowd {
  // They're in the order that they were called, and stay until they're out of sight.
  pub readonly walkers: List<Walker> = [],
  pub readonly soaked: Size = 0,
  pub readonly dry: Size = 0,
  called: Size = 0,
}

pub fn Crowd.new() -> Crowd { Crowd {} }

pub fn Crowd.holds(self, cell: Cell) -> Bool { @walkers.any(walker => walker.holds(cell)) }

pub fn Crowd.weights(self) -> List<Weight> {
  @walkers.map(walker => Weight { at: walker.last.at, kilograms: walker.who.kilograms })
}

// Returns who's coming, or none if the sidewalk is busy enough.
pub fn Crowd.call(edit self, course: Course, gap: Cell, cart: Cart) -> Passerby? {
  if @walkers.count(walker => not walker.has_stepped_off()) >= most_at_once { return none }
  who = Passerby.all[@called % 3]
  @walkers.push(Surroundings { gap, cart, ahead: @walkers }.arrival(who, course))
  @called += 1
  who
}

// Whether the cart would run into someone by moving like this. It may always draw away.
pub fn Crowd.is_in_way(self, before: Cart, after: Cart) -> Bool {
  for cell in 0..cell_count {
    if @holds(cell) and after.covers(cell) { return true }
  }

  @walkers.flat_map(wayfinding.room_for)
    .any(at => after.distance_to(at) < min(before.distance_to(at), wayfinding.elbow_room))
}

// Returns those whom a jet at this place soaks.
pub fn Crowd.soak(edit self, jet: Point) -> List<Passerby> {
  var caught = List<Passerby>()
  for i in 0..@walkers.size {
    if not @walkers[i].is_in_reach_of(jet) { continue }
    @walkers[i].soak()
    if @walkers[i].count_once() { @soaked += 1 }
    caught.push(@walkers[i].who)
  }

  caught
}

pub fn Crowd.advance(edit self, seconds: F64, ground: Ground) -> List<Crossing> {
  var crossings = List<Crossing>()
  for i in 0..@walkers.size {
    @walkers[i].feel(ground.tipped)
    if @walk_on(i, seconds) is some(crossing) { crossings.push(crossing) }
    if ground.seconds_left_alone >= last_call_seconds { @walkers[i].give_up() }
    if @walkers[i].next is none { @choose_step(i, seconds, ground) }
  }

  @walkers.retain(walker => not walker.is_gone())
  crossings
}

// Only someone who has given up leaves by any edge but the far end.
fn Crowd.walk_on(edit self, i: Int, seconds: F64) -> Crossing? {
  edit walker = @walkers[i]
  had_stepped_off = walker.has_stepped_off()
  walker.advance(seconds)
  if had_stepped_off or not walker.has_stepped_off() or walker.has_given_up { return none }
  crossing = Crossing {
    who: walker.who,
    is_dry: walker.count_once(),
    was_tipped: walker.has_been_tipped,
  }

  if crossing.is_dry { @dry += 1 }
  crossing
}

fn Crowd.choose_step(edit self, i: Int, seconds: F64, ground: Ground) {
  (gap, cart) = (ground.gap, ground.cart)
  around = Surroundings { gap, cart, ahead: @walkers[..i], behind: @walkers[i + 1..] }
  proposed = around.next_step(@walkers[i])
  if proposed is some(step) and not around.is_queued(step) and @may_step(i, step, ground) {
    @walkers[i].begin(step)
  } else {
    @walkers[i].stand(seconds, proposed is not none)
  }
}

fn Crowd.may_step(self, i: Int, step: Step, ground: Ground) -> Bool {
  cell = grid.cell_at(step.at) else return true
  @walkers[i].holds(cell)
    or not (cell == ground.gap
      or ground.gliding.has(cell)
      or ground.cart.covers(cell)
      or @holds(cell))
}
