// Everyone who's walking by. Wayfinding proposes each step, and this decides if it may be taken.
import ../rules/balance { Weight }
import ../rules/grid { Cell, cell_count }
import ../rules/walking { Course }
import ./cart { Cart }
import ./walker { Passerby, Walker }
import ./wayfinding { Surroundings }

const most_at_once = 3

// People who keep dodging each other are never stuck, and might go on for ever. So this long after
// the player last did anything, they give up, which leaves them time to be gone within 30 seconds.
const last_call_seconds = 22.0

// What the people need to know about the street.
pub data Ground { gap: Cell, cart: Cart, gliding: List<Cell> = [], seconds_left_alone: F64 = 0.0 }

pub type Crowd {
  // They're in the order that they were called, and stay until they're out of sight.
  pub readonly walkers: List<Walker> = [],
  called: Size = 0,
}

pub fn Crowd.new() -> Crowd { Crowd {} }

pub fn Crowd.holds(self, cell: Cell) -> Bool { @walkers.any(walker => walker.holds(cell)) }

pub fn Crowd.weights(self) -> List<Weight> {
  @walkers.map(walker => Weight { at: walker.last.at, kilograms: walker.who.kilograms })
}

// Returns who's coming, or none if the sidewalk is busy enough.
pub fn Crowd.call(edit self, course: Course, gap: Cell, cart: Cart) -> Passerby? {
  if @walkers.count(walker => not walker.has_stepped_off()) >= most_at_once { return none }
  who = Passerby.all[@called % 3]
  @walkers.push(Surroundings { gap, cart, ahead: @walkers }.arrival(who, course))
  @called += 1
  who
}

// Whether the cart would run into someone by moving like this. It may always draw away.
pub fn Crowd.is_in_way(self, before: Cart, after: Cart) -> Bool {
  for cell in 0..cell_count {
    if @holds(cell) and after.covers(cell) { return true }
  }

  @walkers.flat_map(wayfinding.room_for)
    .any(at => after.distance_to(at) < min(before.distance_to(at), wayfinding.elbow_room))
}

pub fn Crowd.advance(edit self, seconds: F64, ground: Ground) {
  for i in 0..@walkers.size {
    @walkers[i].advance(seconds)
    if ground.seconds_left_alone >= last_call_seconds { @walkers[i].give_up() }
    if @walkers[i].next is none { @choose_step(i, seconds, ground) }
  }

  @walkers.retain(walker => not walker.is_gone())
}

fn Crowd.choose_step(edit self, i: Int, seconds: F64, ground: Ground) {
  (gap, cart) = (ground.gap, ground.cart)
  around = Surroundings { gap, cart, ahead: @walkers[..i], behind: @walkers[i + 1..] }
  proposed = around.next_step(@walkers[i])
  if proposed is some(step) and not around.is_queued(step) and @may_step(i, step, ground) {
    @walkers[i].begin(step)
  } else {
    @walkers[i].stand(seconds, proposed is not none)
  }
}

fn Crowd.may_step(self, i: Int, step: walker.Step, ground: Ground) -> Bool {
  cell = grid.cell_at(step.at) else return true
  @walkers[i].holds(cell)
    or not (cell == ground.gap
      or ground.gliding.has(cell)
      or ground.cart.covers(cell)
      or @holds(cell))
}
