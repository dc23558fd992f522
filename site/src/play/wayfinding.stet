// Where a passer-by would like to step next. Off the sidewalk they keep to a lane that runs
// straight out from its edge, and a lane's *threshold* is its last place before the slabs.
import ../rules/grid { Cell, Point, Side }
import ../rules/walking { Course, Obstacles }
import ./cart { Cart }
import ./vector { Vector }
import ./walker { Passerby, Step, Walker }

const threshold_distance = 60
const hurried_stride = 450
const stride = 300
const longest_stride = 700.0

// How close someone comes to the cart, or to someone else who's off the sidewalk.
pub const elbow_room = 135.0
const squeezing_room = 100.0
const personal_space = 250.0

// All that someone has to go round. Those `ahead` were called before them, and those `behind`
// after.
pub data Surroundings { gap: Cell, cart: Cart, ahead: [Walker] = [], behind: [Walker] = [] }

fn moved(at: Point, side: Side, distance: Int) -> Point {
  at.plus(Point { x: side.dx * distance, y: side.dy * distance })
}

fn threshold_of(at: Point, edge: Side) -> Point {
  match edge {
    :north => Point { ..at, y: -threshold_distance }
    :east => Point { ..at, x: grid.width + threshold_distance }
    :south => Point { ..at, y: grid.depth + threshold_distance }
    :west => Point { ..at, x: -threshold_distance }
  }
}

fn thresholds_along(edge: Side) -> List<Point> {
  length = if edge.dx == 0 { grid.width } else { grid.depth }
  List.filled_by(length / 100 + 1, i => threshold_of(Point { x: i * 100, y: i * 100 }, edge))
}

// The same, starting with the nearest.
fn thresholds_near(at: Point, edge: Side) -> List<Point> {
  thresholds_along(edge).sorted_by(threshold => threshold.minus(at).dot(threshold.minus(at)))
}

// Places along a lane, as far out as the cart can get.
fn lane_from(at: Point, edge: Side) -> List<Vector> {
  List.filled_by(6, i => Vector.at(moved(at, edge, i * 150)))
}

// The lane that someone is coming by, or what's left of the one that they're leaving by.
fn lane_of(walker: Walker) -> List<Vector> {
  (step, entrance) = (walker.latest(), walker.course.heading.opposite())
  match step.stage {
    :arriving => lane_from(threshold_of(step.at, entrance), entrance)
    :crossing(_) => []
    :leaving => lane_from(step.at, step.facing)
  }
}

// The places that the cart has to keep clear of, besides the slabs that they hold.
pub fn room_for(walker: Walker) -> List<Vector> {
  lane_of(walker) + [walker.position(), Vector.at(walker.last.at), Vector.at(walker.latest().at)]
}

fn Surroundings.others(self) -> List<Walker> { @ahead + @behind }

fn Surroundings.blocked(self) -> List<Cell> {
  grid.cells().filter(cell => cell == @gap or @cart.covers(cell))
}

// A slab that someone is stepping off will soon be free, so it isn't one of these.
fn slabs_of(people: [Walker]) -> List<Cell> {
  people.filter_map(other => grid.cell_at(other.latest().at))
}

fn Surroundings.clears_cart(self, places: [Vector], room: F64) -> Bool {
  not places.any(place => @cart.comes_within(room, place))
}

fn Surroundings.is_stride_clear(self, from: Point, to: Point) -> Bool {
  places = List.filled_by(9, i => Vector.at(from) + Vector.at(to.minus(from)) * (F64(i) / 8.0))
  @clears_cart(places, squeezing_room)
}

fn is_crowded(places: [Vector], people: [Walker]) -> Bool {
  taken = people.flat_map(lane_of)
  places.any(place => taken.any(other => (place - other).length() < personal_space))
}

fn Surroundings.is_lane_free(self, threshold: Point, edge: Side, people: [Walker]) -> Bool {
  lane = lane_from(threshold, edge)
  @clears_cart(lane, elbow_room) and not is_crowded(lane, people)
}

// Whether one stride reaches this threshold, and keeps clear of the cart and of these people.
fn Surroundings.can_step_off(
  self,
  from: Point,
  threshold: Point,
  edge: Side,
  people: [Walker],
) -> Bool {
  threshold.minus(from).length() <= longest_stride
    and @is_lane_free(threshold, edge, people)
    and @is_stride_clear(from, threshold)
}

fn Surroundings.step_off(self, from: Point, edge: Side) -> Step? {
  others = @others()
  at = try thresholds_near(from, edge).first_where(at => @can_step_off(from, at, edge, others))
  Step { at, facing: edge, stage: :leaving }
}

// Someone starts two hurried strides from a threshold, in a lane that misses the cart and anyone
// who's leaving. It may be shared with others who are coming, who then form a queue.
pub fn Surroundings.arrival(self, who: Passerby, course: Course) -> Walker {
  edge = course.heading.opposite()
  cell = course.entrances(@blocked()).first() else course.first_cell()
  first_step = walking.footprint(cell, course.heading, :left)
  leavers = @others().filter(other => other.latest().stage == :leaving)
  best = thresholds_near(first_step, edge).min_by(
    threshold => (
      not @clears_cart(lane_from(threshold, edge), elbow_room),
      is_crowded(lane_from(threshold, edge), leavers),
      not @is_stride_clear(threshold, first_step),
    )
  )
  threshold = best else panic("an edge has thresholds")
  start = moved(threshold, edge, 2 * hurried_stride)
  Walker(who, course, moved(start, edge, hurried_stride), start)
}

// This is none if they have no way on. The step may be one that they have to wait for.
pub fn Surroundings.next_step(self, walker: Walker) -> Step? {
  last = walker.last
  foot = match last.stage {
    :arriving => return @step_in(walker)
    :leaving => return Step { ..last, at: moved(last.at, last.facing, stride) }
    :crossing(foot) => foot
  }

  cell = grid.cell_at(last.at) else panic("a footprint is on its slab")
  if foot == :left {
    return step_on(cell, @way_from(cell, walker) else last.facing, :right)
  }

  side = try @way_from(cell, walker)
  next = grid.neighbor(cell, side) else return @step_off(last.at, side)
  step_on(next, side, :left)
}

fn step_on(cell: Cell, facing: Side, foot: walking.Foot) -> Step {
  Step { at: walking.footprint(cell, facing, foot), facing, stage: :crossing(foot) }
}

fn Surroundings.way_from(self, cell: Cell, walker: Walker) -> Side? {
  (course, blocked) = (walker.course, @blocked())
  if walker.has_given_up {
    return course.way_out(
      cell,
      blocked + slabs_of(@others()),
      (end, edge) => @is_free_edge(end, edge, walker, @others()),
    )
  }

  // Nobody waits behind someone later who's standing still, so two never wait for each other.
  in_way = @ahead.filter(other => not can_follow(walker, other))
    + @behind.filter(other => not can_follow(walker, other) or other.next is none)

  // Only the cart can shut an exit, so nobody else is minded for that.
  shut = course.far_end().filter(end => not @is_free_edge(end, course.heading, walker, []))
  obstacles = Obstacles { blocked, shut, people: slabs_of(in_way) }
  course.way_on(cell, obstacles, (end, edge) => @is_free_edge(end, edge, walker, @others()))
}

fn can_follow(walker: Walker, other: Walker) -> Bool {
  other.course.heading == walker.course.heading and not other.is_stuck() and not other.has_given_up
}

fn Surroundings.is_free_edge(
  self,
  cell: Cell,
  edge: Side,
  walker: Walker,
  people: [Walker],
) -> Bool {
  is_there = walker.last.stage == :crossing(:right) and grid.cell_at(walker.last.at) == cell
  from = if is_there { walker.last.at } else { walking.footprint(cell, edge, :right) }
  thresholds_along(edge).any(at => @can_step_off(from, at, edge, people))
}

fn Surroundings.step_in(self, walker: Walker) -> Step? {
  (last, heading) = (walker.last, walker.course.heading)
  edge = heading.opposite()
  if last.at != threshold_of(last.at, edge) {
    return Step { ..last, at: moved(last.at, heading, hurried_stride) }
  }

  if walker.has_given_up {
    return @step_off(last.at, edge) else Step { ..last, facing: edge, stage: :leaving }
  }

  for cell in walker.course.entrances(
    @blocked() + slabs_of(@others().filter(other => other.is_stuck()))
  ) {
    step = step_on(cell, heading, :left)
    if not @is_stride_clear(last.at, step.at) { continue }
    if step.at.minus(last.at).length() <= longest_stride { return step }

    // The slab that they came for has been blocked, so they walk along the edge to another.
    aside = moved(last.at, if step.at.y < last.at.y { :north } else { :south }, stride)
    if @is_lane_free(aside, edge, @others()) { return Step { ..last, at: aside } }
  }

  none
}

// Whether this step would tread on the heels of someone ahead in the queue.
pub fn Surroundings.is_queued(self, step: Step) -> Bool {
  step.stage == :arriving
    and @ahead.any(
      other => other.last.stage == :arriving
        and [other.last.at, other.latest().at].any(
          at => at.minus(step.at).length() < personal_space
        )
    )
}

// The steps that someone would take on the slabs, if nothing moved and nobody else were about.
pub fn footprints(course: Course, gap: Cell, cart: Cart) -> List<Step> {
  around = Surroundings { gap, cart }
  var walker = around.arrival(:shopper, course), steps = List<Step>()

  // This is more steps than anyone has time for.
  for _ in 0..100 {
    step = around.next_step(walker) else break
    if step.stage == :leaving { break }
    walker.land(step)
    if step.stage is :crossing(_) { steps.push(step) }
  }

  steps
}
