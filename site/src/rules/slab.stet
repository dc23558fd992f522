// One slab, with the nine heaps of sand and the water that lie under it.
import ./grid { Point, Side }

// A heap this tall touches the slab, and a lower one leaves a hollow that water can run through.
pub const high_mark = 12
pub const full_heap = 24
pub type Heap = Int where 0 <= it <= full_heap

const heap_spacing = 180

pub table Spot | dx: Int | dy: Int {
  northwest    | -1      | -1
  north        | 0       | -1
  northeast    | 1       | -1
  west         | -1      | 0
  middle       | 0       | 0
  east         | 1       | 0
  southwest    | -1      | 1
  south        | 0       | 1
  southeast    | 1       | 1
}

pub fn Spot.offset(self) -> Point { Point { x: @dx * heap_spacing, y: @dy * heap_spacing } }
pub fn Spot.is_corner(self) -> Bool { @dx != 0 and @dy != 0 }
pub fn Spot.is_along(self, side: Side) -> Bool { @dx * side.dx + @dy * side.dy == 1 }

// The spot of the next slab that faces this one across a joint.
pub fn Spot.mirrored(self, side: Side) -> Spot {
  claim if side.dx == 0 { result.dx == @dx and result.dy == -@dy }
  claim if side.dy == 0 { result.dx == -@dx and result.dy == @dy }

  (dx, dy) = if side.dx == 0 { (@dx, -@dy) } else { (-@dx, @dy) }
  Spot.all[(dy + 1) * 3 + dx + 1]
}

pub const most_water = 120
pub type Drops = Int where 0 <= it <= most_water

// `id` is the cell that the slab was first laid in.
pub data Slab { id: Int, heaps: [Heap; 9], water: Drops = 0 }

pub fn Slab.heap(self, spot: Spot) -> Heap { @heaps[Int(spot)] }
pub fn Slab.is_hollow(self, spot: Spot) -> Bool { @heap(spot) < high_mark }
pub fn Slab.grains(self) -> Int { @heaps.sum(heap => Int(heap)) }

pub fn Slab.supports(self) -> List<Point> {
  claim every point in result {
    any spot: Spot { point == spot.offset() and @heap(spot) >= high_mark }
  }

  claim every spot: Spot {
    if @heap(spot) >= high_mark { result.has(spot.offset()) }
  }

  Spot.all.filter(spot => not @is_hollow(spot)).map(spot => spot.offset())
}

// How many more grains would bring all four corners up to the slab.
pub fn Slab.shortfall(self) -> Int {
  Spot.all.sum(spot => if spot.is_corner() { max(high_mark - @heap(spot), 0) } else { 0 })
}

// A slab that has all of its corners only nods under a boot on its very rim.
pub fn Slab.is_wobbly(self) -> Bool { @shortfall() > 0 }

// Where a grain does the most good: under a corner that's nearly up, or else on the lowest heap.
pub fn Slab.neediest_spot(self) -> Spot? {
  claim if result is some(spot) { @heap(spot) < full_heap }
  claim if result is none { @grains() == 9 * full_heap }
  claim every corner: Spot {
    if corner.is_corner() and @is_hollow(corner) {
      result is some(spot) and spot.is_corner() and @heap(corner) <= @heap(spot) < high_mark
    }
  }

  corners = Spot.all.filter(spot => spot.is_corner() and @is_hollow(spot))
  if corners.max_by(spot => @heap(spot)) is some(corner) { return corner }
  Spot.all.filter(spot => @heap(spot) < full_heap).min_by(spot => @heap(spot))
}

// How much water the hollows have room for.
pub fn Slab.capacity(self) -> Drops {
  hollows = Spot.all.count(spot => @is_hollow(spot))
  if hollows == 0 { 0 } else { min(45 + 15 * hollows, most_water) }
}
