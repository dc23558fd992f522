// Which of a puddle's outlets squirt, how hard, and what they wear away.
import random { Rng }
import ./balance { Hinge }
import ./grid { Cell, Point, cell_count, column_of, row_of }
import ./puddle { Layout, Outlet, heap_at }
import ./slab { Drops, Spot }

const most_jets = 3
const drops_for_another_jet = 24
const drops_per_grain = 6
const least_spacing = 500.0

pub data Jet { outlet: Outlet, drops: Drops }

pub fn Jet.grains(self) -> Int { @drops / drops_per_grain }

// Where one of its grains comes down. One that would leave the sidewalk falls the other way.
pub fn Jet.landing(self, edit rng: Rng) -> Point {
  claim is_near(result, @outlet.position())

  spread = 60.0 + 2.0 * F64(@drops)
  x = (rng.normal() * spread).to_int_clamped(-grid.pitch, grid.pitch)
  y = (rng.normal() * spread).to_int_clamped(-grid.pitch, grid.pitch)
  (joint, throw) = (@outlet.position(), Point { x, y })
  if grid.is_on_sidewalk(joint.plus(throw)) { return joint.plus(throw) }
  grid.nearest_on_sidewalk(joint.minus(throw))
}

pub spec fn is_near(grain: Point, joint: Point) -> Bool {
  (grain.x - joint.x).abs() <= grid.pitch and (grain.y - joint.y).abs() <= grid.pitch
}

// The further past the hinge a load falls, the more of the water it drives out.
pub fn drops_pumped(water: Drops, overhang: F64) -> Drops {
  claim water / 4 <= result <= water

  percent = (25.0 + overhang / 2.0).to_int_clamped(25, 75)
  water * percent / 100
}

// Shares the drops between the few outlets that the water is pushed toward the hardest.
pub fn share(drops: Drops, outlets: [Outlet], hinge: Hinge, edit rng: Rng) -> List<Jet> {
  claim every jet in result { outlets.has(jet.outlet) }
  claim result.is_empty() == (drops == 0 or outlets.is_empty())

  wanted = min(drops.ceil_div(drops_for_another_jet), most_jets)
  pulls = outlets.map(outlet => pull(outlet, hinge) + rng.below(350))
  var chosen = List<Outlet>()
  for i in List.filled_by(outlets.size, n => n).sorted_by(n => -pulls[n]) {
    position = outlets[i].position()
    is_apart = chosen.all(other => other.position().minus(position).length() >= least_spacing)
    if is_apart and chosen.size < wanted { chosen.push(outlets[i]) }
  }

  chosen.map(outlet => Jet { outlet, drops: drops / chosen.size })
}

// Water runs on as far as it can, and away from the edge that's coming down on it.
fn pull(outlet: Outlet, hinge: Hinge) -> Int {
  away = outlet.position().minus(grid.center_of(outlet.route[0]))
  alignment = -F64(away.dot(hinge.sinking)) / (away.length() * hinge.sinking.length())
  100 * min(outlet.distance(), 3) + (150.0 * alignment).to_int_clamped(-150, 150)
}

// Six heaps line a joint: three along the outlet's own side, and the three that face them.
pub spec fn lines_joint(outlet: Outlet, cell: Cell, spot: Spot) -> Bool {
  (east, south) = (column_of(cell) - column_of(outlet.cell()), row_of(cell) - row_of(outlet.cell()))
  outward = spot.dx * outlet.side.dx + spot.dy * outlet.side.dy
  (east == 0 and south == 0 and outward == 1)
    or (east == outlet.side.dx and south == outlet.side.dy and outward == -1)
}

pub spec fn is_washed_clean(layout: Layout, outlet: Outlet) -> Bool {
  every cell in 0..cell_count {
    every spot: Spot {
      not lines_joint(outlet, cell, spot) or heap_at(layout, cell, spot) == 0
    }
  }
}

// A jet first wears down the heap that dams it, which lets the puddle under the next slab. After
// that it takes from the tallest heap on either side of its joint.
pub fn heap_to_scour(layout: Layout, outlet: Outlet) -> (Cell, Spot)? {
  claim if result is some((cell, spot)) { spot != :middle and heap_at(layout, cell, spot) > 0 }
  claim if result is some((cell, spot)) { lines_joint(outlet, cell, spot) }
  claim if result is none { is_washed_clean(layout, outlet) }

  across = grid.neighbor(outlet.cell(), outlet.side)
  var banks = List<(Cell, Spot)>()
  for spot in Spot.all {
    if not spot.is_along(outlet.side) { continue }
    banks.push((outlet.cell(), spot))
    next = across else continue
    facing = spot.mirrored(outlet.side)
    if spot == outlet.spot and grains_at(layout, next, facing) >= slab.high_mark {
      return (next, facing)
    }

    banks.push((next, facing))
  }

  tallest = try banks.max_by(((cell, spot)) => grains_at(layout, cell, spot))
  if grains_at(layout, tallest.0, tallest.1) > 0 { tallest } else { none }
}

fn grains_at(layout: Layout, cell: Cell, spot: Spot) -> Int {
  if layout[cell] is some(found) { found.heap(spot) } else { 0 }
}
