// The whole sidewalk. Only the functions in this file can move its sand, water or slabs.
import random { Rng }
import ./balance { Weight }
import ./grid { Cell, Point, cell_count }
import ./jets { Jet }
import ./puddle { Layout }
import ./slab { Slab, Spot }

// A grain on the surface, which a jet threw from the joint at `origin` at the time `thrown_at`.
pub data Grain { at: Point, origin: Point, thrown_at: F64 } where grid.is_on_sidewalk(at)

pub type Pavement {
  pub readonly slabs: Layout,
  pub readonly gap: Cell,
  pub readonly surface: List<Grain>,
  // How many grains the crew put down.
  pub readonly sand: Int,
}
  // Each grain is either under a slab or on the surface.
  claim @slabs.sum(grains_under) + @surface.size == @sand
  // The crew ran exactly one slab short.
  claim every cell in 0..cell_count { (@slabs[cell] is none) == (cell == @gap) }

fn grains_under(place: Slab?) -> Int {
  if place is some(found) { found.grains() } else { 0 }
}

// This is none unless exactly one slab is missing.
pub fn Pavement.of(take slabs: Layout) -> Pavement? {
  gap = try slabs.find_where(place => place is none)
  if slabs.find_last_where(place => place is none) != gap { return none }
  sand = slabs.sum(grains_under)
  Pavement { slabs, gap, surface: [], sand }
}

pub fn Pavement.buried(self) -> Int {
  claim result + @surface.size == @sand

  @slabs.sum(grains_under)
}

pub fn Pavement.wobbly_count(self) -> Int {
  @slabs.count(place => place is some(found) and found.is_wobbly())
}

// Stands the weights on a slab. If that tips it, this takes water from under it, and returns the
// jets in which that water comes up.
pub fn Pavement.squeeze(edit self, cell: Cell, weights: [Weight], edit rng: Rng) -> List<Jet> {
  claim every jet in result { puddle.is_connected(old @slabs, cell, jet.outlet) }
  claim result.is_empty()
    or (old @slabs[cell] is some(before)
      and balance.tip(before.supports(), balance.load_of(weights)) is not none)
  claim if old @slabs[cell] is some(before) {
    @slabs[cell] is some(after) and before.water - after.water == result.sum(jet => Int(jet.drops))
  }

  claim @sand == old @sand and @surface.size == old @surface.size

  pressed = @slabs[cell] else return []
  load = balance.load_of(weights)
  hinge = balance.tip(pressed.supports(), load) else return []
  drops = jets.drops_pumped(pressed.water, hinge.overhang(load))
  squirts = jets.share(drops, puddle.outlets(@slabs, cell), hinge, edit rng)
  @slabs[cell] = Slab { ..pressed, water: pressed.water - squirts.sum(jet => Int(jet.drops)) }
  squirts
}

// A drop soaks back from the wet ground into every slab's hollows, if they have room.
pub fn Pavement.seep(edit self) {
  claim @sand == old @sand and @surface.size == old @surface.size

  for cell in 0..cell_count { @seep_under(cell) }
}

fn Pavement.seep_under(edit self, cell: Cell) {
  if edit @slabs[cell] is some(found) { found.water = min(found.water + 1, found.capacity()) }
}

// A jet carries grains up from beside its joint, and scatters them around it.
pub fn Pavement.scour(edit self, jet: Jet, time: F64, edit rng: Rng) {
  claim @sand == old @sand and @surface.size >= old @surface.size

  for _ in 0..jet.grains() {
    (cell, spot) = jets.heap_to_scour(@slabs, jet.outlet) else return
    grain = Grain { at: jet.landing(edit rng), origin: jet.outlet.position(), thrown_at: time }
    @wash_out(cell, spot, grain)
  }
}

fn Pavement.wash_out(edit self, cell: Cell, spot: Spot, take grain: Grain) {
  if edit @slabs[cell] is some(found) {
    found.heaps[Int(spot)] -= 1
    @surface.push(grain)
  }
}
