// The water above ground, from the moment that it leaves a joint until it has dried.
import math { pi, tau }
import random { Rng }
import ../rules/grid { cell_count }
import ../rules/jets { Jet }
import ../rules/puddle { Layout, Outlet }
import ./vector { Vector }

// Gravity is weaker than life, so that a jet hangs in the air long enough to enjoy.
pub const gravity = 6000.0
pub const drying_seconds = 8.0
const squirt_seconds = 0.5
const most_splashes = 500

pub data Fountain { outlet: Outlet, at: Vector, velocity: Vector, width: F64, age: F64 = 0.0 }
pub data Droplet { at: Vector, velocity: Vector, size: F64 }

// Where the slab with this id has its middle, which is between two cells while it glides.
pub data SlabPlace { id: Int, middle: Vector }

// `wetted` has the slabs that it reached, where they were when it fell. In the gap there are none.
data Splash { at: Vector, size: F64, wetted: List<SlabPlace>, age: F64 = 0.0 }

// One slab's share of a splash, measured from that slab's middle.
pub data Patch { at: Vector, size: F64, age: F64 }

fn Splash.new(at: Vector, size: F64, slabs: [SlabPlace]) -> Splash {
  reach = F64(grid.pitch / 2) + size
  wetted =
    slabs.filter(place => max((at.x - place.middle.x).abs(), (at.y - place.middle.y).abs()) < reach)
  Splash { at, size, wetted }
}

// How hard it's running, from 1 at first to 0 as it ends.
pub fn Fountain.flow(self) -> F64 { max((@age / squirt_seconds * pi / 2.0).cos(), 0.0) }

// How many droplets it has thrown so far. A wider fountain throws them faster.
fn Fountain.thrown(self) -> Int { (@age * @width * 5.0).to_int_clamped() }

pub type Spray {
  pub readonly fountains: List<Fountain> = [],
  pub readonly droplets: List<Droplet> = [],
  splashes: List<Splash> = [],
}
  // A fountain stands on its outlet for as long as it runs.
  claim every fountain in @fountains {
    identical(fountain.at, Vector.at(fountain.outlet.position()))
  }

pub fn Spray.new() -> Spray { Spray {} }

pub fn Spray.patches_on(self, id: Int) -> List<Patch> {
  @splashes.filter_map(
    splash => splash.wetted
      .first_where(place => place.id == id)
      .map(place => Patch { at: splash.at - place.middle, size: splash.size, age: splash.age })
  )
}

pub fn Spray.squirt(edit self, jet: Jet, slabs: [SlabPlace], edit rng: Rng) {
  claim @fountains.map(fountain => fountain.outlet)
    == old @fountains.map(fountain => fountain.outlet) + [jet.outlet]

  (outlet, at, drops) = (jet.outlet, Vector.at(jet.outlet.position()), jet.drops)
  height = (240.0 + 26.0 * F64(drops)) * (0.8 + 0.4 * rng.float())
  lean = Vector.heading(rng.float() * tau) * (120.0 + 260.0 * rng.float())
  velocity = lean.raised((2.0 * gravity * height).sqrt())
  @fountains.push(Fountain { outlet, at, velocity, width: 14.0 + 1.25 * F64(drops) })
  @splashes.push(Splash(at, 70.0 + 3.0 * F64(drops), slabs))
}

pub fn Spray.cut_off(edit self) { @fountains.clear() }

pub fn Spray.cut_off_blocked(edit self, layout: Layout) {
  claim identical(
    @fountains,
    old @fountains.filter(fountain => fountain.outlet.is_still_open(layout)),
  )
  claim every cell in 0..cell_count {
    @fountains.count(fountain => fountain.outlet.route[0] == cell)
      <= old @fountains.count(fountain => fountain.outlet.route[0] == cell)
  }

  @fountains.retain(fountain => fountain.outlet.is_still_open(layout))
}

pub fn Spray.advance(edit self, seconds: F64, slabs: [SlabPlace], edit rng: Rng) {
  claim every fountain in @fountains {
    any earlier in old @fountains { earlier.outlet == fountain.outlet }
  }

  claim every cell in 0..cell_count {
    @fountains.count(fountain => fountain.outlet.route[0] == cell)
      <= old @fountains.count(fountain => fountain.outlet.route[0] == cell)
  }

  for edit fountain in @fountains {
    thrown = fountain.thrown()
    fountain.age += seconds
    for _ in thrown..fountain.thrown() { @droplets.push(droplet_from(fountain, edit rng)) }
  }

  for edit droplet in @droplets {
    droplet.velocity.z -= gravity * seconds
    droplet.at += droplet.velocity * seconds
    if droplet.at.z < 0.0 and rng.chance(0.22) {
      @splashes.push(Splash(Vector { ..droplet.at, z: 0.0 }, 12.0 + droplet.size, slabs))
    }
  }

  for edit splash in @splashes { splash.age += seconds }
  @fountains.retain(fountain => fountain.age < squirt_seconds)
  @droplets.retain(droplet => droplet.at.z >= 0.0)
  @splashes.retain(splash => splash.age < drying_seconds)
  if @splashes.size > most_splashes { @splashes.remove_range(0, @splashes.size - most_splashes) }
}

// Large droplets keep together in a column, and small ones stray from it as mist.
fn droplet_from(fountain: Fountain, edit rng: Rng) -> Droplet {
  claim identical(result.at, fountain.at)

  is_mist = rng.chance(0.4)
  stray = Vector(rng.normal(), rng.normal(), rng.normal()) * (if is_mist { 240.0 } else { 60.0 })
  Droplet {
    at: fountain.at,
    velocity: fountain.velocity * (0.35 + 0.65 * fountain.flow()) + stray,
    size: fountain.width * (if is_mist { 0.28 } else { 0.35 + 0.65 * rng.float() }),
  }
}
