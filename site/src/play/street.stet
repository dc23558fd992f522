// Everything that moves, as one plain value. It knows nothing of the page or the canvas.
import random { Rng }
import ../rules/balance { Weight }
import ../rules/grid { Cell, Point, cell_count }
import ../rules/jets { Jet }
import ../rules/pavement { Pavement }
import ../rules/puddle { Layout, Outlet }
import ../rules/walking { Course }
import ./birds { Duck, Pigeon }
import ./boot { Boot }
import ./cart { Cart, has_wheel_in }
import ./crowd { Crowd, Ground }
import ./happenings { Happening, Refusal }
import ./hold { Hold }
import ./rocker { Rocker }
import ./spray { Patch, SlabPlace, Spray }
import ./vector { Vector }

// The hand, and then each of its tools.
part street/hand
part street/boot_tool, street/cart_tool, street/slide_tool, street/broom_tool, street/call_tool

// What goes on by itself, and the spec functions for all the claims.
part street/frame, street/water, street/specs

pub const gap_depth = 60.0

pub type Street {
  pub readonly pavement: Pavement,
  pub readonly rockers: List<Rocker> = List.filled(cell_count, Rocker()),
  pub readonly surges: List<Surge> = [],
  pub readonly spray: Spray = Spray(),
  pub readonly time: F64 = 0.0,
  // Where on the ground the player is pointing. Only the cart's tool reaches off the sidewalk.
  pub readonly hand: Vector = Vector { x: 750.0, y: 1750.0 },
  pub readonly is_pressing: Bool = false,
  pub readonly was_played_on: Bool = false,
  pub readonly tool: Tool = :boot,
  pub readonly boot: Boot = Boot(),
  pub readonly cart: Cart = Cart(),
  pub readonly crowd: Crowd = Crowd(),
  pub readonly pigeon: Pigeon = Pigeon(),
  pub readonly duck: Duck,
  // This only counts while the broom is pressed, and each press begins a new one.
  hold: Hold = Hold(Point {}),
  last_played_at: F64 = 0.0,
  happenings: List<Happening> = [],
  rng: Rng = random.new(7),
}
  // Water that's on its way, or in the air, has an open route back to the slab that pumped it.
  claim every surge in @surges { is_fed(@pavement.slabs, surge.jet.outlet) }
  claim every fountain in @spray.fountains { is_fed(@pavement.slabs, fountain.outlet) }
  // Nobody stands in the gap or is stepping into it, and nobody shares a slab with a wheel.
  claim not @crowd.holds(@pavement.gap)
  claim every cell in 0..cell_count { not (@crowd.holds(cell) and has_wheel_in(@cart, cell)) }
  claim @rockers.size == cell_count
  // A slab has a hinge only while its load is outside the supports that it has now.
  claim every cell in 0..cell_count {
    if @rockers[cell].hinge is some(hinge) {
      @pavement.slabs[cell] is some(found)
        and balance.separates(hinge, found.supports(), @rockers[cell].load)
    }
  }
  // The boot treads where the hand is pressing it, and nothing else moves it.
  claim if @is_pressing and @tool == :boot { identical(@boot.at, @hand) }
  claim every method {
    (@is_pressing and @tool == :boot) or identical(@boot.at, old @boot.at)
  }

pub fn Street.new(take pavement: Pavement) -> Street {
  Street { duck: Duck(pavement.gap), pavement }
}

// The same place, at the height of whatever there is to stand on.
pub fn Street.ground(self, at: Vector) -> Vector {
  cell = grid.cell_at(at.point()) else return Vector { ..at, z: 0.0 }
  if cell == @pavement.gap { return Vector { ..at, z: -gap_depth } }
  Vector { ..at, z: @rockers[cell].height_at(at - Vector.at(grid.center_of(cell))) }
}
