// One frame of everything that moves, painted from the ground up.
import browser
import ../play/street { Street }
import ../play/vector { Vector }
import ./backdrop
import ./birds
import ./camera { Camera }
import ./cart
import ./painter { Painter }
import ./people
import ./sand
import ./slabs
import ./stone { Stones }
import ./tools
import ./underside
import ./water

const beside_cart = 600.0

// The pictures that are painted once, and used in every frame.
pub data Sprites { stones: Stones, heaps: List<HTMLCanvasElement> }

pub fn Sprites.new() -> Sprites { Sprites { stones: Stones(), heaps: sand.paint_heaps() } }

pub fn Sprites.canvases(self) -> List<HTMLCanvasElement> {
  @stones.faces + [@stones.damp_corner] + @heaps
}

// `peek` goes from 0 to 1 as the slabs turn to glass.
pub fn draw(paint: Painter, street: Street, sprites: Sprites, peek: F64) {
  paint.pen.clear_rect(0, 0, paint.camera.width, paint.camera.height)
  in_trench(paint, () => {
    paint.faded(peek, () => underside.draw(paint, street, sprites.heaps))
    slabs.draw(paint, street, sprites.stones, 1.0 - 0.84 * peek)
  })

  paint.faded(1.0 - peek, () => backdrop.draw_reflections(paint))
  tools.draw_marks(paint, street)
  draw_above_ground(paint, street, 1.0 - 0.4 * peek)
  paint.faded(peek, () => underside.draw_balance(paint, street))
  sand.draw_flying(paint, street.pavement.surface, street.time)
}

// A person is known by their place in the crowd.
type Figure = tool | cart | duck | pigeon | person(Int)

fn Figure.place(self, seen_by: Camera, street: Street) -> Vector {
  match self {
    :tool => tools.place(street)
    :cart => street.cart.middle()
    :duck => street.duck.trip.position()
    :pigeon => street.pigeon.trip.position()
    :person(i) => people.place(seen_by, street, street.crowd.walkers[i])
  }
}

// The figures are painted in order of this. The cart's is that of its middle, which is too rough a
// guide for a figure that's close to it.
fn Figure.nearness(self, seen_by: Camera, street: Street) -> F64 {
  at = @place(seen_by, street)
  (own, carts) = (seen_by.nearness(at), seen_by.nearness(street.cart.middle()))
  match @layer(seen_by, street, at) {
    :behind_cart => min(own, carts - 1.0)
    :before_cart => max(own, carts + 1.0)
    :clear_of_cart => own
  }
}

type Layer = behind_cart | before_cart | clear_of_cart

// A bird can get under the cart. Someone beside it goes by the part of it that's closest to them.
fn Figure.layer(self, seen_by: Camera, street: Street, at: Vector) -> Layer {
  match self {
    :duck | :pigeon if cart.stands_over(street, at) => :behind_cart
    :person(_) if street.cart.distance_to(at) < beside_cart => {
      is_behind = seen_by.nearness(street.cart.nearest_to(at)) >= seen_by.nearness(at)
      if is_behind { :behind_cart } else { :before_cart }
    }
    else => :clear_of_cart
  }
}

fn Figure.draw(self, paint: Painter, street: Street) {
  match self {
    :tool => tools.draw(paint, street)
    :cart => cart.draw(paint, street)
    :duck => birds.draw_duck(paint, street)
    :pigeon => birds.draw_pigeon(paint, street)
    :person(i) => people.draw(paint, street, street.crowd.walkers[i])
  }
}

fn back_to_front(seen_by: Camera, street: Street) -> List<Figure> {
  crowd = List.filled_by(street.crowd.walkers.size, i => Figure.person(i))
  figures = [Figure.tool, :cart, :duck, :pigeon]
    + crowd.sorted_by(person => seen_by.nearness(person.place(seen_by, street)))
  figures.sorted_by(figure => figure.nearness(seen_by, street))
}

// The figures go on from back to front, each after the spray that's behind it.
fn draw_above_ground(paint: Painter, street: Street, opacity: F64) {
  var drawn_to = F64.min_value()
  for figure in back_to_front(paint.camera, street) {
    nearness = figure.nearness(paint.camera, street)
    water.draw_spray(paint, street.spray, drawn_to, nearness)
    paint.faded(opacity, () => figure.draw(paint, street))
    drawn_to = nearness
  }

  water.draw_spray(paint, street.spray, drawn_to, F64.max_value())
}

// The slabs lie in a trench, whose near edges hide whatever dips below them. Rubbing that out
// afterward is much quicker than clipping every slab to a slanted outline.
fn in_trench(paint: Painter, contents: fn()) {
  size = camera.footprint(paint.camera.is_turned)
  stage = Painter { ..paint, camera: paint.camera.unturned() }
  near_edges = [Vector { x: size.x }, size, Vector { y: size.y }]
  stage.face("#262a31", near_edges + [Vector {}])
  contents()
  paint.pen.global_composite_operation = :destination_out
  stage.face("black", near_edges + near_edges.reversed().map(corner => corner.raised(-200.0)))
  paint.pen.global_composite_operation = :source_over
}
