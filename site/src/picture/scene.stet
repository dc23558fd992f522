// One frame of everything that moves, painted from the ground up.
import browser
import ../play/street { Street }
import ../play/vector { Vector }
import ./backdrop
import ./camera
import ./painter { Painter }
import ./sand
import ./slabs
import ./stone { Stones }
import ./tools
import ./underside
import ./water

// `peek` goes from 0 to 1 as the slabs turn to glass.
pub fn draw(paint: Painter, street: Street, stones: Stones, peek: F64) {
  paint.pen.clear_rect(0, 0, paint.camera.width, paint.camera.height)
  in_trench(paint, () => {
    paint.faded(peek, () => underside.draw(paint, street))
    slabs.draw(paint, street, stones, 1.0 - 0.84 * peek)
  })

  paint.faded(1.0 - peek, () => backdrop.draw_reflections(paint))
  paint.faded(1.0 - 0.4 * peek, () => tools.draw_boot(paint, street))
  paint.faded(peek, () => underside.draw_balance(paint, street))
  water.draw_spray(paint, street.spray)
  sand.draw_flying(paint, street.pavement.surface, street.time)
}

// The slabs lie in a trench, whose near edges hide whatever dips below them.
fn in_trench(paint: Painter, contents: fn()) {
  size = camera.footprint(paint.camera.is_turned)
  stage = Painter { ..paint, camera: paint.camera.unturned() }
  (right, front) = (Vector { x: size.x }, Vector { y: size.y })
  stage.face("#262a31", [Vector {}, right, size, front])
  paint.pen.save()
  stage.trace([right, size, front, Vector(-900.0, 0.0, 900.0), right.raised(900.0)])
  paint.pen.clip()
  contents()
  paint.pen.restore()
}
