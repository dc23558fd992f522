import ../play/playing { middle_of, place, scatter, tap }
import ../play/street { Tool }
import ../rules/laying
import ./camera { Pixel }

// Whether the tray stands between this place and the viewer, found by walking up the line of sight.
fn is_behind_tray(seen_by: Camera, street: Street, at: Vector) -> Bool {
  (pixel, forward) = (seen_by.project(at), street.cart.forward())
  List.filled_by(16, i => 170.0 + 10.0 * F64(i)).any(height => {
    level = Camera { ..seen_by, origin: seen_by.project(Vector { z: height }) }
    offset = level.ground_under(pixel) - (street.cart.front + street.cart.rear) / 2.0
    height >= at.z
      and (offset.x * forward.x + offset.y * forward.y).abs() < 350.0
      and (offset.x * forward.y - offset.y * forward.x).abs() < 160.0
  })
}

// The cart is driven about the gap, where a stamp then makes the duck hop.
test "a bird is painted before a cart that hides it, and after one that it stands in front of" (
  seed: u8,
  stops: [(u8, u8); 3],
) {
  var street = Street(laying.lay(seed))
  gap = middle_of(street.pavement.gap)
  for (x, y) in stops {
    stop = gap + scatter(x, y, width: 1200, depth: 1200) - place(600, 600)
    for (tool, at) in [(Tool.cart, stop), (Tool.boot, gap)] {
      tap(edit street, tool, at)
      for _ in 0..6 {
        _ = street.advance(0.2)
        expect_birds_in_order(Camera(1280.0, 660.0), street)
        expect_birds_in_order(Camera(390.0, 600.0), street)
      }
    }
  }
}

// Whether the tray stands behind this place, where a figure that stood there would cover it.
fn is_before_tray(seen_by: Camera, street: Street, at: Vector) -> Bool {
  away =
    seen_by.ground_under(Pixel { x: 0.0, y: 0.0 }) - seen_by.ground_under(Pixel { x: 0.0, y: 1.0 })
  List
    .filled_by(12, i => at + away.with_length(50.0 * F64(i)))
    .any(behind => street.cart.distance_to(behind) < 1.0)
}

test "someone is painted before a cart that hides them, and after one that they stand in front of" (
  seed: u8,
  stops: [(u8, u8); 2],
) {
  var street = Street(laying.lay(seed))
  for (x, y) in stops {
    for tool in [Tool.cart, Tool.call] { tap(edit street, tool, scatter(x, y)) }
    for _ in 0..20 {
      _ = street.advance(0.25)
      for seen_by in [Camera(1280.0, 660.0), Camera(390.0, 600.0)] {
        order = back_to_front(seen_by, street)
        for i in 0..street.crowd.walkers.size {
          at = Figure.person(i).place(seen_by, street)
          is_first =
            (order.find(:person(i)) else panic("lost")) < (order.find(:cart) else panic("lost"))
          if is_behind_tray(seen_by, street, at.raised(100.0)) { expect is_first }
          if is_before_tray(seen_by, street, Vector { ..at, z: 0.0 }) { expect not is_first }
        }
      }
    }
  }
}

fn expect_birds_in_order(seen_by: Camera, street: Street) {
  for bird in [Figure.duck, Figure.pigeon] {
    at = bird.place(seen_by, street)
    is_first = bird.nearness(seen_by, street) < Figure.cart.nearness(seen_by, street)
    if is_behind_tray(seen_by, street, at.raised(100.0)) { expect is_first }
    if seen_by.nearness(at - Figure.cart.place(seen_by, street)) > 600.0 { expect not is_first }
  }
}
