import ../../rules/fixtures { channel }
import ../../rules/laying
import ../playing { park, place, push, scatter, tap }

test "a push slides a whole line of slabs, which glide into place" {
  var street = Street(laying.lay(0))
  tap(edit street, :slide, place(2700, 900))
  expect street.pavement.gap == 11
  expect street.pavement.slabs[18]?.id == 11 and street.pavement.slabs[25]?.id == 18
  expect street.rockers[25].shift == Vector { y: -600.0 }
  _ = street.advance(0.5)
  expect street.rockers[25].shift == Vector {}
}

test "a slab that's pushed back while it's still gliding turns round where it is" {
  var street = Street(channel())
  push(edit street, 26)
  _ = street.advance(0.1)
  push(edit street, 27)
  expect street.rockers[26].shift.point() == Point { x: 200 }
}

test "however fast the pushes come, no slab jumps" (pushes: [(Bool, u8); 8]) {
  var street = Street(laying.lay(0))
  for (is_in_row, number) in pushes {
    (before, gap) = (places(street), street.pavement.gap)
    push(edit street, if is_in_row { gap / 7 * 7 + number % 7 } else { number % 4 * 7 + gap % 7 })
    for id, now in places(street) { expect (now - before[id]).length() < 0.001 }
    _ = street.advance(0.1)
  }
}

test "a slab can't be slid from under the cart" {
  var street = Street(channel())
  tap(edit street, :cart, place(3900, 900))
  _ = street.advance(6.0)
  tap(edit street, :slide, place(3900, 300))
  expect street.advance(0.0) == [:refused(:blocked_by_cart)] and street.pavement.gap == 27
}

test "a slab can't be slid onto a wheel that's in the gap, though no wheel is on that slab" {
  var street = Street(channel())
  park(edit street, place(3900, 2100))
  under_wheels = street.cart.wheels().filter_map(wheel => grid.cell_at(wheel.point()))
  expect under_wheels.has(27) and not under_wheels.any(cell => cell == 20 or cell == 13)
  _ = street.advance(2.0)
  push(edit street, each(20, 13))
  expect street.advance(0.0) == [:refused(:blocked_by_cart)] and street.pavement.gap == 27
}

test "a wheel blocks only the slabs that would move" {
  var street = Street(channel())
  park(edit street, place(3900, 900))
  push(edit street, 20)
  expect street.pavement.gap == 20
}

test "as the cart rolls, the arrows show just the slabs that a press would move" (
  seed: u8,
  stops: [(u8, u8); 2],
) {
  var street = Street(laying.lay(seed))
  for (x, y) in stops {
    tap(edit street, :cart, scatter(x, y))
    for _ in 0..4 {
      _ = street.advance(0.4)
      for cell in 0..cell_count {
        var tried = copy street
        push(edit tried, cell)
        moved = grid.cells().filter(
          other => street.pavement.slabs[other] is some(found)
            and tried.pavement.slabs[other]?.id != found.id
        )
        expect street.pushed_from(cell).sorted() == moved
      }
    }
  }
}

test "a grain that's still in the air isn't packed under a slab, and doesn't ride on one" {
  var street = Street(laying.lay(0))
  at = throw_at(edit street, each(25, 18))
  push(edit street, 18)
  expect street.pavement.gap == 18 and street.pavement.surface.any(grain => grain.at == at)
}
