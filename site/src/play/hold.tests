// Keeps the broom at this place along the top row, where slab 1 runs from 600 to 1200.
fn stay(edit hold: Hold, x: Int, hundredths: Int) {
  at = Point { x, y: 300 }
  hold.move_to(at)
  for _ in 0..hundredths {
    hold.advance(0.01, at)
    if hold.is_grain_due() { hold.count_grain() }
  }
}

fn pressed_at(x: Int) -> Hold { Hold(Point { x, y: 300 }) }

test "a grain is due after a second, and then every tenth of one until the hold ends" {
  (hundredths, grains) = each((99, 0), (101, 1), (109, 1), (111, 2), (195, 10))
  var hold = pressed_at(900)
  stay(edit hold, 900, hundredths)
  expect hold.grains == grains
  hold.end()
  stay(edit hold, 910, 200)
  expect hold.grains == grains
}

test "a slip of 50 mm keeps the hold, and one that's longer or crosses a joint starts afresh" {
  (from, to, grains) = each((900, 950, 6), (900, 951, 1), (1190, 1199, 6), (1190, 1200, 1))
  var hold = pressed_at(from)
  stay(edit hold, from, 50)
  stay(edit hold, to, 105)
  expect hold.grains == grains
}

test "slips add up, since they're measured from where the broom stopped" {
  var hold = pressed_at(700)
  for x in 700..1100 by 20 { stay(edit hold, x, 30) }
  expect hold.grains == 0
}

test "wherever a sweep in small moves ends, the broom may slip 50 mm either way from there" {
  stop = each(900..960)
  var hold = pressed_at(700)
  for x in 700..stop by 10 { stay(edit hold, x, 1) }
  stay(edit hold, stop, 50)
  stay(edit hold, stop + 50, 20)
  stay(edit hold, stop - 50, 20)
  expect hold.grains == 0
  stay(edit hold, stop, 12)
  expect hold.grains == 1
}

test "a finger that never stops trembling still holds the broom" {
  var hold = pressed_at(900)
  for i in 0..105 {
    stay(edit hold, if i % 2 == 0 { 870 } else { 930 }, 1)
  }

  expect hold.grains == 1
}
