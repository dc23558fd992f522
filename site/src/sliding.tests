// Pushing slabs toward the gap, on the page.
import test_tabs { TestColor, wait }
import ./play/vector { Vector }
import ./player { Player, is_water, untouched }
import ./rules/grid { Cell }

with test_tabs

test "a slab slides into the gap, and leaves a puddle where it was" {
  player = Player()
  expect is_water(player.color(2500, 2250)) and not is_water(player.color(1900, 2250))
  player.tab.click("Slide")
  player.tap(2100, 2100)
  wait(500ms)
  expect is_water(player.color(1900, 2250)) and not is_water(player.color(2500, 2250))
  expect player.tally() == untouched
}

test "a slab that's out of line with the gap stays put, and the page says why" {
  player = Player()
  player.tab.click("Slide")
  player.tap(300, 300)
  wait(500ms)
  expect player.caption() == "Only a slab that's in line with the gap can slide."
  expect is_water(player.color(2500, 2250))
}

test "sand that's swept into the gap goes back under the slab that's slid over it" {
  player = Player()
  player.tap(680, 1720)
  wait(2s)  // The grains have to come down first.
  player.tab.click("Broom")
  for y in [200, 550, 900, 1250] {
    player.hold(600, y)
    player.point(2700, y)
    player.point(2700, 2300)
    player.tab.pointer_up()
  }

  player.tab.click("Slide")
  player.tap(3300, 2100)
  wait(200ms)

  // Slab 26 has corners of 3, 6 and 5 grains, so it was 22 short.
  expect player.caption() == "You packed 15 grains under it. It needs 7 more to sit firm."
  expect player.tally()[..2] == ["3,188", "0"]
}

// Two of slab 1's patches are at (985, 450) and (1083, 284), and slab 0 is dry at those places.
test "wet patches ride with their slab, and then dry" {
  set_time_limit(120s)
  player = Player.wide()
  for _ in 0..2 {
    player.tap(680, 1720)
    wait(1500ms)
  }

  player.tab.click("Slide")
  player.tap(2700, 300)
  player.tap(300, 300)
  player.tab.click("Broom")
  wait(700ms)
  places = [(985, 450), (1083, 284), (1585, 450), (1683, 284)]
  early = places.map(((x, y)) => player.color(x, y).r)
  wait(8s)
  dry = places.map(((x, y)) => player.color(x, y).r)
  expect early[..2] == dry[..2]
  expect early[2] < dry[2] - 20 and early[3] < dry[3] - 20
}

// The cells that have an arrow of this color. Its tip is just past the slab's middle.
fn arrows(player: Player, is_its_color: fn(TestColor) -> Bool, tip: Int) -> List<Cell> {
  gap = grid.center_of(25)
  grid.cells().filter(cell => {
    center = grid.center_of(cell)
    at = center.plus(Vector.at(gap.minus(center)).with_length(F64(tip)).point())
    is_its_color(player.color(at.x, at.y))
  })
}

fn plain_arrows(player: Player) -> List<Cell> {
  arrows(player, color => min(color.r, color.b) > 245, 35)
}

fn bold_arrows(player: Player) -> List<Cell> {
  arrows(player, color => color == TestColor { r: 255, g: 204, b: 46, a: 255 }, 55)
}

test "the slabs that the cart blocks have no arrows, and pressing one says why" {
  player = Player.wide()
  player.tab.click("Cart")
  player.tap(1700, 2100)
  wait(5s)
  player.tab.click("Slide")
  player.point(300, 2100)
  wait(200ms)
  expect bold_arrows(player).is_empty()
  expect plain_arrows(player) == [4, 11, 18, 24, 26, 27]
  player.tap(300, 2100)
  wait(200ms)
  expect player.caption() == "The cart is in the way."

  player.point(2500, 700)
  wait(200ms)
  expect bold_arrows(player) == [11, 18] and plain_arrows(player) == [4, 24, 26, 27]
}

test "a press on the cobbles takes the cart off the slabs, so that it blocks no push" {
  set_time_limit(120s)
  player = Player.wide()
  player.tab.click("Cart")
  player.tap(2900, 2100)
  wait(5s)
  player.tab.click("Slide")
  wait(100ms)
  expect plain_arrows(player).is_empty() and bold_arrows(player).is_empty()

  player.tab.click("Cart")
  player.tap(-330, 1250)
  wait(8s)
  player.tab.click("Slide")
  for y in [2100, 300] {
    player.tap(300, y)
    wait(500ms)
    expect player.caption() != "The cart is in the way." and is_water(player.color(100, y + 150))
  }
}
