import test_tabs { TestColor, css, wait }
import ./player { Player }

with test_tabs

// The color of each one's coat.
const shopper = TestColor { r: 194, g: 54, b: 140, a: 255 }
const courier = TestColor { r: 31, g: 116, b: 214, a: 255 }
const child = TestColor { r: 76, g: 194, b: 74, a: 255 }

fn caller() -> Player {
  player = Player(width: 1280, height: 800)
  player.tab.press("5")
  player
}

// Whether that coat is drawn above this place.
fn is_at(player: Player, coat: TestColor, x: Int, y: Int) -> Bool {
  [-60, 0, 60].any(east => [380, 500].any(z => player.color(x + east, y, z: z) == coat))
}

fn has_footprint(player: Player, x: Int, y: Int) -> Bool {
  [-30, 30].any(east => player.color(x + east, y) == TestColor { r: 255, g: 255, b: 255, a: 255 })
}

test "pointing shows the footprints of the walk, from the nearer end and round the gap" {
  player = caller()
  player.point(3000, 2100)
  wait(200ms)
  expect [(4050, 2200), (3750, 2000), (2850, 1600), (150, 2000)].all(
    ((x, y)) => has_footprint(player, x, y)
  )
  expect not has_footprint(player, 2850, 2200) and not has_footprint(player, 4050, 400)
  player.point(1000, 300)
  wait(200ms)
  expect has_footprint(player, 150, 200) and not has_footprint(player, 4050, 2200)
  player.tab.press("1")
  wait(200ms)
  expect not has_footprint(player, 150, 200)
}

test "the keys call someone too, and they wait while the tab is hidden" {
  player = caller()
  player.tab.press_in(css("#sidewalk"), "space")
  wait(1200ms)
  expect player.caption() == "Here comes the shopper." and is_at(player, shopper, 120, 1480)
  player.tab.hide()
  wait(1m)
  player.tab.show()
  wait(100ms)
  expect is_at(player, shopper, 180, 1480)
}

test "a press on someone goes through to the slab behind them" {
  player = caller()
  player.tap(3900, 2100)
  wait(1200ms)
  expect is_at(player, shopper, 3930, 2120)
  player.tab.press("1")
  player.tab.point_at(
    css("#sidewalk"),
    player.pixel(3930, 2120, z: 450).x,
    player.pixel(3930, 2120, z: 450).y,
  )
  player.tab.pointer_down()
  wait(200ms)
  expect player.caption().starts_with("That held")
}
