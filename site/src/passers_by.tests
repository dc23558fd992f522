import test_tabs { TestColor, becomes_true, css, open_blank_tab, wait }
import ./play/playing { firm_row_pushes }
import ./player { Player, is_water }
import ./rules/grid

with test_tabs

// The color of each one's coat.
const shopper = TestColor { r: 194, g: 54, b: 140, a: 255 }
const courier = TestColor { r: 31, g: 116, b: 214, a: 255 }
const child = TestColor { r: 76, g: 194, b: 74, a: 255 }

fn caller() -> Player {
  player = Player.wide()
  player.tab.press("5")
  player
}

// Whether that coat is drawn above this place.
fn is_at(player: Player, coat: TestColor, x: Int, y: Int) -> Bool {
  [-60, 0, 60].any(east => [380, 500].any(z => player.color(x + east, y, z: z) == coat))
}

fn has_footprint(player: Player, x: Int, y: Int) -> Bool {
  [-30, 30].any(east => player.color(x + east, y) == TestColor { r: 255, g: 255, b: 255, a: 255 })
}

test "pointing shows the footprints of the walk, from the nearer end and round the gap" {
  player = caller()
  player.point(3000, 2100)
  wait(200ms)
  expect [(4050, 2200), (3750, 2000), (2850, 1600), (150, 2000)].all(
    ((x, y)) => has_footprint(player, x, y)
  )
  expect not has_footprint(player, 2850, 2200) and not has_footprint(player, 4050, 400)
  player.point(1000, 300)
  wait(200ms)
  expect has_footprint(player, 150, 200) and not has_footprint(player, 4050, 2200)
  player.tab.press("1")
  wait(200ms)
  expect not has_footprint(player, 150, 200)
}

test "the footprints and the shopper keep out of a dead end between the gap and the cart" {
  set_time_limit(120s)
  player = Player.wide()
  player.tab.press("3")
  for x in [2700, 1500] { player.tap(x, 1500) }
  player.tab.press("2")
  player.tap(200, 2100)
  wait(6s)
  player.tab.press("5")
  player.tap(3900, 1500)
  wait(100ms)
  expect has_footprint(player, 750, 800) and not has_footprint(player, 1000, 1350)
  wait(8s)
  expect is_at(player, shopper, 420, 900)
}

test "the keys call someone too, and they wait while the tab is hidden" {
  player = caller()
  player.tab.press_in(css("#sidewalk"), "space")
  wait(1200ms)
  expect player.caption() == "Here comes the shopper." and is_at(player, shopper, 120, 1480)
  player.tab.hide()
  wait(1m)
  player.tab.show()
  wait(100ms)
  expect is_at(player, shopper, 180, 1480)
}

test "a press on someone goes through to the slab behind them" {
  player = caller()
  player.tap(3900, 2100)
  wait(1200ms)
  expect is_at(player, shopper, 3930, 2120)
  player.tab.press("1")
  player.tab.point_at(
    css("#sidewalk"),
    player.pixel(3930, 2120, z: 450).x,
    player.pixel(3930, 2120, z: 450).y,
  )
  player.tab.pointer_down()
  wait(200ms)
  expect player.caption().starts_with("That held")
}

fn grains(player: Player) -> Int {
  player.tally()[..2].sum(count => count.replace(",", "").to_int() else panic("it isn't a number"))
}

test "a shopper washes sand out on the way across, and ends up in one count" {
  set_time_limit(120s)
  player = caller()
  player.tab.click("Call")
  player.tap(3900, 1500)
  wait(1900ms)
  expect player.washed_out() == 0 and is_at(player, shopper, 3650, 1480)
  wait(1600ms)
  expect player.washed_out() > 0
  wait(6500ms)
  (soaked, dry) = player.people()
  expect soaked + dry == 1 and grains(player) == 3188
}

test "Peek shows the load of a foot, and of the boot with it" {
  green = TestColor { r: 61, g: 220, b: 132, a: 255 }
  player = caller()
  player.tab.press("p")
  player.tap(3900, 1500)
  player.tab.press("1")
  wait(1200ms)
  expect player.color(4000, 1566) == green and player.color(3869, 1494) != green
  player.hold(3700, 1400)
  wait(200ms)
  expect player.color(3869, 1494) == green and player.color(4000, 1566) != green
}

fn has_arrow(player: Player, x: Int, y: Int) -> Bool {
  color = player.color(x, y)
  color.r > 250 and color.g > 200
}

test "the slab that someone is on has no arrow and won't move, and they go round the gap" {
  set_time_limit(120s)
  player = caller()
  player.tab.press("3")
  wait(100ms)
  expect has_arrow(player, 3865, 2100)
  player.tab.press("5")
  player.tap(3900, 2100)
  player.tab.press("3")
  wait(800ms)
  expect not has_arrow(player, 3865, 2100)
  wait(400ms)
  expect has_arrow(player, 2700, 335)
  player.tap(3900, 2100)

  // The shopper's own jets don't cut this short.
  wait(1800ms)
  expect player.caption().ends_with("Someone is in the way.") and player.washed_out() > 0
  expect is_water(player.color(2500, 2250))
  wait(1500ms)
  expect is_at(player, shopper, 2700, 1500)
  wait(2s)
  expect is_at(player, shopper, 2100, 2100)
}

test "three may come at once, and two who meet pass each other" {
  set_time_limit(120s)
  player = caller()
  var said = List<Text>()
  for (x, y) in [(3900, 300), (3900, 1500), (300, 300), (300, 2100)] {
    player.tap(x, y)
    wait(200ms)
    said.push(player.caption())
  }

  expect said[..3] == ["shopper", "courier", "child"].map(name => "Here comes the {name}.")
  expect said[3] == "The sidewalk is busy enough."
  wait(800ms)
  expect is_at(player, shopper, 3840, 280) and is_at(player, courier, 3960, 1530)
  expect is_at(player, child, 120, 260)
  wait(14s)
  (soaked, dry) = player.people()
  player.tap(300, 2100)
  wait(100ms)
  expect soaked + dry == 3 and player.caption() == "Here comes the shopper."
}

test "the cart and a shopper who meet both get to the far end" {
  set_time_limit(120s)
  player = Player(width: each(1280, 390), height: 800)
  player.tab.press("5")
  player.tap(3900, 900)
  player.tab.press("2")
  player.tap(4000, 900)
  wait(14s)
  (soaked, dry) = player.people()
  expect soaked + dry == 1 and player.color(3750, 900, z: 320).r > 100
  expect player.ticked().has("Roll the cart to the far end")
}

fn call_along_firm_row() -> Player {
  player = caller()
  player.tab.press("3")
  for middle in firm_row_pushes.map(grid.center_of) {
    player.tap(middle.x, middle.y)
    wait(500ms)
  }

  wait(1s)
  player.tab.press("5")
  player.tap(3900, 1500)
  player
}

test "a row of firm slabs gets the shopper across dry, which is two dares" {
  set_time_limit(120s)
  player = call_along_firm_row()
  wait(9s)
  expect player.caption() == "The shopper got across dry."
  wait(3s)
  expect player.washed_out() == 0 and player.people() == (0, 1)
  expect player.dares() == "Dares: 3 of 11"
  expect player.ticked()
    == ["Slide a slab into the gap", "Get someone across dry", "Lay a path where nothing tips"]
}

test "the boot soaks the shopper, who is named for two seconds despite other jets" {
  set_time_limit(120s)
  player = call_along_firm_row()
  player.tab.press("1")
  wait(5s)
  player.tap(1280, 2320)
  expect becomes_true(1s, () => player.people() == (1, 0))
  expect player.ticked().has("Soak someone with your boot")
  washed_out = player.washed_out()
  player.tap(4150, 1150)
  for _ in 0..18 {
    wait(100ms)
    expect player.caption() == "The shopper is soaked!"
  }

  expect player.washed_out() > washed_out
  wait(5s)
  expect player.people() == (1, 0) and player.caption().starts_with("Step on a slab")
}

test "dares from before are kept, and Undo brings back the people, their counts and their turn" {
  set_time_limit(120s)
  tab = open_blank_tab()
  tab.store(:local, "dares", `{"done":["squirt"]}`)
  player = Player.in_tab(tab, 1280, 800)
  expect player.dares() == "Dares: 1 of 11"
  player.tab.press("5")
  (y, counts) = each((1500, (0, 0)), (900, (1, 0)))
  player.tap(3900, y)
  wait(3s)
  expect is_at(player, shopper, 3000, y) and player.people() == counts
  player.tab.click("Lay a new sidewalk")
  wait(100ms)
  expect not is_at(player, shopper, 3000, y) and player.people() == (0, 0)
  wait(1900ms)
  player.tab.click("Undo")
  wait(100ms)
  expect is_at(player, shopper, 2940, y) and player.people() == counts
  player.tap(300, 300)
  wait(1200ms)
  expect is_at(player, courier, 120, 260)
}

test "a new sidewalk begins again with the shopper" {
  player = caller()
  player.tap(3900, 1500)
  player.tab.click("Lay a new sidewalk")
  player.tap(3900, 1500)
  wait(100ms)
  expect player.caption() == "Here comes the shopper."
}
