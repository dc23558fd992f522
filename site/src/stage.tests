// The canvas, and the keys and fingers that work on it, whatever the tool.
import test_tabs { css, wait }
import ./play/street { Tool }
import ./player { Player, sidewalk }

with test_tabs

test "the street is painted again to fill a window that has grown" {
  player = Player()
  player.tab.resize(1900, 600)
  wait(200ms)
  brick = player.tab.color_at(css("#backdrop"), 1890.0, 20.0)
  expect brick.a == 255 and brick.r > brick.b
}

test "the arrow keys move a mark over slabs that can't slide" {
  player = Player()
  player.tab.press("3")
  player.tab.focus(sidewalk())
  player.tab.press("up")
  wait(200ms)
  mark = player.color(750, 1650)
  expect mark.r > 220 and mark.b < 120
}

// Slab 14 is out of line with the gap, and both birds are far from it.
test "whatever the tool, the picture shows where the arrow keys have taken it" {
  player = Player()
  player.tab.press("{Int(each(Tool.all)) + 1}")
  player.point(3000, 300)
  wait(200ms)
  bare = player.color(300, 1500)
  player.point(300, 1300)
  player.tab.focus(sidewalk())
  for _ in 0..2 { player.tab.press("down") }
  wait(200ms)
  expect player.color(300, 1500) != bare
}

test "on a phone the sidewalk is turned, everything fits, and a finger finds its slab" {
  player = Player(width: 360, height: 740)
  expect player.camera.is_turned and not player.tab.overflows_horizontally(css("html"))
  player.touch(680, 1720)
  player.tab.finger_up()
  wait(1s)
  expect player.washed_out() == 15
}

test "the arrow keys follow the screen when the sidewalk is turned" {
  player = Player(width: 500, height: 900)
  player.point(1500, 1500)
  player.tab.focus(sidewalk())
  for _ in 0..5 {
    player.tab.press("right")
    player.tab.press("down")
  }

  wait(200ms)
  expect player.has_boot_at(2000, 1000)
}

test "the street waits while its tab is hidden" {
  player = Player.wide()
  player.tab.click("Cart")
  player.tap(4000, 300)
  wait(300ms)
  player.tab.hide()
  wait(1m)
  player.tab.show()
  wait(200ms)
  expect player.washed_out() == 0 and player.dares() == "Dares: 0 of 11"

  // The cart then goes on its way.
  wait(2s)
  expect player.washed_out() > 0
}
