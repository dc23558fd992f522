import test_tabs { BoundingBox, css, wait }
import ./picture/camera { Camera }
import ./play/street { Tool }
import ./play/vector { Vector }
import ./player { Player, sidewalk }

with test_tabs

// A boot at (1100, 560) lifts slab 1's far edge above the back of the sidewalk.
fn is_raised(player: Player) -> Bool { player.color(750, 20, z: 55).a == 255 }

test "the arrow keys and Space work the boot" {
  player = Player()
  player.tab.focus(sidewalk())
  for _ in 0..3 { player.tab.press("up") }
  player.tab.press("space")
  wait(500ms)
  expect player.caption().starts_with("That held")
  for _ in 0..3 { player.tab.press("down") }
  player.tab.press("space")
  wait(1s)
  expect player.washed_out() == 15
}

test "the arrow keys move a mark over slabs that can't slide" {
  player = Player()
  player.tab.press("3")
  player.tab.focus(sidewalk())
  player.tab.press("up")
  wait(200ms)
  mark = player.color(750, 1650)
  expect mark.r > 220 and mark.b < 120
}

// Slab 14 is out of line with the gap, and both birds are far from it.
test "whatever the tool, the picture shows where the arrow keys have taken it" {
  player = Player()
  player.tab.press("{Int(each(Tool.all)) + 1}")
  player.point(3000, 300)
  wait(200ms)
  bare = player.color(300, 1500)
  player.point(300, 1300)
  player.tab.focus(sidewalk())
  for _ in 0..2 { player.tab.press("down") }
  wait(200ms)
  expect player.color(300, 1500) != bare
}

test "a held Space is let go when the focus moves on" {
  player = Player()
  player.point(1100, 560)
  player.tab.focus(sidewalk())
  player.tab.key_down("space")
  wait(300ms)
  expect is_raised(player)
  player.tab.focus("Cart")
  wait(2500ms)
  expect not is_raised(player)
}

test "a second finger neither moves nor lifts the boot, and a canceled touch lifts it" {
  player = Player()
  player.touch(1100, 560, finger: 1)
  player.touch(3000, 2000, finger: 2)
  player.tab.finger_up(finger: 2)
  wait(2s)
  expect is_raised(player) and player.has_boot_at(1100, 560)
  player.tab.cancel_touch()
  wait(2s)
  expect not is_raised(player)
}

test "a right click doesn't step" {
  player = Player()
  hint = player.caption()
  player.tab.right_click(sidewalk())
  wait(1s)
  expect player.caption() == hint
}

test "on a phone the sidewalk is turned, everything fits, and a finger finds its slab" {
  player = Player(width: 360, height: 740)
  expect player.camera.is_turned and not player.tab.overflows_horizontally(css("html"))
  player.touch(680, 1720)
  player.tab.finger_up()
  wait(1s)
  expect player.washed_out() == 15
}

test "the page fits a phone that's 320 pixels wide" {
  expect not Player(width: 320, height: 568).tab.overflows_horizontally(css("html"))
}

// These are the narrowest widths of the layouts in style.css, on a low screen and on a tall one.
test "every layout keeps its buttons on the screen" {
  player = Player()
  for width in [320, 351, 441, 640, 681, 801, 901, 1121, 1241] {
    for height in [320, 700] {
      player.tab.resize(width, height)
      for label in ["Boot", "Broom", "Call", "Peek under", "How it works"] {
        box = player.tab.bounding_box(label)
        expect 0.0 <= box.x <= F64(width) - box.width and box.y + box.height <= F64(height)
      }
    }
  }
}

test "every tool and count fits, with nothing cut off or on top of anything else" {
  player = Player()
  for (width, height) in [
    (320, 640), (390, 800), (441, 640), (640, 360), (681, 640), (901, 400), (1241, 800),
  ] {
    player.tab.resize(width, height)
    parts = player.tab.bounding_boxes(css(".dock button, .tally dt, .tally dd"))
    expect parts.size == 19 and not player.tab.overflows_horizontally(css(".dock"))
    for i, box in parts {
      expect 0.0 <= box.x <= F64(width) - box.width and box.y + box.height <= F64(height)
      expect not parts[..i].any(other => other.overlaps(box))
    }

    for label in ["Boot", "Cart", "Slide", "Broom", "Call"] {
      expect not player.tab.overflows_horizontally(label)
    }
  }
}

test "the arrow keys follow the screen when the sidewalk is turned" {
  player = Player(width: 500, height: 900)
  player.point(1500, 1500)
  player.tab.focus(sidewalk())
  for _ in 0..5 {
    player.tab.press("right")
    player.tab.press("down")
  }

  wait(200ms)
  expect player.has_boot_at(2000, 1000)
}

test "random clicks and keys break nothing" {
  player = Player(width: 600, height: 500)
  player.tab.set_frame_rate(2)
  player.tab.run_random_steps(30)
  expect player.tab.count(sidewalk()) == 1
}

test "the street waits while its tab is hidden" {
  player = Player.wide()
  player.tab.click("Cart")
  player.tap(4000, 300)
  wait(300ms)
  player.tab.hide()
  wait(1m)
  player.tab.show()
  wait(200ms)
  expect player.washed_out() == 0 and player.dares() == "Dares: 0 of 11"

  // The cart then goes on its way.
  wait(2s)
  expect player.washed_out() > 0
}

test "leaving the window ends a press" {
  player = Player.wide()
  player.hold(300, 300)
  wait(300ms)
  expect_no_step_after_leaving(player)
}

test "a step that had only just begun doesn't land elsewhere when the player comes back" {
  player = Player()
  player.hold(300, 300)
  expect_no_step_after_leaving(player)
}

test "however a step began, and however lately, it's over once the player has left" {
  set_time_limit(120s)
  player = Player(width: 500, height: 500)
  player.point(300, 300)
  player.tab.focus(sidewalk())
  match each("mouse", "tap", "space") {
    "mouse" => player.tab.pointer_down()
    "tap" => player.tap(300, 300)
    else => player.tab.key_down("space")
  }

  wait(each(0ms, 100ms, 400ms))
  expect_no_step_after_leaving(player)
}

fn expect_no_step_after_leaving(player: Player) {
  player.tab.hide()
  wait(1s)
  player.tab.show()
  player.point(680, 1720)
  wait(2s)
  expect player.washed_out() == 0
}

test "on a phone, a step on the last row doesn't land on Undo" {
  player = Player(width: 390, height: 800)
  player.tab.click("Lay a new sidewalk")
  wait(1s)
  laid = player.tally()
  player.tap(4100, 500)
  wait(100ms)
  expect player.has_boot_at(4100, 500)
  expect player.tally() == laid and player.tab.is_visible("Undo")
}

// The part of the window that the slabs take up.
fn slabs_box(player: Player) -> BoundingBox {
  canvas = player.tab.bounding_box(sidewalk())
  fitted = Camera(canvas.width.round(), canvas.height.round())
  corners = [(0.0, 0.0), (4200.0, 0.0), (0.0, 2400.0), (4200.0, 2400.0)].map(
    ((x, y)) => fitted.project(Vector { x, y })
  )
  (xs, ys) = (corners.map(at => at.x).sorted(), corners.map(at => at.y).sorted())
  BoundingBox {
    x: canvas.x + xs[0],
    y: canvas.y + ys[0],
    width: xs[3] - xs[0],
    height: ys[3] - ys[0],
  }
}

fn expect_notice_clear(player: Player, others: Str) {
  notice = player.tab.bounding_box(css(".toasts"))
  expect not notice.overlaps(slabs_box(player))
  for box in player.tab.bounding_boxes(css(others)) { expect not notice.overlaps(box) }
}

// These are the ticket's sizes, the narrowest of each layout, and some that are smaller still.
test "at any size, the notice covers no slab and no button, and moves no slab" {
  set_time_limit(120s)
  player = Player()
  player.tab.click(css("summary"))
  width = each(280, 320, 351, 390, 441, 640, 681, 801, 901, 1121, 1241, 1280)
  for height in [260, 320, 501, 640, 800] {
    player.tab.resize(width, height)
    before = player.tab.bounding_box(sidewalk())
    player.tab.click("Lay a new sidewalk")
    player.tab.scroll_by("Boot", 0.0, 500.0)  // In the lowest window, this shows the whole dock.
    expect_notice_clear(player, ".dock button, .dares")
    after = player.tab.bounding_box(sidewalk())
    expect (after.width, after.height) == (before.width, before.height)

    player.tab.click("How it works")
    expect_notice_clear(player, "dialog")
    player.tab.press("escape")
    player.tab.click("Undo")
  }
}

fn is_cart_home(player: Player) -> Bool { player.color(-330, 1000, z: 320).a == 255 }

// West is up when the sidewalk is turned.
test "the keys can park the cart, as its hint says" {
  (width, height, west) = each((700, 500, "left"), (390, 800, "up"))
  player = Player(width: width, height: height)
  player.tab.press("2")
  expect player.caption().contains("To park it, press the cobbles")
  player.tab.press_in(sidewalk(), "space")
  wait(2s)
  expect not is_cart_home(player)
  for _ in 0..8 { player.tab.press(west) }
  player.tab.press("space")
  player.tab.press("p")  // Peeking looks for the slab in hand, and there isn't one.
  wait(500ms)
  player.tab.press("p")
  wait(2s)
  expect is_cart_home(player)
}
