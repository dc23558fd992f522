// The boot, on the page.
import test_tabs { wait }
import ./play/playing { place, press }
import ./play/street { Street }
import ./player { Player, is_sand, is_yellow, sidewalk, untouched }
import ./rules/laying

with test_tabs

// Slab 15 holds 120 drops, so a hard step makes three jets of 30, which carry five grains each.
test "a step on a damp corner moves grains from under the slabs to the surface" {
  player = Player()
  expect player.tally() == untouched
  player.tap(680, 1720)
  wait(1s)
  expect player.tally()[..2] == ["3,173", "15"]
}

test "a step in the middle of a firm slab, or in the gap, washes nothing out" {
  player = Player()
  player.tap(300, 300)
  wait(500ms)
  player.tap(2700, 2100)
  wait(1s)
  expect player.tally() == untouched
}

test "a step that does nothing is explained, and then the hint comes back" {
  player = Player()
  hint = player.caption()
  player.tap(300, 300)
  wait(200ms)
  expect player.caption().starts_with("That held")
  wait(4s)
  expect player.caption() == hint and hint.starts_with("Step on a slab")
}

// The two pushes put the gap beside the only hollow of the northwest slab.
test "a slab whose puddle has no way out tips, and the page says that no water came up" {
  player = Player.wide()
  player.tab.click("Slide")
  for x in [2700, 300] { player.tap(x, 900) }
  wait(1s)
  player.tab.click("Boot")
  player.tap(5, 300)
  wait(1s)
  expect player.caption() == "It tipped, but no water came up." and player.washed_out() == 0
}

test "a tap in the gap squeaks the duck, and the hint is back after four seconds" {
  player = Player.wide()
  hint = player.caption()
  player.tap(2700, 2100)
  wait(300ms)
  expect player.caption() == "Squeak."
  wait(3500ms)
  expect player.caption() == "Squeak."
  wait(500ms)
  expect player.caption() == hint and hint.starts_with("Step on a slab")
  expect player.washed_out() == 0
}

test "a jet beside the pigeon gets it, which is a dare" {
  player = Player.wide()
  player.tap(3010, 300)
  wait(1s)
  expect player.caption() == "You got the pigeon!" and player.washed_out() == 3
  expect player.ticked() == ["Make a joint squirt", "Squirt the pigeon"]
}

test "the boot is drawn where the pointer is" {
  player = Player()
  expect not is_yellow(player.color(2920, 900, z: 400))
  player.point(3000, 900)
  wait(200ms)
  expect is_yellow(player.color(2920, 900, z: 400))
}

test "the far edge of a slab is drawn raised for as long as the boot is on the near one" {
  player = Player()
  expect player.color(800, 20, z: 55).a < 100
  player.hold(1100, 560)
  wait(300ms)
  expect player.color(800, 20, z: 55).a == 255
  player.tab.pointer_up()
  player.point(4000, 2000)  // The raised boot would cover the pixel.
  wait(2s)
  expect player.color(800, 20, z: 55).a < 100
}

// Slab 0's puddle touches just one joint, at (300, 600). A boot on its rim pumps 22 drops.
test "a jet is drawn at its puddle's joint, and its grains where they land" {
  player = Player(width: 1500, height: 950)
  expect player.color(300, 600).b < 150
  player.tap(5, 300)
  wait(300ms)
  expect player.color(300, 600).b > 220 and player.color(300, 600, z: 80).b > 220
  expect player.color(600, 300).b < 150
  expect player.caption() == "That came straight up beside the same slab."
  player.point(4000, 2000)
  wait(2s)

  var twin = Street(laying.lay(0))
  press(edit twin, :boot, place(5, 300))
  _ = twin.advance(0.3)
  expect player.washed_out() == 3 and twin.pavement.surface.size == 3
  for grain in twin.pavement.surface { expect is_sand(player.color(grain.at.x, grain.at.y)) }
}

fn expect_only_held(player: Player) {
  wait(2s)
  expect player.caption().starts_with("That held")
  expect player.washed_out() == 0 and player.dares() == "Dares: 0 of 11"
}

test "a tap on a firm slab doesn't tread on the loose one that's pointed at next" {
  player = Player.wide()
  player.tap(300, 300)
  player.point(680, 1720)
  expect_only_held(player)
}

test "a second finger that slips doesn't take the first one's step" {
  player = Player.wide()
  player.touch(300, 300, finger: 1)
  wait(100ms)
  player.touch(680, 1720, finger: 2)
  player.tab.finger_up(finger: 1)
  second = player.pixel(680, 1720)
  player.tab.finger_move(sidewalk(), second.x + 1.0, second.y, finger: 2)
  expect_only_held(player)
}

test "a tap on a loose corner isn't lost when the pointer or the arrow keys move on" {
  player = Player.wide()
  player.tap(680, 1720)
  if each("pointer", "keys") == "pointer" {
    player.point(900, 1500)
  } else {
    for key in ["right", "right", "up", "up"] { player.tab.press_in(sidewalk(), key) }
  }

  wait(2s)
  expect player.washed_out() == 15 and player.ticked().has("Make a joint squirt")
}

test "a boot that's dragged while it's pressed treads where it's taken" {
  player = Player.wide()
  player.hold(300, 300)
  wait(500ms)
  player.point(680, 1720)
  wait(2s)
  expect player.washed_out() == 15
}

test "the boot is drawn where it was let go until its step is over, and then follows" {
  player = Player.wide()
  player.tap(3900, 1500)
  player.point(1500, 900)
  wait(200ms)
  expect player.has_boot_at(3900, 1500) and not player.has_boot_at(1500, 900)
  wait(300ms)
  expect player.has_boot_at(1500, 900) and not player.has_boot_at(3900, 1500)
}

// A boot at (1100, 560) lifts slab 1's far edge above the back of the sidewalk.
fn is_raised(player: Player) -> Bool { player.color(750, 20, z: 55).a == 255 }

test "the arrow keys and Space work the boot" {
  player = Player()
  player.tab.focus(sidewalk())
  for _ in 0..3 { player.tab.press("up") }
  player.tab.press("space")
  wait(500ms)
  expect player.caption().starts_with("That held")
  for _ in 0..3 { player.tab.press("down") }
  player.tab.press("space")
  wait(1s)
  expect player.washed_out() == 15
}

test "a held Space is let go when the focus moves on" {
  player = Player()
  player.point(1100, 560)
  player.tab.focus(sidewalk())
  player.tab.key_down("space")
  wait(300ms)
  expect is_raised(player)
  player.tab.focus("Cart")
  wait(2500ms)
  expect not is_raised(player)
}

test "a second finger neither moves nor lifts the boot, and a canceled touch lifts it" {
  player = Player()
  player.touch(1100, 560, finger: 1)
  player.touch(3000, 2000, finger: 2)
  player.tab.finger_up(finger: 2)
  wait(2s)
  expect is_raised(player) and player.has_boot_at(1100, 560)
  player.tab.cancel_touch()
  wait(2s)
  expect not is_raised(player)
}

test "a right click doesn't step" {
  player = Player()
  hint = player.caption()
  player.tab.right_click(sidewalk())
  wait(1s)
  expect player.caption() == hint
}

fn expect_no_step_after_leaving(player: Player) {
  player.tab.hide()
  wait(1s)
  player.tab.show()
  player.point(680, 1720)
  wait(2s)
  expect player.washed_out() == 0
}

test "leaving the window ends a press" {
  player = Player.wide()
  player.hold(300, 300)
  wait(300ms)
  expect_no_step_after_leaving(player)
}

test "a step that had only just begun doesn't land elsewhere when the player comes back" {
  player = Player()
  player.hold(300, 300)
  expect_no_step_after_leaving(player)
}

test "however a step began, and however lately, it's over once the player has left" {
  set_time_limit(120s)
  player = Player(width: 500, height: 500)
  player.point(300, 300)
  player.tab.focus(sidewalk())
  match each("mouse", "tap", "space") {
    "mouse" => player.tab.pointer_down()
    "tap" => player.tap(300, 300)
    else => player.tab.key_down("space")
  }

  wait(each(0ms, 100ms, 400ms))
  expect_no_step_after_leaving(player)
}
