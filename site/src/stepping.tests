// Where the boot comes down when the pointer doesn't stay, on the page.
import test_tabs { wait }
import ./player { Player, sidewalk }

with test_tabs

fn expect_only_held(player: Player) {
  wait(2s)
  expect player.caption().starts_with("That held")
  expect player.washed_out() == 0 and player.dares() == "Dares: 0 of 11"
}

test "a tap on a firm slab doesn't tread on the loose one that's pointed at next" {
  player = Player.wide()
  player.tap(300, 300)
  player.point(680, 1720)
  expect_only_held(player)
}

test "a second finger that slips doesn't take the first one's step" {
  player = Player.wide()
  player.touch(300, 300, finger: 1)
  wait(100ms)
  player.touch(680, 1720, finger: 2)
  player.tab.finger_up(finger: 1)
  second = player.pixel(680, 1720)
  player.tab.finger_move(sidewalk(), second.x + 1.0, second.y, finger: 2)
  expect_only_held(player)
}

test "a tap on a loose corner isn't lost when the pointer or the arrow keys move on" {
  player = Player.wide()
  player.tap(680, 1720)
  if each("pointer", "keys") == "pointer" {
    player.point(900, 1500)
  } else {
    for key in ["right", "right", "up", "up"] { player.tab.press_in(sidewalk(), key) }
  }

  wait(2s)
  expect player.washed_out() == 15 and player.ticked().has("Make a joint squirt")
}

test "a boot that's dragged while it's pressed treads where it's taken" {
  player = Player.wide()
  player.hold(300, 300)
  wait(500ms)
  player.point(680, 1720)
  wait(2s)
  expect player.washed_out() == 15
}

test "the boot is drawn where it was let go until its step is over, and then follows" {
  player = Player.wide()
  player.tap(3900, 1500)
  player.point(1500, 900)
  wait(200ms)
  expect player.has_boot_at(3900, 1500) and not player.has_boot_at(1500, 900)
  wait(300ms)
  expect player.has_boot_at(1500, 900) and not player.has_boot_at(3900, 1500)
}

test "a tap in the gap squeaks the duck, and the hint is back after four seconds" {
  player = Player.wide()
  hint = player.caption()
  player.tap(2700, 2100)
  wait(300ms)
  expect player.caption() == "Squeak."
  wait(3500ms)
  expect player.caption() == "Squeak."
  wait(500ms)
  expect player.caption() == hint and hint.starts_with("Step on a slab")
  expect player.washed_out() == 0
}

// The two pushes put the gap beside the only hollow of the northwest slab.
test "a slab whose puddle has no way out tips, and the page says that no water came up" {
  player = Player.wide()
  player.tab.click("Slide")
  for x in [2700, 300] { player.tap(x, 900) }
  wait(1s)
  player.tab.click("Boot")
  player.tap(5, 300)
  wait(1s)
  expect player.caption() == "It tipped, but no water came up." and player.washed_out() == 0
}

test "a jet beside the pigeon gets it, which is a dare" {
  player = Player.wide()
  player.tap(3010, 300)
  wait(1s)
  expect player.caption() == "You got the pigeon!" and player.washed_out() == 3
  expect player.ticked() == ["Make a joint squirt", "Squirt the pigeon"]
}
