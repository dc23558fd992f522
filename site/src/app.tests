// The page as a whole. Each tool has its own file of page tests beside this one.
import test_tabs { css, wait }
import ./player { Player, sidewalk, untouched }

with test_tabs

test "the example in README.md goes as it says" {
  player = Player.wide()
  expect player.tally() == untouched
  if each("click", "keys") == "click" {
    player.tap(750, 1750)
  } else {
    for key in ["tab", "space"] { player.tab.press(key) }
  }

  wait(1s)
  expect player.caption() == "That came up 4 slabs along the puddle."
  expect player.tally() == ["3,173", "15", "15 of 27"]
}

test "the help opens and closes" {
  player = Player()
  player.tab.click("How it works")
  expect player.tab.is_visible("One slab short")
  player.tab.click("Back to the puddles")
  expect not player.tab.is_visible("One slab short")
}

test "on a phone the help opens at its top, and explains passers-by" {
  player = Player(width: 320, height: 640)
  player.tab.click("How it works")
  expect player.tab.bounding_box(css("dialog h2")).y > 0.0 and player.tab.is_visible("Passers-by")
}

test "the sound is muted by its button, and comes back by its key" {
  player = Player()
  player.tab.click("Mute")
  expect player.tab.is_visible("Unmute")
  player.tab.press("m")
  expect not player.tab.is_visible("Unmute")
}

test "random clicks and keys break nothing" {
  player = Player(width: 600, height: 500)
  player.tab.set_frame_rate(2)
  player.tab.run_random_steps(30)
  expect player.tab.count(sidewalk()) == 1
}
