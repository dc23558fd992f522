// What Peek shows under the slabs, on the page.
import test_tabs { TestColor, wait }
import ./player { Player, is_sand, is_water }

with test_tabs

test "peeking shows the heaps, and lights up only the puddle that's pointed at" {
  player = Player()
  expect not is_sand(player.color(1320, 480))
  player.tab.click("Peek under")
  player.point(900, 1700)
  wait(300ms)

  // Slab 2 has a heap in its southwest corner, and a hollow to the east that's open to slab 3.
  expect is_sand(player.color(1320, 480))
  expect is_water(player.color(1760, 300)) and player.color(1760, 300).b > 200

  // Slabs 6 and 13 have a puddle to themselves.
  expect is_water(player.color(3900, 560)) and player.color(3900, 560).b < 160
  player.tab.click("Peek under")
  wait(300ms)
  expect not is_sand(player.color(1320, 480))
}

test "the load is green inside its supports, and red outside" {
  player = Player()
  player.tab.click("Peek under")
  player.hold(750, 1450)
  wait(300ms)
  expect player.color(795, 1465) == TestColor { r: 61, g: 220, b: 132, a: 255 }
  expect player.washed_out() == 0
  player.point(700, 1700)
  wait(200ms)
  expect player.color(760, 1640) == TestColor { r: 255, g: 59, b: 59, a: 255 }
}
