// The cart, on the page.
import test_tabs { wait }
import ./player { Player, sidewalk }

with test_tabs

test "the cart rolls to where it's sent, and squirts on the way" {
  player = Player()
  player.tab.click("Cart")
  expect player.tab.attribute("Cart", "aria-pressed") == "true"
  expect player.tab.attribute("Boot", "aria-pressed") == "false"
  player.tap(1500, 1250)
  wait(2500ms)
  side = player.color(1250, 1400, z: 260)
  expect side.r > side.g + 80 and player.washed_out() > 0
}

test "the duck is seen under a cart that stands over the gap, and not through its side" {
  player = Player.wide()
  head = player.color(2670, 2100, z: 75)
  expect head.g > head.b + 80
  player.tab.click("Cart")
  player.tap(2900, 2100)
  wait(5s)
  side = player.color(2670, 2100, z: 75)
  expect side.r > side.g + 120
  under = player.color(2660, 2100, z: -45)
  expect under.g > under.b + 80
}

fn is_cart_home(player: Player) -> Bool { player.color(-330, 1000, z: 320).a == 255 }

// West is up when the sidewalk is turned.
test "the keys can park the cart, as its hint says" {
  (width, height, west) = each((700, 500, "left"), (390, 800, "up"))
  player = Player(width: width, height: height)
  player.tab.press("2")
  expect player.caption().contains("To park it, press the cobbles")
  player.tab.press_in(sidewalk(), "space")
  wait(2s)
  expect not is_cart_home(player)
  for _ in 0..8 { player.tab.press(west) }
  player.tab.press("space")
  player.tab.press("p")  // Peeking looks for the slab in hand, and there isn't one.
  wait(500ms)
  player.tab.press("p")
  wait(2s)
  expect is_cart_home(player)
}
