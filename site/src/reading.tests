// Whether a refusal or a held broom's count stays up for long enough to read, on the page.
import test_tabs { wait }
import ./player { Player }

with test_tabs

const soaked = "The shopper is soaked!"

fn call_at(player: Player, x: Int, y: Int) {
  player.tab.press("5")
  player.tap(x, y)
}

// The caption after each of the next frames, of which there are ten a second.
fn captions(player: Player, frames: Int) -> List<Text> {
  var shown = List<Text>()
  for _ in 0..frames {
    wait(100ms)
    shown.push(player.caption())
  }

  shown
}

test "a refusal follows the name of someone who's soaked just after it" {
  set_time_limit(120s)
  player = Player.wide()
  call_at(player, 300, 2100)
  player.tab.press("3")
  wait(1s)
  player.tap(300, 2100)
  shown = captions(player, 20)
  expect shown[0] == "Someone is in the way."
  expect shown[4..] == List.filled(16, "{soaked} Someone is in the way.")
}

test "a refusal stays for two seconds while the cart pumps" {
  set_time_limit(120s)
  (x, y, refusal) = each(
    (300, 2100, "The cart is in the way."),
    (1500, 300, "Only a slab that's in line with the gap can slide."),
  )
  player = Player.wide()
  player.tab.press("2")
  player.tap(4000, 2100)
  wait(1700ms)
  player.tab.press("3")
  player.tap(x, y)
  washed_out = player.washed_out()
  expect captions(player, 20).all(shown => shown == refusal)
  expect player.washed_out() > washed_out
}

test "a call or a hold that's refused outlasts a soaking too" {
  set_time_limit(120s)
  is_call = each(true, false)
  player = Player.wide()
  for _ in 0..if is_call { 3 } else { 1 } { call_at(player, 3900, 900) }
  if not is_call {
    player.tab.press("4")
    player.hold(3300, 2100)
  }

  wait(1s)
  if is_call { player.tap(3900, 900) }
  refusal = if is_call { "The sidewalk is busy enough." } else { "Sweep some sand onto it first." }
  shown = captions(player, 20)
  expect shown.all(line => line.ends_with(refusal)) and shown.has("{soaked} {refusal}")
}

test "what the player does replaces a refusal at once, and a jet does after two seconds" {
  set_time_limit(120s)
  player = Player.wide()
  player.tab.press("2")
  player.tap(4000, 300)
  player.tab.press("3")
  player.tap(1500, 1500)
  expect captions(player, 1)[0].starts_with("Only a slab")
  player.tap(3300, 2100)
  expect captions(player, 1)[0].starts_with("The gap has moved")
  player.tap(1500, 1500)
  expect captions(player, 30).last()?.starts_with("That came") == true
}

test "Peek has its own hint for the boot, and turning it off replaces a refusal at once" {
  player = Player.wide()
  player.tab.click("Peek under")
  expect player.caption()
    == "Press and drag. A slab tips when the dot, its load, leaves the outline of its supports."
  player.tab.click("Slide")
  player.tap(300, 300)
  wait(300ms)
  expect player.caption() == "Only a slab that's in line with the gap can slide."
  player.tab.click("Peek under")
  expect player.caption() == "Press a slab that has an arrow, to push it toward the gap."
}

test "in a hidden tab a refusal runs out, but the name of someone soaked waits" {
  player = Player.wide()
  call_at(player, 300, 2100)
  player.tab.press("3")
  wait(1s)
  player.tap(300, 2100)
  wait(500ms)
  expect player.caption() == "{soaked} Someone is in the way."
  player.tab.hide()
  wait(10s)
  player.tab.show()
  wait(100ms)
  expect player.caption() == soaked
}

test "a held broom's count follows the name of someone soaked, whichever came first" {
  set_time_limit(120s)
  player = Player.wide()
  player.tap(680, 1720)
  wait(3s)
  call_at(player, 300, 2100)
  wait(each(0ms, 400ms))
  player.tab.press("4")
  player.hold(1240, 170)

  // The grains go under in the four frames after the first second.
  shown = captions(player, 36)
  counts = ["1 grain", "2 grains", "3 grains"] + List.filled(20, "4 grains")
  first = shown.find_where(line => line.contains("You packed")) else panic("no count was shown")
  for i, count in counts {
    expect shown[first + i].contains("You packed {count} under it.")
  }

  expect shown[19] == "{soaked} You packed 4 grains under it. It needs 9 more to sit firm."
  expect shown.count(line => line.starts_with(soaked)) >= 20
}
