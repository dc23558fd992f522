// Mending a slab with the broom, on the page.
import test_tabs { css, wait }
import ./player { Player, is_sand, sidewalk }

with test_tabs

const packed_four = "You packed 4 grains under it. It needs 9 more to sit firm."
const packed_five = "You packed 5 grains under it, and it sits firm."

// Each stamp washes out 15 grains. Then the player takes the broom.
fn after_stamps(count: Int, width: Int = 1280) -> Player {
  player = Player(width: width, height: 800)
  for _ in 0..count {
    player.tap(680, 1720)
    wait(3s)
  }

  player.tab.press("4")
  expect player.washed_out() == 15 * count
  player
}

fn hold_for(player: Player, x: Int, y: Int, time: Duration) {
  player.hold(x, y)
  wait(time)
  player.tab.pointer_up()
}

// This first takes the broom out of the way. Each slab is drawn a little askew, with its grains.
fn shows_sand(player: Player, places: [(Int, Int)]) -> List<Bool> {
  player.point(4000, 2300)
  wait(300ms)
  places.map(((x, y)) => [-12, 0, 12].any(south => is_sand(player.color(x, y + south))))
}

test "a held broom packs the grains on its own slab, and the counts follow one by one" {
  set_time_limit(120s)
  player = after_stamps(1)
  player.hold(1240, 170)
  wait(800ms)
  expect player.washed_out() == 15
  var counts = Set<Int>()
  for _ in 0..12 {
    wait(100ms)
    counts.add(player.washed_out())
  }

  expect counts == Set.of([15, 14, 13, 12, 11])
  expect player.tally()[..2] == ["3,177", "11"] and player.caption() == packed_four
  player.tab.pointer_up()
  expect shows_sand(player, [(1045, 164), (1232, 267), (1367, 181)]) == [true, false, false]
}

test "a slab that's mended takes only the nearest grains, ticks no dare, and comes back with Undo" {
  set_time_limit(120s)
  player = after_stamps(3)
  expect player.tally()[1..] == ["45", "16 of 27"]
  hold_for(player, 2215, 150, 3s)
  expect player.tally()[1..] == ["40", "15 of 27"] and player.caption() == packed_five
  expect not player.ticked().has("Firm up a slab with sand in the gap")
  expect shows_sand(player, [(2018, 83), (2382, 261), (2139, 135)]) == [true, true, false]

  player.tab.click("Lay a new sidewalk")
  player.tab.click("Undo")
  expect player.tally()[1..] == ["40", "15 of 27"]
  hold_for(player, 2215, 150, 1500ms)
  expect player.caption() == "This slab is firm already."
}

test "one press sweeps up a pile and packs it, and the slab then holds the boot" {
  set_time_limit(120s)
  player = after_stamps(1)
  player.hold(2100, 480)
  player.point(2100, 800)
  wait(2s)
  player.tab.pointer_up()
  expect player.tally()[1..] == ["10", "14 of 27"] and player.caption() == packed_five
  player.tab.press("1")
  player.tap(1880, 1120)
  wait(1s)
  expect player.caption().starts_with("That held") and player.washed_out() == 10

  fresh = Player.wide()
  fresh.tap(1880, 1120)
  wait(1s)
  expect fresh.washed_out() > 0
}

test "two short holds don't add up, and Space holds the broom too" {
  set_time_limit(120s)
  player = after_stamps(1)
  for _ in 0..2 { hold_for(player, 1240, 170, 700ms) }
  expect player.washed_out() == 15
  player.tab.focus(sidewalk())
  player.tab.key_down("space")
  wait(2s)
  expect player.washed_out() == 11
}

test "a hold that can pack nothing says why, except over the gap" {
  set_time_limit(120s)
  player = after_stamps(3)
  hint = player.caption()
  hold_for(player, 2700, 2100, 2s)
  expect player.caption() == hint
  hold_for(player, 2500, 450, 2s)
  expect player.caption() == "This slab is firm already."
  expect shows_sand(player, [(2442, 400), (2636, 536)]) == [true, true]
  hold_for(player, 3300, 2100, 2s)
  expect player.caption() == "Sweep some sand onto it first." and player.washed_out() == 45
}

test "on a phone, a finger that slips a little keeps its hold" {
  set_time_limit(120s)
  player = after_stamps(1, width: 390)
  player.touch(1240, 170)
  wait(500ms)
  slipped = player.pixel(1260, 170)
  player.tab.finger_move(sidewalk(), slipped.x, slipped.y)
  wait(950ms)
  expect player.washed_out() == 11 and player.caption() == packed_four
}

// Slab 3's southwest heap is at (1920, 480), and is under water until it has 12 grains.
test "Peek shows the heap come up while the broom is held" {
  set_time_limit(120s)
  player = after_stamps(3)
  player.tab.press("p")
  player.hold(2215, 150)
  wait(1200ms)
  expect player.washed_out() < 45 and not is_sand(player.color(1945, 455))
  wait(400ms)
  expect is_sand(player.color(1945, 455))
}

test "the broom's hint and the help tell of holding it still" {
  player = Player()
  player.tab.click("Broom")
  expect player.caption().contains("hold still")
  player.tab.click("How it works")
  expect player.tab.has_text(css("dialog"), "hold the broom still")
}
