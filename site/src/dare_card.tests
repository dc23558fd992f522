import test_tabs { css, open_blank_tab, wait }
import ./player { Player, sidewalk, untouched }

with test_tabs

const squirt = "Make a joint squirt"
const slide = "Slide a slab into the gap"
const delivery = "Roll the cart to the far end"

fn do_squirt(player: Player) {
  player.tab.click("Boot")
  player.tap(680, 1720)
  wait(2s)
}

fn do_slide(player: Player) {
  player.tab.click("Slide")
  player.tap(2100, 2100)
  wait(200ms)
}

fn start_again(player: Player) {
  player.tab.click(css("summary"))
  player.tab.click("Start the dares again")
  player.tab.click(css("summary"))
  wait(200ms)
}

test "dares are ticked off in any order, and the card shows the first that's left" {
  player = Player()
  player.tab.click("Slide")
  player.tap(2100, 2100)
  wait(200ms)
  player.tab.click(css("summary"))
  expect player.tab.texts(css("summary small")) == ["Dares: 1 of 11"]
  expect player.tab.texts(css("summary strong")) == ["Make a joint squirt"]
  expect player.tab.texts(css(".done .words")) == ["Slide a slab into the gap"]
}

test "a reload lays the first sidewalk, and keeps the dares until they're started again" {
  player = Player.wide()
  do_squirt(player)
  player.reload()
  expect player.dares() == "Dares: 1 of 11" and player.tally() == untouched
  start_again(player)
  expect player.dares() == "Dares: 0 of 11"
  player.reload()
  expect player.dares() == "Dares: 0 of 11"
}

test "a dare that the sidewalk still meets is ticked afresh, and saved" {
  player = Player(width: 600, height: 500)
  player.tab.click("Cart")
  player.tap(4000, 300)
  wait(6s)
  expect player.ticked().has(squirt)
  start_again(player)
  expect player.ticked() == [delivery]
  player.reload()
  expect player.ticked() == [delivery]
}

test "the card shows the last dare that's left, and then that they're all done" {
  tab = open_blank_tab()
  others = `"long_shot","delivery","pigeon","slide","beach","repair","ruin",`
    + `"dry_crossing","firm_path","soaking"`
  tab.store(:local, "dares", "\{\"done\":[{others}]}")
  player = Player.in_tab(tab, 1280, 800)
  expect player.dares() == "Dares: 10 of 11" and tab.texts(css("summary strong")) == [squirt]
  player.tap(680, 1720)
  wait(1s)
  expect player.dares() == "Dares: 11 of 11"
  expect tab.texts(css("summary strong")) == ["All done. The crew is furious."]
}

test "with storage that's full or holds nonsense, the page plays on and says nothing" {
  tab = open_blank_tab()
  match each(none, some("%!"), some("[1]"), some(`{"done":["fly"]}`)) {
    some(nonsense) => tab.store(:local, "dares", nonsense)
    none => tab.set_storage_full(true)
  }

  player = Player.in_tab(tab, 600, 500)
  expect player.dares() == "Dares: 0 of 11"
  do_squirt(player)
  expect player.dares() == "Dares: 1 of 11"
  do_slide(player)
  expect player.ticked() == [squirt, slide]
  expect tab.screen().trim().ends_with("[How it works]")
}

test "starting again is for good even if the storage has filled up" {
  player = Player(width: 600, height: 500)
  do_slide(player)
  player.tab.set_storage_full(true)
  start_again(player)
  expect player.dares() == "Dares: 0 of 11"
  player.reload()
  expect player.dares() == "Dares: 0 of 11"
}

test "a dare stays done through a new sidewalk, its Undo, and a save that's spoiled" {
  player = Player(width: 600, height: 500)
  player.tab.click("Lay a new sidewalk")
  player.tab.click("Slide")
  player.tap(2100, 1500)
  wait(200ms)
  player.tab.click("Undo")
  expect player.ticked() == [slide]
  player.tab.click("Lay a new sidewalk")
  player.tab.store(:local, "dares", "%!")
  do_squirt(player)
  expect player.ticked().has(slide)
}

test "two tabs add to the same dares, and starting again in one clears both" {
  set_time_limit(120s)
  (first, second) = (Player(width: 600, height: 500), Player(width: 600, height: 500))
  first.tap(680, 1720)
  do_slide(second)
  wait(2s)
  expect first.ticked() == [squirt, slide] and second.ticked() == [squirt, slide]

  // The second tab mustn't bring back what it knew before.
  start_again(first)
  second.tap(2700, 2100)
  wait(200ms)
  first.reload()
  expect first.ticked() == [slide]
}

test "a tab that missed another's save doesn't write over it" {
  player = Player(width: 600, height: 500)
  player.tab.store(:local, "dares", `{"done":["delivery"]}`, is_heard: false)
  do_slide(player)
  player.reload()
  expect player.ticked() == [delivery, slide]
}

test "the open card folds when the sidewalk is pressed, and the press still counts" {
  player = Player.wide()
  for is_by_key in [false, true] {
    player.tab.click(css("summary"))
    player.point(680, 1720)
    wait(100ms)
    expect player.tab.is_visible("Start the dares again")
    before = player.washed_out()
    if is_by_key { player.tab.press_in(sidewalk(), "space") } else { player.tap(680, 1720) }
    wait(1s)
    expect not player.tab.is_visible("Start the dares again") and player.washed_out() > before
  }
}
