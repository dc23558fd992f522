// Laying a new sidewalk, and undoing that, on the page.
import test_tabs { css, wait }
import ./player { Player, untouched }

with test_tabs

test "a new sidewalk keeps the tool and the dares, and can be undone" {
  player = Player()
  player.tap(680, 1720)
  wait(1s)
  before = player.tally()
  player.tab.press("4")
  player.tab.click("Lay a new sidewalk")
  expect player.washed_out() == 0 and player.tally() != untouched
  expect player.tab.attribute("Broom", "aria-pressed") == "true"
  expect player.tab.texts(css("summary strong")) != ["Make a joint squirt"]
  player.tab.click("Undo")
  expect player.tally() == before
}

test "after two new sidewalks there's one Undo, which goes back by one" {
  player = Player()
  player.tab.click("Lay a new sidewalk")
  second = player.tally()
  player.tab.click("Lay a new sidewalk")
  expect player.tally() != second
  player.tab.click("Undo")
  expect player.tally() == second
}

test "a double click on the button for a new sidewalk can be undone" {
  player = Player()
  player.tap(680, 1720)
  wait(1s)
  player.tab.double_click("Lay a new sidewalk")
  player.tab.click("Undo")
  expect player.washed_out() == 15
}

// No time passes, so each sidewalk keeps the tally that it was laid with.
test "of several sidewalks in a row, Undo brings back the last that was played on" {
  set_time_limit(120s)
  played = [each(false, true), each(false, true), each(false, true)]
  player = Player(width: 500, height: 500)
  var tallies = List<List<Text>>()
  for is_played in played {
    if is_played { player.tap(2100, 900) }
    tallies.push(player.tally())
    player.tab.click("Lay a new sidewalk")
  }

  player.tab.click("Undo")
  expect Set.of(tallies).size == 3
  expect player.tally() == tallies[played.find_last_where(it => it) else 2]
}

test "once an Undo has lapsed, the next one doesn't go back that far" {
  player = Player()
  player.tap(300, 300)
  player.tab.click("Lay a new sidewalk")
  second = player.tally()
  player.tab.click("Dismiss")
  player.tab.click("Lay a new sidewalk")
  player.tab.click("Undo")
  expect player.tally() == second
}

test "Undo's ten seconds run on in a hidden tab, and the new sidewalk then stays" {
  player = Player.wide()
  player.tap(680, 1720)
  wait(1s)
  player.tab.click("Lay a new sidewalk")
  for (time, is_on_offer) in [(9s, true), (2s, false)] {
    player.tab.hide()
    wait(time)
    player.tab.show()
    expect player.tab.is_visible("Undo") == is_on_offer
  }

  expect player.tally() == ["3,089", "0", "16 of 27"]
}

test "on a phone, a step on the last row doesn't land on Undo" {
  player = Player(width: 390, height: 800)
  player.tab.click("Lay a new sidewalk")
  wait(1s)
  laid = player.tally()
  player.tap(4100, 500)
  wait(100ms)
  expect player.has_boot_at(4100, 500)
  expect player.tally() == laid and player.tab.is_visible("Undo")
}
