import test_tabs { TestColor, css, wait }
import ./play/playing { place, press }
import ./play/street { Street }
import ./play/vector { Vector }
import ./player { Player, is_sand, is_water, is_yellow, untouched }
import ./rules/grid { Cell }
import ./rules/laying

with test_tabs

// Slab 15 holds 120 drops, so a hard step makes three jets of 30, which carry five grains each.
test "a step on a damp corner moves grains from under the slabs to the surface" {
  player = Player()
  expect player.tally() == untouched
  player.tap(680, 1720)
  wait(1s)
  expect player.tally()[..2] == ["3,173", "15"]
}

test "a step in the middle of a firm slab, or in the gap, washes nothing out" {
  player = Player()
  player.tap(300, 300)
  wait(500ms)
  player.tap(2700, 2100)
  wait(1s)
  expect player.tally() == untouched
}

test "the boot is drawn where the pointer is" {
  player = Player()
  expect not is_yellow(player.color(2920, 900, z: 400))
  player.point(3000, 900)
  wait(200ms)
  expect is_yellow(player.color(2920, 900, z: 400))
}

test "the far edge of a slab is drawn raised for as long as the boot is on the near one" {
  player = Player()
  expect player.color(800, 20, z: 55).a < 100
  player.hold(1100, 560)
  wait(300ms)
  expect player.color(800, 20, z: 55).a == 255
  player.tab.pointer_up()
  player.point(4000, 2000)  // The raised boot would cover the pixel.
  wait(2s)
  expect player.color(800, 20, z: 55).a < 100
}

test "the street is painted again to fill a window that has grown" {
  player = Player()
  player.tab.resize(1900, 600)
  wait(200ms)
  brick = player.tab.color_at(css("#backdrop"), 1890.0, 20.0)
  expect brick.a == 255 and brick.r > brick.b
}

test "peeking shows the heaps, and lights up only the puddle that's pointed at" {
  player = Player()
  expect not is_sand(player.color(1320, 480))
  player.tab.click("Peek under")
  player.point(900, 1700)
  wait(300ms)

  // Slab 2 has a heap in its southwest corner, and a hollow to the east that's open to slab 3.
  expect is_sand(player.color(1320, 480))
  expect is_water(player.color(1760, 300)) and player.color(1760, 300).b > 200

  // Slabs 6 and 13 have a puddle to themselves.
  expect is_water(player.color(3900, 560)) and player.color(3900, 560).b < 160
  player.tab.click("Peek under")
  wait(300ms)
  expect not is_sand(player.color(1320, 480))
}

test "the load is green inside its supports, and red outside" {
  player = Player()
  player.tab.click("Peek under")
  player.hold(750, 1450)
  wait(300ms)
  expect player.color(795, 1465) == TestColor { r: 61, g: 220, b: 132, a: 255 }
  expect player.washed_out() == 0
  player.point(700, 1700)
  wait(200ms)
  expect player.color(760, 1640) == TestColor { r: 255, g: 59, b: 59, a: 255 }
}

test "the cart rolls to where it's sent, and squirts on the way" {
  player = Player()
  player.tab.click("Cart")
  expect player.tab.attribute("Cart", "aria-pressed") == "true"
  expect player.tab.attribute("Boot", "aria-pressed") == "false"
  player.tap(1500, 1250)
  wait(2500ms)
  side = player.color(1250, 1400, z: 260)
  expect side.r > side.g + 80 and player.washed_out() > 0
}

test "a slab slides into the gap, and leaves a puddle where it was" {
  player = Player()
  expect is_water(player.color(2500, 2250)) and not is_water(player.color(1900, 2250))
  player.tab.click("Slide")
  player.tap(2100, 2100)
  wait(500ms)
  expect is_water(player.color(1900, 2250)) and not is_water(player.color(2500, 2250))
  expect player.tally() == untouched
}

test "a step that does nothing is explained, and then the hint comes back" {
  player = Player()
  hint = player.caption()
  player.tap(300, 300)
  wait(200ms)
  expect player.caption().starts_with("That held")
  wait(4s)
  expect player.caption() == hint and hint.starts_with("Step on a slab")
}

test "a slab that's out of line with the gap stays put, and the page says why" {
  player = Player()
  player.tab.click("Slide")
  player.tap(300, 300)
  wait(500ms)
  expect player.caption() == "Only a slab that's in line with the gap can slide."
  expect is_water(player.color(2500, 2250))
}

test "dares are ticked off in any order, and the card shows the first that's left" {
  player = Player()
  player.tab.click("Slide")
  player.tap(2100, 2100)
  wait(200ms)
  player.tab.click(css("summary"))
  expect player.tab.texts(css("summary small")) == ["Dares: 1 of 11"]
  expect player.tab.texts(css("summary strong")) == ["Make a joint squirt"]
  expect player.tab.texts(css(".done .words")) == ["Slide a slab into the gap"]
}

test "sand that's swept into the gap goes back under the slab that's slid over it" {
  player = Player()
  player.tap(680, 1720)
  wait(2s)  // The grains have to come down first.
  player.tab.click("Broom")
  for y in [200, 550, 900, 1250] {
    player.hold(600, y)
    player.point(2700, y)
    player.point(2700, 2300)
    player.tab.pointer_up()
  }

  player.tab.click("Slide")
  player.tap(3300, 2100)
  wait(200ms)

  // Slab 26 has corners of 3, 6 and 5 grains, so it was 22 short.
  expect player.caption() == "You packed 15 grains under it. It needs 7 more to sit firm."
  expect player.tally()[..2] == ["3,188", "0"]
}

test "a new sidewalk keeps the tool and the dares, and can be undone" {
  player = Player()
  player.tap(680, 1720)
  wait(1s)
  before = player.tally()
  player.tab.press("4")
  player.tab.click("Lay a new sidewalk")
  expect player.washed_out() == 0 and player.tally() != untouched
  expect player.tab.attribute("Broom", "aria-pressed") == "true"
  expect player.tab.texts(css("summary strong")) != ["Make a joint squirt"]
  player.tab.click("Undo")
  expect player.tally() == before
}

test "after two new sidewalks there's one Undo, which goes back by one" {
  player = Player()
  player.tab.click("Lay a new sidewalk")
  second = player.tally()
  player.tab.click("Lay a new sidewalk")
  expect player.tally() != second
  player.tab.click("Undo")
  expect player.tally() == second
}

test "a double click on the button for a new sidewalk can be undone" {
  player = Player()
  player.tap(680, 1720)
  wait(1s)
  player.tab.double_click("Lay a new sidewalk")
  player.tab.click("Undo")
  expect player.washed_out() == 15
}

// No time passes, so each sidewalk keeps the tally that it was laid with.
test "of several sidewalks in a row, Undo brings back the last that was played on" {
  set_time_limit(120s)
  played = [each(false, true), each(false, true), each(false, true)]
  player = Player(width: 500, height: 500)
  var tallies = List<List<Text>>()
  for is_played in played {
    if is_played { player.tap(2100, 900) }
    tallies.push(player.tally())
    player.tab.click("Lay a new sidewalk")
  }

  player.tab.click("Undo")
  expect Set.of(tallies).size == 3
  expect player.tally() == tallies[played.find_last_where(it => it) else 2]
}

test "once an Undo has lapsed, the next one doesn't go back that far" {
  player = Player()
  player.tap(300, 300)
  player.tab.click("Lay a new sidewalk")
  second = player.tally()
  player.tab.click("Dismiss")
  player.tab.click("Lay a new sidewalk")
  player.tab.click("Undo")
  expect player.tally() == second
}

test "Undo's ten seconds run on in a hidden tab, and the new sidewalk then stays" {
  player = Player.wide()
  player.tap(680, 1720)
  wait(1s)
  player.tab.click("Lay a new sidewalk")
  for (time, is_on_offer) in [(9s, true), (2s, false)] {
    player.tab.hide()
    wait(time)
    player.tab.show()
    expect player.tab.is_visible("Undo") == is_on_offer
  }

  expect player.tally() == ["3,089", "0", "16 of 27"]
}

test "the help opens and closes" {
  player = Player()
  player.tab.click("How it works")
  expect player.tab.is_visible("One slab short")
  player.tab.click("Back to the puddles")
  expect not player.tab.is_visible("One slab short")
}

test "the broom's hint and the help tell of holding it still" {
  player = Player()
  player.tab.click("Broom")
  expect player.caption().contains("hold still")
  player.tab.click("How it works")
  expect player.tab.has_text(css("dialog"), "hold the broom still")
}

test "on a phone the help opens at its top, and explains passers-by" {
  player = Player(width: 320, height: 640)
  player.tab.click("How it works")
  expect player.tab.bounding_box(css("dialog h2")).y > 0.0 and player.tab.is_visible("Passers-by")
}

test "the sound is muted by its button, and comes back by its key" {
  player = Player()
  player.tab.click("Mute")
  expect player.tab.is_visible("Unmute")
  player.tab.press("m")
  expect not player.tab.is_visible("Unmute")
}

// Slab 0's puddle touches just one joint, at (300, 600). A boot on its rim pumps 22 drops.
test "a jet is drawn at its puddle's joint, and its grains where they land" {
  player = Player(width: 1500, height: 950)
  expect player.color(300, 600).b < 150
  player.tap(5, 300)
  wait(300ms)
  expect player.color(300, 600).b > 220 and player.color(300, 600, z: 80).b > 220
  expect player.color(600, 300).b < 150
  expect player.caption() == "That came straight up beside the same slab."
  player.point(4000, 2000)
  wait(2s)

  var twin = Street(laying.lay(0))
  press(edit twin, :boot, place(5, 300))
  _ = twin.advance(0.3)
  expect player.washed_out() == 3 and twin.pavement.surface.size == 3
  for grain in twin.pavement.surface { expect is_sand(player.color(grain.at.x, grain.at.y)) }
}

// The cells that have an arrow of this color. Its tip is just past the slab's middle.
fn arrows(player: Player, is_its_color: fn(TestColor) -> Bool, tip: Int) -> List<Cell> {
  gap = grid.center_of(25)
  grid.cells().filter(cell => {
    center = grid.center_of(cell)
    at = center.plus(Vector.at(gap.minus(center)).with_length(F64(tip)).point())
    is_its_color(player.color(at.x, at.y))
  })
}

fn plain_arrows(player: Player) -> List<Cell> {
  arrows(player, color => min(color.r, color.b) > 245, 35)
}

fn bold_arrows(player: Player) -> List<Cell> {
  arrows(player, color => color == TestColor { r: 255, g: 204, b: 46, a: 255 }, 55)
}

test "the slabs that the cart blocks have no arrows, and pressing one says why" {
  player = Player.wide()
  player.tab.click("Cart")
  player.tap(1700, 2100)
  wait(5s)
  player.tab.click("Slide")
  player.point(300, 2100)
  wait(200ms)
  expect bold_arrows(player).is_empty()
  expect plain_arrows(player) == [4, 11, 18, 24, 26, 27]
  player.tap(300, 2100)
  wait(200ms)
  expect player.caption() == "The cart is in the way."

  player.point(2500, 700)
  wait(200ms)
  expect bold_arrows(player) == [11, 18] and plain_arrows(player) == [4, 24, 26, 27]
}

// Two of slab 1's patches are at (985, 450) and (1083, 284), and slab 0 is dry at those places.
test "wet patches ride with their slab, and then dry" {
  set_time_limit(120s)
  player = Player.wide()
  for _ in 0..2 {
    player.tap(680, 1720)
    wait(1500ms)
  }

  player.tab.click("Slide")
  player.tap(2700, 300)
  player.tap(300, 300)
  player.tab.click("Broom")
  wait(700ms)
  places = [(985, 450), (1083, 284), (1585, 450), (1683, 284)]
  early = places.map(((x, y)) => player.color(x, y).r)
  wait(8s)
  dry = places.map(((x, y)) => player.color(x, y).r)
  expect early[..2] == dry[..2]
  expect early[2] < dry[2] - 20 and early[3] < dry[3] - 20
}

test "a press on the cobbles takes the cart off the slabs, so that it blocks no push" {
  set_time_limit(120s)
  player = Player.wide()
  player.tab.click("Cart")
  player.tap(2900, 2100)
  wait(5s)
  player.tab.click("Slide")
  wait(100ms)
  expect plain_arrows(player).is_empty() and bold_arrows(player).is_empty()

  player.tab.click("Cart")
  player.tap(-330, 1250)
  wait(8s)
  player.tab.click("Slide")
  for y in [2100, 300] {
    player.tap(300, y)
    wait(500ms)
    expect player.caption() != "The cart is in the way." and is_water(player.color(100, y + 150))
  }
}

test "the duck is seen under a cart that stands over the gap, and not through its side" {
  player = Player.wide()
  head = player.color(2670, 2100, z: 75)
  expect head.g > head.b + 80
  player.tab.click("Cart")
  player.tap(2900, 2100)
  wait(5s)
  side = player.color(2670, 2100, z: 75)
  expect side.r > side.g + 120
  under = player.color(2660, 2100, z: -45)
  expect under.g > under.b + 80
}
