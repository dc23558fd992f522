// Whether everything fits, in each of the layouts of style.css.
import test_tabs { BoundingBox, css, wait }
import ./picture/camera { Camera }
import ./play/vector { Vector }
import ./player { Player, sidewalk }

with test_tabs

// The narrowest width of each layout in style.css, and of each size of caption.
const narrowest_widths: List<Int> = [320, 351, 401, 441, 640, 681, 801, 901, 961, 1241]

// Those, with a common phone, a small laptop and a larger one.
const widths = narrowest_widths + [390, 1121, 1280]

test "the page fits a phone that's 320 pixels wide" {
  expect not Player(width: 320, height: 568).tab.overflows_horizontally(css("html"))
}

// Each width is tried on a low screen and on a tall one.
test "every layout keeps its buttons on the screen" {
  set_time_limit(120s)
  player = Player()
  for width in widths {
    for height in [320, 700] {
      player.tab.resize(width, height)
      for label in ["Boot", "Broom", "Call", "Peek under", "How it works"] {
        box = player.tab.bounding_box(label)
        expect 0.0 <= box.x <= F64(width) - box.width and box.y + box.height <= F64(height)
      }
    }
  }
}

test "every tool and count fits, with nothing cut off or on top of anything else" {
  player = Player()
  for (width, height) in [
    (320, 640), (390, 800), (441, 640), (640, 360), (681, 640), (901, 400), (1241, 800),
  ] {
    player.tab.resize(width, height)
    parts = player.tab.bounding_boxes(css(".dock button, .tally dt, .tally dd"))
    expect parts.size == 19 and not player.tab.overflows_horizontally(css(".dock"))
    for i, box in parts {
      expect 0.0 <= box.x <= F64(width) - box.width and box.y + box.height <= F64(height)
      expect not parts[..i].any(other => other.overlaps(box))
    }

    for label in ["Boot", "Cart", "Slide", "Broom", "Call"] {
      expect not player.tab.overflows_horizontally(label)
    }
  }
}

// The part of the window that the slabs take up.
fn slabs_box(player: Player) -> BoundingBox {
  canvas = player.tab.bounding_box(sidewalk())
  fitted = Camera(canvas.width.round(), canvas.height.round())
  corners = [(0.0, 0.0), (4200.0, 0.0), (0.0, 2400.0), (4200.0, 2400.0)].map(
    ((x, y)) => fitted.project(Vector { x, y })
  )
  (xs, ys) = (corners.map(at => at.x).sorted(), corners.map(at => at.y).sorted())
  BoundingBox {
    x: canvas.x + xs[0],
    y: canvas.y + ys[0],
    width: xs[3] - xs[0],
    height: ys[3] - ys[0],
  }
}

fn expect_notice_clear(player: Player, others: Str) {
  notice = player.tab.bounding_box(css(".toasts"))
  expect not notice.overlaps(slabs_box(player))
  for box in player.tab.bounding_boxes(css(others)) { expect not notice.overlaps(box) }
}

// This also tries a width and a height that are smaller than any phone's.
test "at any size, the notice covers no slab and no button, and moves no slab" {
  set_time_limit(120s)
  player = Player()
  player.tab.click(css("summary"))
  width = each(widths + [280])
  for height in [260, 320, 501, 640, 800] {
    player.tab.resize(width, height)
    before = player.tab.bounding_box(sidewalk())
    player.tab.click("Lay a new sidewalk")
    player.tab.scroll_by("Boot", 0.0, 500.0)  // In the lowest window, this shows the whole dock.
    expect_notice_clear(player, ".dock button, .dares")
    after = player.tab.bounding_box(sidewalk())
    expect (after.width, after.height) == (before.width, before.height)

    player.tab.click("How it works")
    expect_notice_clear(player, "dialog")
    player.tab.press("escape")
    player.tab.click("Undo")
  }
}

// No caption is longer. The sand of one stamp is swept onto slab 26, which is 22 grains short, and
// these three calls are all soaked within their first steps.
fn show_longest_caption(player: Player) {
  player.tap(680, 1720)
  wait(2s)
  player.tab.press("4")
  for y in [200, 550, 900, 1250] {
    player.hold(600, y)
    player.point(3300, y)
    player.point(3300, 2100)
    player.tab.pointer_up()
  }

  player.tab.press("5")
  for (x, y) in [(300, 2100), (3900, 900), (3900, 300)] { player.tap(x, y) }
  player.tab.press("4")
  player.hold(3300, 2250)
  wait(2s)
  expect player.caption()
    == "The shopper, the courier and the child are soaked! "
      + "You packed 10 grains under it. It needs 12 more to sit firm."
}

fn sidewalk_at(player: Player, width: Int, height: Int) -> BoundingBox {
  player.tab.resize(width, height)
  player.tab.bounding_box(sidewalk())
}

// Each width is tried on a low screen and on a tall one.
test "at any size, the longest caption fits in its place, and doesn't move the sidewalk" {
  set_time_limit(120s)
  player = Player(width: 320, height: 640)
  sizes = widths.flat_map(width => [(width, 360), (width, 640)])
  before = sizes.map(((width, height)) => sidewalk_at(player, width, height))
  player.tab.resize(320, 640)
  show_longest_caption(player)
  for i, (width, height) in sizes {
    expect sidewalk_at(player, width, height) == before[i]
    (words, room) =
      (player.tab.bounding_box(css(".caption span")), player.tab.bounding_box(css(".caption")))
    expect words.height <= room.height + 1.0 and words.width <= room.width
  }
}
