// Helpers for page tests, which take places on the sidewalk in millimeters.
import test_tabs { BrowserTab, TestColor, css, open_blank_tab, wait }
import ./picture/camera { Camera, Pixel }
import ./play/vector { Vector }

// The tally of the first sidewalk, as it's laid.
pub const untouched: List<Text> = ["3,188", "0", "15 of 27"]

pub fn is_sand(color: TestColor) -> Bool { color.r > 190 and color.r > color.b + 60 }
pub fn is_water(color: TestColor) -> Bool { color.b > color.r + 50 }
pub fn is_yellow(color: TestColor) -> Bool { color.r > 220 and color.g > 150 and color.b < 80 }

pub data Player { tab: BrowserTab, camera: Camera }

// The page always starts with the same sidewalk, which is the first plan in rules/laying.stet.
pub fn Player.new(width: Int = 1000, height: Int = 700) -> Player {
  Player.in_tab(open_blank_tab(), width, height)
}

pub fn Player.wide() -> Player { Player(width: 1280, height: 800) }

// For a blank tab whose storage the test has set up.
pub fn Player.in_tab(tab: BrowserTab, width: Int, height: Int) -> Player {
  tab.resize(width, height)
  tab.visit("/")
  tab.set_frame_rate(10)
  wait(100ms)
  box = tab.bounding_box(sidewalk())
  Player { tab, camera: Camera(box.width.round(), box.height.round()) }
}

pub fn Player.reload(self) {
  @tab.reload()
  @tab.set_frame_rate(10)
  wait(100ms)
}

pub fn sidewalk() -> Text { css("#sidewalk") }

pub fn Player.pixel(self, x: Int, y: Int, z: Int = 0) -> Pixel {
  @camera.project(Vector(F64(x), F64(y), F64(z)))
}

pub fn Player.point(self, x: Int, y: Int) {
  @tab.point_at(sidewalk(), @pixel(x, y).x, @pixel(x, y).y)
}

pub fn Player.hold(self, x: Int, y: Int) {
  @point(x, y)
  @tab.pointer_down()
}

pub fn Player.tap(self, x: Int, y: Int) {
  @hold(x, y)
  @tab.pointer_up()
}

pub fn Player.touch(self, x: Int, y: Int, finger: Int = 1) {
  @tab.finger_down(sidewalk(), @pixel(x, y).x, @pixel(x, y).y, finger: finger)
}

pub fn Player.color(self, x: Int, y: Int, z: Int = 0) -> TestColor {
  @tab.color_at(sidewalk(), @pixel(x, y, z: z).x, @pixel(x, y, z: z).y)
}

pub fn Player.has_boot_at(self, x: Int, y: Int) -> Bool {
  ankle = @pixel(x, y, z: 220)
  is_yellow(@tab.color_at(sidewalk(), ankle.x - 70.0 * @camera.scale, ankle.y))
}

// The grains under the slabs, those washed out, and the slabs that are wobbly.
pub fn Player.tally(self) -> List<Text> { @tab.texts(css(".tally div:not(.people) dd")) }

// How many people were soaked, and how many got across dry.
pub fn Player.people(self) -> (Int, Int) {
  counts =
    @tab.texts(css(".people dd")).map(count => count.to_int() else panic("it isn't a number"))
  (counts[0], counts[1])
}

pub fn Player.washed_out(self) -> Int { @tally()[1].to_int() else panic("it isn't a number") }
pub fn Player.caption(self) -> Text { @tab.texts(css(".caption"))[0] }
pub fn Player.dares(self) -> Text { @tab.texts(css("summary small"))[0] }

pub fn Player.ticked(self) -> List<Text> {
  @tab.click(css("summary"))
  words = @tab.texts(css(".done .words"))
  @tab.click(css("summary"))
  words
}
