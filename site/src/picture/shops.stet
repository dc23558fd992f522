// The shopfronts. The pen is on the wall, with its origin on the ground and y running down.
import browser
import random { Rng }
import ./painter { Painter }

pub const window_middles = [-1250.0, 950.0]
const wall_height = 4000.0
const bricks = ["#7a4640", "#6d3f3d", "#834d44", "#70464a", "#653a3a"]
const petals = ["#e8486b", "#fff4e0", "#9b5fd0", "#f2742b", "#ff8fb1"]

// A florist, a front door and a bakery, in a brick wall that runs for `reach` each way.
pub fn draw(paint: Painter, reach: F64) {
  var rng = random.new(8)
  draw_bricks(paint, reach, edit rng)
  moved(paint, window_middles[0], () => {
    draw_shop(paint, "#24574c", "#1a423a", "FLOWERS", () => draw_flowers(paint))
  })

  moved(paint, window_middles[1], () => {
    draw_shop(paint, "#2d4470", "#213356", "BAKERY", () => draw_loaves(paint))
  })

  moved(paint, -150.0, () => draw_door(paint))
  for x in [-2230.0, 1930.0] { moved(paint, x, () => draw_drainpipe(paint)) }
}

fn moved(paint: Painter, x: F64, draw_there: fn()) {
  paint.pen.translate(x, 0)
  draw_there()
  paint.pen.translate(-x, 0)
}

fn draw_bricks(paint: Painter, reach: F64, edit rng: Rng) {
  paint.block("#43343a", -reach, -wall_height, 2.0 * reach, wall_height)
  for row in 1..=(wall_height / 80.0).to_int_clamped() {
    for column in 0..(reach / 100.0).to_int_clamped() {
      x = F64(column * 200 + row % 2 * 100) - reach
      paint.block(bricks[rng.below(bricks.size)], x, F64(row) * -80.0, 189.0, 69.0, round: 6.0)
    }
  }
}

fn draw_shop(paint: Painter, color: Str, shade: Str, name: Str, draw_wares: fn()) {
  paint.block(color, -730.0, -1900.0, 1460.0, 1900.0)
  paint.block(shade, -760.0, -1960.0, 1520.0, 80.0)
  paint.block(shade, -660.0, -1720.0, 1320.0, 1460.0)
  paint.block("#eda954", -635.0, -1695.0, 1270.0, 1420.0)
  paint.pen.save()
  paint.pen.clip()
  paint.glow("255 240 190", 1.0, 0.0, -720.0, 850.0)
  draw_wares()
  paint.shape(
    "#ffffff22",
    "M-560-270 l700-1500 h190 l-700 1500 Z M-310-270 l700-1500 h60 l-700 1500",
  )
  paint.pen.fill_style = shade
  paint.pen.font = `bold 130px Georgia, "Liberation Serif", serif`
  paint.pen.text_align = :center
  paint.pen.fill_text(name, 0, -800)
  paint.pen.restore()

  paint.block("#d9cdb4", -700.0, -280.0, 1400.0, 36.0, round: 8.0)
  paint.block(shade, -740.0, -44.0, 1480.0, 44.0)
  for i in 0..3 {
    paint.block(shade, F64(i) * 440.0 - 640.0, -200.0, 400.0, 115.0, round: 8.0)
  }
}

fn draw_flowers(paint: Painter) {
  var rng = random.new(2)
  for i, color in petals {
    x = F64(i - 2) * 245.0
    for _ in 0..11 {
      (head_x, head_y) = (x + 190.0 * rng.float() - 95.0, -500.0 - 190.0 * rng.float())
      paint.line("#4c7d3c", 9.0, "M{x} -400 Q{x} -480 {head_x} {head_y}")
      paint.oval("#5f9547", (x + head_x) / 2.0, -470.0, 16.0, 44.0, turn: (head_x - x) / 90.0)
      for petal in 0..3 {
        paint.oval(color, head_x, head_y, 38.0, 17.0, turn: F64(petal) * 1.05)
      }

      paint.oval("#ffd84d", head_x, head_y, 11.0, 11.0)
    }

    paint.shape("#77858f", "M{x - 72.0} -430 h144 l-18 160 h-108 Z")
    paint.block("#9eabb3", x - 80.0, -440.0, 160.0, 24.0, round: 10.0)
  }
}

fn draw_loaves(paint: Painter) {
  for i in 0..5 {
    x = F64(i - 2) * 240.0
    paint.oval(if i % 2 == 0 { "#a85a24" } else { "#c1772f" }, x, -300.0, 104.0, 104.0)
    paint.line("#f7dca4", 13.0, "M{x - 58.0} -325 l24-40 m22 44 l24-52 m22 54 l20-38")
  }

  for i in 0..6 {
    x = F64(i) * 190.0 - 475.0
    paint.oval(if i % 2 == 0 { "#ff9db8" } else { "#6b3a24" }, x, -590.0, 56.0, 52.0)
    paint.shape("#b9733a", "M{x - 56.0} -580 h112 l-16 76 h-80 Z")
    paint.oval("#d12f3f", x, -652.0, 15.0, 17.0)
  }

  paint.block("#7a4a26", -640.0, -506.0, 1280.0, 24.0)
}

fn draw_door(paint: Painter) {
  paint.block("#cfc4ae", -310.0, -1700.0, 620.0, 1700.0)
  paint.block("#a8323a", -260.0, -1650.0, 520.0, 1650.0)
  for x in [-205.0, 25.0] {
    paint.block("#892730", x, -560.0, 180.0, 400.0, round: 8.0)
    paint.block("#892730", x, -1560.0, 180.0, 740.0, round: 8.0)
  }

  paint.block("#e6b852", -95.0, -720.0, 190.0, 60.0, round: 10.0)
  paint.block("#70501c", -72.0, -700.0, 144.0, 18.0)
  paint.oval("#e6b852", 205.0, -690.0, 25.0, 29.0)
  paint.block("#8a909b", -335.0, -80.0, 670.0, 80.0, round: 10.0)
  paint.block("#b4bac3", -335.0, -84.0, 670.0, 22.0, round: 10.0)
}

fn draw_drainpipe(paint: Painter) {
  paint.line("#252b36", 70.0, "M0 {-wall_height} V-150 l45 80")
  paint.line("#56627a", 12.0, "M-14 {-wall_height} V-160")
  for y in [-330.0, -1100.0] { paint.block("#161b24", -52.0, y, 104.0, 44.0, round: 8.0) }
}
