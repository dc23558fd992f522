// The face of each slab, which is painted once and goes wherever the slab does.
import browser
import math { pi, tau }
import random { Rng }
import ../rules/grid { cell_count }
import ./painter { Painter }

// A slab is a little smaller than its cell, which leaves the joints.
pub const half = 283.0
const pixels = 320

const tints = ["#9aa3ad", "#a6a8ab", "#929eab", "#aca7a2", "#9fa9b0", "#b0a09b", "#97a3a5"]
const chalks = ["#fff6e6", "#ffd0dc", "#fff0a0", "#c4f2ff"]
const leaves = ["#e09a2c", "#c8602b", "#e8bd45"]

// The slabs that a child has numbered for hopscotch.
const hopscotch = [19, 18, 11, 10, 17, 16, 9, 8]

pub data Stones { faces: List<HTMLCanvasElement>, damp_corner: HTMLCanvasElement }

pub fn Stones.new() -> Stones {
  Stones { faces: List.filled_by(cell_count, id => paint_face(id)), damp_corner: paint_damp() }
}

fn paint_face(id: Int) -> HTMLCanvasElement {
  var rng = random.stream(11, id)
  paint = Painter.offscreen(pixels)
  paint.pen.scale(F64(pixels) / half / 2.0, F64(pixels) / half / 2.0)
  paint.pen.translate(half, half)
  paint.block(tints[rng.below(tints.size)], -half, -half, 2.0 * half, 2.0 * half, round: 16.0)
  paint.pen.clip()

  weather(paint, edit rng)
  if hopscotch.find(id) is some(index) { chalk(paint, index + 1, edit rng) }
  speckle(paint, edit rng)
  if rng.chance(0.3) { leaf(paint, edit rng) }
  paint.pen.canvas
}

fn anywhere(edit rng: Rng) -> F64 { (rng.float() * 2.0 - 1.0) * half }

fn weather(paint: Painter, edit rng: Rng) {
  for i in 0..14 {
    shade = if i % 2 == 0 { "40 52 72" } else { "235 240 245" }
    paint.glow(shade, 0.12, anywhere(edit rng), anywhere(edit rng), 90.0 + 200.0 * rng.float())
  }

  paint.line("#ffffff38", 18.0, "M{-half} {-half} H{half} V{half} H{-half} Z")
  if rng.chance(0.3) {
    var crack = "M{anywhere(edit rng) * 0.7} {-half}"
    for _ in 0..rng.between(5, 10) { crack.add(" l{rng.between(-26, 26)} {rng.between(14, 44)}") }
    paint.line("#39424f99", 4.0, crack)
  }
}

fn speckle(paint: Painter, edit rng: Rng) {
  for color in ["#2a334226", "#ffffff2e", "#9aa3ad80"] {
    paint.pen.fill_style = color
    for _ in 0..500 {
      size = 3.0 + 4.0 * rng.float()
      paint.pen.fill_rect(anywhere(edit rng), anywhere(edit rng), size, size)
    }
  }
}

fn chalk(paint: Painter, number: Int, edit rng: Rng) {
  (pen, color) = (paint.pen, chalks[number % chalks.size])
  pen.save()
  pen.rotate(-pi / 2.0 + rng.normal() * 0.04)
  pen.global_alpha = 0.55
  paint.line(color, 11.0, "M-225-205 Q0-225 212-210 Q226 0 208 214 Q0 200-212 212 Q-198 0-208-228")
  pen.fill_style = color
  pen.font = `270px "Chalkboard SE", "Comic Sans MS", sans-serif`
  pen.text_align = :center
  pen.fill_text("{number}", 0, 95)
  pen.restore()
}

fn leaf(paint: Painter, edit rng: Rng) {
  paint.pen.translate(anywhere(edit rng) * 0.7, anywhere(edit rng) * 0.7)
  paint.pen.rotate(rng.float() * tau)
  paint.shape("#1c243040", "M-52 6 Q-10-52 64 6 Q-10 62-52 6")
  paint.shape(leaves[rng.below(leaves.size)], "M-52 0 Q-10-56 60 0 Q-10 56-52 0")
  paint.line("#7a4018", 3.5, "M-76 4 L40 0 M-24 1 l22-18 M-8 1 l22 15")
}

// The southeast quarter of a slab, with a stain that has crept in from the corner.
fn paint_damp() -> HTMLCanvasElement {
  var rng = random.new(5)
  paint = Painter.offscreen(pixels / 2)
  paint.pen.scale(F64(pixels) / half / 2.0, F64(pixels) / half / 2.0)
  paint.glow("22 44 74", 0.3, half, half, 270.0)
  for _ in 0..26 {
    (along, inward) = (half - 190.0 * rng.float(), half - 70.0 * rng.float())
    (x, y) = if rng.chance(0.5) { (along, inward) } else { (inward, along) }
    paint.glow("22 44 74", 0.06, x, y, 40.0 + 50.0 * rng.float())
  }

  paint.pen.canvas
}
