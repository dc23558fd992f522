// Flat shapes and simple solids, drawn in the street's own coordinates.
import browser
import math { tau }
import ../play/vector { Vector }
import ./camera { Camera }

// A flat surface, with the directions that a drawing's x and y take along it.
pub data Plane {
  origin: Vector,
  across: Vector = Vector { x: 1.0 },
  down: Vector = Vector { y: 1.0 },
}

pub fn Plane.at(self, x: F64, y: F64) -> Vector { @origin + @across * x + @down * y }

// The corners of a rectangle around the origin, going clockwise.
pub fn Plane.corners(self, x: F64, y: F64) -> List<Vector> {
  [@at(-x, -y), @at(x, -y), @at(x, y), @at(-x, y)]
}

pub data Painter { pen: CanvasRenderingContext2D, camera: Camera }

// A painter on a square canvas of its own, for something that's drawn once and used many times.
pub fn Painter.offscreen(pixels: Int) -> Painter {
  canvas = document.create_element("canvas")
  canvas.width = pixels
  canvas.height = pixels
  pen = canvas.get_context("2d") else panic("a new canvas has a 2D context")
  Painter { pen, camera: Camera(F64(pixels), F64(pixels)) }
}

// Whatever `paint` draws lies on the plane, and is measured in millimeters.
pub fn Painter.on(self, plane: Plane, paint: fn()) {
  origin = @camera.project(plane.origin)
  across = @camera.project(plane.origin + plane.across)
  down = @camera.project(plane.origin + plane.down)
  (x, y) = (origin.x, origin.y)
  @pen.save()
  @pen.transform(across.x - x, across.y - y, down.x - x, down.y - y, x, y)
  paint()
  @pen.restore()
}

// Whatever `paint` draws stands at a place and faces the viewer, like a cardboard cutout.
pub fn Painter.standing(self, at: Vector, paint: fn()) {
  foot = @camera.project(at)
  @pen.save()
  @pen.transform(@camera.scale, 0, 0, @camera.scale, foot.x, foot.y)
  paint()
  @pen.restore()
}

pub fn Painter.faded(self, opacity: F64, paint: fn()) {
  if opacity <= 0.0 { return }
  @pen.save()
  @pen.global_alpha = @pen.global_alpha * opacity
  paint()
  @pen.restore()
}

pub fn Painter.oval(
  self,
  color: Str,
  x: F64,
  y: F64,
  radius_x: F64,
  radius_y: F64,
  turn: F64 = 0.0,
) {
  @pen.fill_style = color
  @pen.begin_path()
  @pen.ellipse(x, y, radius_x, radius_y, turn, 0, tau)
  @pen.fill()
}

pub fn Painter.ring(self, color: Str, x: F64, y: F64, radius: F64, width: F64) {
  @pen.stroke_style = color
  @pen.line_width = width
  @pen.begin_path()
  @pen.arc(x, y, radius, 0, tau)
  @pen.stroke()
}

pub fn Painter.block(self, color: Str, x: F64, y: F64, width: F64, height: F64, round: F64 = 0.0) {
  @pen.fill_style = color
  @pen.begin_path()
  @pen.round_rect(x, y, width, height, round)
  @pen.fill()
}

// `outline` is written as an SVG path.
pub fn Painter.shape(self, color: Str, outline: Str) {
  @pen.fill_style = color
  @pen.fill(Path2D(outline))
}

pub fn Painter.line(self, color: Str, width: F64, outline: Str) {
  @pen.stroke_style = color
  @pen.line_width = width
  @pen.stroke(Path2D(outline))
}

// A round patch of a color such as "255 200 120", which fades out toward its edge.
pub fn Painter.glow(self, rgb: Str, strength: F64, x: F64, y: F64, radius: F64) {
  fade = @pen.create_radial_gradient(x, y, 0, x, y, radius)
  fade.add_color_stop(0, "rgb({rgb} / {strength})")
  fade.add_color_stop(1, "rgb({rgb} / 0)")
  @pen.fill_style = fade
  @pen.fill_rect(x - radius, y - radius, 2.0 * radius, 2.0 * radius)
}

// Begins a path through places in the street.
pub fn Painter.trace(self, places: [Vector]) {
  @pen.begin_path()
  for place in places {
    pixel = @camera.project(place)
    @pen.line_to(pixel.x, pixel.y)
  }
}

pub fn Painter.face(self, color: Str, corners: [Vector]) {
  @trace(corners)
  @pen.fill_style = color
  @pen.fill()
}

pub fn Painter.rod(self, color: Str, width: F64, places: [Vector]) {
  @trace(places)
  @pen.stroke_style = color
  @pen.line_width = width * @camera.scale
  @pen.stroke()
}

// The upright sides of a solid whose top has these corners, shaded by the way that each one faces.
pub fn Painter.sides(self, hue: Str, lightness: F64, top: [Vector], thickness: F64) {
  for i, from in top {
    to = top[(i + 1) % top.size]
    facing = @camera.nearness(Vector { x: to.y - from.y, y: from.x - to.x }.with_length(1.0))
    if facing <= 0.0 { continue }
    color = "hsl({hue} {(lightness * (0.7 + 0.3 * facing)).round()}%)"
    @face(color, [from, to, to.raised(-thickness), from.raised(-thickness)])
  }
}
