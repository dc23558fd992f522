// The passers-by. Each is a cutout that faces right, on legs that reach to where their feet are.
import browser
import math { pi }
import ../play/street { Street }
import ../play/vector { Vector }
import ../play/walker { Passerby, Walker, sight }
import ./backdrop
import ./camera { Camera, Pixel }
import ./painter { Painter }

const fading_distance = 280.0
const flinch_seconds = 0.8

const drips = [
  (-105.0, -380.0), (110.0, -340.0), (-30.0, -230.0), (45.0, -150.0), (-115.0, 10.0), (115.0, 0.0),
]

const outline = "#1b2029"

table Outfit | size: F64 | hip_height: F64 | skin: Str | coat: Str | legs: Str | shoes: Str {
  shopper    | 0.96      | 275.0           | "#f3c9a5" | "#c2368c" | "#4a3350" | "#2a2030"
  courier    | 1.02      | 290.0           | "#9a6240" | "#1f74d6" | "#1d2f52" | "#f4f1e8"
  child      | 0.6       | 245.0           | "#e0a877" | "#4cc24a" | "#f4f1e8" | "#e2483d"
}

table outfit_of(who: Passerby) -> Outfit {
  :shopper => :shopper
  :courier => :courier
  :child   => :child
}

type View = side | front | back

data Pose {
  view: View,
  // This is 1 if they face right, -1 if they face left, and 0 if they're seen end on.
  forward: F64,
  // How far forward their near arm has swung, from -1 to 1.
  swing: F64,
  // How hard they're flinching, from 0 to 1.
  flinch: F64,
  is_wet: Bool,
}

fn footing(seen_by: Camera, street: Street, at: Vector) -> Vector {
  street.ground(backdrop.short_of_wall(seen_by, at))
}

// They rise and sink with the slabs under their feet.
pub fn place(seen_by: Camera, street: Street, walker: Walker) -> Vector {
  walker.between_feet(at => footing(seen_by, street, at))
}

// And they lean with them, by this angle on the screen.
fn lean(seen_by: Camera, street: Street, walker: Walker) -> F64 {
  upright = walker.between_feet(at => {
    drop = street.ground(at).z
    Vector(
      drop - street.ground(at + Vector { x: 1.0 }).z,
      drop - street.ground(at + Vector { y: 1.0 }).z,
      1.0,
    )
  })

  top = offset(seen_by, Vector {}, upright)
  top.x.atan2(-top.y)
}

// From one place to another on the screen, in a cutout's millimeters.
fn offset(seen_by: Camera, from: Vector, to: Vector) -> Pixel {
  (start, end) = (seen_by.project(from), seen_by.project(to))
  Pixel { x: (end.x - start.x) / seen_by.scale, y: (end.y - start.y) / seen_by.scale }
}

// The foot that's down, and then the other.
fn feet(seen_by: Camera, street: Street, walker: Walker) -> [Vector; 2] {
  from = footing(seen_by, street, Vector.at(walker.lifted))
  to = footing(seen_by, street, Vector.at(walker.latest().at))
  done = (1.0 - (walker.swing() * pi).cos()) / 2.0
  swung = (from + (to - from) * done).raised(45.0 * (walker.swing() * pi).sin())
  [footing(seen_by, street, Vector.at(walker.last.at)), swung]
}

fn pose_of(seen_by: Camera, walker: Walker) -> Pose {
  (at, ahead) = (walker.position(), walker.position() + Vector.facing(walker.latest().facing))
  look =
    offset(seen_by, backdrop.short_of_wall(seen_by, at), backdrop.short_of_wall(seen_by, ahead))
  flinch = match walker.seconds_since_soaked {
    some(since) if since < flinch_seconds => ((since / flinch_seconds).sqrt() * pi).sin()
    else => 0.0
  }

  Pose {
    view: if look.x.abs() > look.y.abs() { :side } else if look.y > 0.0 { :front } else { :back },
    forward: if look.x.abs() > look.y.abs() { look.x / look.x.abs() } else { 0.0 },
    swing: ((F64(walker.steps_taken) + walker.swing()) * pi).cos(),
    flinch,
    is_wet: walker.seconds_since_soaked is not none,
  }
}

pub fn draw(paint: Painter, street: Street, walker: Walker) {
  (seen_by, outfit) = (paint.camera, outfit_of(walker.who))
  (base, pose) = (place(seen_by, street, walker), pose_of(seen_by, walker))
  toes = feet(seen_by, street, walker).map(foot => offset(seen_by, base, foot))
  tilt = lean(seen_by, street, walker)
  height = outfit.hip_height + 18.0 * (walker.swing() * pi).sin() + 35.0 * pose.flinch
  hip = Pixel { x: height * tilt.sin(), y: -height * tilt.cos() }

  // Where the window shows more of the street than they walk, they fade in and out of the dusk.
  opacity = min((sight - walker.distance_from_sidewalk()) / fading_distance, 1.0)
  paint.faded(opacity, () => paint.standing(base, () => {
    paint.oval("#101a2c45", 0.0, 0.0, 170.0 * outfit.size, 70.0 * outfit.size)
    for toe in toes.sorted_by(toe => toe.y) { draw_leg(paint, outfit, hip, toe, pose.forward) }
    paint.pen.translate(hip.x, hip.y)
    paint.pen.rotate(tilt - 0.25 * pose.flinch * pose.forward)
    paint.pen.scale(if pose.forward < 0.0 { -outfit.size } else { outfit.size }, outfit.size)
    draw_body(paint, outfit, pose)
    if pose.is_wet { draw_drips(paint, street.time) }
  }))
}

// Each drop falls from somewhere on the head or the coat, over and over.
fn draw_drips(paint: Painter, time: F64) {
  for i, (x, y) in drips {
    fallen = (time * 1.6 + F64(i) * 0.38).floor_mod(1.0)
    drop = "M{x} {y + 230.0 * fallen * fallen} q34 56 0 56 q-34 0 0-56"
    paint.line("#1f5f94", 8.0, drop)
    paint.shape("#bfeaff", drop)
  }
}

fn draw_leg(paint: Painter, outfit: Outfit, hip: Pixel, foot: Pixel, forward: F64) {
  top = hip.x + (foot.x - hip.x).clamp(-35.0, 35.0)
  knee = Pixel { x: (top + foot.x) / 2.0 + 40.0 * forward, y: (hip.y + foot.y) / 2.0 }
  leg = "M{top} {hip.y} Q{knee.x} {knee.y} {foot.x} {foot.y - 30.0}"
  draw_limb(paint, outfit.legs, 58.0 * outfit.size, leg)
  draw_limb(
    paint,
    outfit.shoes,
    52.0,
    "M{foot.x - 8.0 * forward} {foot.y - 18.0} l{50.0 * forward} 4",
  )
}

fn draw_limb(paint: Painter, color: Str, width: F64, path: Str) {
  paint.line(outline, width + 14.0, path)
  paint.line(color, width, path)
}

fn draw_part(paint: Painter, color: Str, path: Str) {
  paint.line(outline, 14.0, path)
  paint.shape(color, path)
}

// The pen is at the hips.
fn draw_body(paint: Painter, outfit: Outfit, pose: Pose) {
  shoulder = if pose.view == :side { 0.0 } else { 82.0 }
  hand = hand_of(pose, 1.0)
  draw_arm(paint, outfit, -shoulder, hand_of(pose, -1.0))
  if outfit == :courier and pose.view != :back { draw_parcel(paint, pose) }
  if outfit == :courier {
    draw_part(paint, outfit.coat, "M-78 20 L-88-200 Q-84-262 0-262 Q84-262 88-200 L78 20 Z")
    paint.block("#ff8a1f", -82.0, -120.0, 164.0, 40.0)
  } else {
    draw_part(
      paint,
      outfit.coat,
      "M-118 70 Q-84-80-74-205 Q-66-262 0-262 Q66-262 74-205 Q84-80 118 70 Q0 100-118 70 Z",
    )
  }

  if outfit == :courier and pose.view == :back { draw_parcel(paint, pose) }
  draw_head(paint, outfit, pose)
  if outfit == :shopper { draw_shopping(paint, hand) }
  draw_arm(paint, outfit, shoulder, hand)
}

// `arm` is 1 for the near one and -1 for the other. A flinch throws both up.
fn hand_of(pose: Pose, arm: F64) -> Pixel {
  (x, y) = if pose.view == :side { (85.0 * pose.swing, 0.0) } else { (112.0, 20.0 * pose.swing) }
  Pixel { x: arm * (x + (175.0 - x) * pose.flinch), y: arm * y - 45.0 - 290.0 * pose.flinch }
}

fn draw_arm(paint: Painter, outfit: Outfit, shoulder: F64, hand: Pixel) {
  draw_limb(paint, outfit.coat, 48.0, "M{shoulder} -215 L{hand.x} {hand.y}")
  paint.oval(outfit.skin, hand.x, hand.y, 28.0, 28.0)
}

// The courier has it on their back.
fn draw_parcel(paint: Painter, pose: Pose) {
  (x, width) = if pose.view == :side { (-225.0, 160.0) } else { (-125.0, 250.0) }
  draw_part(paint, "#cf9a58", "M{x} -300 h{width} v230 h{-width} Z")
  paint.block("#f3e2b8", x + width / 2.0 - 18.0, -300.0, 36.0, 230.0)
}

// A bag, with a leek and a loaf in it.
fn draw_shopping(paint: Painter, hand: Pixel) {
  paint.pen.translate(hand.x, hand.y)
  draw_limb(paint, "#e0a14e", 36.0, "M30 60 L78-40")
  draw_limb(paint, "#6fbf5a", 24.0, "M-36 60 L-70-22")
  paint.line(outline, 10.0, "M-40 50 L0 0 L40 50")
  draw_part(paint, "#f7efdc", "M-70 46 H70 L80 176 H-80 Z")
  paint.oval("#e2483d", 0.0, 112.0, 28.0, 28.0)
  paint.pen.translate(-hand.x, -hand.y)
}

fn draw_head(paint: Painter, outfit: Outfit, pose: Pose) {
  turn = if pose.view == :side { 1.0 } else { 0.0 }
  paint.pen.save()
  paint.pen.translate(8.0 * turn, -335)
  if outfit == :child { paint.pen.scale(1.25, 1.25) }
  match outfit {
    :shopper => {
      draw_ball(paint, "#e4e6ee", -62.0 * turn, -82.0, 42.0)
      draw_ball(paint, "#e4e6ee", 0.0, 0.0, 88.0)
    }
    :courier => draw_ball(paint, "#2a2024", 0.0, 0.0, 82.0)
    // The hood is a frog's.
    :child => {
      for x in [-46.0, 46.0] {
        draw_ball(paint, "#ffffff", x, -88.0, 30.0)
        paint.oval(outline, x + 8.0 * turn, -94.0, 13.0, 13.0)
      }

      draw_ball(paint, outfit.coat, 0.0, 0.0, 88.0)
    }
  }

  if pose.view != :back { draw_face(paint, outfit, pose, turn) }
  if outfit == :courier {
    draw_part(paint, "#ff8a1f", "M-84-24 Q-80-104 0-104 Q80-104 84-46 L{88.0 + 56.0 * turn}-24 Z")
  }

  paint.pen.restore()
}

fn draw_ball(paint: Painter, color: Str, x: F64, y: F64, radius: F64) {
  paint.oval(outline, x, y, radius + 7.0, radius + 7.0)
  paint.oval(color, x, y, radius, radius)
}

fn draw_face(paint: Painter, outfit: Outfit, pose: Pose, turn: F64) {
  paint.oval(outfit.skin, 22.0 * turn, 16.0, 66.0, 64.0)
  for x in [-24.0, 24.0] { paint.oval(outline, x + 38.0 * turn, 6.0, 9.0, 11.0) }
  if pose.flinch > 0.0 {
    paint.oval(outline, 38.0 * turn, 48.0, 16.0, 20.0)
  } else {
    paint.line(
      outline,
      8.0,
      "M{38.0 * turn - 18.0} 46 q18 {if pose.is_wet { -18 } else { 16 }} 36 0",
    )
  }
}
