import browser
import ../play/birds { Gait }
import ../play/street { Street }
import ../play/vector { Vector }
import ./painter { Painter }

// The bird's shadow stays on the ground below it.
fn with_shadow(paint: Painter, street: Street, at: Vector, draw_bird: fn()) {
  ground = street.ground(at)
  paint.standing(ground, () => paint.oval("#101a2c45", 0.0, 0.0, 95.0, 30.0))
  paint.standing(ground.raised(at.z), draw_bird)
}

pub fn draw_duck(paint: Painter, street: Street) {
  trip = street.duck.trip
  with_shadow(paint, street, trip.position(), () => {
    paint.pen.rotate(
      if trip.is_over() { (street.time * 2.2).sin() * 0.08 } else { 0.5 - 1.5 * trip.age }
    )
    paint.shape("#ffd93b", "M-80-60 Q-20-100 50-70 Q80-74 104-104 Q118 6 20 10 Q-104 14-80-60")
    paint.shape("#f2792b", "M-84-132 Q-112-122-132-126 Q-126-94-80-100")
    paint.oval("#ffe25c", -44.0, -122.0, 50.0, 48.0)
    paint.shape("#f0b21d", "M-18-52 Q26-62 66-54 Q52-8 10-16 Q-18-24-18-52")
    paint.oval("#22252c", -62.0, -136.0, 8.0, 9.0)
  })
}

pub fn draw_pigeon(paint: Painter, street: Street) {
  (pigeon, time) = (street.pigeon, street.time)
  at = pigeon.trip.position()
  with_shadow(paint, street, at, () => {
    if paint.camera.project(at + pigeon.heading).x < paint.camera.project(at).x {
      paint.pen.scale(-1, 1)
    }

    stride = if pigeon.gait == :strolling { (time * 14.0).sin() * 22.0 } else { 12.0 }
    paint.line("#e0606a", 9.0, "M0-60 L{stride} 0 h24 M0-60 L{-stride} 0 h24")
    paint.shape("#343c50", "M-60-130 L-190-104 L-182-76 L-50-66")
    paint.oval("#6f7d9c", 0.0, -104.0, 98.0, 60.0, turn: -0.2)
    draw_head(paint, head_of(pigeon.gait, time))
    paint.pen.translate(34, -126)
    if pigeon.gait == :flying { paint.pen.rotate(0.7 + (time * 34.0).sin()) }
    paint.shape("#aab6cf", "M10 0 Q-30-44-176 34 Q-20 84 10 0")
    paint.line("#343c50", 10.0, "M-76 6 q-10 18 0 36 M-106 16 q-8 12 0 26")
  })
}

fn head_of(gait: Gait, time: F64) -> Vector {
  match gait {
    :flying => Vector { x: 112.0, y: -168.0 }
    :strolling => Vector { x: 80.0 + (time * 14.0).sin() * 16.0, y: -196.0 }
    :pecking => {
      dip = max((time * 4.0).sin(), 0.0).powi(6)
      Vector { x: 76.0 + 50.0 * dip, y: -196.0 + 155.0 * dip }
    }
  }
}

fn draw_head(paint: Painter, head: Vector) {
  paint.line("#4a8583", 62.0, "M56-122 L{head.x} {head.y}")
  paint.shape("#e9c9a8", "M{head.x + 26.0} {head.y - 8.0} l40 20 l-42 4")
  paint.oval("#56627f", head.x, head.y, 36.0, 35.0)
  paint.oval("#ff9d3c", head.x + 11.0, head.y - 7.0, 11.0, 11.0)
  paint.oval("#16181f", head.x + 12.0, head.y - 7.0, 5.5, 5.5)
}
