// Jets in the air, and the marks that they leave.
import browser
import math { tau }
import ../play/spray { Droplet, Fountain, Patch, Spray, drying_seconds }
import ../play/vector { Vector }
import ./painter { Painter, Plane }

const ripple_seconds = 0.4

// Draws the part of the spray whose nearness to the viewer is between two limits.
pub fn draw_spray(paint: Painter, spray: Spray, far: F64, near: F64) {
  for fountain in spray.fountains {
    if far <= paint.camera.nearness(fountain.at) < near { draw_froth(paint, fountain) }
  }

  // All the blue goes on before any white, so that droplets which touch merge into one stream.
  droplets = spray.droplets.filter(droplet => far <= paint.camera.nearness(droplet.at) < near)
  draw_droplets(paint, droplets, "#9fdcfa90", 1.0)
  draw_droplets(paint, droplets, "#ffffffc8", 0.34)
}

fn draw_froth(paint: Painter, fountain: Fountain) {
  flow = fountain.flow()
  paint.on(Plane { origin: fountain.at }, () => {
    paint.ring("rgb(225 245 255 / {flow})", 0.0, 0.0, 50.0 + 420.0 * fountain.age, 12.0)
    for i in 0..9 {
      at = Vector.heading(F64(i) * 2.4 + fountain.age * 9.0) * (fountain.width + 6.0 * F64(i))
      paint.oval("#dff4ffc0", at.x, at.y, 34.0 * flow, 34.0 * flow)
    }
  })
}

// Each droplet is a streak along its flight, which never reaches back below the ground.
fn draw_droplets(paint: Painter, droplets: [Droplet], color: Str, share: F64) {
  for droplet in droplets {
    tail = droplet.at - droplet.velocity * 0.018
    paint.rod(color, droplet.size * share, [Vector { ..tail, z: max(tail.z, 0.0) }, droplet.at])
  }
}

// The pen is on a slab. A splash ripples, leaves a dark spot, and shrinks as it dries.
pub fn draw_patches(paint: Painter, patches: [Patch]) {
  pen = paint.pen
  pen.begin_path()
  for patch in patches {
    radius = patch.size * min(patch.age * 12.0, 1.0) * (1.0 - patch.age / drying_seconds).sqrt()
    pen.move_to(patch.at.x + radius, patch.at.y)
    pen.arc(patch.at.x, patch.at.y, radius, 0, tau)
  }

  pen.fill_style = "#1b3a5e4a"
  pen.fill()
  for patch in patches {
    spread = patch.age / ripple_seconds
    if spread >= 1.0 { continue }
    color = "rgb(235 248 255 / {0.8 - 0.8 * spread})"
    paint.ring(color, patch.at.x, patch.at.y, patch.size * 0.5 + 60.0 * spread, 6.0)
  }
}

// The pen is on the ground. The gap has filled with rain, and rings spread slowly across it.
pub fn draw_open_puddle(paint: Painter, center: Vector, time: F64) {
  paint.block("#24608f", center.x - 300.0, center.y - 300.0, 600.0, 600.0, round: 40.0)
  paint.glow("150 215 250", 0.55, center.x, center.y, 300.0)
  for i in 0..3 {
    spread = (time * 0.3 + F64(i) / 3.0).floor_mod(1.0)
    color = "rgb(225 245 255 / {2.0 * spread * (1.0 - spread)})"
    paint.ring(color, center.x, center.y, 50.0 + 230.0 * spread, 7.0)
  }
}
