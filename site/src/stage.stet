// The canvas, with its frame loop and the pointer and keys that work on it.
import browser
import ./game
import ./picture/backdrop
import ./picture/camera { Camera, Pixel }
import ./picture/painter { Painter }
import ./picture/scene
import ./picture/stone { Stones }

var camera = Camera(0.0, 0.0)

// The pointer that's pressing. Until it lets go, any other is ignored.
var holder: Int? = none

pub view Stage() {
  <canvas id="backdrop" aria-hidden="true"></canvas>
  <canvas
    id="sidewalk"
    role="img"
    aria-label="The sidewalk"
    on.mount={await animate(element)}
    on.pointerdown={pointer_down(event)}
    on.pointermove={pointer_move(event)}
    on.pointerup={let_go(event.id)}
    on.pointercancel={let_go(event.id)}
  ></canvas>
}

fn pointer_down(event: PointerEvent) {
  if event.button != 0 or @holder is not none { return }
  pointer_move(event)
  @holder = event.id
  game.press()
}

fn pointer_move(event: PointerEvent) {
  if @holder is none or @holder == event.id {
    game.point_at(@camera.ground_under(Pixel { x: event.x, y: event.y }))
  }
}

fn let_go(id: Int) {
  if @holder != id { return }
  @holder = none
  game.release()
}

fn animate(canvas: HTMLCanvasElement) {
  pen = canvas.get_context("2d") else return
  backdrop_pen = document.element("canvas#backdrop").get_context("2d") else return
  stones = Stones()
  var last_frame: F64? = none, peek = 0.0
  loop {
    (width, height) = (F64(canvas.client_width), F64(canvas.client_height))
    if width != @camera.width or height != @camera.height {
      @camera = Camera(width, height)
      fit(pen)
      fit(backdrop_pen)
      backdrop.draw(Painter { pen: backdrop_pen, camera: @camera })
    }

    scene.draw(Painter { pen, camera: @camera }, game.street, stones, peek)

    // A hidden tab gets no frames, so a long gap counts as a short one.
    now = await Window.next_frame()
    seconds = min(now - (last_frame else now), 100.0) / 1000.0
    last_frame = now
    game.advance(seconds)
    peek = (peek + seconds * (if game.is_peeking { 5.0 } else { -5.0 })).clamp(0.0, 1.0)
  }
}

// Resizing a canvas wipes it and resets its pen.
fn fit(pen: CanvasRenderingContext2D) {
  sharpness = min(window.device_pixel_ratio, 2.0)
  pen.canvas.width = (@camera.width * sharpness).round()
  pen.canvas.height = (@camera.height * sharpness).round()
  pen.scale(sharpness, sharpness)
  pen.line_cap = :round
  pen.line_join = :round
}
