// The canvas, with its frame loop and the pointer and keys that work on it.
import browser
import ./dare_card
import ./game
import ./picture/backdrop
import ./picture/camera { Camera, Pixel }
import ./picture/painter { Painter }
import ./picture/scene { Sprites }
import ./play/vector { Vector }

const key_step = 100.0

var camera = Camera(0.0, 0.0)
var is_wiped = false

// What's pressing. Until it lets go, other fingers are ignored.
type Holder = pointer(id: Int) | space_bar
var holder: Holder? = none

pub view Stage() {
  <canvas id="backdrop" aria-hidden="true"></canvas>
  <canvas
    id="sidewalk"
    role="application"
    aria-label="The sidewalk. The arrow keys move, and Space presses."
    tabindex="0"
    on.mount={await animate(element)}
    on.pointerdown={pointer_down(event)}
    on.pointermove={pointer_move(event)}
    on.pointerup={let_go(:pointer(event.id))}
    on.pointercancel={let_go(:pointer(event.id))}
    on.contextmenu={if @holder is not none { event.prevent_default() }}
    on.keydown={key_down(event)}
    on.keyup={if event.key == " " { let_go(:space_bar) }}
    on.blur={let_go(:space_bar)}
  ></canvas>
}

fn pointer_down(event: PointerEvent) {
  pointer_move(event)
  if event.button == 0 { take_hold(:pointer(event.id)) }
}

fn pointer_move(event: PointerEvent) {
  if @holder is some(:pointer(id)) and id != event.id { return }
  game.point_at(@camera.ground_under(Pixel { x: event.x, y: event.y }))
}

fn key_down(event: KeyEvent) {
  if event.alt or event.ctrl or event.meta { return }
  match event.key {
    "ArrowLeft" => nudge(-1.0, 0.0)
    "ArrowRight" => nudge(1.0, 0.0)
    "ArrowUp" => nudge(0.0, -1.0)
    "ArrowDown" => nudge(0.0, 1.0)
    " " => take_hold(:space_bar)
    else => return
  }

  event.prevent_default()
}

fn nudge(right: F64, down: F64) {
  way = if @camera.is_turned { Vector { x: down, y: -right } } else { Vector { x: right, y: down } }
  game.point_at(game.street.hand + way * key_step)
}

fn take_hold(by: Holder) {
  if @holder is not none { return }
  @holder = by
  dare_card.fold()
  game.press()
}

fn let_go(by: Holder) {
  if @holder != by { return }
  @holder = none
  game.release()
}

// A button that's let go in another window is never reported. And the rest of a brief step would
// come down wherever the player next pointed.
task let_go_on_leaving {
  loop {
    await Window.wait_for(["blur"])
    if @holder is some(by) { let_go(by) }
    game.lift_boot()
  }
}

fn animate(canvas: HTMLCanvasElement) {
  pen = canvas.get_context("2d") else return
  backdrop_pen = document.element("canvas#backdrop").get_context("2d") else return
  watch([canvas, backdrop_pen.canvas])
  var sprites = watched_sprites(), last_frame: F64? = none, peek = 0.0
  loop {
    was_wiped = replace(edit @is_wiped, false)
    if was_wiped { sprites = watched_sprites() }
    (width, height) = (F64(canvas.client_width), F64(canvas.client_height))
    if was_wiped or width != @camera.width or height != @camera.height {
      @camera = Camera(width, height)
      fit(pen)
      fit(backdrop_pen)
      backdrop.draw(Painter { pen: backdrop_pen, camera: @camera })
    }

    scene.draw(Painter { pen, camera: @camera }, game.street, sprites, peek)

    // A hidden tab gets no frames, so a long gap counts as a short one.
    now = await Window.next_frame()
    seconds = min(now - (last_frame else now), 100.0) / 1000.0
    last_frame = now
    game.advance(seconds)
    peek = (peek + seconds * (if game.is_peeking { 5.0 } else { -5.0 })).clamp(0.0, 1.0)
  }
}

// When the browser restarts its graphics, it gives each canvas back blank, with its pen reset.
fn watch(canvases: [HTMLCanvasElement]) {
  for canvas in canvases { canvas.on_contextrestored(_ => @is_wiped = true) }
}

fn watched_sprites() -> Sprites {
  sprites = Sprites()
  watch(sprites.canvases())
  sprites
}

// Resizing a canvas wipes it and resets its pen.
fn fit(pen: CanvasRenderingContext2D) {
  sharpness = min(window.device_pixel_ratio, 2.0)
  pen.canvas.width = (@camera.width * sharpness).round()
  pen.canvas.height = (@camera.height * sharpness).round()
  pen.scale(sharpness, sharpness)
  pen.line_cap = :round
  pen.line_join = :round
}
