// The canvas, which paints the game's state in each frame.
import browser
import ./button
import ./game
import ./paint/camera { Camera, Screen }
import ./paint/pen { Pen }
import ./paint/basement_scene { BasementScene }

// Pressing anywhere on the picture holds the button. With a handler for moves, the canvas keeps
// the pointer until it's let go, even if that's somewhere else.
pub view Stage() {
  <canvas
    role="img"
    aria-label="The boat, seen from above"
    on.mount={await animate(element)}
    on.pointerdown={if event.button == 0 and game.is_running { button.press(:pointer(event.id)) }}
    on.pointermove={}
    on.pointerup={button.release(:pointer(event.id))}
    on.pointercancel={button.release(:pointer(event.id))}
    on.contextmenu={if game.is_running { event.prevent_default() }}
  ></canvas>
}

fn animate(canvas: HTMLCanvasElement) {
  pen = canvas.get_context("2d") else return
  loop { await film_attempt(canvas, pen) }
}

fn film_attempt(canvas: HTMLCanvasElement, pen: Pen) {
  attempt = game.attempt
  var scene = BasementScene(game.basement, game.haul)
  var camera = wanted_camera(fit(canvas))
  var last_frame: F64? = none
  loop {
    now = await Window.next_frame()
    if game.attempt != attempt { return }
    seconds = if game.is_paused { 0.0 } else { min(now - (last_frame else now), 100.0) / 1000.0 }
    last_frame = now

    screen = fit(canvas)
    boat = game.shown_place()
    camera.ease_toward(wanted_camera(screen), seconds)
    camera.aim(pen, screen)
    scene.advance(game.basement, game.haul, boat, seconds)
    scene.paint(pen, camera.view(screen), game.basement, game.haul, boat)
    scene.paint_speech(pen, camera.zoom)
  }
}

fn wanted_camera(screen: Screen) -> Camera {
  boat = game.shown_place()
  if game.is_moving {
    Camera.on(boat.spot(110.0, 0.0), 880.0, screen)
  } else {
    Camera.beside_card(boat.position, 620.0, screen)
  }
}

// Gives the canvas a pixel for each of the screen's.
fn fit(canvas: HTMLCanvasElement) -> Screen {
  density = min(window.device_pixel_ratio, 2.0)
  (width, height) = (F64(max(canvas.client_width, 1)), F64(max(canvas.client_height, 1)))
  (across, down) = ((width * density).to_int_clamped(), (height * density).to_int_clamped())
  if canvas.width != across { canvas.width = across }
  if canvas.height != down { canvas.height = down }
  Screen { width, height, density }
}
