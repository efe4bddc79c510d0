// The canvas, which paints the game's state in each frame.
import browser
import ./game
import ./paint/camera { Camera, Screen }
import ./paint/basement_scene { BasementScene }

pub view Stage() {
  <canvas
    role="img"
    aria-label="The boat, seen from above"
    on.mount={await animate(element)}
  ></canvas>
}

fn animate(canvas: HTMLCanvasElement) {
  pen = canvas.get_context("2d") else return
  var scene = BasementScene(game.basement, game.haul)
  var last_frame = await Window.next_frame()
  loop {
    now = await Window.next_frame()
    seconds = min(now - last_frame, 100.0) / 1000.0
    last_frame = now
    screen = fit(canvas)
    boat = game.shown_place()
    camera = Camera.on(boat.position, 900.0, screen)
    camera.aim(pen, screen)
    scene.advance(game.basement, game.haul, boat, seconds)
    scene.paint(pen, camera.view(screen), game.basement, game.haul, boat)
    scene.paint_speech(pen, camera.zoom)
  }
}

// Gives the canvas a pixel for each of the screen's.
fn fit(canvas: HTMLCanvasElement) -> Screen {
  density = min(window.device_pixel_ratio, 2.0)
  (width, height) = (F64(max(canvas.client_width, 1)), F64(max(canvas.client_height, 1)))
  (across, down) = ((width * density).to_int_clamped(), (height * density).to_int_clamped())
  if canvas.width != across { canvas.width = across }
  if canvas.height != down { canvas.height = down }
  Screen { width, height, density }
}
