// The canvas, which paints the game's state in each frame.
import browser
import ./game
import ./paint/boat { BoatSprite }
import ./paint/camera { Camera, Screen }
import ./paint/basement_scene { paint_basement }

pub view Stage() {
  <canvas
    role="img"
    aria-label="The boat, seen from above"
    on.mount={await animate(element)}
  ></canvas>
}

fn animate(canvas: HTMLCanvasElement) {
  pen = canvas.get_context("2d") else return
  var sprite = BoatSprite()
  loop {
    _ = await Window.next_frame()
    screen = fit(canvas)
    place = game.shown_place()
    camera = Camera.on(place.position, 800.0, screen)
    camera.aim(pen, screen)
    sprite.update(game.haul.hull)
    paint_basement(pen, game.basement, camera.view(screen), () => sprite.paint(pen, place))
  }
}

// Gives the canvas a pixel for each of the screen's.
fn fit(canvas: HTMLCanvasElement) -> Screen {
  density = min(window.device_pixel_ratio, 2.0)
  (width, height) = (F64(max(canvas.client_width, 1)), F64(max(canvas.client_height, 1)))
  (across, down) = ((width * density).to_int_clamped(), (height * density).to_int_clamped())
  if canvas.width != across { canvas.width = across }
  if canvas.height != down { canvas.height = down }
  Screen { width, height, density }
}
