// The canvas, which paints the game's state in each frame.
import browser
import ./game
import ./paint/boat { BoatSprite }
import ./paint/camera { Camera, Screen }
import ./paint/masonry { paint_wall_shadows, paint_walls }
import ./paint/pen { fill, trace_rects }
import ./rules/architect { wall_thickness }

pub view Stage() {
  <canvas
    role="img"
    aria-label="The boat, seen from above"
    on.mount={await animate(element)}
  ></canvas>
}

fn animate(canvas: HTMLCanvasElement) {
  pen = canvas.get_context("2d") else return
  var sprite = BoatSprite()
  loop {
    _ = await Window.next_frame()
    screen = fit(canvas)
    place = game.shown_place()
    camera = Camera.on(place.position, 800.0, screen)
    camera.aim(pen, screen)
    trace_rects(pen, [camera.view(screen)])
    fill(pen, "#2b2127")
    trace_rects(pen, game.basement.plan.walls.rooms)
    fill(pen, "#77736f")
    masonry = game.basement.plan.walls.masonry(wall_thickness)
    paint_wall_shadows(pen, masonry)
    sprite.update(game.haul.hull)
    sprite.paint(pen, place)
    paint_walls(pen, masonry)
  }
}

// Gives the canvas a pixel for each of the screen's.
fn fit(canvas: HTMLCanvasElement) -> Screen {
  density = min(window.device_pixel_ratio, 2.0)
  (width, height) = (F64(max(canvas.client_width, 1)), F64(max(canvas.client_height, 1)))
  (across, down) = ((width * density).to_int_clamped(), (height * density).to_int_clamped())
  if canvas.width != across { canvas.width = across }
  if canvas.height != down { canvas.height = down }
  Screen { width, height, density }
}
