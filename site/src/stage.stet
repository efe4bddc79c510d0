// The canvas, which paints the game's state in each frame.
import browser
import ./controls/pointer
import ./game
import ./paint/camera { Camera, Screen }
import ./paint/pen { Pen }
import ./paint/pond_scene { PondScene }
import ./paint/basement_scene { BasementScene }

pub view Stage() {
  <canvas
    role="img"
    aria-label="The boat, seen from above"
    on.mount={await animate(element)}
    on.pointerdown={pointer.press(event)}
    // Having this handler makes the canvas keep the pointer until it's let go, wherever that is.
    on.pointermove={}
    // Left to the browser, a touch would end in a click on whatever is under the finger as it
    // lifts, which may be a card that has come up since.
    on.touchstart={event.prevent_default()}
    on.contextmenu={if game.is_running { event.prevent_default() }}
  ></canvas>
}

fn animate(canvas: HTMLCanvasElement) {
  pen = canvas.get_context("2d") else return
  var film = Film(fit(canvas))
  var last_frame = await Window.next_frame()
  loop {
    now = await Window.next_frame()
    seconds = if game.is_paused { 0.0 } else { min(now - last_frame, 100.0) / 1000.0 }
    last_frame = now
    screen = fit(canvas)
    match game.take_jump() {
      some(:new_scene) => film = Film(screen)
      some(:backed_up) => film.cut_to_boat(screen)
      none => {}
    }

    film.shoot(pen, screen, seconds)
  }
}

type Scene = indoors(BasementScene) | outdoors(PondScene)
type Film { scene: Scene, camera: Camera }

fn Film.new(screen: Screen) -> Film {
  scene: Scene = match game.voyage {
    some(_) => :outdoors(PondScene())
    none => :indoors(BasementScene(game.basement, game.haul))
  }

  Film { scene, camera: wanted_camera(screen) }
}

// The player has only three seconds before the ring, which is too few to wait for the camera.
fn Film.cut_to_boat(edit self, screen: Screen) {
  @camera = wanted_camera(screen)
  if edit @scene is :indoors(scene) { scene.regroup(game.basement, game.haul) }
}

fn Film.shoot(edit self, pen: Pen, screen: Screen, seconds: F64) {
  @camera.ease_toward(wanted_camera(screen), seconds)
  @camera.aim(pen, screen)
  (boat, view) = (game.shown_place(), @camera.view(screen))
  match edit @scene {
    :indoors(scene) => {
      scene.advance(game.basement, game.haul, boat, seconds)
      scene.paint(pen, view, game.basement, game.haul, boat)
      scene.paint_speech(pen, @camera, screen)
    }
    :outdoors(scene) => if game.voyage is some(voyage) {
      scene.advance(voyage, boat, seconds)
      scene.paint(pen, view, voyage, boat)
    }
  }
}

fn wanted_camera(screen: Screen) -> Camera {
  boat = game.shown_place()
  match game.phase {
    :briefing => Camera.beside_card(boat.position, 620.0, screen)
    :reporting | :inspecting => Camera.beside_card(boat.spot(-80.0, 0.0), 700.0, screen)
    :watching | :dry_running | :hauling => Camera.on(boat.spot(110.0, 0.0), 880.0, screen)
    :sailing => Camera.on(boat.spot(280.0, 0.0), 1500.0, screen)
    :finished => Camera.beside_card(boat.position, 1000.0, screen)
  }
}

// Gives the canvas a pixel for each of the screen's.
fn fit(canvas: HTMLCanvasElement) -> Screen {
  density = min(window.device_pixel_ratio, 2.0)
  (width, height) = (F64(max(canvas.client_width, 1)), F64(max(canvas.client_height, 1)))
  (across, down) = ((width * density).to_int_clamped(), (height * density).to_int_clamped())
  if canvas.width != across { canvas.width = across }
  if canvas.height != down { canvas.height = down }
  Screen { width, height, density }
}
