// Which part of the world is on the screen.
import browser
import ../rules/geometry { Rect }
import ../rules/vector { Vector }
import ./pen { Pen }

// The zoom is in pixels to a centimeter.
pub data Camera { center: Vector, zoom: F64 }

// The canvas's size in CSS pixels, and how many of its own pixels each of those has across it.
pub data Screen { width: F64, height: F64, density: F64 }

// These are two of the sizes at which style.css changes a card, and they have to stay the same as
// there.
const sideways_phone_max_height = 440.0
const small_screen_max_width = 700.0

// Shows `span` centimeters each way, or a little less across a phone.
pub fn Camera.on(subject: Vector, span: F64, screen: Screen) -> Camera {
  Camera { center: subject, zoom: min(screen.width * 1.25, screen.height) / span }
}

// Fits `span` centimeters into the space that a card leaves. As in style.css, the card is down the
// left of a wide screen, and along the bottom of a tall one. It's wider on a phone that's sideways.
pub fn Camera.beside_card(subject: Vector, span: F64, screen: Screen) -> Camera {
  covered = if screen.width > screen.height and screen.height <= sideways_phone_max_height {
    Vector { x: min(500.0, screen.width * 0.88) }
  } else if screen.width > screen.height {
    Vector { x: min(470.0, screen.width * 0.56) }
  } else {
    card_height = if screen.width <= small_screen_max_width { 460.0 } else { 640.0 }
    Vector { y: -min(card_height, screen.height * 0.68) }
  }

  // In a narrow strip the boat would be a speck, with a great deal of ground to paint round it.
  zoom = min(max(screen.width - covered.x, 130.0), (screen.height + covered.y) * 1.2) / span
  Camera { center: subject - covered / (2.0 * zoom), zoom }
}

pub fn Camera.ease_toward(edit self, goal: Camera, seconds: F64) {
  share = 1.0 - (-4.0 * seconds).exp()
  @center += (goal.center - @center) * share
  @zoom += (goal.zoom - @zoom) * share
}

pub fn Camera.aim(self, pen: Pen, screen: Screen) {
  pen.set_transform(screen.density, 0, 0, screen.density, 0, 0)
  pen.translate(screen.width / 2.0, screen.height / 2.0)
  pen.scale(@zoom, @zoom)
  pen.translate(-@center.x, -@center.y)
  pen.line_cap = :round
  pen.line_join = :round
}

// What's in view, with a margin for things that overlap its edge.
pub fn Camera.view(self, screen: Screen) -> Rect {
  @center.surroundings(screen.width / 2.0 / @zoom + 80.0, screen.height / 2.0 / @zoom + 80.0)
}
