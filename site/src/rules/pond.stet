// The pond, and the course round it. Lengths are in centimeters, from its middle.
import ./vector { Placement, Vector }

pub const radius_x = 1900.0
pub const radius_y = 1250.0

pub const slipway = Placement { position: Vector { x: -1550.0, y: -130.0 }, angle: -0.3 }

// Three buoys, and then home to the jetty.
pub const marks: List<Vector> = [
  Vector { x: -300.0, y: -520.0 },
  Vector { x: 1050.0, y: -250.0 },
  Vector { x: 250.0, y: 620.0 },
  Vector { x: -1530.0, y: 200.0 },
]

// A mark is reached when the mast comes this close.
pub const mark_radius = 170.0

// The reeds keep the mast this far from the bank, and they're too soft to scratch anything.
const shallows = 240.0

pub fn kept_off_bank(spot: Vector) -> Vector {
  reach = Vector { x: spot.x / (radius_x - shallows), y: spot.y / (radius_y - shallows) }.length()
  if reach > 1.0 { spot / reach } else { spot }
}
