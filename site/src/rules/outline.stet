// The boat's smooth outline, for drawing.
import ./design { half_length, half_width_at }
import ./vector { Vector }

// Goes up the port side from the stern, and back down the starboard side.
pub fn outline(inset: F64 = 0.0) -> List<Vector> {
  var side = List<Vector>()
  for ahead in -half_length..=half_length by 4 {
    x = max(F64(ahead), inset - F64(half_length))
    width = min(half_width_at(x) - inset, half_width_at(x + 1.3 * inset))
    side.push(Vector { x, y: max(width, 0.0) })
    if width <= 0.0 { break }
  }

  side.map(point => Vector { ..point, y: -point.y }) + side.reversed()
}
