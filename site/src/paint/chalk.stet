// The marks that show the recorded route, and what the button will do.
import browser
import math { pi }
import ../rules/design { Side }
import ../rules/geometry { Rect }
import ../rules/guide { Guide }
import ../rules/route { Pivot }
import ../rules/vector { Placement, Vector }
import ../rules/walls { Walls }
import ./boat { boat_outline }
import ./pen { Pen, at, disc, fill, line, ring, stroke, trace_through }

const chalk = "rgb(255 255 255 / 0.6)"
const yellow = "#ffd95e"

// A dotted line, a ring for each pivot, and the boat's outline as the nearest pivot should leave
// it.
pub fn paint_route(pen: Pen, view: Rect, guide: Guide, pivots: [Pivot], mast: Vector) {
  for index in 0..guide.points.size by 12 {
    if not view.has(guide.points[index]) { continue }
    dot = Vector.of(guide.points[index])
    disc(pen, chalk, dot.x, dot.y, 2.4)
  }

  goals = pivots.map(pivot => Placement.of(pivot.to))
  nearest = goals.min_by(goal => (goal.position - mast).length()) else return
  pen.save()
  pen.global_alpha = (2.5 - (nearest.position - mast).length() / 140.0).clamp(0.0, 1.0)
  at(pen, nearest, () => {
    trace_through(pen, boat_outline)
    pen.close_path()
    fill(pen, "rgb(255 255 255 / 0.1)")
    pen.set_line_dash([13.0, 8.0])
    stroke(pen, "rgb(255 255 255 / 0.85)", 3.0)
  })

  pen.restore()
}

pub fn paint_rings(pen: Pen, pivots: [Pivot]) {
  for pivot in pivots {
    center = Vector.of(pivot.from.mast())
    ring(pen, "rgb(40 25 10 / 0.6)", 8.0, center.x, center.y, 19.0)
    ring(pen, yellow, 4.5, center.x, center.y, 19.0)
  }
}

// A line that shows where a push would take the boat, as far as the first wall.
pub fn paint_sight_line(pen: Pen, boat: Placement, walls: Walls) {
  at(pen, boat, () => {
    for dash in 1..24 {
      x = 20.0 * F64(dash)
      if walls.has(boat.spot(x, 0.0).point()) { break }
      line(pen, "rgb(255 217 94 / {1.0 - 0.035 * F64(dash)})", 3.0, x, 0.0, x + 11.0, 0.0)
    }
  })
}

// An arrow at the bow, which points to the side that a press swings it to.
pub fn paint_swing_arrow(
  pen: Pen,
  boat: Placement,
  side: Side,
  is_swinging: Bool,
  size: F64 = 1.0,
) {
  (radius, from, to) = (150.0, 0.2, if is_swinging { 0.55 } else { 0.42 })
  tip = Placement { position: Vector.along(to) * radius, angle: to + pi / 2.0 }
  at(pen, boat, () => {
    pen.scale(size, if side == :port { -size } else { size })
    for (color, width) in [
      ("rgb(40 25 10 / 0.6)", 10.0),
      (if is_swinging { yellow } else { "white" }, 5.5),
    ] {
      trace_through(pen, [tip.spot(-11.0, -12.0), tip.spot(2.0, 0.0), tip.spot(-12.0, 11.0)])
      start = Vector.along(from) * radius
      pen.move_to(start.x, start.y)
      pen.arc(0, 0, radius, from, to)
      stroke(pen, color, width)
    }
  })
}
