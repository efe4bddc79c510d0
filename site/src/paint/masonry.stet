// The walls, which are painted over the boat, so that they seem to swallow what they shave.
import browser
import ../rules/geometry { Rect }
import ./pen { Pen, fill, stroke, trace_rects }

pub fn paint_wall_shadows(pen: Pen, masonry: [Rect]) {
  for depth in [7.0, 15.0] {
    pen.save()
    pen.translate(depth * 0.6, depth)
    trace_rects(pen, masonry)
    fill(pen, "rgb(15 10 25 / 0.17)")
    pen.restore()
  }
}

// Filling after stroking hides the seams between the pieces.
pub fn paint_walls(pen: Pen, masonry: [Rect]) {
  trace_rects(pen, masonry)
  stroke(pen, "#1b1419", 4.0)
  fill(pen, "#efe2c6")
}
